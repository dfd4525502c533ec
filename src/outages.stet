// Takes each link down in turn, and finds whom that hurts.

import graph { UnionFind }
import ./audit { Finding }
import ./network { CustomerId, Link, Network }
import ./tracer { Tracer }

// `faults` has just the ranges that are hurt.
pub type Harm = cut_off | faults(Finding)

pub data Hurt { customer: CustomerId, harm: Harm }

// The blocks that the loss of one link hurts, in file order.
pub data Trial { link: Link, hurt: List<Hurt> }

pub fn Trial.is_harmful(self) -> Bool { not @hurt.is_empty() }

// Returns a trial for each link that's up, with those that hurt the most blocks first. `start` is
// the audit of the network with the links in `down` down, and they stay down throughout.
pub fn try_each_link(network: Network, down: [Link], start: [Finding]) -> List<Trial> {
  proved require network.is_traceable(), start.size == network.customers.size

  var ipv4 = Tracer.new(network, down, :ipv4), ipv6 = Tracer.new(network, down, :ipv6)
  var trials = List<Trial>()
  for link in working_links(network, down) {
    lost = down + [link]
    ipv4.set_down(lost)
    ipv6.set_down(lost)
    trials.push(Trial { link, hurt: find_hurt(ipv4, ipv6, start) })
  }

  // The sort is stable, so ties stay in the order written.
  trials.sort_by(trial => -trial.hurt.size)
  trials
}

// Each link that's up, once, as it was first written.
fn working_links(network: Network, down: [Link]) -> List<Link> {
  var links = List<Link>(), seen = Set.of(down)
  for link in network.links {
    if not seen.has(link) and not seen.has(link.reversed()) { links.push(link) }
    seen.add(link)
  }

  links
}

fn find_hurt(ipv4: Tracer, ipv6: Tracer, start: [Finding]) -> List<Hurt> {
  network = ipv4.network
  var islands = join_towers(network, ipv4.down), hurt = List<Hurt>()
  for id, customer in network.customers {
    faults = match customer.block.family {
      :ipv4 => audit.new_faults(ipv4, id, start[id])
      :ipv6 => audit.new_faults(ipv6, id, start[id])
    }

    if faults.ranges.is_empty() { continue }
    gateway = network.gateways[customer.block.family]
    is_cut_off = islands.find(customer.tower) != islands.find(gateway.tower)
    hurt.push(Hurt { customer: id, harm: if is_cut_off { :cut_off } else { :faults(faults) } })
  }

  hurt
}

// Two towers are in one set if a chain of working links joins them.
fn join_towers(network: Network, down: [Link]) -> UnionFind {
  var islands = UnionFind.new()
  for link in network.links {
    if not down.has(link) and not down.has(link.reversed()) {
      _ = islands.union(link.one_end, link.other_end)
    }
  }

  islands
}
