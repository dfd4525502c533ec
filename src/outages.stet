// Takes each link down in turn, and finds whom that hurts.

import graph { UnionFind }
import ./audit { Finding }
import ./network { CustomerId, Link, Network, TowerId }
import ./tracer { Tracer, Trail }

// `faults` has just the ranges that are hurt.
pub type Harm = cut_off | faults(Finding)

pub data Hurt { customer: CustomerId, harm: Harm }

// The blocks that the loss of one link hurts, in file order.
pub data Trial { link: Link, hurt: List<Hurt> }

pub fn Trial.is_harmful(self) -> Bool { not @hurt.is_empty() }

// Returns a trial for each link that's up, with those that hurt the most blocks first. `start` is
// the audit of the network with the links in `down` down, and they stay down throughout.
pub fn try_each_link(network: Network, down: [Link], start: [Finding]) -> List<Trial> {
  proved require network.is_traceable(), start.size == network.customers.size

  var ipv4 = Tracer.new(network, down, :ipv4), ipv6 = Tracer.new(network, down, :ipv6)
  var needs = List<Set<Link>>()
  for id, customer in network.customers {
    needs.push(match customer.block.family {
      :ipv4 => needed_links(ipv4, id, start[id])
      :ipv6 => needed_links(ipv6, id, start[id])
    })
  }

  var trials = List<Trial>()
  for link in working_links(network, down) {
    lost = down + [link]
    ipv4.set_down(lost)
    ipv6.set_down(lost)
    trials.push(Trial { link, hurt: find_hurt(ipv4, ipv6, link, start, needs) })
  }

  // The sort is stable, so ties stay in the order written.
  trials.sort_by(trial => -trial.hurt.size)
  trials
}

// Each link that's up, once, as it was first written.
fn working_links(network: Network, down: [Link]) -> List<Link> {
  var links = List<Link>(), seen = Set.of(down)
  for link in network.links {
    if not seen.has(link) and not seen.has(link.reversed()) { links.push(link) }
    seen.add(link)
  }

  links
}

// The links that a block's healthy addresses cross, on the way out or back to any of the gateway's
// addresses. Losing any other link takes away only routes that they don't use, so it can't hurt
// them.
fn needed_links(tracer: Tracer, id: CustomerId, start: Finding) -> Set<Link> {
  var links = Set<Link>()
  for range in start.ranges {
    if range.verdict == :healthy { add_hops(edit links, range.outward) }
  }

  for address in tracer.network.gateways[tracer.family].addresses {
    add_hops(edit links, tracer.trace(tracer.network.customers[id].tower, address.position).trail)
  }

  links
}

fn add_hops(edit links: Set<Link>, trail: Trail) {
  for i in 1..trail.towers.size {
    links.add(link_between(trail.towers[i - 1], trail.towers[i]))
  }
}

// This is the same whichever end is given first.
fn link_between(a: TowerId, b: TowerId) -> Link {
  Link { one_end: min(a, b), other_end: max(a, b) }
}

// The tracers have `link` down, and `needs` has the links that each block needed before that.
fn find_hurt(
  ipv4: Tracer,
  ipv6: Tracer,
  link: Link,
  start: [Finding],
  needs: [Set<Link>],
) -> List<Hurt> {
  network = ipv4.network
  var islands = join_towers(network, ipv4.down), hurt = List<Hurt>()
  for id, customer in network.customers {
    if not needs[id].has(link_between(link.one_end, link.other_end)) { continue }
    faults = match customer.block.family {
      :ipv4 => audit.new_faults(ipv4, id, start[id])
      :ipv6 => audit.new_faults(ipv6, id, start[id])
    }

    if faults.ranges.is_empty() { continue }
    gateway = network.gateways[customer.block.family]
    is_cut_off = islands.find(customer.tower) != islands.find(gateway.tower)
    hurt.push(Hurt { customer: id, harm: if is_cut_off { :cut_off } else { :faults(faults) } })
  }

  hurt
}

// Two towers are in one set if a chain of working links joins them.
fn join_towers(network: Network, down: [Link]) -> UnionFind {
  var islands = UnionFind.new()
  for link in network.links {
    if not down.has(link) and not down.has(link.reversed()) {
      _ = islands.union(link.one_end, link.other_end)
    }
  }

  islands
}
