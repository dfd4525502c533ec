// Takes each link down in turn, and finds whom that hurts.

import graph { UnionFind }
import ./addresses { Address, Position }
import ./audit { Finding }
import ./audit_rules
import ./network { CustomerId, Link, Network, TowerId, TowerPair }
import ./outage_rules as rules
import ./routing_rules
import ./tracer { Tracer, Trail }

// `faults` has just the ranges that are hurt.
pub type Harm = cut_off | faults(Finding)

pub data Hurt { customer: CustomerId, harm: Harm }

// The blocks that the loss of one link hurts, in file order.
pub data Trial { link: Link, hurt: List<Hurt> }

pub fn Trial.is_harmful(self) -> Bool { not @hurt.is_empty() }

// Returns a trial for each link that's up, with those that hurt the most blocks first. `start` is
// the audit of the network with the links in `down` down, and they stay down throughout.
pub fn try_each_link(
  network: Network,
  down: [Link],
  start: [Finding],
  notes_routes: Bool = false,
) -> List<Trial> {
  proved require network.is_traceable(), start.size == network.customers.size
  proved require every id, finding in start { audit_rules.is_sound(network, down, id, finding) }
  claim rules.are_true_trials(network, down, result)
  claim every trial in result { rules.has_true_routes(network, down, notes_routes, trial) }

  var tracer = Tracer.new(network, down, notes_routes), needs = List<Set<TowerPair>>()
  for id, finding in start { needs.push(needed_links(tracer, id, finding)) }

  var trials = List<Trial>()
  links = working_links(network, down)
  for index, link in links {
    invariant trials.map(trial => trial.link) == links[..index]
    invariant every trial in trials {
      rules.lists_hurt(network, down, trial.link, network.customers.size, trial.hurt)
    }

    tracer.set_down(down + [link])
    trials.push(Trial { link, hurt: find_hurt(tracer, down, link, start, needs) })
  }

  // The sort is stable, so ties stay in the order written.
  trials.sort_by(trial => -trial.hurt.size)
  trials
}

// Each link that's up, once, as it was first written.
fn working_links(network: Network, down: [Link]) -> List<Link> {
  claim rules.are_working_links(network, down, result)

  network.links.filter(link => not link.pair().is_among(down))
}

// The links that a block's healthy addresses cross, on the way out or back to any of the gateway's
// addresses. Losing any other link takes away only routes that they don't use, so it can't hurt
// them.
fn needed_links(tracer: Tracer, id: CustomerId, start: Finding) -> Set<TowerPair> {
  proved require tracer.network.is_traceable()
  proved require audit_rules.is_sound(tracer.network, tracer.down, id, start)
  claim has_needs(tracer.network, tracer.down, id, result)

  var links = Set<TowerPair>()
  for index, range in start.ranges {
    invariant every i in 0..index {
      if start.ranges[i].verdict == :healthy { has_hops(links, start.ranges[i].outward) }
    }

    if range.verdict == :healthy { add_hops(edit links, range.outward) }
  }

  from = tracer.network.customers[id].tower
  listed = tracer.network.gateway_of(id).addresses
  for index, address in listed {
    invariant every i in 0..index {
      has_reply_hops(tracer.network, tracer.down, from, listed[i], links)
    }

    add_hops(edit links, tracer.trace(from, address.family, address.position).trail)
  }

  prove every link: Link {
    every position: Position {
      if not links.has(link.pair()) {
        not rules.hurts(tracer.network, tracer.down, link, id, position)
      }
    }
  } by {
    is_spared(tracer.network, tracer.down, id, start, links, link, position)
  }

  links
}

fn add_hops(edit links: Set<TowerPair>, trail: Trail) {
  claim has_hops(links, trail)
  claim every pair in old links { links.has(pair) }

  for i in 1..trail.towers.size { links.add(TowerPair(trail.towers[i - 1], trail.towers[i])) }
}

// `start` and `needs` are about the network with `down` down, and the tracer has lost `link` too.
fn find_hurt(
  tracer: Tracer,
  down: [Link],
  link: Link,
  start: [Finding],
  needs: [Set<TowerPair>],
) -> List<Hurt> {
  proved require tracer.network.is_traceable(), tracer.down == down + [link]
  proved require start.size == tracer.network.customers.size, needs.size == start.size
  proved require every id, finding in start {
    audit_rules.is_sound(tracer.network, down, id, finding)
  }

  proved require every id, links in needs { has_needs(tracer.network, down, id, links) }
  claim rules.lists_hurt(tracer.network, down, link, start.size, result)
  claim rules.has_true_routes(tracer.network, down, tracer.notes_routes, Trial {
    link,
    hurt: result,
  })

  network = tracer.network
  var islands = join_towers(network, tracer.down), hurt = List<Hurt>()
  for id, customer in network.customers {
    invariant rules.lists_hurt(network, down, link, id, hurt)
    invariant rules.has_true_routes(network, down, tracer.notes_routes, Trial { link, hurt })

    if not needs[id].has(link.pair()) { continue }
    faults = new_faults(tracer, id, start[id])
    proof new_faults_are_hurt(network, down, link, id, start[id], faults)
    if faults.ranges.is_empty() { continue }
    is_cut_off = islands.find(customer.tower) != islands.find(network.gateway_of(id).tower)
    hurt.push(Hurt { customer: id, harm: if is_cut_off { :cut_off } else { :faults(faults) } })
  }

  hurt
}

// Traces again the addresses that were healthy in `start`, and keeps those that no longer are.
fn new_faults(tracer: Tracer, id: CustomerId, start: Finding) -> Finding {
  proved require tracer.network.is_traceable(), id < tracer.network.customers.size
  proved require routing_rules.are_widest(start.ranges)
  claim rules.are_new_faults(tracer.network, tracer.down, id, start, result)
  claim routing_rules.has_true_routes(tracer.network, tracer.down, id, tracer.notes_routes, result)

  var now = Finding { ranges: [], back: audit.deciding_reply(tracer, id) }
  for index, was in start.ranges {
    invariant audit_rules.is_traced(tracer, id, now)
    invariant if now.ranges.last() is some(previous) {
      index > 0 and previous.last <= start.ranges[index - 1].last
    }

    invariant every position: Position {
      routing_rules.times_covered(now.ranges, position)
        == routing_rules.times_called_healthy(start.ranges[..index], position)
    }

    if was.verdict == :healthy { audit.divide(edit now, tracer, id, was.first, was.last) }
  }

  proof rules.faults_cover_the_unhealthy(tracer.network, tracer.down, id, now)
  proof rules.faults_are_widest(now.ranges)
  Finding { ranges: now.ranges.filter(range => range.verdict != :healthy), back: take now.back }
}

// Two towers are in one set if a chain of working links joins them.
fn join_towers(network: Network, down: [Link]) -> UnionFind {
  var islands = UnionFind.new()
  for link in working_links(network, down) { _ = islands.union(link.one_end, link.other_end) }

  islands
}

// Every link that would hurt the block is among these.
spec fn has_needs(network: Network, down: [Link], id: CustomerId, links: Set<TowerPair>) -> Bool {
  every link: Link {
    if rules.hurts_block(network, down, link, id) { links.has(link.pair()) }
  }
}

spec fn has_hops(links: Set<TowerPair>, trail: Trail) -> Bool {
  every i in 1..trail.towers.size { links.has(TowerPair(trail.towers[i - 1], trail.towers[i])) }
}

spec fn has_reply_hops(
  network: Network,
  down: [Link],
  from: TowerId,
  address: Address,
  links: Set<TowerPair>,
) -> Bool {
  any trail: Trail {
    routing_rules.follows(network, down, from, address.family, address.position, trail)
      and has_hops(links, trail)
  }
}

// A link doesn't hurt an address if neither its traffic nor any reply crosses it.
proof fn is_spared(
  network: Network,
  down: [Link],
  id: CustomerId,
  start: Finding,
  links: Set<TowerPair>,
  link: Link,
  position: Position,
) {
  require audit_rules.is_sound(network, down, id, start)

  spec customer = network.customers[id]
  spec family = customer.block.family
  spec gateway = network.gateways[family]

  require every range in start.ranges {
    if range.verdict == :healthy { has_hops(links, range.outward) }
  }

  require every address in gateway.addresses {
    has_reply_hops(network, down, customer.tower, address, links)
  }

  require not links.has(link.pair())

  claim not rules.hurts(network, down, link, id, position)

  if rules.hurts(network, down, link, id, position) {
    audit_rules.verdicts_are_exact(network, down, id, start)
    prove routing_rules.times_covered(start.ranges, position) == 1
    if start.ranges.first_where(range => range.first <= position <= range.last) is some(range) {
      rules.still_follows(network, down, link, gateway.tower, family, position, range.outward)
    }

    prove every address in gateway.addresses {
      routing_rules.reply_arrives(network, down + [link], customer.tower, address)
    } by {
      reply_is_spared(network, down, customer.tower, address, links, link)
    }
  }
}

proof fn reply_is_spared(
  network: Network,
  down: [Link],
  from: TowerId,
  address: Address,
  links: Set<TowerPair>,
  link: Link,
) {
  require routing_rules.reply_arrives(network, down, from, address)
  require has_reply_hops(network, down, from, address, links)
  require not links.has(link.pair())
  claim routing_rules.reply_arrives(network, down + [link], from, address)

  (family, position) = (address.family, address.position)
  prove every trail: Trail {
    if routing_rules.follows(network, down, from, family, position, trail)
        and has_hops(links, trail) {
      trail.ending == :delivered(:gateway)
        and routing_rules.follows(network, down + [link], from, family, position, trail)
    }
  } by {
    prove every other: Trail {
      if routing_rules.follows(network, down, from, family, position, other) { other == trail }
    } by {
      routing_rules.has_one_trail(network, down, from, family, position, other, trail)
    }

    rules.still_follows(network, down, link, from, family, position, trail)
  }
}

// What `new_faults` finds in a sound audit is just what the link hurts.
proof fn new_faults_are_hurt(
  network: Network,
  down: [Link],
  link: Link,
  id: CustomerId,
  start: Finding,
  faults: Finding,
) {
  require audit_rules.is_sound(network, down, id, start)
  require rules.are_new_faults(network, down + [link], id, start, faults)
  claim rules.are_true_faults(network, down, link, id, faults)
  claim rules.hurts_block(network, down, link, id) == (faults.ranges.size > 0)

  prove every position: Position {
    routing_rules.times_called_healthy(start.ranges, position)
      == if routing_rules.is_healthy(network, down, id, position) {
        routing_rules.times_covered(start.ranges, position)
      } else {
        0
      }
  } by {
    audit_rules.verdicts_are_exact(network, down, id, start)
  }

  if faults.ranges.first() is some(range) {
    prove routing_rules.times_covered(faults.ranges, range.first) > 0
    prove rules.hurts(network, down, link, id, range.first)
  }
}
