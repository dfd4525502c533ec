// What an audit has to find, written out for claims, and what follows from that. Nothing here runs,
// and none of it calls the code that it judges.

import ./addresses { Address, Position }
import ./audit { Finding, Range, Reply }
import ./network { CustomerId, Link, Network }
import ./routing_rules
import ./tracer { Tracer, Trail }

// The ranges cover the customer's block once, are as wide as they can be, and are truly judged.
pub spec fn is_sound(network: Network, down: [Link], id: CustomerId, finding: Finding) -> Bool {
  id < network.customers.size
    and routing_rules.covers_once(
      finding.ranges,
      network.customers[id].block.first,
      network.customers[id].block.last,
    )
    and routing_rules.are_widest(finding.ranges)
    and is_truly_judged(network, down, id, finding)
}

// The trails are the true ones, and each range has the verdict that they earn it.
pub spec fn is_truly_judged(
  network: Network,
  down: [Link],
  id: CustomerId,
  finding: Finding,
) -> Bool {
  routing_rules.has_true_trails(network, down, id, finding)
    and routing_rules.stays_on_air(network, down, finding.back.trail)
    and every range in finding.ranges {
      routing_rules.stays_on_air(network, down, range.outward)
        and (range.verdict == :healthy)
          == routing_rules.both_arrive(id, range.outward, finding.back.trail)
        and routing_rules.deserves(id, range.outward, finding.back.trail, range.verdict)
    }
}

// The finding is true with the tracer's links down, though it may cover only parts of the block.
pub spec fn is_traced(tracer: Tracer, id: CustomerId, finding: Finding) -> Bool {
  is_truly_judged(tracer.network, tracer.down, id, finding)
    and routing_rules.has_true_routes(tracer.network, tracer.down, id, tracer.notes_routes, finding)
    and routing_rules.are_widest_with_gaps(finding.ranges)
}

// `after` covers what `before` does, and then each address from `first` through `last` once. Those
// may be none, and there's no gap among them.
pub spec fn adds_once(before: [Range], after: [Range], first: Int, last: Int) -> Bool {
  if last < first { return after == before }
  after.last() is some(range)
    and range.last == last
    and (if before.size == 0 { routing_rules.are_widest(after) })
    and every position: Position {
      routing_rules.times_covered(after, position)
        == routing_rules.times_covered(before, position)
          + if first <= position <= last { 1 } else { 0 }
    }
}

// The worst harm would be to call an address healthy when it's cut off. Whatever trail the rules
// give an address in a healthy range, it ends with that customer, at the customer's own tower, and
// the reply that's kept ends at the gateway's.
pub proof fn healthy_means_reachable(
  network: Network,
  down: [Link],
  id: CustomerId,
  finding: Finding,
  range: Range,
  position: Position,
  trail: Trail,
) {
  require network.is_traceable(), is_sound(network, down, id, finding)

  spec customer = network.customers[id]
  spec gateway = network.gateways[customer.block.family]

  require finding.ranges.has(range),
    range.verdict == :healthy,
    range.first <= position <= range.last
  require routing_rules.follows(
    network, down, gateway.tower, customer.block.family, position, trail,
  )

  claim trail.ending == :delivered(:customer(id)), trail.towers.last() == customer.tower
  claim finding.back.trail.towers.last() == gateway.tower

  routing_rules.has_one_trail(
    network, down, gateway.tower, customer.block.family, position, trail, range.outward,
  )
}

// Nor is a healthy range cut off from any address that its gateway lists. Whatever trail the rules
// give a reply to one, it ends with the gateway, at the gateway's own tower.
pub proof fn healthy_means_every_reply_arrives(
  network: Network,
  down: [Link],
  id: CustomerId,
  finding: Finding,
  address: Address,
  trail: Trail,
) {
  require network.is_traceable(), is_sound(network, down, id, finding)

  spec customer = network.customers[id]
  spec gateway = network.gateways[customer.block.family]

  require any range in finding.ranges { range.verdict == :healthy }
  require gateway.addresses.has(address)
  require routing_rules.follows(
    network, down, customer.tower, address.family, address.position, trail,
  )

  claim trail.ending == :delivered(:gateway), trail.towers.last() == gateway.tower

  prove routing_rules.reply_arrives(network, down, customer.tower, address)
  prove every other: Trail {
    if routing_rules.follows(
      network, down, customer.tower, address.family, address.position, other,
    ) {
      other == trail
    }
  } by {
    routing_rules.has_one_trail(
      network, down, customer.tower, address.family, address.position, other, trail,
    )
  }
}

// An address is in a healthy range when, and only when, the rules make it healthy.
pub proof fn verdicts_are_exact(network: Network, down: [Link], id: CustomerId, finding: Finding) {
  require is_truly_judged(network, down, id, finding)
  claim every range in finding.ranges {
    every position: Position {
      if range.first <= position <= range.last {
        (range.verdict == :healthy) == routing_rules.is_healthy(network, down, id, position)
      }
    }
  } by {
    verdict_is_exact(network, down, id, range, finding.back, position)
  }
}

// However two findings cut a block into ranges, as with and without --routes, they give an address
// the same verdict.
pub proof fn verdicts_agree(
  network: Network,
  down: [Link],
  id: CustomerId,
  a: Finding,
  b: Finding,
  in_a: Range,
  in_b: Range,
  position: Position,
) {
  require is_truly_judged(network, down, id, a), is_truly_judged(network, down, id, b)
  require a.ranges.has(in_a), in_a.first <= position <= in_a.last
  require b.ranges.has(in_b), in_b.first <= position <= in_b.last
  claim in_a.verdict == in_b.verdict

  family = network.customers[id].block.family
  from = network.gateways[family].tower
  verdict_is_exact(network, down, id, in_a, a.back, position)
  verdict_is_exact(network, down, id, in_b, b.back, position)
  routing_rules.has_one_trail(network, down, from, family, position, in_a.outward, in_b.outward)
}

// If one audit finds a block wholly healthy, so does any other. So --routes can't change what the
// first report does to the exit code.
pub proof fn all_clears_agree(
  network: Network,
  down: [Link],
  id: CustomerId,
  a: Finding,
  b: Finding,
) {
  require is_sound(network, down, id, a), is_sound(network, down, id, b)
  require every range in a.ranges { range.verdict == :healthy }
  claim every range in b.ranges { range.verdict == :healthy } by {
    prove routing_rules.times_covered(b.ranges, range.first) > 0
    prove routing_rules.times_covered(a.ranges, range.first) == 1
    if a.ranges.first_where(other => other.first <= range.first <= other.last) is some(other) {
      verdicts_agree(network, down, id, a, b, other, range, range.first)
    }
  }
}

proof fn verdict_is_exact(
  network: Network,
  down: [Link],
  id: CustomerId,
  range: Range,
  back: Reply,
  position: Position,
) {
  require id < network.customers.size and network.gateways.has(network.customers[id].block.family)

  spec customer = network.customers[id]
  spec family = customer.block.family
  spec gateway = network.gateways[family]

  require routing_rules.is_deciding_reply(network, down, customer.tower, gateway.addresses, back)
  require routing_rules.follows(network, down, gateway.tower, family, position, range.outward)

  claim routing_rules.both_arrive(id, range.outward, back.trail)
    == routing_rules.is_healthy(network, down, id, position)

  address = gateway.addresses[back.to]
  prove every other: Trail {
    if routing_rules.follows(network, down, gateway.tower, family, position, other) {
      other == range.outward
    }
  } by {
    routing_rules.has_one_trail(
      network, down, gateway.tower, family, position, other, range.outward,
    )
  }

  prove every other: Trail {
    if routing_rules.follows(
      network, down, customer.tower, address.family, address.position, other,
    ) {
      other == back.trail
    }
  } by {
    routing_rules.has_one_trail(
      network, down, customer.tower, address.family, address.position, other, back.trail,
    )
  }
}
