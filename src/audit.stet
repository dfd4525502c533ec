// Divides each customer's block into ranges that behave alike, and judges each one.

import ./addresses { Address, Position }
import ./network { CustomerId, GatewayAddresses, Link, Network, TowerId }
import ./routing_rules as rules
import ./tracer { Tracer, Trail }

pub type Verdict = healthy | loops | vanishes | no_way_back

pub data Range { first: Position, last: Position, outward: Trail, verdict: Verdict }
  where first <= last

// The way back to one of a gateway's addresses. `to` is that address's place in the gateway's list.
pub data Reply { to: Size, trail: Trail }

// What happens to one customer's block. Replies are routed by where they're going and not by who
// sent them, so all of its ranges share the way back.
pub data Finding { ranges: List<Range>, back: Reply }

// Returns a finding for each customer, in the same order.
pub fn audit(network: Network, down: [Link]) -> List<Finding> {
  proved require network.is_traceable()
  claim terminates
  claim never panics
  claim result.size == network.customers.size
  claim every id, finding in result { is_sound(network, down, id, finding) }

  ipv4 = Tracer.new(network, down, :ipv4)
  ipv6 = Tracer.new(network, down, :ipv6)
  var findings = List<Finding>()
  for id, customer in network.customers {
    invariant findings.size == id

    findings.push(match customer.block.family {
      :ipv4 => audit_customer(ipv4, id)
      :ipv6 => audit_customer(ipv6, id)
    })
  }

  findings
}

pub spec fn is_sound(network: Network, down: [Link], id: CustomerId, finding: Finding) -> Bool {
  id < network.customers.size
    and rules.covers_once(
      finding.ranges,
      network.customers[id].block.first,
      network.customers[id].block.last,
    )
    and rules.are_widest(finding.ranges)
    and rules.has_true_trails(network, down, id, finding)
    and rules.stays_on_air(network, down, finding.back.trail)
    and every range in finding.ranges {
      rules.stays_on_air(network, down, range.outward)
        and (range.verdict == :healthy) == rules.both_arrive(id, range.outward, finding.back.trail)
        and rules.deserves(id, range.outward, finding.back.trail, range.verdict)
    }
}

fn audit_customer(tracer: Tracer, id: CustomerId) -> Finding {
  proved require tracer.network.is_traceable(), id < tracer.network.customers.size
  proved require tracer.network.customers[id].block.family == tracer.family
  claim is_sound(tracer.network, tracer.down, id, result)

  customer = tracer.network.customers[id]
  gateway =
    tracer.network.gateways.get(tracer.family) else panic("a traceable network has this gateway")
  back = deciding_reply(tracer, customer.tower, gateway.addresses)
  ranges = divide(tracer, gateway.tower, customer.block.first, customer.block.last, id, back.trail)
  Finding { ranges, back }
}

// Traces again the addresses that were healthy in `start`, and keeps those that no longer are.
pub fn new_faults(tracer: Tracer, id: CustomerId, start: Finding) -> Finding {
  proved require tracer.network.is_traceable(), id < tracer.network.customers.size
  proved require tracer.network.customers[id].block.family == tracer.family

  gateway = tracer.network.gateways[tracer.family]
  back = deciding_reply(tracer, tracer.network.customers[id].tower, gateway.addresses)
  var ranges = List<Range>()
  for was in start.ranges {
    if was.verdict != :healthy { continue }
    for range in divide(tracer, gateway.tower, was.first, was.last, id, back.trail) {
      if range.verdict != :healthy { add_range(edit ranges, range) }
    }
  }

  Finding { ranges, back }
}

// Returns the first reply that fails, or the first of all if every one arrives.
fn deciding_reply(tracer: Tracer, from: TowerId, listed: GatewayAddresses) -> Reply {
  proved require every address in listed { address.family == tracer.family }
  claim rules.is_deciding_reply(tracer.network, tracer.down, from, listed, result)
  claim rules.stays_on_air(tracer.network, tracer.down, result.trail)

  first = Reply { to: 0, trail: tracer.trace(from, listed[0].position).trail }
  if first.trail.ending != :delivered(:gateway) { return first }
  for to in 1..listed.size {
    invariant every i in 0..to {
      rules.reply_arrives(tracer.network, tracer.down, from, listed[i])
    }

    trail = tracer.trace(from, listed[to].position).trail
    if trail.ending != :delivered(:gateway) { return Reply { to, trail } }
  }

  first
}

// Each trace says how far its trail holds, so the next one starts just past that. The work depends
// on the number of routes, and not on the size of the block.
fn divide(
  tracer: Tracer,
  from: TowerId,
  first: Position,
  last: Position,
  id: CustomerId,
  back: Trail,
) -> List<Range> {
  proved require first <= last
  claim rules.covers_once(result, first, last), rules.are_widest(result)
  claim every range in result {
    rules.is_uniform(tracer.network, tracer.down, from, tracer.family, range)
      and rules.stays_on_air(tracer.network, tracer.down, range.outward)
      and range.verdict == judge(id, range.outward, back)
  }

  var ranges = List<Range>(), next = first
  loop {
    decreases last - next
    invariant first <= next <= last, rules.are_widest(ranges)
    invariant if ranges.last() is some(previous) { previous.last + 1 == next }
    invariant every position: Position {
      ranges.count(range => range.first <= position <= range.last)
        == if first <= position < next { 1 } else { 0 }
    }

    invariant every range in ranges {
      rules.is_uniform(tracer.network, tracer.down, from, tracer.family, range)
        and rules.stays_on_air(tracer.network, tracer.down, range.outward)
        and range.verdict == judge(id, range.outward, back)
    }

    traced = tracer.trace(from, next)
    end = min(traced.last, last)
    verdict = judge(id, traced.trail, back)
    add_range(edit ranges, Range { first: next, last: end, outward: traced.trail, verdict })
    if end == last { return ranges }
    next = end + 1
  }
}

// Different routes may lead the same way, and then adjacent addresses make one range.
fn add_range(edit ranges: List<Range>, take range: Range) {
  var first = range.first
  if ranges.last() is some(previous)
      and previous.last < first
      and previous.last + 1 == first
      and previous.outward == range.outward {
    first = previous.first
    _ = ranges.pop()
  }

  ranges.push(Range { ..range, first })
}

// A fault on the way out is named first, since nothing can be answered until it's mended.
fn judge(id: CustomerId, outward: Trail, back: Trail) -> Verdict {
  match outward.ending {
    :loops_to(_) => :loops
    :no_route => :vanishes
    :delivered(host) if host != :customer(id) => :vanishes
    :delivered(_) => if back.ending == :delivered(:gateway) { :healthy } else { :no_way_back }
  }
}

// The worst harm would be to call an address healthy when it's cut off. Whatever trail the rules
// give an address in a healthy range, it ends with that customer, at the customer's own tower, and
// the reply that's kept ends at the gateway's.
pub proof fn healthy_means_reachable(
  network: Network,
  down: [Link],
  id: CustomerId,
  finding: Finding,
  range: Range,
  position: Position,
  trail: Trail,
) {
  require network.is_traceable(), is_sound(network, down, id, finding)

  spec customer = network.customers[id]
  spec gateway = network.gateways[customer.block.family]

  require finding.ranges.has(range),
    range.verdict == :healthy,
    range.first <= position <= range.last
  require rules.follows(network, down, gateway.tower, customer.block.family, position, trail)

  claim trail.ending == :delivered(:customer(id)), trail.towers.last() == customer.tower
  claim finding.back.trail.towers.last() == gateway.tower

  rules.has_one_trail(
    network, down, gateway.tower, customer.block.family, position, trail, range.outward,
  )
}

// Nor is a healthy range cut off from any address that its gateway lists. Whatever trail the rules
// give a reply to one, it ends with the gateway, at the gateway's own tower.
pub proof fn healthy_means_every_reply_arrives(
  network: Network,
  down: [Link],
  id: CustomerId,
  finding: Finding,
  address: Address,
  trail: Trail,
) {
  require network.is_traceable(), is_sound(network, down, id, finding)

  spec customer = network.customers[id]
  spec gateway = network.gateways[customer.block.family]

  require any range in finding.ranges { range.verdict == :healthy }
  require gateway.addresses.has(address)
  require rules.follows(network, down, customer.tower, address.family, address.position, trail)

  claim trail.ending == :delivered(:gateway), trail.towers.last() == gateway.tower

  prove rules.reply_arrives(network, down, customer.tower, address)
  prove every other: Trail {
    if rules.follows(network, down, customer.tower, address.family, address.position, other) {
      other == trail
    }
  } by {
    rules.has_one_trail(
      network, down, customer.tower, address.family, address.position, other, trail,
    )
  }
}
