// Divides each customer's block into ranges that behave alike, and judges each one.

import ./addresses { Position }
import ./audit_rules as rules
import ./network { CustomerId, GatewayAddresses, Link, Network, RouteId, TowerId }
import ./routing_rules
import ./tracer { Tracer, Trail }

pub type Verdict = healthy | loops | vanishes | no_way_back

// `routes` has those that are chosen along the outward trail. It's empty unless they were asked for
// and the range is faulty, since a healthy range shows no paths.
pub data Range {
  first: Position,
  last: Position,
  outward: Trail,
  routes: List<RouteId>,
  verdict: Verdict,
} where first <= last

// The way back to one of a gateway's addresses. `to` is that address's place in the gateway's list.
// `routes` has those that are chosen along the trail, if they were asked for.
pub data Reply { to: Size, trail: Trail, routes: List<RouteId> }

// What happens to one customer's block. Replies are routed by where they're going and not by who
// sent them, so all of its ranges share the way back.
pub data Finding { ranges: List<Range>, back: Reply }

// Returns a finding for each customer, in the same order.
pub fn audit(network: Network, down: [Link], notes_routes: Bool = false) -> List<Finding> {
  proved require network.is_traceable()
  claim terminates
  claim never panics
  claim result.size == network.customers.size
  claim every id, finding in result { rules.is_sound(network, down, id, finding) }
  claim every id, finding in result {
    routing_rules.has_true_routes(network, down, id, notes_routes, finding)
  }

  tracer = Tracer.new(network, down, notes_routes)
  var findings = List<Finding>()
  for id in 0..network.customers.size {
    invariant findings.size == id

    findings.push(audit_customer(tracer, id))
  }

  findings
}

fn audit_customer(tracer: Tracer, id: CustomerId) -> Finding {
  proved require tracer.network.is_traceable(), id < tracer.network.customers.size
  claim rules.is_sound(tracer.network, tracer.down, id, result)
  claim routing_rules.has_true_routes(tracer.network, tracer.down, id, tracer.notes_routes, result)

  customer = tracer.network.customers[id]
  gateway = tracer.network.gateway_of(id)
  back = deciding_reply(tracer, customer.tower, gateway.addresses)
  ranges = divide(tracer, id, back.trail, customer.block.first, customer.block.last)
  Finding { ranges, back }
}

// Traces again the addresses that were healthy in `start`, and keeps those that no longer are.
pub fn new_faults(tracer: Tracer, id: CustomerId, start: Finding) -> Finding {
  proved require tracer.network.is_traceable(), id < tracer.network.customers.size
  proved require routing_rules.are_widest(start.ranges)
  claim are_new_faults(tracer.network, tracer.down, id, start, result)
  claim routing_rules.has_true_routes(tracer.network, tracer.down, id, tracer.notes_routes, result)

  gateway = tracer.network.gateway_of(id)
  back = deciding_reply(tracer, tracer.network.customers[id].tower, gateway.addresses)
  var ranges = List<Range>()
  for index, was in start.ranges {
    invariant every range in ranges {
      range.verdict != :healthy and is_traced(tracer, id, back.trail, range)
    }

    invariant routing_rules.are_widest_with_gaps(ranges)
    invariant if ranges.last() is some(previous) {
      index > 0 and previous.last <= start.ranges[index - 1].last
    }

    invariant every position: Position {
      routing_rules.times_covered(ranges, position)
        == if routing_rules.is_healthy(tracer.network, tracer.down, id, position) {
          0
        } else {
          routing_rules.times_called_healthy(start.ranges[..index], position)
        }
    }

    if was.verdict != :healthy { continue }
    pieces = divide(tracer, id, back.trail, was.first, was.last)
    proof rules.verdicts_are_exact(tracer.network, tracer.down, id, Finding {
      ranges: pieces,
      back,
    })

    spec earlier = ranges
    for at, piece in pieces {
      invariant every range in ranges {
        range.verdict != :healthy and is_traced(tracer, id, back.trail, range)
      }

      invariant routing_rules.are_widest_with_gaps(ranges)
      invariant if ranges.last() is some(previous) {
        if at == 0 { previous.last < was.first } else { previous.last <= pieces[at - 1].last }
      }

      invariant every position: Position {
        routing_rules.times_covered(ranges, position)
          == routing_rules.times_covered(earlier, position)
            + if routing_rules.is_healthy(tracer.network, tracer.down, id, position) {
              0
            } else {
              routing_rules.times_covered(pieces[..at], position)
            }
      }

      if piece.verdict != :healthy { add_range(edit ranges, piece) }
    }
  }

  Finding { ranges, back }
}

// The ranges cover just the addresses that `start` calls healthy and that the rules no longer do.
pub spec fn are_new_faults(
  network: Network,
  down: [Link],
  id: CustomerId,
  start: Finding,
  faults: Finding,
) -> Bool {
  rules.is_truly_judged(network, down, id, faults)
    and routing_rules.are_widest_with_gaps(faults.ranges)
    and every position: Position {
      routing_rules.times_covered(faults.ranges, position)
        == if routing_rules.is_healthy(network, down, id, position) {
          0
        } else {
          routing_rules.times_called_healthy(start.ranges, position)
        }
    }
}

// Every address in the range takes its outward trail, which stays on the air and decides its
// verdict. Any routes that it has are theirs too.
spec fn is_traced(tracer: Tracer, id: CustomerId, back: Trail, range: Range) -> Bool {
  customer = tracer.network.customers.get(id) else return false
  family = customer.block.family
  gateway = tracer.network.gateways.get(family) else return false
  routing_rules.is_uniform(tracer.network, tracer.down, gateway.tower, family, range)
    and routing_rules.stays_on_air(tracer.network, tracer.down, range.outward)
    and range.verdict == judge(id, range.outward, back)
    and routing_rules.has_outward_routes(
      tracer.network, tracer.down, family, tracer.notes_routes, range,
    )
}

// Returns the first reply that fails, or the first of all if every one arrives.
fn deciding_reply(tracer: Tracer, from: TowerId, listed: GatewayAddresses) -> Reply {
  proved require tracer.network.has_true_ids(), from < tracer.network.towers.size
  claim routing_rules.is_deciding_reply(tracer.network, tracer.down, from, listed, result)
  claim routing_rules.stays_on_air(tracer.network, tracer.down, result.trail)
  claim routing_rules.has_reply_routes(
    tracer.network, tracer.down, listed, tracer.notes_routes, result,
  )

  first = trace_reply(tracer, from, listed, 0)
  if first.trail.ending != :delivered(:gateway) { return first }
  for to in 1..listed.size {
    invariant every i in 0..to {
      routing_rules.reply_arrives(tracer.network, tracer.down, from, listed[i])
    }

    reply = trace_reply(tracer, from, listed, to)
    if reply.trail.ending != :delivered(:gateway) { return reply }
  }

  first
}

fn trace_reply(tracer: Tracer, from: TowerId, listed: GatewayAddresses, to: Size) -> Reply {
  proved require tracer.network.has_true_ids(), from < tracer.network.towers.size

  traced = tracer.trace(from, listed[to].family, listed[to].position)
  Reply { to, trail: traced.trail, routes: traced.routes }
}

// Each trace says how far its trail holds, so the next one starts just past that. The work depends
// on the number of routes, and not on the size of the block.
fn divide(
  tracer: Tracer,
  id: CustomerId,
  back: Trail,
  first: Position,
  last: Position,
) -> List<Range> {
  proved require tracer.network.is_traceable(), id < tracer.network.customers.size
  proved require first <= last
  claim routing_rules.covers_once(result, first, last), routing_rules.are_widest(result)
  claim result.size > 0 and result[0].first == first and result[result.size - 1].last == last
  claim every range in result { is_traced(tracer, id, back, range) }

  from = tracer.network.gateway_of(id).tower
  family = tracer.network.customers[id].block.family
  var ranges = List<Range>(), next = first
  loop {
    decreases last - next
    invariant first <= next <= last, routing_rules.are_widest(ranges)
    invariant if ranges.last() is some(previous) { previous.last + 1 == next }
    invariant every position: Position {
      routing_rules.times_covered(ranges, position) == if first <= position < next { 1 } else { 0 }
    }

    invariant if ranges.is_empty() { next == first } else { ranges[0].first == first }
    invariant every range in ranges { is_traced(tracer, id, back, range) }

    traced = tracer.trace(from, family, next)
    end = min(traced.last, last)
    verdict = judge(id, traced.trail, back)
    routes: List<RouteId> = if verdict == :healthy { [] } else { traced.routes }
    add_range(edit ranges, Range { first: next, last: end, outward: traced.trail, routes, verdict })
    if end == last { return ranges }
    next = end + 1
  }
}

// Different routes may lead the same way, and then adjacent addresses make one range, unless those
// routes are to be shown.
fn add_range(edit ranges: List<Range>, take range: Range) {
  claim every position: Position {
    routing_rules.times_covered(ranges, position)
      == routing_rules.times_covered(old ranges, position)
        + if range.first <= position <= range.last { 1 } else { 0 }
  }

  var first = range.first
  if ranges.last() is some(previous)
      and previous.last < first
      and previous.last + 1 == first
      and previous.outward == range.outward
      and previous.routes == range.routes {
    first = previous.first
    _ = ranges.pop()
  }

  ranges.push(Range { ..range, first })
}

// A fault on the way out is named first, since nothing can be answered until it's mended.
fn judge(id: CustomerId, outward: Trail, back: Trail) -> Verdict {
  match outward.ending {
    :loops_to(_) => :loops
    :no_route => :vanishes
    :delivered(host) if host != :customer(id) => :vanishes
    :delivered(_) => if back.ending == :delivered(:gateway) { :healthy } else { :no_way_back }
  }
}
