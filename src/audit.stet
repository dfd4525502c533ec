// Divides each customer's block into ranges that behave alike, and judges each one.

import ./addresses { Position }
import ./audit_rules as rules
import ./network { CustomerId, GatewayAddresses, Link, Network, RouteId, TowerId }
import ./routing_rules
import ./tracer { Tracer, Trail }

pub type Verdict = healthy | loops | vanishes | no_way_back

// `routes` has those that are chosen along the outward trail. It's empty unless they were asked for
// and the range is faulty, since a healthy range shows no paths.
pub data Range {
  first: Position,
  last: Position,
  outward: Trail,
  routes: List<RouteId>,
  verdict: Verdict,
} where first <= last

// The way back to one of a gateway's addresses. `to` is that address's place in the gateway's list.
// `routes` has those that are chosen along the trail, if they were asked for.
pub data Reply { to: Size, trail: Trail, routes: List<RouteId> }

// What happens to one customer's block. Replies are routed by where they're going and not by who
// sent them, so all of its ranges share the way back.
pub data Finding { ranges: List<Range>, back: Reply }

// Returns a finding for each customer, in the same order.
pub fn audit(network: Network, down: [Link], notes_routes: Bool = false) -> List<Finding> {
  proved require network.is_traceable()
  claim terminates
  claim never panics
  claim result.size == network.customers.size
  claim every id, finding in result { rules.is_sound(network, down, id, finding) }
  claim every id, finding in result {
    routing_rules.has_true_routes(network, down, id, notes_routes, finding)
  }

  tracer = Tracer.new(network, down, notes_routes)
  var findings = List<Finding>()
  for id in 0..network.customers.size {
    invariant findings.size == id

    findings.push(audit_customer(tracer, id))
  }

  findings
}

fn audit_customer(tracer: Tracer, id: CustomerId) -> Finding {
  proved require tracer.network.is_traceable(), id < tracer.network.customers.size
  claim rules.is_sound(tracer.network, tracer.down, id, result)
  claim routing_rules.has_true_routes(tracer.network, tracer.down, id, tracer.notes_routes, result)

  block = tracer.network.customers[id].block
  var finding = Finding { ranges: [], back: deciding_reply(tracer, id) }
  divide(edit finding, tracer, id, block.first, block.last)
  finding
}

// Returns the first of the customer's replies that fails, or the first of all if every one arrives.
pub fn deciding_reply(tracer: Tracer, id: CustomerId) -> Reply {
  proved require tracer.network.is_traceable(), id < tracer.network.customers.size
  claim rules.is_traced(tracer, id, Finding { ranges: [], back: result })

  from = tracer.network.customers[id].tower
  listed = tracer.network.gateway_of(id).addresses
  first = trace_reply(tracer, from, listed, 0)
  if first.trail.ending != :delivered(:gateway) { return first }
  for to in 1..listed.size {
    invariant every i in 0..to {
      routing_rules.reply_arrives(tracer.network, tracer.down, from, listed[i])
    }

    reply = trace_reply(tracer, from, listed, to)
    if reply.trail.ending != :delivered(:gateway) { return reply }
  }

  first
}

fn trace_reply(tracer: Tracer, from: TowerId, listed: GatewayAddresses, to: Size) -> Reply {
  proved require tracer.network.has_true_ids(), from < tracer.network.towers.size

  traced = tracer.trace(from, listed[to].family, listed[to].position)
  Reply { to, trail: traced.trail, routes: traced.routes }
}

// Adds ranges for the addresses from `first` through `last`, which come after any that the finding
// has. Each trace says how far its trail holds, so the next one starts just past that. The work
// depends on the number of routes, and not on the size of the block.
pub fn divide(
  edit finding: Finding,
  tracer: Tracer,
  id: CustomerId,
  first: Position,
  last: Position,
) {
  proved require tracer.network.is_traceable(), rules.is_traced(tracer, id, finding), first <= last
  proved require if finding.ranges.last() is some(previous) { previous.last < first }
  claim rules.is_traced(tracer, id, finding)
  claim rules.adds_once(old finding.ranges, finding.ranges, first, last)

  from = tracer.network.gateway_of(id).tower
  family = tracer.network.customers[id].block.family
  var next = first
  loop {
    decreases last - next
    invariant first <= next <= last, rules.is_traced(tracer, id, finding)
    invariant rules.adds_once(old finding.ranges, finding.ranges, first, next - 1)

    traced = tracer.trace(from, family, next)
    end = min(traced.last, last)
    verdict = judge(id, traced.trail, finding.back.trail)
    routes: List<RouteId> = if verdict == :healthy { [] } else { traced.routes }
    range = Range { first: next, last: end, outward: traced.trail, routes, verdict }
    add_range(edit finding.ranges, range)
    if end == last { return }
    next = end + 1
  }
}

// Different routes may lead the same way, and then adjacent addresses make one range, unless those
// routes are to be shown.
fn add_range(edit ranges: List<Range>, take range: Range) {
  claim every position: Position {
    routing_rules.times_covered(ranges, position)
      == routing_rules.times_covered(old ranges, position)
        + if range.first <= position <= range.last { 1 } else { 0 }
  }

  var first = range.first
  if ranges.last() is some(previous)
      and previous.last < first
      and previous.last + 1 == first
      and previous.outward == range.outward
      and previous.routes == range.routes {
    first = previous.first
    _ = ranges.pop()
  }

  ranges.push(Range { ..range, first })
}

// A fault on the way out is named first, since nothing can be answered until it's mended.
fn judge(id: CustomerId, outward: Trail, back: Trail) -> Verdict {
  match outward.ending {
    :loops_to(_) => :loops
    :no_route => :vanishes
    :delivered(host) if host != :customer(id) => :vanishes
    :delivered(_) => if back.ending == :delivered(:gateway) { :healthy } else { :no_way_back }
  }
}
