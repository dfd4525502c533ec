// The rules of routing in README.md and NOTES.md, written out for claims. Nothing here runs, and
// none of it calls the code that it judges.

import ./addresses { Address, Family, Position, Prefix }
import ./audit { Finding, Range, Reply, Verdict }
import ./network { CustomerId, Link, Network, Route, RouteId, Target, TowerId }
import ./tracer { Trail }

pub spec fn holds(prefix: Prefix, position: Position) -> Bool {
  prefix.first <= position <= prefix.last
}

pub spec fn joins(link: Link, a: TowerId, b: TowerId) -> Bool {
  (link.one_end == a and link.other_end == b) or (link.one_end == b and link.other_end == a)
}

// There's a radio link between the towers, and it isn't one of those that are down.
pub spec fn is_up(network: Network, down: [Link], a: TowerId, b: TowerId) -> Bool {
  (any link in network.links { joins(link, a, b) }) and not (any link in down { joins(link, a, b) })
}

// The tower could send traffic of this family by this route.
pub spec fn is_usable(
  network: Network,
  down: [Link],
  tower: TowerId,
  family: Family,
  route: Route,
) -> Bool {
  route.prefix.family == family and match route.target {
    :neighbor(next) => is_up(network, down, tower, next)
    :local(_) => true
  }
}

// The longer prefix wins. Between equals, a local route wins, and then the one written first.
pub spec fn beats(a: Route, a_index: Int, b: Route, b_index: Int) -> Bool {
  if a.prefix.length != b.prefix.length { return a.prefix.length > b.prefix.length }
  if (a.target is :local(_)) != (b.target is :local(_)) { return a.target is :local(_) }
  a_index <= b_index
}

// The tower sends this address to `target`, or has no route for it if that's none.
pub spec fn sends(
  network: Network,
  down: [Link],
  tower: TowerId,
  family: Family,
  position: Position,
  target: Target?,
) -> Bool {
  if tower >= network.towers.size { return false }
  routes = network.towers[tower].routes
  if target is none {
    return every route in routes {
      not (is_usable(network, down, tower, family, route) and holds(route.prefix, position))
    }
  }

  any best, chosen in routes {
    target == chosen.target
      and is_usable(network, down, tower, family, chosen)
      and holds(chosen.prefix, position)
      and every index, route in routes {
        if is_usable(network, down, tower, family, route) and holds(route.prefix, position) {
          beats(chosen, best, route, index)
        }
      }
  }
}

// Traffic for this address that starts at `from` passes just these towers, and ends as the trail
// says. A loop is shown once, as far as the hop that closes it.
pub spec fn follows(
  network: Network,
  down: [Link],
  from: TowerId,
  family: Family,
  position: Position,
  trail: Trail,
) -> Bool {
  towers = trail.towers
  if towers.size == 0 { return false }
  last = towers[towers.size - 1]
  towers[0] == from
    and towers.all_distinct(tower => tower)
    and (every i in 1..towers.size {
      sends(network, down, towers[i - 1], family, position, :neighbor(towers[i]))
    })
    and match trail.ending {
      :delivered(host) => sends(network, down, last, family, position, :local(host))
      :no_route => sends(network, down, last, family, position, none)
      :loops_to(next) =>
        towers.has(next) and sends(network, down, last, family, position, :neighbor(next))
    }
}

// This is one of the tower's own routes, and the best of those that are usable for this address.
pub spec fn chooses(
  network: Network,
  down: [Link],
  tower: TowerId,
  family: Family,
  position: Position,
  best: RouteId,
) -> Bool {
  if tower >= network.towers.size { return false }
  routes = network.towers[tower].routes
  best < routes.size
    and is_usable(network, down, tower, family, routes[best])
    and holds(routes[best].prefix, position)
    and every index, route in routes {
      if is_usable(network, down, tower, family, route) and holds(route.prefix, position) {
        beats(routes[best], best, route, index)
      }
    }
}

pub spec fn leads_to(network: Network, tower: TowerId, route: RouteId, next: TowerId) -> Bool {
  tower < network.towers.size
    and route < network.towers[tower].routes.size
    and network.towers[tower].routes[route].target == :neighbor(next)
}

// Each tower that passes the traffic on has the route that it chooses for this address, which leads
// to the next tower. The last one passes it on only if that closes a loop.
pub spec fn are_routes_along(
  network: Network,
  down: [Link],
  family: Family,
  position: Position,
  trail: Trail,
  routes: [RouteId],
) -> Bool {
  towers = trail.towers
  last = towers.size - 1
  towers.size > 0
    and (match trail.ending {
      :loops_to(next) =>
        routes.size == towers.size and leads_to(network, towers[last], routes[last], next)
      :delivered(_) | :no_route => routes.size == last
    })
    and (every i in 0..last { leads_to(network, towers[i], routes[i], towers[i + 1]) })
    and every i, route in routes { chooses(network, down, towers[i], family, position, route) }
}

// If routes are noted, a faulty range has those of every address in it. Any other has none.
pub spec fn has_outward_routes(
  network: Network,
  down: [Link],
  family: Family,
  notes_routes: Bool,
  range: Range,
) -> Bool {
  if not notes_routes or range.verdict == :healthy { return range.routes.size == 0 }
  every position: Position {
    if range.first <= position <= range.last {
      are_routes_along(network, down, family, position, range.outward, range.routes)
    }
  }
}

// If routes are noted, a reply has those for its own address. Otherwise it has none.
pub spec fn has_reply_routes(
  network: Network,
  down: [Link],
  listed: [Address],
  notes_routes: Bool,
  reply: Reply,
) -> Bool {
  if not notes_routes { return reply.routes.size == 0 }
  address = listed.get(reply.to) else return false
  are_routes_along(network, down, address.family, address.position, reply.trail, reply.routes)
}

pub spec fn has_true_routes(
  network: Network,
  down: [Link],
  id: CustomerId,
  notes_routes: Bool,
  finding: Finding,
) -> Bool {
  customer = network.customers.get(id) else return false
  family = customer.block.family
  gateway = network.gateways.get(family) else return false
  has_reply_routes(network, down, gateway.addresses, notes_routes, finding.back)
    and every range in finding.ranges {
      has_outward_routes(network, down, family, notes_routes, range)
    }
}

// Every hop is over a link that's up, including the one that closes a loop.
pub spec fn stays_on_air(network: Network, down: [Link], trail: Trail) -> Bool {
  towers = trail.towers
  towers.size > 0
    and (every i in 1..towers.size { is_up(network, down, towers[i - 1], towers[i]) })
    and if trail.ending is :loops_to(next) { is_up(network, down, towers[towers.size - 1], next) }
}

// Each address from `first` through `last` is in exactly one range, and no other address is in any.
pub spec fn covers_once(ranges: [Range], first: Position, last: Position) -> Bool {
  every position: Position {
    times_covered(ranges, position) == if first <= position <= last { 1 } else { 0 }
  }
}

// Every address in the range takes the range's outward trail.
pub spec fn is_uniform(
  network: Network,
  down: [Link],
  from: TowerId,
  family: Family,
  range: Range,
) -> Bool {
  every position: Position {
    if range.first <= position <= range.last {
      follows(network, down, from, family, position, range.outward)
    }
  }
}

// A reply from this tower to this address is handed to the gateway.
pub spec fn reply_arrives(network: Network, down: [Link], from: TowerId, address: Address) -> Bool {
  any trail: Trail {
    follows(network, down, from, address.family, address.position, trail)
      and trail.ending == :delivered(:gateway)
  }
}

// It's the first reply that fails, or the first of all if every one arrives.
pub spec fn is_deciding_reply(
  network: Network,
  down: [Link],
  from: TowerId,
  listed: [Address],
  reply: Reply,
) -> Bool {
  address = listed.get(reply.to) else return false
  follows(network, down, from, address.family, address.position, reply.trail)
    and if reply.trail.ending == :delivered(:gateway) {
      reply.to == 0 and every other in listed { reply_arrives(network, down, from, other) }
    } else {
      every i in 0..reply.to { reply_arrives(network, down, from, listed[i]) }
    }
}

// The finding's trails are the ones that this customer's traffic takes, from the gateway and back.
pub spec fn has_true_trails(
  network: Network,
  down: [Link],
  id: CustomerId,
  finding: Finding,
) -> Bool {
  customer = network.customers.get(id) else return false
  family = customer.block.family
  gateway = network.gateways.get(family) else return false
  is_deciding_reply(network, down, customer.tower, gateway.addresses, finding.back)
    and every range in finding.ranges { is_uniform(network, down, gateway.tower, family, range) }
}

// The outward trail reaches this very customer, and the return trail reaches the gateway.
pub spec fn both_arrive(id: CustomerId, outward: Trail, back: Trail) -> Bool {
  outward.ending == :delivered(:customer(id)) and back.ending == :delivered(:gateway)
}

// Traffic for this address reaches this customer, and the reply to each listed address arrives.
pub spec fn is_healthy(network: Network, down: [Link], id: CustomerId, position: Position) -> Bool {
  customer = network.customers.get(id) else return false
  family = customer.block.family
  gateway = network.gateways.get(family) else return false
  (any trail: Trail {
    follows(network, down, gateway.tower, family, position, trail)
      and trail.ending == :delivered(:customer(id))
  })
    and every address in gateway.addresses { reply_arrives(network, down, customer.tower, address) }
}

// The table of verdicts in README.md.
pub spec fn deserves(id: CustomerId, outward: Trail, back: Trail, verdict: Verdict) -> Bool {
  reaches_customer = outward.ending == :delivered(:customer(id))
  match verdict {
    :healthy => both_arrive(id, outward, back)
    :loops => outward.ending is :loops_to(_)
    :vanishes => outward.ending is :no_route | :delivered(_) and not reaches_customer
    :no_way_back => reaches_customer and back.ending != :delivered(:gateway)
  }
}

spec fn are_alike(a: Range, b: Range) -> Bool { a.outward == b.outward and a.routes == b.routes }

// The ranges are in order, and none is cut where the outward trail and any noted routes stay the
// same.
pub spec fn are_widest(ranges: [Range]) -> Bool {
  every i in 1..ranges.size {
    ranges[i - 1].last + 1 == ranges[i].first and not are_alike(ranges[i - 1], ranges[i])
  }
}

// The same, where there may be gaps between the ranges.
pub spec fn are_widest_with_gaps(ranges: [Range]) -> Bool {
  every i in 1..ranges.size {
    ranges[i - 1].last < ranges[i].first
      and (ranges[i - 1].last + 1 < ranges[i].first or not are_alike(ranges[i - 1], ranges[i]))
  }
}

pub spec fn times_covered(ranges: [Range], position: Position) -> Int {
  ranges.count(range => range.first <= position <= range.last)
}

pub spec fn times_called_healthy(ranges: [Range], position: Position) -> Int {
  ranges.count(range => range.verdict == :healthy and range.first <= position <= range.last)
}

// A tower has one way to send an address.
proof fn sends_one_way(
  network: Network,
  down: [Link],
  tower: TowerId,
  family: Family,
  position: Position,
  a: Target?,
  b: Target?,
) {
  require sends(network, down, tower, family, position, a)
  require sends(network, down, tower, family, position, b)
  claim a == b
}

// Of its routes with one prefix, a tower only ever chooses one. So where noted routes differ, the
// brackets do too.
pub proof fn same_prefix_same_route(
  network: Network,
  down: [Link],
  tower: TowerId,
  family: Family,
  a: RouteId,
  a_position: Position,
  b: RouteId,
  b_position: Position,
) {
  require chooses(network, down, tower, family, a_position, a)
  require chooses(network, down, tower, family, b_position, b)
  require network.towers[tower].routes[a].prefix == network.towers[tower].routes[b].prefix
  claim a == b
}

// The rules leave no choice of trail. So an address that could be shown to arrive can't also be
// shown to loop or vanish, and a trail can't be cut short or padded.
pub proof fn has_one_trail(
  network: Network,
  down: [Link],
  from: TowerId,
  family: Family,
  position: Position,
  a: Trail,
  b: Trail,
) {
  require follows(network, down, from, family, position, a)
  require follows(network, down, from, family, position, b)
  claim a == b

  shorter = min(a.towers.size, b.towers.size)
  start_alike(network, down, from, family, position, a, b, shorter)
  sends_one_way(
    network,
    down,
    a.towers[shorter - 1],
    family,
    position,
    hop_after(a, shorter),
    hop_after(b, shorter),
  )
}

// Where the trail goes once it has passed `count` towers.
spec fn hop_after(trail: Trail, count: Int) -> Target? {
  if trail.towers.get(count) is some(next) { return :neighbor(next) }
  match trail.ending {
    :delivered(host) => :local(host)
    :no_route => none
    :loops_to(next) => :neighbor(next)
  }
}

// Two trails for one address agree on their first `count` towers.
proof fn start_alike(
  network: Network,
  down: [Link],
  from: TowerId,
  family: Family,
  position: Position,
  a: Trail,
  b: Trail,
  count: Int,
) {
  require follows(network, down, from, family, position, a)
  require follows(network, down, from, family, position, b)
  require 1 <= count <= min(a.towers.size, b.towers.size)
  claim every i in 0..count { a.towers[i] == b.towers[i] }

  if count > 1 {
    start_alike(network, down, from, family, position, a, b, count - 1)
  }
}
