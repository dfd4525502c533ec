// One tower's routes, flattened into ranges of addresses that the same route decides. A lookup is
// then a binary search, which also tells how far its answer holds.

import ./addresses { Position }
import ./network { Route }
import ./routing_rules as rules

// Cell i runs from starts[i] to just before the next start, and is decided by routes[winners[i]].
pub type PrefixTable {
  pub readonly routes: List<Route>,
  pub readonly usable: List<Bool>,
  starts: List<Position>,
  winners: List<Size?>,
}
  claim @usable.size == @routes.size, @winners.size == @starts.size
  claim are_cell_starts(@starts, @routes)
  claim every cell in 0..@starts.size {
    is_best(@routes, @usable, @routes.size, @starts[cell], @winners[cell])
  }

// The index of the route that decides every address from the one looked up through `last`.
pub data Match { winner: Size?, last: Position }

// Among the first `count` routes, `winner` is the best usable one that matches, if any does.
pub spec fn is_best(
  routes: [Route],
  usable: [Bool],
  count: Int,
  position: Position,
  winner: Size?,
) -> Bool {
  count <= routes.size and count <= usable.size and match winner {
    none => every i in 0..count { not (usable[i] and rules.holds(routes[i].prefix, position)) }
    some(best) => best < count
      and usable[best]
      and rules.holds(routes[best].prefix, position)
      and every i in 0..count {
        if usable[i] and rules.holds(routes[i].prefix, position) {
          rules.beats(routes[best], best, routes[i], i)
        }
      }
  }
}

// The cells are in order, cover every address, and have no prefix's edge inside them.
spec fn are_cell_starts(starts: [Position], routes: [Route]) -> Bool {
  starts.size > 0
    and starts[0] == i128.min_value()
    and (every i in 1..starts.size { starts[i - 1] < starts[i] })
    and every route in routes { has_edges(starts, route) }
}

spec fn has_edges(starts: [Position], route: Route) -> Bool {
  starts.has(route.prefix.first)
    and (route.prefix.last == i128.max_value() or starts.has(route.prefix.last + 1))
}

// A route is left out unless its item of `usable` is true.
pub fn PrefixTable.new(routes: [Route], usable: [Bool]) -> PrefixTable {
  require usable.size == routes.size
  claim result.routes == routes, result.usable == usable

  starts = cell_starts(routes)
  var winners = List<Size?>.filled(starts.size, none)
  for index in 0..routes.size {
    // Each cell has the best of the routes offered so far.
    invariant every cell in 0..starts.size {
      is_best(routes, usable, index, starts[cell], winners[cell])
    }

    if usable[index] { offer(edit winners, starts, routes, index) }
  }

  PrefixTable { routes, usable, starts, winners }
}

fn cell_starts(routes: [Route]) -> List<Position> {
  claim are_cell_starts(result, routes)

  var starts: List<Position> = [i128.min_value()]
  for index, route in routes {
    invariant every i in 0..index { has_edges(starts, routes[i]) }

    starts.push(route.prefix.first)
    if route.prefix.last < i128.max_value() { starts.push(route.prefix.last + 1) }
  }

  spec edges = starts
  starts.sort()
  starts.dedup()
  prove every edge in edges { starts.has(edge) }
  prove starts.has(i128.min_value())
  prove starts[0] == i128.min_value()
  starts
}

// Gives routes[index] each cell of its prefix that no better route has. Different prefixes nest at
// most 129 deep, so a cell is visited only that often, plus once for each backup route.
fn offer(edit winners: [Size?], starts: [Position], routes: [Route], index: Size) {
  proved require winners.size == starts.size, index < routes.size, starts.is_sorted()
  proved require every winner in winners {
    if winner is some(held) { held < routes.size }
  }

  claim every cell in 0..starts.size {
    winners[cell] == offered((old winners)[cell], starts[cell], routes, index)
  }

  route = routes[index]
  from = starts.partition_point(start => start < route.prefix.first)
  to = starts.partition_point(start => start <= route.prefix.last)
  for cell in from..to {
    if winners[cell] is some(held) and rank(routes[held]) >= rank(route) { continue }
    winners[cell] = index
  }
}

spec fn offered(winner: Size?, start: Position, routes: [Route], index: Size) -> Size? {
  if index >= routes.size or not rules.holds(routes[index].prefix, start) { return winner }
  if winner is some(held) and held < routes.size and rank(routes[held]) >= rank(routes[index]) {
    return winner
  }

  index
}

fn rank(route: Route) -> Int {
  2 * Int(route.prefix.length) + if route.target is :local(_) { 1 } else { 0 }
}

pub fn PrefixTable.find(self, position: Position) -> Match {
  claim position <= result.last
  claim every other: Position {
    if position <= other <= result.last {
      is_best(@routes, @usable, @routes.size, other, result.winner)
    }
  }

  next = @starts.partition_point(start => start <= position)
  last = if next < @starts.size { @starts[next] - 1 } else { i128.max_value() }

  // No prefix has an edge inside the cell, so each holds all of it or none of it.
  prove every route in @routes { is_all_or_none(route, @starts[next - 1], last) } by {
    no_edge_inside(@starts, route, next, last)
  }

  Match { winner: @winners[next - 1], last }
}

spec fn is_all_or_none(route: Route, first: Int, last: Int) -> Bool {
  (route.prefix.first <= first or route.prefix.first > last)
    and (route.prefix.last < first or route.prefix.last >= last)
}

proof fn no_edge_inside(starts: [Position], route: Route, next: Int, last: Position) {
  require starts.is_sorted(), has_edges(starts, route), 0 < next <= starts.size
  require next == starts.size or last < starts[next]
  claim is_all_or_none(route, starts[next - 1], last)
}
