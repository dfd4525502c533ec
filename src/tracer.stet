// Follows an address from tower to tower.

import ./addresses { Family, Position }
import ./network { Host, Link, Network, Route, RouteId, Target, TowerId, TowerPair }
import ./prefix_table { PrefixTable }
import ./routing_rules as rules

// What the last tower of a trail does with the traffic.
pub type Ending = delivered(Host) | no_route | loops_to(TowerId)

// A path through the network. No tower is in it twice.
pub data Trail { towers: List<TowerId>, ending: Ending }

// Every address from the one that was traced through `last` takes this trail. If the tracer notes
// routes, `routes` has the one that's chosen at each tower that passes the traffic on.
pub data Traced { trail: Trail, routes: List<RouteId>, last: Position }

// One tower's table for each family of addresses.
data Tables { ipv4: PrefixTable, ipv6: PrefixTable }

fn Tables.of(self, family: Family) -> read PrefixTable {
  match family {
    :ipv4 => @ipv4
    :ipv6 => @ipv6
  }
}

// The tables that the towers use while the links in `down` are down.
pub type Tracer {
  pub readonly network: Network,
  pub readonly down: List<Link>,
  pub readonly notes_routes: Bool,
  tables: List<Tables>,
}
  claim @tables.size == @network.towers.size
  claim every tower, tables in @tables { are_tables_of(@network, @down, tower, tables) }

spec fn are_tables_of(network: Network, down: [Link], tower: TowerId, tables: Tables) -> Bool {
  is_table_of(network, down, tower, :ipv4, tables.ipv4)
    and is_table_of(network, down, tower, :ipv6, tables.ipv6)
}

spec fn is_table_of(
  network: Network,
  down: [Link],
  tower: TowerId,
  family: Family,
  table: PrefixTable,
) -> Bool {
  tower < network.towers.size
    and table.routes == network.towers[tower].routes
    and table.usable.size == table.routes.size
    and every i, route in table.routes {
      table.usable[i] == rules.is_usable(network, down, tower, family, route)
    }
}

pub fn Tracer.new(network: Network, down: [Link], notes_routes: Bool = false) -> Tracer {
  claim identical(result.network, network), result.down == down, result.notes_routes == notes_routes

  var tables = List<Tables>()
  for id in 0..network.towers.size { tables.push(tables_of(network, down, id)) }

  Tracer { network, down, notes_routes, tables }
}

// A tower knows only of its own links, so this rebuilds just the tables at the ends of those that
// go down or come back up.
pub fn Tracer.set_down(edit self, down: [Link]) {
  claim identical(@network, old @network), @down == down, @notes_routes == old @notes_routes

  changed = down.filter(link => not link.pair().is_among(@down))
    + @down.filter(link => not link.pair().is_among(down))
  prove every a: TowerId {
    every b: TowerId {
      changed.any(link => rules.joins(link, a, b))
        or rules.is_up(@network, down, a, b) == rules.is_up(@network, @down, a, b)
    }
  }

  for id in 0..@tables.size {
    if changed.any(link => link.one_end == id or link.other_end == id) {
      @tables[id] = tables_of(@network, down, id)
    }
  }

  @down = down
}

fn tables_of(network: Network, down: [Link], tower: TowerId) -> Tables {
  claim are_tables_of(network, down, tower, result)

  Tables {
    ipv4: table_of(network, down, tower, :ipv4),
    ipv6: table_of(network, down, tower, :ipv6),
  }
}

fn table_of(network: Network, down: [Link], tower: TowerId, family: Family) -> PrefixTable {
  claim is_table_of(network, down, tower, family, result)

  routes = network.towers[tower].routes
  usable = routes.map(route => route.prefix.family == family and works(network, down, tower, route))
  PrefixTable.new(routes, usable)
}

fn works(network: Network, down: [Link], tower: TowerId, route: Route) -> Bool {
  :neighbor(next) = route.target else return true
  pair = TowerPair(tower, next)
  network.has_link(pair) and not pair.is_among(down)
}

// The tower treats every address from the one asked about through `last` this way.
data Hop { route: RouteId?, target: Target?, last: Position }

fn Tracer.next_hop(self, tower: TowerId, family: Family, position: Position) -> Hop {
  claim tower < @tables.size, position <= result.last
  claim if result.target is some(:neighbor(next)) { rules.is_up(@network, @down, tower, next) }
  claim every other: Position {
    if position <= other <= result.last {
      rules.sends(@network, @down, tower, family, other, result.target)
        and if result.route is some(route) {
          rules.chooses(@network, @down, tower, family, other, route)
        }
    }
  }

  claim if result.target is some(:neighbor(next)) {
    result.route is some(route) and rules.leads_to(@network, tower, route, next)
  }

  table = @tables[tower].of(family)
  found = table.find(position)
  target = found.winner.map(index => table.routes[index].target)
  Hop { route: found.winner, target, last: found.last }
}

pub fn Tracer.trace(self, from: TowerId, family: Family, position: Position) -> Traced {
  proved require @network.has_true_ids(), from < @network.towers.size
  claim never panics
  claim position <= result.last
  claim every other: Position {
    if position <= other <= result.last {
      rules.follows(@network, @down, from, family, other, result.trail)
    }
  }

  claim rules.stays_on_air(@network, @down, result.trail)
  claim if not @notes_routes { result.routes.size == 0 }
  claim every other: Position {
    if @notes_routes and position <= other <= result.last {
      rules.are_routes_along(@network, @down, family, other, result.trail, result.routes)
    }
  }

  var towers: List<TowerId> = [from], routes = List<RouteId>(), last = i128.max_value()
  loop {
    decreases @tables.size + 1 - towers.size

    // No tower is passed twice, so the walk runs out of them.
    invariant towers.all_distinct(tower => tower), towers.size <= @tables.size + 1

    // A link only leads to a tower that exists, so there's always a table to look in.
    invariant every tower in towers { tower < @tables.size }
    invariant towers.size > 0, towers[0] == from, position <= last
    invariant every other: Position {
      if position <= other <= last {
        every i in 1..towers.size {
          rules.sends(@network, @down, towers[i - 1], family, other, :neighbor(towers[i]))
        }
      }
    }

    invariant routes.size == if @notes_routes { towers.size - 1 } else { 0 }
    invariant every i, route in routes { rules.leads_to(@network, towers[i], route, towers[i + 1]) }
    invariant every other: Position {
      if position <= other <= last {
        every i, route in routes {
          rules.chooses(@network, @down, towers[i], family, other, route)
        }
      }
    }

    hop = @next_hop(towers[towers.size - 1], family, position)
    proof pigeonhole_in_range(towers, tower => tower, 0, @tables.size)
    last = min(last, hop.last)
    if @notes_routes and hop.target is some(:neighbor(_)) and hop.route is some(route) {
      routes.push(route)
    }

    ending: Ending = match hop.target {
      none => :no_route
      some(:local(host)) => :delivered(host)
      some(:neighbor(next)) if towers.has(next) => :loops_to(next)
      some(:neighbor(next)) => {
        towers.push(next)
        continue
      }
    }

    return Traced { trail: Trail { towers, ending }, routes, last }
  }
}
