// Puts a file's statements together into a network, and flags its slips.

import ./addresses { Address, Prefix }
import ./file_rules as rules
import ./network {
  Customer, Gateway, GatewayAddresses, Link, Network, Route, Tower, TowerId, TowerPair,
}
import ./refusals { BadLine }
import ./statements { Statement }

// Something that's probably a mistake, but doesn't stop the network from being traced.
pub type Slip =
  | host_bits(text: Text, read_as: Prefix)
  | no_link(tower: TowerId, neighbor: TowerId)
  | leads_back(prefix: Prefix, outside: Address)

pub data Flag { line: Int, slip: Slip }

pub data Parsed { network: Network, flags: List<Flag> }

pub fn parse(text: Str) -> Parsed {
  claim if succeeds { result.network.is_traceable() }
  claim if succeeds {
    any statements.read(_) returned lines {
      rules.are_statements_of(text, lines)
        and rules.is_network_of(result.network, lines, lines.size)
        and rules.are_flags_of(result.network, lines, lines.size, result.flags)
        and rules.has_no_bad_line(lines)
    }
  }

  claim if fails BadLine { line, .. } {
    any statements.read(_) returned lines {
      rules.are_statements_of(text, lines) and rules.is_to_blame(lines, line - 1)
    }
  }

  assemble(statements.read(text))
}

// This calls no Go, so that a claim can say exactly what it makes of the lines.
fn assemble(lines: [Statement]) -> Parsed {
  claim never panics
  claim if succeeds { result.network.is_traceable() }
  claim if succeeds { rules.is_network_of(result.network, lines, lines.size) }
  claim if succeeds {
    rules.are_flags_of(result.network, lines, lines.size, result.flags)
  }

  // A file is refused when, and only when, it has a bad line, and the failure names the right one.
  claim if succeeds { rules.has_no_bad_line(lines) }

  claim if fails BadLine { line, .. } { rules.is_to_blame(lines, line - 1) }

  refusals.check(lines)
  var parser = Parser.new(lines)
  for index in 0..lines.size {
    invariant has_read(parser, lines, index)

    parser.add(lines, index)
  }

  flags = find_flags(parser.network, parser.tower_ids, lines)
  Parsed { network: take parser.network, flags }
}

type Parser { network: Network, tower_ids: Map<Text, TowerId>, towers_started: Size = 0 }

// Each name that has a tower line stands for a tower with that name.
spec fn has_towers(
  towers: [Tower],
  ids: Map<Text, TowerId>,
  lines: [Statement],
  count: Int,
) -> Bool {
  count <= lines.size
    and towers.size == rules.towers_before(lines, count)
    and (every name, id in ids {
      rules.is_named(towers, id, name) and rules.has_tower_line(lines, count, name)
    })
    and every at in 0..count {
      if lines[at] is :tower(name) {
        rules.is_named(towers, rules.towers_before(lines, at), name) and ids.has(name)
      }
    }
}

spec fn has_read(parser: Parser, lines: [Statement], count: Int) -> Bool {
  has_towers(parser.network.towers, parser.tower_ids, lines, lines.size)
    and parser.towers_started == rules.towers_before(lines, count)
    and rules.is_network_of(parser.network, lines, count)
    and parser.network.has_true_ids()
    and every customer in parser.network.customers {
      any at in 0..count {
        lines[at] is :customer(_, written, _) and written.prefix == customer.block
      }
    }
}

// Declares every tower first, since a line may name one that's further down.
fn Parser.new(lines: [Statement]) -> Parser {
  claim has_read(result, lines, 0)

  var towers = List<Tower>(), tower_ids = Map<Text, TowerId>()
  for index, line in lines {
    invariant has_towers(towers, tower_ids, lines, index)

    :tower(name) = line else continue
    tower_ids[name] = towers.size
    towers.push(Tower { name })
  }

  Parser { network: Network(towers), tower_ids }
}

fn Parser.add(edit self, lines: [Statement], index: Size) {
  proved require index < lines.size, has_read(self, lines, index)
  proved require not rules.is_bad(lines, index)
  claim has_read(self, lines, index + 1)

  match lines[index] {
    :blank => {}
    :tower(_) => @towers_started += 1
    :link(a, b) => @add_link(a, b)
    :route(_, written, via) => @add_route(written.prefix, via)
    :customer(_, written, name) => @add_customer(written.prefix, name)
    :gateway(listed) => @add_gateway(listed)
    :unreadable(_) => panic("the file was already refused")
  }
}

fn Parser.add_link(edit self, a: Str, b: Str) {
  @network.add_link(Link { one_end: @tower_ids[a], other_end: @tower_ids[b] })
}

fn Parser.add_route(edit self, prefix: Prefix, via: Str) {
  tower = @enclosing_tower()
  neighbor = @tower_ids[via]
  @network.towers[tower].routes.push(Route { prefix, target: :neighbor(neighbor) })
}

fn Parser.add_customer(edit self, block: Prefix, name: Str) {
  tower = @enclosing_tower()
  id = @network.customers.size
  @network.customers.push(Customer { name, block, tower })
  @network.towers[tower].routes.push(Route { prefix: block, target: :local(:customer(id)) })
}

fn Parser.add_gateway(edit self, listed: GatewayAddresses) {
  tower = @enclosing_tower()
  @network.gateways[listed[0].family] = Gateway { tower, addresses: listed }
  routes = listed.map(address => Route { prefix: address.alone(), target: :local(:gateway) })
  @network.towers[tower].routes.append(routes)
}

fn Parser.enclosing_tower(self) -> TowerId { @towers_started - 1 }

fn find_flags(network: Network, tower_ids: Map<Text, TowerId>, lines: [Statement]) -> List<Flag> {
  proved require has_towers(network.towers, tower_ids, lines, lines.size)
  claim rules.are_flags_of(network, lines, lines.size, result)

  var flags = List<Flag>(), tower = -1
  for index, line in lines {
    invariant tower == rules.tower_of(lines, index)
    invariant rules.are_flags_of(network, lines, index, flags)

    if line is :tower(_) { tower += 1 }
    if line is :route(text, written, _) | :customer(text, written, _) and written.has_host_bits {
      flags.push(Flag { line: index + 1, slip: :host_bits(text, written.prefix) })
    }

    if line is :route(_, _, via) {
      neighbor = tower_ids[via]
      if not network.has_link(TowerPair(tower, neighbor)) {
        flags.push(Flag { line: index + 1, slip: :no_link(tower, neighbor) })
      }
    }

    if line is :route(_, written, _)
        and first_outside_address(network, tower, written.prefix) is some(outside) {
      flags.push(Flag { line: index + 1, slip: :leads_back(written.prefix, outside) })
    }
  }

  flags
}

// The first address in the prefix that a gateway at this tower lists after its own.
fn first_outside_address(network: Network, tower: Int, prefix: Prefix) -> Address? {
  gateway = try network.gateways.get(prefix.family)
  if gateway.tower != tower { return none }
  gateway.addresses[1..].first_where(address => prefix.has(address))
}
