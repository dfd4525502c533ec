// Puts a file's statements together into a network, and flags its slips.

import ./addresses { Address, Prefix }
import ./network { Customer, Gateway, Link, Network, Route, Tower, TowerId }
import ./statements { Statement }

// Something that's probably a mistake, but doesn't stop the network from being traced.
pub type Slip = host_bits(text: Text, read_as: Prefix) | no_link(tower: TowerId, neighbor: TowerId)

pub data Flag { line: Int, slip: Slip }

pub data Parsed { network: Network, flags: List<Flag> }

pub data BadLine { line: Int, message: Text }

pub fn parse(text: Str) -> Parsed { assemble(statements.read(text)) }

// This calls no Go, so that a claim can say exactly what it makes of the lines.
fn assemble(lines: [Statement]) -> Parsed {
  var parser = Parser.new(lines)
  for index, line in lines {
    parser.line = index + 1
    parser.add(line)
  }

  // These need the whole file.
  check_gateways(parser.network, lines)
  flags = find_flags(parser.network, parser.tower_ids, lines)
  Parsed { network: take parser.network, flags }
}

type Parser {
  network: Network,
  tower_ids: Map<Text, TowerId>,
  line: Int = 0,
  towers_started: Size = 0,
}

// Declares every tower first, since a line may name one that's further down.
fn Parser.new(lines: [Statement]) -> Parser {
  var towers = List<Tower>(), tower_ids = Map<Text, TowerId>()
  for line in lines {
    :tower(name) = line else continue
    if not tower_ids.has(name) { tower_ids[name] = towers.size }
    towers.push(Tower { name })
  }

  Parser { network: Network { towers }, tower_ids }
}

fn Parser.add(edit self, line: Statement) {
  match line {
    :blank => {}
    :tower(name) => @start_tower(name)
    :link(a, b) => @add_link(a, b)
    :route(_, written, via) => @add_route(written.prefix, via)
    :customer(_, written, name) => @add_customer(written.prefix, name)
    :gateway(address) => @add_gateway(address)
    :unreadable(why) => fail @bad_line(why)
  }
}

fn Parser.start_tower(edit self, name: Str) {
  // The command line names a link as A,B.
  if name.has(',') { fail @bad_line("a tower's name can't have a comma") }

  // A name stands for the first tower that has it.
  if @find_tower(name) != @towers_started { fail @bad_line("there's already a tower named {name}") }
  @towers_started += 1
}

fn Parser.add_link(edit self, a: Str, b: Str) {
  link = Link { one_end: @find_tower(a), other_end: @find_tower(b) }
  if link.one_end == link.other_end { fail @bad_line("{a} can't be linked to itself") }
  @network.links.add(link)
}

fn Parser.add_route(edit self, prefix: Prefix, via: Str) {
  tower = @enclosing_tower()
  neighbor = @find_tower(via)
  @network.towers[tower].routes.push(Route { prefix, target: :neighbor(neighbor) })
}

fn Parser.add_customer(edit self, block: Prefix, name: Str) {
  tower = @enclosing_tower()
  id = @network.customers.size
  @network.customers.push(Customer { name, block, tower })
  @network.towers[tower].routes.push(Route { prefix: block, target: :local(:customer(id)) })
}

fn Parser.add_gateway(edit self, address: Address) {
  tower = @enclosing_tower()
  if @network.gateways.has(address.family) {
    fail @bad_line("there's already an {address.family.title} gateway")
  }

  @network.gateways[address.family] = Gateway { tower, address }
  @network.towers[tower].routes.push(Route { prefix: address.alone(), target: :local(:gateway) })
}

fn Parser.find_tower(self, name: Str) -> TowerId {
  @tower_ids.get(name) else fail @bad_line("there's no tower named {name}")
}

fn Parser.enclosing_tower(self) -> TowerId {
  if @towers_started == 0 { fail @bad_line("this has to come after a tower line") }
  @towers_started - 1
}

fn Parser.bad_line(self, message: Str) -> BadLine { BadLine { line: @line, message } }

fn check_gateways(network: Network, lines: [Statement]) {
  for index, line in lines {
    if line is :customer(_, written, _) and not network.gateways.has(written.prefix.family) {
      message = "there's no {written.prefix.family.title} gateway to trace this block from"
      fail BadLine { line: index + 1, message }
    }
  }
}

fn find_flags(network: Network, tower_ids: Map<Text, TowerId>, lines: [Statement]) -> List<Flag> {
  var flags = List<Flag>(), tower = -1
  for index, line in lines {
    if line is :tower(_) { tower += 1 }
    if line is :route(text, written, _) | :customer(text, written, _) and written.has_host_bits {
      flags.push(Flag { line: index + 1, slip: :host_bits(text, written.prefix) })
    }

    if line is :route(_, _, via) {
      neighbor = tower_ids[via]
      if not network.has_link(tower, neighbor) {
        flags.push(Flag { line: index + 1, slip: :no_link(tower, neighbor) })
      }
    }
  }

  flags
}
