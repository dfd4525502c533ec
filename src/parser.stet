// Reads a network from the text of its file. README.md describes the format.

import ./addresses { Family, Prefix }
import ./network { Customer, Gateway, Link, Network, Route, Tower, TowerId }

// Something that's probably a slip, but doesn't stop the network from being traced.
pub data Flag { line: Int, message: Text }

pub data Parsed { network: Network, flags: List<Flag> }

pub data BadLine { line: Int, message: Text }

pub fn parse(text: Str) -> Parsed {
  lines = text.trim_prefix("\u{feff}").lines()
  var parser = Parser {}

  // A line may name a tower that's declared further down.
  for line in lines {
    if words_of(line)[..] is ["tower", name] { parser.declare_tower(name) }
  }

  for index, line in lines {
    parser.line = index + 1

    // An editor may show what follows as a line of its own, but here it would be lost in a comment
    // or a customer's name.
    if line.trim().has('\r') {
      fail parser.bad_line("a line has to end with LF or CR LF, not CR")
    }

    parser.read_line(words_of(line))
  }

  parser.finish()
}

fn words_of(line: Str) -> List<Str> { line.cut('#').0.words().list() }

// A route, kept until every link has been read.
data Mention { line: Int, tower: TowerId, neighbor: TowerId }

type Parser {
  network: Network = Network {},
  flags: List<Flag> = [],
  tower_ids: Map<Text, TowerId> = Map(),
  line: Int = 0,
  current_tower: TowerId? = none,
  mentions: List<Mention> = [],
  first_customer_lines: Map<Family, Int> = Map(),
}

fn Parser.declare_tower(edit self, name: Str) {
  if @tower_ids.has(name) { return }
  @tower_ids[name] = @network.towers.size
  @network.towers.push(Tower { name })
}

fn Parser.read_line(edit self, words: [Str]) {
  match words {
    [] => {}
    ["tower", name] => @start_tower(name)
    ["link", a, b] => @add_link(a, b)
    ["route", prefix, "via", neighbor] => @add_route(prefix, neighbor)
    ["customer", block, _, ..] => @add_customer(block, words[2..].join(" "))
    ["gateway", address] => @add_gateway(address)
    [keyword, ..] => fail @bad_line("expected {form_of(keyword)}")
  }
}

table form_of(keyword: Str) -> Str {
  "tower"    => "tower NAME"
  "link"     => "link TOWER TOWER"
  "route"    => "route PREFIX via TOWER"
  "customer" => "customer PREFIX NAME"
  "gateway"  => "gateway ADDRESS"
  else       => "tower, link, route, customer or gateway"
}

fn Parser.start_tower(edit self, name: Str) {
  // The command line names a link as A,B.
  if name.has(',') { fail @bad_line("a tower's name can't have a comma") }
  tower = @find_tower(name)

  // Towers are numbered in the order that they first appear.
  if @current_tower is some(previous) and tower <= previous {
    fail @bad_line("there's already a tower named {name}")
  }

  @current_tower = tower
}

fn Parser.add_link(edit self, a: Str, b: Str) {
  link = Link { one_end: @find_tower(a), other_end: @find_tower(b) }
  if link.one_end == link.other_end { fail @bad_line("{a} can't be linked to itself") }
  @network.links.add(link)
}

fn Parser.add_route(edit self, prefix_text: Str, neighbor_name: Str) {
  tower = @enclosing_tower()
  prefix = @read_prefix(prefix_text)
  neighbor = @find_tower(neighbor_name)
  @network.towers[tower].routes.push(Route { prefix, target: :neighbor(neighbor) })
  @mentions.push(Mention { line: @line, tower, neighbor })
}

fn Parser.add_customer(edit self, block_text: Str, name: Str) {
  tower = @enclosing_tower()
  block = @read_prefix(block_text)
  id = @network.customers.size
  @network.customers.push(Customer { name, block, tower })
  @network.towers[tower].routes.push(Route { prefix: block, target: :local(:customer(id)) })
  _ = @first_customer_lines.get_or_insert(block.family, @line)
}

fn Parser.add_gateway(edit self, text: Str) {
  tower = @enclosing_tower()
  address = addresses.parse_address(text) else fail @bad_line("{text} isn't an IP address")
  if @network.gateways.has(address.family) {
    fail @bad_line("there's already an {address.family.title} gateway")
  }

  @network.gateways[address.family] = Gateway { tower, address }
  @network.towers[tower].routes.push(Route { prefix: address.alone(), target: :local(:gateway) })
}

fn Parser.read_prefix(edit self, text: Str) -> Prefix {
  written = addresses.parse_prefix(text)
    else fail @bad_line("{text} isn't a prefix, such as 10.20.0.0/16 or 2001:db8::/32")
  if written.has_host_bits {
    masked = addresses.format_prefix(written.prefix)
    message = "{text} has stray host bits, and is read as {masked}"
    @flags.push(Flag { line: @line, message })
  }

  written.prefix
}

fn Parser.find_tower(self, name: Str) -> TowerId {
  @tower_ids.get(name) else fail @bad_line("there's no tower named {name}")
}

fn Parser.enclosing_tower(self) -> TowerId {
  @current_tower else fail @bad_line("this has to come after a tower line")
}

fn Parser.bad_line(self, message: Str) -> BadLine { BadLine { line: @line, message } }

// Makes the checks that need the whole file.
fn Parser.finish(take self) -> Parsed {
  for family, line in @first_customer_lines {
    if not @network.gateways.has(family) {
      fail BadLine { line, message: "there's no {family.title} gateway to trace this block from" }
    }
  }

  for mention in @mentions {
    if @network.has_link(mention.tower, mention.neighbor) { continue }
    tower = @network.towers[mention.tower].name
    neighbor = @network.towers[mention.neighbor].name
    message = "{tower} has no link to {neighbor}, so this route is never used"
    @flags.push(Flag { line: mention.line, message })
  }

  @flags.sort_by(flag => flag.line)
  Parsed { network: take @network, flags: take @flags }
}
