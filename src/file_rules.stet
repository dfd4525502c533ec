// What a file's statements mean, written out for claims. Nothing here runs, and none of it calls
// the code that it judges. An `at` is the index of a line, which is one less than its number.

import ./addresses { Address, Family, Prefix }
import ./flags { Flag }
import ./network { Link, Network, Route, Tower }
import ./routing_rules { is_up }
import ./statements { Statement }

// Besides LF, where the file is cut into lines, Unicode starts a new line after each of these.
spec fn is_one_line(text: Str) -> Bool {
  every ending in ["\u{b}", "\u{c}", "\r", "\u{85}", "\u{2028}", "\u{2029}"] {
    not text.contains(ending)
  }
}

// The statement accounts for every word before the line's comment, each of them whole, or else the
// line is unreadable, which stops the run. So only a line with no words is passed over.
pub spec fn says(line: Str, statement: Statement) -> Bool {
  words = line.cut('#').0.word_list()
  statement is :unreadable(_)
    or (is_one_line(line.trim())
      and not has_touching_hash(line)
      and has_whole_words(line)
      and match statement {
        :blank => words.size == 0
        :tower(name) => words == ["tower", name]
        :link(a, b) => words == ["link", a, b]
        :route(text, written, via) =>
          words == ["route", text, "via", via] and written.was_read_from(text)
        :customer(text, written, name) => words.size > 2
          and words[..2] == ["customer", text]
          and written.was_read_from(text)
          and name == words[2..].join(" ")
          and every word in words[2..] { addresses.is_no_prefix(word) }
        :gateway(listed) => words.size == listed.size + 1
          and words[0] == "gateway"
          and every i, address in listed { address.was_read_from(words[i + 1]) }
        :unreadable(_) => true
      })
}

// The words that are read are the line's own first words, each of them whole.
pub spec fn has_whole_words(line: Str) -> Bool {
  line.cut('#').0.word_list().is_prefix_of(line.word_list())
}

// The line's first # comes directly after something other than white space.
pub spec fn has_touching_hash(line: Str) -> Bool {
  (before, comment) = line.cut('#')
  comment is not none and before.bytes.last() is some(byte) and not byte.is_space()
}

// The first word ends before the cut, so it's whole, and the same goes for the rest of the line.
pub proof fn cut_after_space_keeps_words(line: [u8], at: Int) {
  require 0 <= at <= line.size, at == 0 or line[at - 1].is_space()
  decreases line.size
  claim line[..at].word_list().is_prefix_of(line.word_list())

  start = line[..at].word_start(0)
  if start < at {
    end = line[..at].word_end(start + 1)
    cut_after_space_keeps_words(line[end..], at - end)
  }
}

pub spec fn are_statements_of(text: Str, lines: [Statement]) -> Bool {
  written = text.lines()
  lines.size == written.size and every at in 0..lines.size { says(written[at], lines[at]) }
}

// Towers and customers are numbered in the order written.
pub spec fn towers_before(lines: [Statement], at: Int) -> Int {
  claim 0 <= result <= max(at, 0)

  if not 0 < at <= lines.size { return 0 }
  towers_before(lines, at - 1) + if lines[at - 1] is :tower(_) { 1 } else { 0 }
}

pub spec fn customers_before(lines: [Statement], at: Int) -> Int {
  claim result >= 0

  if not 0 < at <= lines.size { return 0 }
  customers_before(lines, at - 1) + if lines[at - 1] is :customer(_, _, _) { 1 } else { 0 }
}

// A line belongs to the nearest tower above it. This is -1 if there's none.
pub spec fn tower_of(lines: [Statement], at: Int) -> Int { towers_before(lines, at) - 1 }

// A customer's block and each of a gateway's addresses count as routes at their tower.
spec fn route_count(line: Statement) -> Int {
  match line {
    :route(_, _, _) | :customer(_, _, _) => 1
    :gateway(listed) => listed.size
    else => 0
  }
}

pub spec fn routes_before(lines: [Statement], at: Int, tower: Int) -> Int {
  claim result >= 0

  if not 0 < at <= lines.size { return 0 }
  routes_before(lines, at - 1, tower)
    + if tower_of(lines, at - 1) == tower { route_count(lines[at - 1]) } else { 0 }
}

pub spec fn is_named(towers: [Tower], tower: Int, name: Str) -> Bool {
  0 <= tower < towers.size and towers[tower].name == name
}

// The route is the nth that this line asks for, counting from 0.
pub spec fn is_route_of(
  towers: [Tower],
  lines: [Statement],
  at: Int,
  nth: Int,
  route: Route,
) -> Bool {
  0 <= at < lines.size and match lines[at] {
    :route(_, written, via) => route.prefix == written.prefix
      and route.target is :neighbor(next)
      and is_named(towers, next, via)
    :customer(_, written, _) => route.prefix == written.prefix
      and route.target is :local(:customer(id))
      and id == customers_before(lines, at)
    :gateway(listed) => listed.get(nth) is some(address)
      and route.prefix.family == address.family
      and route.prefix.first == address.position
      and route.prefix.last == address.position
      and route.target == :local(:gateway)
    else => false
  }
}

// The line's routes are in its tower's table, in the order written.
pub spec fn has_routes(towers: [Tower], lines: [Statement], at: Int) -> Bool {
  tower = tower_of(lines, at)
  place = routes_before(lines, at, tower)
  0 <= tower < towers.size
    and 0 <= at < lines.size
    and place + route_count(lines[at]) <= towers[tower].routes.size
    and every nth in 0..route_count(lines[at]) {
      is_route_of(towers, lines, at, nth, towers[tower].routes[place + nth])
    }
}

pub spec fn is_link_of(towers: [Tower], line: Statement, link: Link) -> Bool {
  line is :link(a, b) and is_link_between(towers, link, a, b)
}

spec fn is_link_between(towers: [Tower], link: Link, a: Str, b: Str) -> Bool {
  is_named(towers, link.one_end, a) and is_named(towers, link.other_end, b)
}

// All that this line says is in the network. An earlier line may have given a link the other way
// round.
pub spec fn has_line(network: Network, lines: [Statement], at: Int) -> Bool {
  0 <= at < lines.size and match lines[at] {
    :blank => true
    :tower(name) => is_named(network.towers, towers_before(lines, at), name)
    :link(a, b) => any link in network.links {
      is_link_between(network.towers, link, a, b) or is_link_between(network.towers, link, b, a)
    }
    :route(_, _, _) => has_routes(network.towers, lines, at)
    :customer(_, written, name) => has_routes(network.towers, lines, at)
      and network.customers.get(customers_before(lines, at)) is some(customer)
      and customer.name == name
      and customer.block == written.prefix
      and customer.tower == tower_of(lines, at)
    :gateway(listed) => has_routes(network.towers, lines, at)
      and network.gateways.get(listed[0].family) is some(gateway)
      and gateway.addresses == listed
      and gateway.tower == tower_of(lines, at)
    :unreadable(_) => false
  }
}

pub spec fn has_gateway_line(lines: [Statement], count: Int, family: Family) -> Bool {
  count <= lines.size
    and any at in 0..count { lines[at] is :gateway(listed) and listed[0].family == family }
}

// The network has all that the first `count` lines say, and no other route, customer, link or
// gateway.
pub spec fn is_network_of(network: Network, lines: [Statement], count: Int) -> Bool {
  count <= lines.size
    and (every at in 0..count { has_line(network, lines, at) })
    and network.towers.size == towers_before(lines, lines.size)
    and network.customers.size == customers_before(lines, count)
    and (every id, tower in network.towers { tower.routes.size == routes_before(lines, count, id) })
    and (every link in network.links {
      any at in 0..count { is_link_of(network.towers, lines[at], link) }
    })
    and every family, _ in network.gateways { has_gateway_line(lines, count, family) }
}

pub spec fn has_tower_line(lines: [Statement], count: Int, name: Str) -> Bool {
  count <= lines.size and any at in 0..count { lines[at] is :tower(declared) and declared == name }
}

// They're all of one family, and no two are the same.
pub spec fn can_share_a_gateway(listed: [Address]) -> Bool {
  (every address in listed { address.family == listed[0].family })
    and listed.all_distinct(address => address.position)
}

// The line would be refused whatever came after it.
pub spec fn has_own_fault(lines: [Statement], at: Int) -> Bool {
  0 <= at < lines.size and match lines[at] {
    :blank => false
    :tower(name) => name.has(',') or has_tower_line(lines, at, name)
    :link(a, b) => a == b
    :route(_, _, _) | :customer(_, _, _) => tower_of(lines, at) < 0
    :gateway(listed) => tower_of(lines, at) < 0
      or not can_share_a_gateway(listed)
      or has_gateway_line(lines, at, listed[0].family)
    :unreadable(_) => true
  }
}

pub spec fn names_unknown_tower(lines: [Statement], at: Int) -> Bool {
  0 <= at < lines.size and match lines[at] {
    :link(a, b) =>
      not has_tower_line(lines, lines.size, a) or not has_tower_line(lines, lines.size, b)
    :route(_, _, via) => not has_tower_line(lines, lines.size, via)
    else => false
  }
}

spec fn lacks_gateway(lines: [Statement], at: Int) -> Bool {
  0 <= at < lines.size
    and lines[at] is :customer(_, written, _)
    and not has_gateway_line(lines, lines.size, written.prefix.family)
}

// The reasons that NOTES.md gives to refuse a file for one of its lines.
pub spec fn is_bad(lines: [Statement], at: Int) -> Bool {
  has_own_fault(lines, at) or names_unknown_tower(lines, at) or lacks_gateway(lines, at)
}

pub spec fn has_no_bad_line(lines: [Statement]) -> Bool {
  every at in 0..lines.size { not is_bad(lines, at) }
}

// Those reasons rank in that order, and this is the first line with the highest that the file has.
pub spec fn is_to_blame(lines: [Statement], at: Int) -> Bool {
  if any other in 0..lines.size { has_own_fault(lines, other) } {
    has_own_fault(lines, at) and every above in 0..at { not has_own_fault(lines, above) }
  } else if any other in 0..lines.size { names_unknown_tower(lines, other) } {
    names_unknown_tower(lines, at)
      and every above in 0..at { not names_unknown_tower(lines, above) }
  } else {
    lacks_gateway(lines, at) and every above in 0..at { not lacks_gateway(lines, above) }
  }
}

// The addresses that this tower's gateway of this family lists after its own, if it has one.
spec fn outside_addresses(network: Network, tower: Int, family: Family) -> [Address] {
  gateway = network.gateways.get(family) else return []
  if gateway.tower == tower { gateway.addresses[1..] } else { [] }
}

spec fn holds_address(prefix: Prefix, address: Address) -> Bool {
  prefix.family == address.family and prefix.first <= address.position <= prefix.last
}

// The line that the flag names has that very slip.
pub spec fn is_true_flag(network: Network, lines: [Statement], flag: Flag) -> Bool {
  at = flag.line - 1
  0 <= at < lines.size and match flag.slip {
    :host_bits(quoted, read_as) => lines[at] is :route(text, written, _)
        | :customer(text, written, _)
      and written.has_host_bits
      and quoted == text
      and read_as == written.prefix
    :no_link(tower, neighbor) => lines[at] is :route(_, _, via)
      and tower == tower_of(lines, at)
      and is_named(network.towers, neighbor, via)
      and not is_up(network, [], tower, neighbor)
    :leads_back(prefix, named) => {
      outside = outside_addresses(network, tower_of(lines, at), prefix.family)
      lines[at] is :route(_, written, _)
        and prefix == written.prefix
        and holds_address(prefix, named)
        and any nth in 0..outside.size {
          outside[nth] == named
            and every earlier in 0..nth { not holds_address(prefix, outside[earlier]) }
        }
    }
  }
}

// Each slip on this line has a flag.
pub spec fn is_flagged(network: Network, lines: [Statement], at: Int, flags: [Flag]) -> Bool {
  0 <= at < lines.size
    and (if lines[at] is :route(_, written, _) | :customer(_, written, _)
        and written.has_host_bits {
          any flag in flags { flag.line == at + 1 and flag.slip is :host_bits(_, _) }
        })
    and (if lines[at] is :route(_, written, _) {
      outside = outside_addresses(network, tower_of(lines, at), written.prefix.family)
      (every address in outside { not holds_address(written.prefix, address) })
        or any flag in flags { flag.line == at + 1 and flag.slip is :leads_back(_, _) }
    })
    and if lines[at] is :route(_, _, via) {
      (any link in network.links { links_to(network.towers, link, tower_of(lines, at), via) })
        or any flag in flags { flag.line == at + 1 and flag.slip is :no_link(_, _) }
    }
}

spec fn links_to(towers: [Tower], link: Link, tower: Int, name: Str) -> Bool {
  (link.one_end == tower and is_named(towers, link.other_end, name))
    or (link.other_end == tower and is_named(towers, link.one_end, name))
}

pub spec fn are_flags_of(network: Network, lines: [Statement], count: Int, flags: [Flag]) -> Bool {
  (every flag in flags { is_true_flag(network, lines, flag) })
    and every at in 0..count { is_flagged(network, lines, at, flags) }
}
