// Decides whether a file's statements make a network, and which line to blame if they don't.

import ./addresses { Family, Position }
import ./file_rules as rules
import ./network { GatewayAddresses }
import ./statements { Statement }

pub data BadLine { line: Int, message: Text }

data Declared { towers: Set<Text> = Set(), gateways: Set<Family> = Set() }

pub fn check(lines: [Statement]) {
  // A file is refused when, and only when, it has a bad line, and the failure names the right one.
  claim if succeeds { rules.has_no_bad_line(lines) }
  claim if fails BadLine { line, .. } { rules.is_to_blame(lines, line - 1) }

  // This comes first, or a mistyped tower line would be blamed on a line that names the tower.
  declared = check_own_faults(lines)
  for index, line in lines {
    invariant every at in 0..index { not rules.names_unknown_tower(lines, at) }

    if unknown_tower(line, declared) is some(name) {
      fail BadLine { line: index + 1, message: "there's no tower named {name}" }
    }
  }

  for index, line in lines {
    invariant every at in 0..index { not rules.is_bad(lines, at) }

    if line is :customer(_, written, _) and not declared.gateways.has(written.prefix.family) {
      message = "there's no {written.prefix.family.title} gateway to trace this block from"
      fail BadLine { line: index + 1, message }
    }
  }
}

// Returns all that the file declares.
fn check_own_faults(lines: [Statement]) -> Declared {
  claim if succeeds {
    result.is_of(lines, lines.size)
      and every at in 0..lines.size { not rules.has_own_fault(lines, at) }
  }

  claim if fails BadLine { line, .. } { rules.is_to_blame(lines, line - 1) }

  var declared = Declared {}
  for index, line in lines {
    invariant declared.is_of(lines, index)
    invariant every at in 0..index { not rules.has_own_fault(lines, at) }

    if own_fault(line, declared) is some(message) { fail BadLine { line: index + 1, message } }
    if line is :tower(name) { declared.towers.add(name) }
    if line is :gateway(listed) { declared.gateways.add(listed[0].family) }
  }

  declared
}

// These are the towers and the gateways of the first `count` lines.
spec fn Declared.is_of(self, lines: [Statement], count: Int) -> Bool {
  @towers.is_empty() == (rules.towers_before(lines, count) == 0)
    and (every name: Text {
      @towers.has(name) == rules.has_tower_line(lines, count, name)
    })
    and every family: Family {
      @gateways.has(family) == rules.has_gateway_line(lines, count, family)
    }
}

// What's wrong with a line that comes below these towers and gateways.
fn own_fault(line: Statement, above: Declared) -> Text? {
  match line {
    :unreadable(why) => why

    // The command line names a link as A,B.
    :tower(name) if name.has(',') => "a tower's name can't have a comma"
    :tower(name) if above.towers.has(name) => "there's already a tower named {name}"
    :link(a, b) if a == b => "{a} can't be linked to itself"
    :route(_, _, _) | :customer(_, _, _) | :gateway(_) if above.towers.is_empty() =>
      "this has to come after a tower line"
    :gateway(listed) if clash_among(listed) is some(clash) => clash
    :gateway(listed) if above.gateways.has(listed[0].family) =>
      "there's already an {listed[0].family.title} gateway"
    else => none
  }
}

fn clash_among(listed: GatewayAddresses) -> Text? {
  claim (result is none) == rules.can_share_a_gateway(listed)

  var seen = Set<Position>()
  for index, address in listed {
    invariant every position in seen {
      any i in 0..index { listed[i].position == position }
    }

    if address.family != listed[0].family { return "a gateway can't mix IPv4 and IPv6" }
    if seen.has(address.position) { return "a gateway can't list an address twice" }
    seen.add(address.position)
  }

  none
}

fn unknown_tower(line: Statement, declared: Declared) -> Str? {
  match line {
    :link(a, _) if not declared.towers.has(a) => a
    :link(_, name) | :route(_, _, name) if not declared.towers.has(name) => name
    else => none
  }
}
