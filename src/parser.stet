// Turns the text of a file into a network and its flags, or refuses it.

import ./builder
import ./directory { Directory }
import ./file_rules as rules
import ./flags { Flag }
import ./network { Network }
import ./refusals { BadLine }
import ./statements { Statement }

pub data Parsed { network: Network, flags: List<Flag> }

pub fn parse(text: Str) -> Parsed {
  claim if succeeds { result.network.is_traceable() }
  claim if succeeds {
    any statements.read(_) returned lines {
      rules.are_statements_of(text, lines)
        and rules.is_network_of(result.network, lines, lines.size)
        and rules.are_flags_of(result.network, lines, lines.size, result.flags)
        and rules.has_no_bad_line(lines)
    }
  }

  claim if fails BadLine { line, .. } {
    any statements.read(_) returned lines {
      rules.are_statements_of(text, lines) and rules.is_to_blame(lines, line - 1)
    }
  }

  assemble(statements.read(text))
}

// This calls no Go, so that a claim can say exactly what it makes of the lines.
fn assemble(lines: [Statement]) -> Parsed {
  claim never panics
  claim if succeeds { result.network.is_traceable() }
  claim if succeeds { rules.is_network_of(result.network, lines, lines.size) }
  claim if succeeds {
    rules.are_flags_of(result.network, lines, lines.size, result.flags)
  }

  // A file is refused when, and only when, it has a bad line, and the failure names the right one.
  claim if succeeds { rules.has_no_bad_line(lines) }

  claim if fails BadLine { line, .. } { rules.is_to_blame(lines, line - 1) }

  refusals.check(lines)
  directory = Directory(lines)
  network = builder.build(lines, directory)
  found = flags.find(network, lines, directory)
  Parsed { network, flags: found }
}
