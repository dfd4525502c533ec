// towertrace [--down A,B] [--faults] FILE
//
// Exits with 0 if all is well, 1 if a range isn't healthy or a line is flagged, 2 if the command
// line or the file can't be used, and 3 if the report couldn't be written.

import cli
import io
import system
import ./audit
import ./network { Link, Network, TowerId }
import ./parser
import ./report

// Traces each customer's addresses from the gateway and back, through the towers' static routes.
data Options {
  file: cli.FileOrDash,  // the towers, links and routes, or - for standard input
  down: Text?,           // take down the radio link between these two towers
  faults: Bool,          // leave out the healthy ranges
}

Options is cli.Cli { file as "FILE", down as "--down A,B" }

type Failure = bad_input(Text) | write_failed(Text)

fn read_network(file: cli.FileOrDash) -> parser.Parsed {
  bytes = io.reader_or_stdin(file.path()).read_all() catch e { fail Failure.bad_input("{e}") }
  text = bytes.utf8() else fail Failure.bad_input("the file isn't UTF-8 text")
  parser.parse(text) catch e { fail Failure.bad_input("line {e.line}: {e.message}") }
}

fn find_link(network: Network, ends: Str) -> Link {
  [a, b] =
    ends.split(',').list()[..] else fail Failure.bad_input("--down: expected two towers, as in A,B")
  link = Link { one_end: find_tower(network, a), other_end: find_tower(network, b) }
  if not network.has_link(link.one_end, link.other_end) {
    fail Failure.bad_input("--down: there's no link between {a} and {b}")
  }

  link
}

fn find_tower(network: Network, name: Str) -> TowerId {
  network.towers.find_where(tower => tower.name == name)
    else fail Failure.bad_input("--down: there's no tower named {name}")
}

// Returns true if nothing is wrong with the network.
fn run(options: Options) -> Bool {
  parsed = read_network(options.file)
  down = options.down.map(ends => find_link(parsed.network, ends))
  findings = audit.audit(parsed.network, down)
  lines = report.render(parsed.network, down, parsed.flags, findings, options.faults)
  io.with_stdout(add => for line in lines { add("{line}\n") }) catch e {
    fail Failure.write_failed("the report is incomplete: {e}")
  }

  report.is_all_clear(parsed.flags, findings)
}

fn report_error(exit_code: u8, message: Str) -> u8 {
  io.report(exit_code, "towertrace: {system.unquoted_line(message)}")
}

fn main() -> u8 {
  options = cli.read<Options>("towertrace", reject_repeats: true) catch e { return cli.report(e) }
  is_all_clear = run(options) catch failure {
    return match failure {
      :bad_input(message) => report_error(2, message)
      :write_failed(message) => report_error(3, message)
    }
  }

  if is_all_clear { 0 } else { 1 }
}
