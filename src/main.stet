// towertrace [--down A,B] [--each-link] [--faults] [--routes] FILE
//
// Exits with 0 if all is well, 1 if a range isn't healthy, a line is flagged or a link that's tried
// is harmful, 2 if the command line or the file can't be used, and 3 if the report couldn't be
// written.

import cli
import io
import system
import ./audit
import ./network { Link, Network, TowerId }
import ./outage_rules
import ./outages
import ./parser
import ./report
import ./report_rules
import ./routing_rules

// Traces each customer's addresses from the gateway and back, through the towers' static routes.
data Options {
  file: cli.FileOrDash,  // the towers, links and routes, or - for standard input
  down: Text?,           // take down the radio link between these two towers
  each_link: Bool,       // then show whom the loss of each link would hurt
  faults: Bool,          // leave out the healthy ranges and the harmless links
  routes: Bool,          // show in each path the route that each tower chose
}

Options is cli.Cli { file as "FILE", down as "--down A,B" }

type Failure = bad_input(Text) | write_failed(Text)

fn read_network(file: cli.FileOrDash) -> parser.Parsed {
  // All that was read is parsed.
  claim if succeeds {
    any io.Reader.read_all(_, _) returned bytes {
      any parser.parse(text) returned parsed { text.bytes == bytes and identical(parsed, result) }
    }
  }

  bytes = io.reader_or_stdin(file.path()).read_all() catch e { fail Failure.bad_input("{e}") }
  text = bytes.utf8() else {
    at = bytes.find_invalid_utf8() else panic("it isn't UTF-8")
    line = 1 + bytes[..at].count(byte => byte == '\n')
    fail Failure.bad_input("line {line}: the file isn't UTF-8 text")
  }

  parser.parse(text) catch e { fail Failure.bad_input("line {e.line}: {e.message}") }
}

// The link is up until it's taken down, and `ends` is its towers' names with a comma between.
spec fn is_link_named(network: Network, link: Link, ends: Str) -> Bool {
  link.one_end < network.towers.size
    and link.other_end < network.towers.size
    and routing_rules.is_up(network, [], link.one_end, link.other_end)
    and ends.parts(',') == [network.towers[link.one_end].name, network.towers[link.other_end].name]
}

fn find_link(network: Network, ends: Str) -> Link {
  claim if succeeds { is_link_named(network, result, ends) }

  [a, b] =
    ends.split(',').list()[..] else fail Failure.bad_input("--down: expected two towers, as in A,B")
  link = Link { one_end: find_tower(network, a), other_end: find_tower(network, b) }
  if not network.has_link(link.pair()) {
    fail Failure.bad_input("--down: there's no link between {a} and {b}")
  }

  link
}

fn find_tower(network: Network, name: Str) -> TowerId {
  network.towers.find_where(tower => tower.name == name)
    else fail Failure.bad_input("--down: there's no tower named {name}")
}

fn print_lines(lines: [Text]) fails io.Error {
  claim if succeeds { io.printed() == joined(lines) }

  io.with_stdout(add => for line in lines { add("{line}\n") })
}

spec fn joined(lines: [Text]) -> [u8] { lines.flat_map(line => "{line}\n".bytes) }

// The network that was read was audited as the options ask, and at least one block was traced. The
// report of those findings is all that was printed, and `is_all_clear` says whether they have no
// flag and no fault. --each-link adds to both.
spec fn has_reported(options: Options, is_all_clear: Bool) -> Bool {
  any read_network(_) returned parsed {
    any audit.audit(audited, down, notes_routes) returned findings {
      identical(audited, parsed.network)
        and notes_routes == options.routes
        and findings.size > 0
        and (match options.down {
          none => down.size == 0
          some(ends) => down.size == 1 and is_link_named(audited, down[0], ends)
        })
        and any report.render(network, _, flags, shown, only_faults) returned lines {
          identical(network, audited)
            and flags == parsed.flags
            and shown == findings
            and only_faults == options.faults
            and if options.each_link {
              has_added_trials(
                network,
                down,
                only_faults,
                notes_routes,
                lines,
                report_rules.is_faultless(flags, findings),
                is_all_clear,
              )
            } else {
              io.printed() == joined(lines)
                and is_all_clear == report_rules.is_faultless(flags, findings)
            }
        }
    }
  }
}

// The true trials were printed after the first report's lines. All is clear if that report was, and
// no link is harmful. And then every address is healthy, whichever one link is lost.
spec fn has_added_trials(
  network: Network,
  down: [Link],
  only_faults: Bool,
  notes_routes: Bool,
  lines: [Text],
  was_faultless: Bool,
  is_all_clear: Bool,
) -> Bool {
  any report.render_trials(named, trials, only_harmful) returned added {
    identical(named, network)
      and only_harmful == only_faults
      and outage_rules.are_true_trials(network, down, trials)
      and (every trial in trials {
        outage_rules.has_true_routes(network, down, notes_routes, trial)
      })
      and io.printed() == joined(lines + added)
      and is_all_clear == (was_faultless and every trial in trials { trial.hurt.size == 0 })
      and if is_all_clear { outage_rules.survives_any_loss(network, down) }
  }
}

// Returns true if nothing is wrong with the network.
fn run(options: Options) -> Bool {
  claim if succeeds { has_reported(options, result) }

  parsed = read_network(options.file)
  var down = List<Link>()
  if options.down is some(ends) { down.push(find_link(parsed.network, ends)) }
  if parsed.network.customers.is_empty() { fail Failure.bad_input("the file has no customers") }

  findings = audit.audit(parsed.network, down, options.routes)
  var lines = report.render(parsed.network, down, parsed.flags, findings, options.faults)
  var is_all_clear = report.is_all_clear(parsed.flags, findings)
  if options.each_link {
    trials = outages.try_each_link(parsed.network, down, findings, options.routes)
    lines.append(report.render_trials(parsed.network, trials, options.faults))
    if trials.any(trial => trial.is_harmful()) { is_all_clear = false }
    if is_all_clear {
      proof outage_rules.harmless_means_safe(parsed.network, down, findings, trials)
    }
  }

  print_lines(lines) catch e { fail Failure.write_failed("the report is incomplete: {e}") }
  is_all_clear
}

fn report_error(exit_code: u8, message: Str) -> u8 {
  io.report(exit_code, "towertrace: {system.unquoted_line(message)}")
}

fn main() -> u8 {
  // Apart from --help and a refused command line, 0 and 1 come only after a whole report, and 0
  // means that it has no flag, no fault and no harmful link.
  claim if result <= 1 {
    cli.read<Options> failed _ or any cli.read<Options>(_, _, _, _, _) returned options {
      has_reported(options, result == 0)
    }
  }

  claim if run returned _ { result <= 1 }

  options = cli.read<Options>("towertrace", reject_repeats: true) catch e { return cli.report(e) }
  is_all_clear = run(options) catch failure {
    return match failure {
      :bad_input(message) => report_error(2, message)
      :write_failed(message) => report_error(3, message)
    }
  }

  if is_all_clear { 0 } else { 1 }
}
