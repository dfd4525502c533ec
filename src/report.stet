// Puts the findings into words.

import printf
import ./addresses { Family, Position, Prefix }
import ./audit { Finding, Reply, Verdict }
import ./flags { Flag, Slip }
import ./network { Customer, CustomerId, Host, Link, Network, RouteId }
import ./outages { Trial }
import ./report_rules as rules
import ./tracer { Trail }

// One line of the report. Those that claims are about stay as data until the end.
pub type Row =
  | flag(Flag)
  | without(Link)
  | heading(CustomerId)
  | cut_off(CustomerId)
  | range(family: Family, first: Position, last: Position, verdict: Verdict)
  | other(Text)

// The prefixes that have been put in brackets so far. The same few are on most paths, and asking Go
// to spell one costs far more than looking it up.
type Spellings = Map<Prefix, Text>

// Returns the lines of the report.
pub fn render(
  network: Network,
  down: [Link],
  flags: [Flag],
  findings: [Finding],
  only_faults: Bool,
) -> List<Text> {
  claim any lay_out(_, _, _, _, _) returned rows {
    rules.shows_findings(rows, network, flags, findings, findings.size, only_faults)
      and rules.are_lines_of(rows, result)
  }

  lines_of(network, lay_out(network, down, flags, findings, only_faults))
}

// Returns the lines that --each-link adds to the report.
pub fn render_trials(network: Network, trials: [Trial], only_faults: Bool) -> List<Text> {
  claim any lay_out_trials(_, _, _) returned rows {
    rules.claimed_rows(rows) == rules.sections_of(network, trials)
      and rules.are_lines_of(rows, result)
  }

  lines_of(network, lay_out_trials(network, trials, only_faults))
}

fn lines_of(network: Network, rows: [Row]) -> List<Text> {
  claim rules.are_lines_of(rows, result)

  var lines = List<Text>()
  for row in rows { lines.push(line_of(network, row)) }

  lines
}

fn lay_out(
  network: Network,
  down: [Link],
  flags: [Flag],
  findings: [Finding],
  only_faults: Bool,
) -> List<Row> {
  claim rules.shows_findings(result, network, flags, findings, findings.size, only_faults)

  var rows = flags.map(flag => Row.flag(flag))
  if not rows.is_empty() { rows.push(:other("")) }
  for link in down {
    (a, b) = (network.towers[link.one_end].name, network.towers[link.other_end].name)
    rows.push(:other("The link between {a} and {b} is down."))
    rows.push(:other(""))
  }

  var spellings = Spellings()
  for id, finding in findings {
    invariant rules.shows_findings(rows, network, flags, findings, id, only_faults)

    rows.append(customer_rows(network, id, finding, only_faults, edit spellings))
  }

  rows.push(:other(summary(flags, findings)))
  rows
}

fn lay_out_trials(network: Network, trials: [Trial], only_faults: Bool) -> List<Row> {
  claim rules.claimed_rows(result) == rules.sections_of(network, trials)

  var rows: List<Row> = [:other("")], spellings = Spellings()
  for index, trial in trials {
    invariant rules.claimed_rows(rows) == rules.sections_of(network, trials[..index])

    rows.append(section_rows(network, trial, edit spellings))
  }

  for trial in trials {
    invariant rules.claimed_rows(rows) == rules.sections_of(network, trials)

    if trial.is_harmful() or not only_faults { rows.push(:other(tally(network, trial))) }
  }

  rows.push(:other(trials_summary(trials)))
  rows
}

fn section_rows(network: Network, trial: Trial, edit spellings: Spellings) -> List<Row> {
  claim rules.claimed_rows(result) == rules.section_of(network, trial)

  if not trial.is_harmful() { return [] }
  var rows: List<Row> = [:without(trial.link), :other("")]
  for index, hurt in trial.hurt {
    invariant rules.claimed_rows(rows)
      == [Row.without(trial.link)] + rules.hurt_rows(network, trial.hurt[..index])

    rows.append(match hurt.harm {
      :cut_off => [:cut_off(hurt.customer), :other("")]
      :faults(finding) => customer_rows(network, hurt.customer, finding, false, edit spellings)
    })
  }

  rows
}

fn customer_rows(
  network: Network,
  id: CustomerId,
  finding: Finding,
  only_faults: Bool,
  edit spellings: Spellings,
) -> List<Row> {
  claim id < network.customers.size
  claim rules.claimed_rows(result)
    == rules.rows_of(id, network.customers[id].block.family, finding, only_faults)

  family = network.customers[id].block.family
  shown = finding.ranges.filter(range => not only_faults or range.verdict != :healthy)
  if shown.is_empty() { return [] }
  var rows: List<Row> = [:heading(id)]
  for index, range in shown {
    invariant rules.claimed_rows(rows)
      == [Row.heading(id)] + rules.range_rows(family, shown[..index])

    rows.push(:range(family, range.first, range.last, range.verdict))
    if range.verdict == :healthy { continue }
    outward = describe(network, range.outward, range.routes, :customer(id), edit spellings)
    rows.push(:other("    out:  {outward}"))
    rows.push(:other("    back: {describe_reply(network, family, finding.back, edit spellings)}"))
  }

  rows.push(:other(""))
  rows
}

fn line_of(network: Network, row: Row) -> Text {
  claim rules.is_line_of(row, result)

  // Names come from the file, and mustn't be able to redraw the terminal.
  match row {
    :flag(flag) => "line {flag.line}: {printf.replace_control_chars(explain(network, flag.slip))}"
    :without(link) => printf.replace_control_chars("Without {link_name(network, link)}:")
    :heading(id) => printf.replace_control_chars(heading(network, network.customers[id]))
    :cut_off(id) =>
      printf.replace_control_chars("{heading(network, network.customers[id])} (cut off)")
    :other(text) => printf.replace_control_chars(text)
    :range(family, first, last, verdict) => {
      (from, to) = (addresses.format_address(family, first), addresses.format_address(family, last))
      "  {from} - {to}: {words_for(verdict)}"
    }
  }
}

pub fn is_all_clear(flags: [Flag], findings: [Finding]) -> Bool {
  claim result == rules.is_faultless(flags, findings)

  flags.is_empty()
    and findings.all(finding => finding.ranges.all(range => range.verdict == :healthy))
}

fn explain(network: Network, slip: Slip) -> Text {
  match slip {
    :host_bits(text, prefix) =>
      "{text} has stray host bits, and is read as {addresses.format_prefix(prefix)}"
    :no_link(tower, neighbor) => {
      (from, to) = (network.towers[tower].name, network.towers[neighbor].name)
      "{from} has no link to {to}, so this route is never used"
    }
    :leads_back(prefix, outside) => {
      route = addresses.format_prefix(prefix)
      address = addresses.format_address(outside.family, outside.position)
      "{route} leads back into the network, but holds the outside address {address}"
    }
  }
}

fn heading(network: Network, customer: Customer) -> Text {
  tower = network.towers[customer.tower].name
  "{customer.name}: {addresses.format_prefix(customer.block)} at {tower}"
}

fn link_name(network: Network, link: Link) -> Text {
  "{network.towers[link.one_end].name},{network.towers[link.other_end].name}"
}

table words_for(verdict: Verdict) -> Str {
  :healthy     => "healthy"
  :loops       => "loops"
  :vanishes    => "vanishes"
  :no_way_back => "no way back"
}

fn describe(
  network: Network,
  trail: Trail,
  routes: [RouteId],
  meant_for: Host,
  edit spellings: Spellings,
) -> Text {
  var towers = ""
  for index, id in trail.towers {
    tower = network.towers[id]
    if index > 0 { towers.add(" > ") }
    towers.add(tower.name)
    if routes.get(index) is some(route) {
      prefix = tower.routes[route].prefix
      towers.add(" [{spellings.get_or_insert_by(prefix, () => addresses.format_prefix(prefix))}]")
    }
  }

  match trail.ending {
    :loops_to(next) => "{towers} > {network.towers[next].name} (loop)"
    :no_route => "{towers} (no usable route)"
    :delivered(host) if host == meant_for => "{towers} (arrives)"
    :delivered(:gateway) => "{towers} (taken by the gateway)"
    :delivered(:customer(id)) => {
      other = network.customers[id]
      "{towers} (taken by {other.name}, {addresses.format_prefix(other.block)})"
    }
  }
}

fn describe_reply(
  network: Network,
  family: Family,
  reply: Reply,
  edit spellings: Spellings,
) -> Text {
  path = describe(network, reply.trail, reply.routes, :gateway, edit spellings)
  listed = network.gateways[family].addresses
  if listed.size == 1 { return path }
  "{path} for {addresses.format_address(family, listed[reply.to].position)}"
}

fn summary(flags: [Flag], findings: [Finding]) -> Text {
  blocks = findings.size.with_noun("block", "blocks")
  ranges = findings.sum(finding => finding.ranges.size).with_noun("range", "ranges")
  counts = [
    "{count(findings, :healthy).with_commas()} healthy",
    "{count(findings, :loops).with_commas()} looping",
    "{count(findings, :vanishes).with_commas()} vanishing",
    "{count(findings, :no_way_back).with_commas()} with no way back",
  ]

  "{blocks} in {ranges}: {counts.join(", ")}. {flags.size.with_noun("flag", "flags")}."
}

fn count(findings: [Finding], verdict: Verdict) -> Int {
  findings.sum(finding => finding.ranges.count(range => range.verdict == verdict))
}

fn tally(network: Network, trial: Trial) -> Text {
  blocks = trial.hurt.size.with_noun("block", "blocks")
  cut_off = trial.hurt.count(hurt => hurt.harm is :cut_off).with_commas()
  "{link_name(network, trial.link)}: {blocks} hurt, {cut_off} cut off"
}

fn trials_summary(trials: [Trial]) -> Text {
  links = trials.size.with_noun("link", "links")
  harmful = trials.count(trial => trial.is_harmful()).with_commas()
  at_risk = Set.of(trials.flat_map(trial => trial.hurt.map(hurt => hurt.customer)))
  "{links} tried, {harmful} harmful. {at_risk.size.with_noun("block", "blocks")} at risk."
}
