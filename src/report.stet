// Puts the findings into words.

import printf
import ./addresses
import ./audit { Finding, Range, Verdict }
import ./network { Customer, CustomerId, Host, Link, Network }
import ./parser { Flag, Slip }
import ./tracer { Trail }

pub fn render(
  network: Network,
  down: Link?,
  flags: [Flag],
  findings: [Finding],
  only_faults: Bool,
) -> Text {
  var lines = flags.map(flag => "line {flag.line}: {explain(network, flag.slip)}")
  if not lines.is_empty() { lines.push("") }
  if down is some(link) {
    (a, b) = (network.towers[link.one_end].name, network.towers[link.other_end].name)
    lines.push("The link between {a} and {b} is down.")
    lines.push("")
  }

  for id, finding in findings {
    shown = finding.ranges.filter(range => not only_faults or range.verdict != :healthy)
    if shown.is_empty() { continue }
    lines.push(heading(network, network.customers[id]))
    for range in shown { lines.append(range_lines(network, id, range, finding.back)) }
    lines.push("")
  }

  lines.push(summary(flags, findings))

  // Names come from the file, and mustn't be able to redraw the terminal.
  lines.map(line => printf.replace_control_chars(line) + "\n").join("")
}

pub fn is_all_clear(flags: [Flag], findings: [Finding]) -> Bool {
  flags.is_empty()
    and findings.all(finding => finding.ranges.all(range => range.verdict == :healthy))
}

fn explain(network: Network, slip: Slip) -> Text {
  match slip {
    :host_bits(text, prefix) =>
      "{text} has stray host bits, and is read as {addresses.format_prefix(prefix)}"
    :no_link(tower, neighbor) => {
      (from, to) = (network.towers[tower].name, network.towers[neighbor].name)
      "{from} has no link to {to}, so this route is never used"
    }
  }
}

fn heading(network: Network, customer: Customer) -> Text {
  tower = network.towers[customer.tower].name
  "{customer.name}: {addresses.format_prefix(customer.block)} at {tower}"
}

fn range_lines(network: Network, id: CustomerId, range: Range, back: Trail) -> List<Text> {
  family = network.customers[id].block.family
  first = addresses.format_address(family, range.first)
  last = addresses.format_address(family, range.last)
  title = "  {first} - {last}: {words_for(range.verdict)}"
  if range.verdict == :healthy { return [title] }

  [
    title,
    "    out:  {describe(network, range.outward, :customer(id))}",
    "    back: {describe(network, back, :gateway)}",
  ]
}

table words_for(verdict: Verdict) -> Str {
  :healthy     => "healthy"
  :loops       => "loops"
  :vanishes    => "vanishes"
  :no_way_back => "no way back"
}

fn describe(network: Network, trail: Trail, meant_for: Host) -> Text {
  towers = trail.towers.map(tower => network.towers[tower].name).join(" > ")
  match trail.ending {
    :loops_to(next) => "{towers} > {network.towers[next].name} (loop)"
    :no_route => "{towers} (no usable route)"
    :delivered(host) if host == meant_for => "{towers} (arrives)"
    :delivered(:gateway) => "{towers} (taken by the gateway)"
    :delivered(:customer(id)) => {
      other = network.customers[id]
      "{towers} (taken by {other.name}, {addresses.format_prefix(other.block)})"
    }
  }
}

fn summary(flags: [Flag], findings: [Finding]) -> Text {
  blocks = findings.size.with_noun("block", "blocks")
  ranges = findings.sum(finding => finding.ranges.size).with_noun("range", "ranges")
  counts = [
    "{count(findings, :healthy).with_commas()} healthy",
    "{count(findings, :loops).with_commas()} looping",
    "{count(findings, :vanishes).with_commas()} vanishing",
    "{count(findings, :no_way_back).with_commas()} with no way back",
  ]

  "{blocks} in {ranges}: {counts.join(", ")}. {flags.size.with_noun("flag", "flags")}."
}

fn count(findings: [Finding], verdict: Verdict) -> Int {
  findings.sum(finding => finding.ranges.count(range => range.verdict == verdict))
}
