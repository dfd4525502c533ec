// What the report has to say, written out for claims. Nothing here runs, and none of it calls the
// code that words the report.

import ./addresses { Family }
import ./audit { Finding, Range, Verdict }
import ./flags { Flag }
import ./netip { Netip }
import ./network { CustomerId, Network }
import ./outages { Hurt, Trial }
import ./report { Row }

pub spec fn claimed_rows(rows: [Row]) -> [Row] { rows.filter(row => row is not :other(_)) }

pub spec fn range_rows(family: Family, ranges: [Range]) -> [Row] {
  ranges.map(range => Row.range(family, range.first, range.last, range.verdict))
}

// A customer's heading, and then its ranges. Only a healthy range is ever left out.
pub spec fn rows_of(id: CustomerId, family: Family, finding: Finding, only_faults: Bool) -> [Row] {
  shown = finding.ranges.filter(range => not (only_faults and range.verdict == :healthy))
  if shown.is_empty() { [] } else { [Row.heading(id)] + range_rows(family, shown) }
}

spec fn rows_before(network: Network, findings: [Finding], count: Int, only_faults: Bool) -> [Row] {
  if not (0 < count <= findings.size and count <= network.customers.size) { return [] }
  id = count - 1
  rows_before(network, findings, id, only_faults)
    + rows_of(id, network.customers[id].block.family, findings[id], only_faults)
}

// Every flag comes first, and then the headings and ranges of the first `count` findings, once each
// and in order.
pub spec fn shows_findings(
  rows: [Row],
  network: Network,
  flags: [Flag],
  findings: [Finding],
  count: Int,
  only_faults: Bool,
) -> Bool {
  count <= network.customers.size
    and claimed_rows(rows)
      == flags.map(flag => Row.flag(flag)) + rows_before(network, findings, count, only_faults)
}

// Each harmful link has a section, in the same order as the trials.
pub spec fn sections_of(network: Network, trials: [Trial]) -> [Row] {
  trials.flat_map(trial => section_of(network, trial))
}

pub spec fn section_of(network: Network, trial: Trial) -> [Row] {
  if trial.hurt.size == 0 { [] } else { [Row.without(trial.link)] + hurt_rows(network, trial.hurt) }
}

// A block that's cut off has just its heading, and any other has all of its hurt ranges too.
pub spec fn hurt_rows(network: Network, listed: [Hurt]) -> [Row] {
  listed.flat_map(hurt => rows_of_hurt(network, hurt))
}

spec fn rows_of_hurt(network: Network, hurt: Hurt) -> [Row] {
  :faults(finding) = hurt.harm else return [Row.cut_off(hurt.customer)]
  customer = network.customers.get(hurt.customer) else return []
  rows_of(hurt.customer, customer.block.family, finding, false)
}

// A range's line has its two ends as Go printed them, and its verdict in README.md's words. No
// other line has a line break or an escape that could forge one.
pub spec fn is_line_of(row: Row, line: Text) -> Bool {
  match row {
    :range(family, first, last, verdict) => any Netip.format_address(low) returned from {
      any Netip.format_address(high) returned to {
        addresses.are_bits_of(low, family, first)
          and addresses.are_bits_of(high, family, last)
          and line == "  {from} - {to}: {word_for(verdict)}"
      }
    }
    :flag(flag) => line.starts_with("line {flag.line}: ") and is_plain(line)
    :without(_) | :heading(_) | :cut_off(_) | :other(_) => is_plain(line)
  }
}

spec fn is_plain(line: Text) -> Bool {
  every byte in line.bytes { byte >= ' ' }
}

spec fn word_for(verdict: Verdict) -> Str {
  match verdict {
    :healthy => "healthy"
    :loops => "loops"
    :vanishes => "vanishes"
    :no_way_back => "no way back"
  }
}

pub spec fn are_lines_of(rows: [Row], lines: [Text]) -> Bool {
  lines.size == rows.size and every at in 0..rows.size { is_line_of(rows[at], lines[at]) }
}

pub spec fn is_faultless(flags: [Flag], findings: [Finding]) -> Bool {
  flags.size == 0 and every finding in findings {
    every range in finding.ranges { range.verdict == :healthy }
  }
}
