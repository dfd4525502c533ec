// What the other files of tests share.
import ./addresses
import ./audit { Finding }
import ./network { Network }
import ./parser

// Semicolons stand for line breaks.
pub fn hub_and_spoke(hub: Str, spoke: Str) -> Network {
  text = "link hub spoke;tower hub;gateway 192.0.2.1;gateway 2001:db8::1;{hub};tower spoke;{spoke}"
  parser.parse(text.replace(";", "\n")).network
}

// Lines for the spoke, with a customer whose replies go to the hub.
pub const ann = "customer 10.0.0.0/24 Ann;route 0.0.0.0/0 via hub"

// A line for each range, with its customer and its verdict.
pub fn listed(parsed: Network, findings: [Finding]) -> List<Text> {
  var lines = List<Text>()
  for id, finding in findings {
    customer = parsed.customers[id]
    for range in finding.ranges {
      first = addresses.format_address(customer.block.family, range.first)
      last = addresses.format_address(customer.block.family, range.last)
      lines.push("{customer.name} {first}-{last} {range.verdict.name}")
    }
  }

  lines
}
