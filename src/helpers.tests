// What the other files of tests share.
import server/scenarios { CommandResult, write_file }
import ./addresses
import ./audit { Finding }
import ./main
import ./network { Network }
import ./parser { Parsed }

pub const kiambu: [u8] = embed "../examples/kiambu.net"

// In the scene, `run_command` runs the real main, and the real Go code, on a simulated machine.
pub fn with_tool(scene: fn()) {
  scenarios.run(main.main, autostart: false, () => {
    write_file("kiambu.net", kiambu)
    scene()
  })
}

pub fn refused(message: Str) -> CommandResult {
  CommandResult { exit_code: 2, stderr: "towertrace: {message}\n" }
}

pub const one_tower = "tower a\ngateway 192.0.2.1\n"

const healthy_file = """
  link hub mast
  tower mast
    customer 10.0.0.0/24 Ann
    route 0.0.0.0/0 via hub
  tower hub
    gateway 198.51.100.1 203.0.113.9
    route 10.0.0.0/24 via mast
  """

// That healthy file, with the line of this number replaced.
pub fn with_line(number: Int, line: Str) -> Text {
  var lines = healthy_file.lines()
  lines[number - 1] = line
  lines.join("\n") + "\n"
}

// Parses a file in which semicolons stand for line breaks.
pub fn parse_compact(text: Str) -> Parsed { parser.parse(text.replace(";", "\n")) }

pub fn hub_and_spoke(hub: Str, spoke: Str) -> Network {
  text = "link hub spoke;tower hub;gateway 192.0.2.1;gateway 2001:db8::1;{hub};tower spoke;{spoke}"
  parse_compact(text).network
}

// Lines for the spoke, with a customer whose replies go to the hub.
pub const ann = "customer 10.0.0.0/24 Ann;route 0.0.0.0/0 via hub"

// A line for each range, with its customer and its verdict.
pub fn listed(parsed: Network, findings: [Finding]) -> List<Text> {
  var lines = List<Text>()
  for id, finding in findings {
    customer = parsed.customers[id]
    for range in finding.ranges {
      first = addresses.format_address(customer.block.family, range.first)
      last = addresses.format_address(customer.block.family, range.last)
      lines.push("{customer.name} {first}-{last} {range.verdict.name}")
    }
  }

  lines
}
