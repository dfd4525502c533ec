// Runs the real main on files that it has to refuse. parser.tests tries many more bad lines.
import server/scenarios { run_command, write_file }
import ./helpers { one_tower, refused, with_line, with_tool }

// Files with nothing to trace.

test "a file that can't be used gives no report" with scenarios {
  with_tool(() => {
    write_file("binary", [u8(0xff)])
    expect run_command("missing") == refused("\"missing\": no such file or folder")
    expect run_command("binary") == refused("line 1: the file isn't UTF-8 text")
    expect run_command("-", input: "{one_tower}route ::/0 via b")
      == refused("line 3: there's no tower named b")
  })
}

test "an empty file isn't all clear" with scenarios {
  with_tool(() => {
    expect run_command("-", input: "") == refused("the file has no customers")
  })
}

test "flags don't earn a report without customers, and other refusals come first" with scenarios {
  flagged = "{one_tower}route 10.0.0.1/8 via a"
  with_tool(() => {
    expect run_command("-", input: flagged) == refused("the file has no customers")
    expect run_command("-", input: "tower a b") == refused("line 1: expected tower NAME")
    expect run_command("- --down a,b", input: flagged)
      == refused("--down: there's no tower named b")
  })
}

// Lines that have a fault of their own.

test "a route via mast#2 isn't traced through mast" with scenarios {
  with_tool(() => {
    expect run_command("-", input: with_line(7, "  route 10.0.0.0/24 via mast#2"))
      == refused("line 7: a # needs a space before it")
  })
}

test "a route that follows a pasted line separator isn't lost in a comment" with scenarios {
  input = """
    link a b
    tower a
      gateway 192.0.2.1
      route 10.0.0.0/8 via b
    tower b
      customer 10.0.0.0/24 Ann
      route 0.0.0.0/0 via a  # the way out\u{2028}  route 10.0.0.0/25 via a
    """

  with_tool(() => {
    expect run_command("-", input: input)
      == refused("line 7: a line has to end with LF or CR LF, not U+2028")
  })
}

test "a line separator is refused in a comment that isn't on the last line" with scenarios {
  input = with_line(4, "  route 0.0.0.0/0 via hub # the school\u{2028}  route 10.0.0.0/25 via hub")
  with_tool(() => {
    expect run_command("-", input: input)
      == refused("line 4: a line has to end with LF or CR LF, not U+2028")
  })
}

test "a customer's second block isn't taken for part of its name" with scenarios {
  with_tool(() => {
    expect run_command("-", input: with_line(3, "  customer 10.0.0.0/24 10.0.1.0/24 Ann"))
      == refused("line 3: 10.0.1.0/24 is a second block, and each block needs its own line")
    expect run_command("-", input: with_line(3, "  customer 10.0.0.0/24 Ann and 2001:db8:1::5/48"))
      == refused("line 3: 2001:db8:1::5/48 is a second block, and each block needs its own line")
  })
}

test "a gateway that mixes families or repeats an address gives no report" with scenarios {
  mixed = with_line(6, "  gateway 198.51.100.1 2001:db8::1")
  repeated = """
    tower hub
      gateway 2001:db8::1 2001:db8::2 2001:DB8:0::1
      customer 2001:db8:1::/64 Ann
    """

  with_tool(() => {
    expect run_command("-", input: mixed) == refused("line 6: a gateway can't mix IPv4 and IPv6")
    expect run_command("-", input: repeated)
      == refused("line 2: a gateway can't list an address twice")
  })
}

// Which line is blamed.

test "a mistyped tower line is blamed, and not the good line that names the tower" with scenarios {
  (line, fault) = each(
    ("Tower hub", "expected tower, link, route, customer or gateway"),
    ("tower hub town", "expected tower NAME"),
    ("tower hub,", "a tower's name can't have a comma"),
    ("tower mast", "there's already a tower named mast"),
  )

  with_tool(() => {
    expect run_command("-", input: with_line(5, line)) == refused("line 5: {fault}")
  })
}

test "a link from an unknown tower to itself is blamed, ahead of the lines above it"
    with scenarios {
  input = """
    tower hub
      customer 10.0.0.0/24 Ann
      route 0.0.0.0/0 via mast
    link spur spur
    """

  with_tool(() => {
    expect run_command("-", input: input) == refused("line 4: spur can't be linked to itself")
  })
}

test "if no line has a fault of its own, the first to name an unknown tower is blamed"
    with scenarios {
  with_tool(() => {
    expect run_command(each("-", "- --down a,b"), input: with_line(5, "tower hubb"))
      == refused("line 1: there's no tower named hub")
  })
}

test "the first customer with no gateway is blamed, ahead of a bad --down" with scenarios {
  ipv6_blocks = "  customer 2001:db8:1::/48 Ann\n  customer 2001:db8:2::/48 Ben"
  with_tool(() => {
    expect run_command("- --down hub,spur", input: with_line(4, ipv6_blocks))
      == refused("line 4: there's no IPv6 gateway to trace this block from")
  })
}

// Text that isn't UTF-8.

test "a Latin-1 letter in a comment is blamed on its line" with scenarios {
  (before, after) = with_line(4, "  route 0.0.0.0/0 via hub # caf?").cut('?')
  with_tool(() => {
    write_file("latin", concat([before, [0xe9], after else panic("there's a ?")]))
    expect run_command("latin") == refused("line 4: the file isn't UTF-8 text")
  })
}

// Latin-1, a stray continuation, a character that's cut short, an overlong LF and a surrogate.
const broken_characters: List<List<u8>> = [
  [0xe9],
  [0x80],
  [0xf0, 0x9f, 0x93],
  [0xc0, 0x8a],
  [0xed, 0xa0, 0x80],
]

test "the first line that isn't UTF-8 is named, whatever else is wrong with the file" (
  above: List<Text>,
  start: Text,
  below: List<u8>,
) with scenarios {
  ending = each("\n", "\r\n")
  lines = (above + ["café\u{2028}", "", start]).map(line => line.replace("\n", ""))
  with_tool(() => {
    for broken in broken_characters {
      for rest in [[], concat([ending, below])] {
        write_file("mixed", concat([lines.join(ending), broken, rest]))
        expect run_command("mixed") == refused("line {lines.size}: the file isn't UTF-8 text")
      }
    }
  })
}
