// These tests run the real main, and the real Go code, on a simulated machine.
import server/scenarios { CommandResult, run_command, start_command, write_file }
import ./helpers { kiambu, one_tower, refused, with_line, with_tool }

test "the example's report" with scenarios {
  expected = """
    line 27: 10.30.1.5/24 has stray host bits, and is read as 10.30.1.0/24

    Ruiru Market: 10.20.1.0/24 at ruiru
      10.20.1.0 - 10.20.1.255: healthy

    Thika High School: 10.20.2.0/24 at thika
      10.20.2.0 - 10.20.2.127: healthy
      10.20.2.128 - 10.20.2.255: loops
        out:  nairobi > ruiru > nairobi (loop)
        back: thika > ruiru > nairobi (arrives)

    Limuru Tea Estate: 10.30.0.0/23 at limuru
      10.30.0.0 - 10.30.0.255: vanishes
        out:  nairobi > kiambu (no usable route)
        back: limuru (no usable route)
      10.30.1.0 - 10.30.1.255: no way back
        out:  nairobi > kiambu > limuru (arrives)
        back: limuru (no usable route)

    3 blocks in 5 ranges: 2 healthy, 1 looping, 1 vanishing, 1 with no way back. 1 flag.

    """

  with_tool(() => {
    expect run_command("kiambu.net") == CommandResult { exit_code: 1, stdout: expected }
  })
}

test "--faults leaves out the healthy ranges, and still counts them" with scenarios {
  with_tool(() => {
    shorter = run_command("kiambu.net").stdout
      .replace("Ruiru Market: 10.20.1.0/24 at ruiru\n  10.20.1.0 - 10.20.1.255: healthy\n\n", "")
      .replace("  10.20.2.0 - 10.20.2.127: healthy\n", "")
    expect run_command("kiambu.net --faults") == CommandResult { exit_code: 1, stdout: shorter }
  })
}

test "the exit code is 0 only with no fault and no flag" with scenarios {
  with_tool(() => {
    expect run_command("-", input: "{one_tower}customer 10.0.0.0/8 Ann").exit_code == 0
    expect run_command("-", input: "{one_tower}customer 10.0.0.1/8 Ann").exit_code == 1
    expect run_command("-", input: "{one_tower}tower b\ncustomer 10.0.0.0/8 Ann").exit_code == 1
  })
}

test "the report says who took traffic that was meant for someone else" with scenarios {
  input = "{one_tower}customer 192.0.2.0/24 Ann\ncustomer 192.0.2.128/25 Bo"
  with_tool(() => {
    report = run_command("-", input: input).stdout
    expect report.contains("192.0.2.1 - 192.0.2.1: vanishes\n    out:  a (taken by the gateway)\n")
    expect report.contains("192.0.2.255: vanishes\n    out:  a (taken by Bo, 192.0.2.128/25)\n")
  })
}

test "a name can't send commands to the terminal" with scenarios {
  with_tool(() => {
    report = run_command("-", input: "{one_tower}customer 10.0.0.0/8 A\u{1b}[2J").stdout
    expect report.starts_with("A\u{fffd}[2J: 10.0.0.0/8 at a\n")
    input = "tower a\u{1b}\nroute ::/0 via a\u{1b}\n{one_tower}customer 10.0.0.0/8 Ann"
    flagged = run_command("-", input: input).stdout
    expect flagged.starts_with("line 2: a\u{fffd} has no link to a\u{fffd}, ")
    expect not run_command("-", input: "link a\u{1b}[2J b").stderr.has(0x1b)
  })
}

test "a file that can't be used gives no report" with scenarios {
  with_tool(() => {
    write_file("binary", [u8(0xff)])
    expect run_command("missing") == refused("\"missing\": no such file or folder")
    expect run_command("binary") == refused("line 1: the file isn't UTF-8 text")
    expect run_command("-", input: "{one_tower}route ::/0 via b")
      == refused("line 3: there's no tower named b")
  })
}

test "with a link down, the backups take over on the way out and on the way back" with scenarios {
  with_tool(() => {
    report = run_command("kiambu.net --down ruiru,nairobi").stdout
    expect report.contains("\nThe link between ruiru and nairobi is down.\n")
    expect report.contains("""
        10.20.2.0 - 10.20.2.127: healthy
        10.20.2.128 - 10.20.2.255: loops
          out:  nairobi > kiambu > ruiru > kiambu (loop)
          back: thika > ruiru > kiambu > nairobi (arrives)
      """)
  })
}

test "README.md's example of --each-link" with scenarios {
  added = """

    Without nairobi,ruiru:

    Ruiru Market: 10.20.1.0/24 at ruiru (cut off)

    Thika High School: 10.20.2.0/24 at thika (cut off)

    Without ruiru,thika:

    Thika High School: 10.20.2.0/24 at thika (cut off)

    nairobi,ruiru: 2 blocks hurt, 2 cut off
    ruiru,thika: 1 block hurt, 1 cut off
    nairobi,kiambu: 0 blocks hurt, 0 cut off
    kiambu,limuru: 0 blocks hurt, 0 cut off
    4 links tried, 2 harmful. 2 blocks at risk.

    """

  with_tool(() => {
    first = run_command("kiambu.net --down kiambu,ruiru").stdout
    expect run_command("kiambu.net --each-link --down kiambu,ruiru")
      == CommandResult { exit_code: 1, stdout: first + added }
  })
}

test "README.md's example of --routes" with scenarios {
  with_tool(() => {
    expect run_command("kiambu.net --routes").stdout.contains("""
        10.20.2.128 - 10.20.2.255: loops
          out:  nairobi [10.20.0.0/16] > ruiru [0.0.0.0/0] > nairobi (loop)
          back: thika [0.0.0.0/0] > ruiru [0.0.0.0/0] > nairobi (arrives)
      """)
  })
}

test "only one link that exists can be taken down" with scenarios {
  with_tool(() => {
    expect run_command("kiambu.net --down {each("thika", "thika,ruiru,kiambu")}")
      == refused("--down: expected two towers, as in A,B")
    expect run_command("kiambu.net --down thika,nyeri")
      == refused("--down: there's no tower named nyeri")
    expect run_command("kiambu.net --down thika,limuru")
      == refused("--down: there's no link between thika and limuru")
    expect run_command("kiambu.net --down thika,ruiru --down kiambu,limuru").exit_code == 2
  })
}

test "a reader that goes away ends the tool with 141" with scenarios {
  with_tool(() => {
    process = start_command("kiambu.net")
    process.close_output()
    expect process.wait_for_exit(1m) == 141
  })
}

// Stet's own damaging of inputs leaves out tests that call Go.
test "a damaged file gets a report or one message" (position: u16, new_byte: u8?) with scenarios {
  var input = copy kiambu
  index = Int(position) % input.size
  if new_byte is some(byte) { input[index] = byte } else { input.truncate(index) }
  with_tool(() => {
    write_file("damaged", input)
    outcome = run_command("damaged")
    if outcome.exit_code == 2 {
      expect outcome.stdout == "" and outcome.stderr.count("\n") == 1
    } else {
      expect outcome.exit_code <= 1 and outcome.stderr == ""
      expect outcome.stdout.contains(" with no way back. ")
    }
  })
}

test "a route that follows a pasted line separator isn't lost in a comment" with scenarios {
  input = """
    link a b
    tower a
      gateway 192.0.2.1
      route 10.0.0.0/8 via b
    tower b
      customer 10.0.0.0/24 Ann
      route 0.0.0.0/0 via a  # the way out\u{2028}  route 10.0.0.0/25 via a
    """

  with_tool(() => {
    expect run_command("-", input: input)
      == refused("line 7: a line has to end with LF or CR LF, not U+2028")
  })
}

test "a route via mast#2 isn't traced through mast" with scenarios {
  with_tool(() => {
    expect run_command("-", input: with_line(7, "  route 10.0.0.0/24 via mast#2"))
      == refused("line 7: a # needs a space before it")
  })
}

test "an empty file isn't all clear" with scenarios {
  with_tool(() => {
    expect run_command("-", input: "") == refused("the file has no customers")
  })
}

test "flags don't earn a report without customers, and other refusals come first" with scenarios {
  flagged = "{one_tower}route 10.0.0.1/8 via a"
  with_tool(() => {
    expect run_command("-", input: flagged) == refused("the file has no customers")
    expect run_command("-", input: "tower a b") == refused("line 1: expected tower NAME")
    expect run_command("- --down a,b", input: flagged)
      == refused("--down: there's no tower named b")
  })
}

test "a comment may hold a #, and a default route reaches every listed address" with scenarios {
  input = """
    ## masts#1 and#2
    link hub mast
    tower hub
      gateway 198.51.100.1 203.0.113.9
      route 10.0.0.0/24 via mast\t#was mast#2
    tower mast
      customer 10.0.0.0/24 Shop #4
      route 0.0.0.0/0 via hub
    """

  expected = """
    Shop: 10.0.0.0/24 at mast
      10.0.0.0 - 10.0.0.255: healthy

    1 block in 1 range: 1 healthy, 0 looping, 0 vanishing, 0 with no way back. 0 flags.

    """

  with_tool(() => {
    expect run_command("-", input: input) == CommandResult { exit_code: 0, stdout: expected }
  })
}

test "a tower that reaches only the gateway's own address has no way back" with scenarios {
  input = """
    link hub mast
    tower hub
      gateway 198.51.100.1 203.0.113.9 192.0.2.7
      route 10.0.0.0/24 via mast
    tower mast
      customer 10.0.0.0/24 Ann
      route 198.51.100.1/32 via hub
    """

  expected = """
    Ann: 10.0.0.0/24 at mast
      10.0.0.0 - 10.0.0.255: no way back
        out:  hub > mast (arrives)
        back: mast (no usable route) for 203.0.113.9

    1 block in 1 range: 0 healthy, 0 looping, 0 vanishing, 1 with no way back. 0 flags.

    """

  with_tool(() => {
    expect run_command("-", input: input) == CommandResult { exit_code: 1, stdout: expected }
  })
}

test "replies avoid the link that's down, and a lone address isn't named" with scenarios {
  input = """
    link hub mast
    link hub ridge
    link ridge mast
    tower hub
      gateway 198.51.100.1
      gateway 2001:db8::1 2001:DB8:FFFF:0::9
      route 10.0.0.0/25 via ridge
      route 2001:db8:1::/48 via mast
      route 2001:db8:1::/48 via ridge
    tower ridge
      route 10.0.0.0/24 via mast
      route 0.0.0.0/0 via hub
      route 2001:db8::/64 via hub
      route ::/0 via mast
    tower mast
      customer 10.0.0.0/24 Ann
      customer 2001:db8:1::/120 Ben
      route 0.0.0.0/0 via ridge
      route ::/0 via hub
      route ::/0 via ridge
    """

  expected = """
    The link between hub and mast is down.

    Ann: 10.0.0.0/24 at mast
      10.0.0.128 - 10.0.0.255: vanishes
        out:  hub (no usable route)
        back: mast > ridge > hub (arrives)

    Ben: 2001:db8:1::/120 at mast
      2001:db8:1:: - 2001:db8:1::ff: no way back
        out:  hub > ridge > mast (arrives)
        back: mast > ridge > mast (loop) for 2001:db8:ffff::9

    2 blocks in 3 ranges: 1 healthy, 0 looping, 1 vanishing, 1 with no way back. 0 flags.

    """

  with_tool(() => {
    expect run_command("- --down hub,mast --faults", input: input)
      == CommandResult { exit_code: 1, stdout: expected }
  })
}

test "each listed address in a customer's block is taken by the gateway" with scenarios {
  input = """
    link hub mast
    link hub ridge
    tower hub
      gateway 198.51.100.1 203.0.113.9 203.0.113.10
      route 203.0.113.0/28 via mast
    tower mast
      customer 203.0.113.0/28 Ann
      route 0.0.0.0/0 via hub
    tower ridge
      customer 10.0.1.0/24 Ben
      route 0.0.0.0/0 via hub
    """

  expected = """
    line 5: 203.0.113.0/28 leads back into the network, but holds the outside address 203.0.113.9

    Ann: 203.0.113.0/28 at mast
      203.0.113.0 - 203.0.113.8: no way back
        out:  hub > mast (arrives)
        back: mast (taken by Ann, 203.0.113.0/28) for 203.0.113.9
      203.0.113.9 - 203.0.113.10: vanishes
        out:  hub (taken by the gateway)
        back: mast (taken by Ann, 203.0.113.0/28) for 203.0.113.9
      203.0.113.11 - 203.0.113.15: no way back
        out:  hub > mast (arrives)
        back: mast (taken by Ann, 203.0.113.0/28) for 203.0.113.9

    Ben: 10.0.1.0/24 at ridge
      10.0.1.0 - 10.0.1.255: vanishes
        out:  hub (no usable route)
        back: ridge > hub (arrives) for 198.51.100.1

    2 blocks in 4 ranges: 0 healthy, 0 looping, 2 vanishing, 2 with no way back. 1 flag.

    """

  with_tool(() => {
    expect run_command("-", input: input) == CommandResult { exit_code: 1, stdout: expected }
  })
}

test "a gateway that mixes families or repeats an address gives no report" with scenarios {
  mixed = with_line(6, "  gateway 198.51.100.1 2001:db8::1")
  repeated = """
    tower hub
      gateway 2001:db8::1 2001:db8::2 2001:DB8:0::1
      customer 2001:db8:1::/64 Ann
    """

  with_tool(() => {
    expect run_command("-", input: mixed) == refused("line 6: a gateway can't mix IPv4 and IPv6")
    expect run_command("-", input: repeated)
      == refused("line 2: a gateway can't list an address twice")
  })
}

test "a gateway that sends outside traffic back in is flagged" with scenarios {
  expected = """
    line 7: 0.0.0.0/0 leads back into the network, but holds the outside address 203.0.113.9

    Ann: 10.0.0.0/24 at mast
      10.0.0.0 - 10.0.0.255: healthy

    1 block in 1 range: 1 healthy, 0 looping, 0 vanishing, 0 with no way back. 1 flag.

    """

  with_tool(() => {
    expect run_command("-", input: with_line(7, "  route 0.0.0.0/0 via mast"))
      == CommandResult { exit_code: 1, stdout: expected }
  })
}

test "that flag comes once and last, even if the link is missing or down" with scenarios {
  input = """
    link hub mast
    link hub ridge
    tower hub
      route 2001:db8:1::/48 via mast
      route 2001:DB8:F::1/48 via spur
      route 2001:db8:e::7/128 via ridge
      gateway 2001:db8::1 2001:db8:e::7 2001:db8:f::9 2001:db8:f::2
    tower mast
      customer 2001:db8:1::/48 Ben
      route ::/0 via hub
    tower ridge
    tower spur
    """

  expected = """
    line 5: 2001:DB8:F::1/48 has stray host bits, and is read as 2001:db8:f::/48
    line 5: hub has no link to spur, so this route is never used
    line 5: 2001:db8:f::/48 leads back into the network, but holds the outside address 2001:db8:f::9
    line 6: 2001:db8:e::7/128 leads back into the network, but holds the outside address 2001:db8:e::7

    The link between hub and ridge is down.

    1 block in 1 range: 1 healthy, 0 looping, 0 vanishing, 0 with no way back. 4 flags.

    """

  with_tool(() => {
    expect run_command("- --faults --down hub,ridge", input: input)
      == CommandResult { exit_code: 1, stdout: expected }
  })
}

test "a customer's second block isn't taken for part of its name" with scenarios {
  with_tool(() => {
    expect run_command("-", input: with_line(3, "  customer 10.0.0.0/24 10.0.1.0/24 Ann"))
      == refused("line 3: 10.0.1.0/24 is a second block, and each block needs its own line")
    expect run_command("-", input: with_line(3, "  customer 10.0.0.0/24 Ann and 2001:db8:1::5/48"))
      == refused("line 3: 2001:db8:1::5/48 is a second block, and each block needs its own line")
  })
}

test "names with a slash or an address are good, and so are a gateway's other routes"
    with scenarios {
  input = """
    link hub mast
    link hub six
    tower hub
      gateway 198.51.100.1 203.0.113.9
      route 198.51.100.0/24 via mast
      route 2001:db8:1::/48 via mast
      route ::/0 via six
    tower six
      gateway 2001:db8::1 2001:db8:f::9
      route 2001:db8:1::/48 via hub
      route 0.0.0.0/0 via hub
    tower mast
      customer 198.51.100.128/25 Shop 24/7 c/o Ann # was 10.0.1.0/24
      customer 2001:db8:1::/48 Camera 10.0.1.9
      route 0.0.0.0/0 via hub
      route ::/0 via hub
    """

  expected = """
    Shop 24/7 c/o Ann: 198.51.100.128/25 at mast
      198.51.100.128 - 198.51.100.255: healthy

    Camera 10.0.1.9: 2001:db8:1::/48 at mast
      2001:db8:1:: - 2001:db8:1:ffff:ffff:ffff:ffff:ffff: healthy

    2 blocks in 2 ranges: 2 healthy, 0 looping, 0 vanishing, 0 with no way back. 0 flags.

    """

  with_tool(() => {
    expect run_command("-", input: input) == CommandResult { exit_code: 0, stdout: expected }
  })
}

test "a mistyped tower line is blamed, and not the good line that names the tower" with scenarios {
  (line, fault) = each(
    ("Tower hub", "expected tower, link, route, customer or gateway"),
    ("tower hub town", "expected tower NAME"),
    ("tower hub,", "a tower's name can't have a comma"),
    ("tower mast", "there's already a tower named mast"),
  )

  with_tool(() => {
    expect run_command("-", input: with_line(5, line)) == refused("line 5: {fault}")
  })
}

test "if no line has a fault of its own, the first to name an unknown tower is blamed"
    with scenarios {
  with_tool(() => {
    expect run_command(each("-", "- --down a,b"), input: with_line(5, "tower hubb"))
      == refused("line 1: there's no tower named hub")
  })
}

test "a Latin-1 letter in a comment is blamed on its line" with scenarios {
  (before, after) = with_line(4, "  route 0.0.0.0/0 via hub # caf?").cut('?')
  with_tool(() => {
    write_file("latin", concat([before, [0xe9], after else panic("there's a ?")]))
    expect run_command("latin") == refused("line 4: the file isn't UTF-8 text")
  })
}

// Latin-1, a stray continuation, a character that's cut short, an overlong LF and a surrogate.
const broken_characters: List<List<u8>> = [
  [0xe9],
  [0x80],
  [0xf0, 0x9f, 0x93],
  [0xc0, 0x8a],
  [0xed, 0xa0, 0x80],
]

test "the first line that isn't UTF-8 is named, whatever else is wrong with the file" (
  above: List<Text>,
  start: Text,
  below: List<u8>,
) with scenarios {
  ending = each("\n", "\r\n")
  lines = (above + ["café\u{2028}", "", start]).map(line => line.replace("\n", ""))
  with_tool(() => {
    for broken in broken_characters {
      for rest in [[], concat([ending, below])] {
        write_file("mixed", concat([lines.join(ending), broken, rest]))
        expect run_command("mixed") == refused("line {lines.size}: the file isn't UTF-8 text")
      }
    }
  })
}

test "a file that was saved on Windows is read, and a name's words get one space each"
    with scenarios {
  lines = [
    "\u{feff}# saved on Windows",
    "link hub mast",
    "tower hub",
    "\tgateway 198.51.100.1 203.0.113.9",
    "\troute 10.0.0.0/23 via mast",
    "tower mast",
    "\tcustomer 10.0.0.0/24 Café \t Mũrang'a",
    "\tcustomer 10.0.1.7/32 Pump",
    "\troute 0.0.0.0/0 via hub",
  ]

  expected = """
    Café Mũrang'a: 10.0.0.0/24 at mast
      10.0.0.0 - 10.0.0.255: healthy

    Pump: 10.0.1.7/32 at mast
      10.0.1.7 - 10.0.1.7: healthy

    2 blocks in 2 ranges: 2 healthy, 0 looping, 0 vanishing, 0 with no way back. 0 flags.

    """

  with_tool(() => {
    write_file("nets/coast.net", lines.join("\r\n"))
    expect run_command("nets/coast.net") == CommandResult { exit_code: 0, stdout: expected }
  })
}

test "a block that's written again vanishes, and an IPv4-mapped route takes no IPv4 traffic"
    with scenarios {
  input = """
    link hub mast
    link hub spur
    tower hub
      gateway 198.51.100.1
      route 10.0.0.0/24 via mast
      route 10.0.0.0/24 via spur
      route ::ffff:10.0.0.128/121 via spur
    tower mast
      customer 10.0.0.0/24 Ann
      customer 10.0.0.0/24 Ann
      route 0.0.0.0/0 via hub
    tower spur
      customer 10.0.0.0/24 Ann
      route 0.0.0.0/0 via hub
    """

  expected = """
    Ann: 10.0.0.0/24 at mast
      10.0.0.0 - 10.0.0.255: healthy

    Ann: 10.0.0.0/24 at mast
      10.0.0.0 - 10.0.0.255: vanishes
        out:  hub > mast (taken by Ann, 10.0.0.0/24)
        back: mast > hub (arrives)

    Ann: 10.0.0.0/24 at spur
      10.0.0.0 - 10.0.0.255: vanishes
        out:  hub > mast (taken by Ann, 10.0.0.0/24)
        back: spur > hub (arrives)

    3 blocks in 3 ranges: 1 healthy, 0 looping, 2 vanishing, 0 with no way back. 0 flags.

    """

  with_tool(() => {
    expect run_command("-", input: input) == CommandResult { exit_code: 1, stdout: expected }
  })
}

test "a block can be its whole family, with the gateway at either end of it" with scenarios {
  input = """
    link hub mast
    tower hub
      gateway 255.255.255.255
      gateway ::
      route 0.0.0.0/1 via mast
      route ::/0 via mast
    tower mast
      customer 0.0.0.0/0 Four
      customer ::/0 Six
      route 255.255.255.255/32 via hub
      route ::/128 via hub
      route 8000::/1 via hub
    """

  expected = """
    Four: 0.0.0.0/0 at mast
      0.0.0.0 - 127.255.255.255: healthy
      128.0.0.0 - 255.255.255.254: vanishes
        out:  hub (no usable route)
        back: mast > hub (arrives)
      255.255.255.255 - 255.255.255.255: vanishes
        out:  hub (taken by the gateway)
        back: mast > hub (arrives)

    Six: ::/0 at mast
      :: - ::: vanishes
        out:  hub (taken by the gateway)
        back: mast > hub (arrives)
      ::1 - 7fff:ffff:ffff:ffff:ffff:ffff:ffff:ffff: healthy
      8000:: - ffff:ffff:ffff:ffff:ffff:ffff:ffff:ffff: loops
        out:  hub > mast > hub (loop)
        back: mast > hub (arrives)

    2 blocks in 6 ranges: 2 healthy, 1 looping, 3 vanishing, 0 with no way back. 0 flags.

    """

  with_tool(() => {
    expect run_command("-", input: input) == CommandResult { exit_code: 1, stdout: expected }
  })
}

test "a line separator is refused in a comment that isn't on the last line" with scenarios {
  input = with_line(4, "  route 0.0.0.0/0 via hub # the school\u{2028}  route 10.0.0.0/25 via hub")
  with_tool(() => {
    expect run_command("-", input: input)
      == refused("line 4: a line has to end with LF or CR LF, not U+2028")
  })
}

test "the first customer with no gateway is blamed, ahead of a bad --down" with scenarios {
  ipv6_blocks = "  customer 2001:db8:1::/48 Ann\n  customer 2001:db8:2::/48 Ben"
  with_tool(() => {
    expect run_command("- --down hub,spur", input: with_line(4, ipv6_blocks))
      == refused("line 4: there's no IPv6 gateway to trace this block from")
  })
}

test "a link from an unknown tower to itself is blamed, ahead of the lines above it"
    with scenarios {
  input = """
    tower hub
      customer 10.0.0.0/24 Ann
      route 0.0.0.0/0 via mast
    link spur spur
    """

  with_tool(() => {
    expect run_command("-", input: input) == refused("line 4: spur can't be linked to itself")
  })
}
