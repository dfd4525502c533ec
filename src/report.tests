// Runs the real main on files that are accepted, and tests the ranges and paths that it prints.
import server/scenarios { CommandResult, run_command, write_file }
import ./helpers { one_tower, with_tool }

// How a file is read, and how its names are printed.

test "a file that was saved on Windows is read, and a name's words get one space each"
    with scenarios {
  lines = [
    "\u{feff}# saved on Windows",
    "link hub mast",
    "tower hub",
    "\tgateway 198.51.100.1 203.0.113.9",
    "\troute 10.0.0.0/23 via mast",
    "tower mast",
    "\tcustomer 10.0.0.0/24 Café \t Mũrang'a",
    "\tcustomer 10.0.1.7/32 Pump",
    "\troute 0.0.0.0/0 via hub",
  ]

  expected = """
    Café Mũrang'a: 10.0.0.0/24 at mast
      10.0.0.0 - 10.0.0.255: healthy

    Pump: 10.0.1.7/32 at mast
      10.0.1.7 - 10.0.1.7: healthy

    2 blocks in 2 ranges: 2 healthy, 0 looping, 0 vanishing, 0 with no way back. 0 flags.

    """

  with_tool(() => {
    write_file("nets/coast.net", lines.join("\r\n"))
    expect run_command("nets/coast.net") == CommandResult { exit_code: 0, stdout: expected }
  })
}

test "a comment may hold a #, and a default route reaches every listed address" with scenarios {
  input = """
    ## masts#1 and#2
    link hub mast
    tower hub
      gateway 198.51.100.1 203.0.113.9
      route 10.0.0.0/24 via mast\t#was mast#2
    tower mast
      customer 10.0.0.0/24 Shop #4
      route 0.0.0.0/0 via hub
    """

  expected = """
    Shop: 10.0.0.0/24 at mast
      10.0.0.0 - 10.0.0.255: healthy

    1 block in 1 range: 1 healthy, 0 looping, 0 vanishing, 0 with no way back. 0 flags.

    """

  with_tool(() => {
    expect run_command("-", input: input) == CommandResult { exit_code: 0, stdout: expected }
  })
}

test "names with a slash or an address are good, and so are a gateway's other routes"
    with scenarios {
  input = """
    link hub mast
    link hub six
    tower hub
      gateway 198.51.100.1 203.0.113.9
      route 198.51.100.0/24 via mast
      route 2001:db8:1::/48 via mast
      route ::/0 via six
    tower six
      gateway 2001:db8::1 2001:db8:f::9
      route 2001:db8:1::/48 via hub
      route 0.0.0.0/0 via hub
    tower mast
      customer 198.51.100.128/25 Shop 24/7 c/o Ann # was 10.0.1.0/24
      customer 2001:db8:1::/48 Camera 10.0.1.9
      route 0.0.0.0/0 via hub
      route ::/0 via hub
    """

  expected = """
    Shop 24/7 c/o Ann: 198.51.100.128/25 at mast
      198.51.100.128 - 198.51.100.255: healthy

    Camera 10.0.1.9: 2001:db8:1::/48 at mast
      2001:db8:1:: - 2001:db8:1:ffff:ffff:ffff:ffff:ffff: healthy

    2 blocks in 2 ranges: 2 healthy, 0 looping, 0 vanishing, 0 with no way back. 0 flags.

    """

  with_tool(() => {
    expect run_command("-", input: input) == CommandResult { exit_code: 0, stdout: expected }
  })
}

test "a name can't send commands to the terminal" with scenarios {
  with_tool(() => {
    report = run_command("-", input: "{one_tower}customer 10.0.0.0/8 A\u{1b}[2J").stdout
    expect report.starts_with("A\u{fffd}[2J: 10.0.0.0/8 at a\n")
    input = "tower a\u{1b}\nroute ::/0 via a\u{1b}\n{one_tower}customer 10.0.0.0/8 Ann"
    flagged = run_command("-", input: input).stdout
    expect flagged.starts_with("line 2: a\u{fffd} has no link to a\u{fffd}, ")
    expect not run_command("-", input: "link a\u{1b}[2J b").stderr.has(0x1b)
  })
}

// Who gets the traffic.

test "the report says who took traffic that was meant for someone else" with scenarios {
  input = "{one_tower}customer 192.0.2.0/24 Ann\ncustomer 192.0.2.128/25 Bo"
  with_tool(() => {
    report = run_command("-", input: input).stdout
    expect report.contains("192.0.2.1 - 192.0.2.1: vanishes\n    out:  a (taken by the gateway)\n")
    expect report.contains("192.0.2.255: vanishes\n    out:  a (taken by Bo, 192.0.2.128/25)\n")
  })
}

test "each listed address in a customer's block is taken by the gateway" with scenarios {
  input = """
    link hub mast
    link hub ridge
    tower hub
      gateway 198.51.100.1 203.0.113.9 203.0.113.10
      route 203.0.113.0/28 via mast
    tower mast
      customer 203.0.113.0/28 Ann
      route 0.0.0.0/0 via hub
    tower ridge
      customer 10.0.1.0/24 Ben
      route 0.0.0.0/0 via hub
    """

  expected = """
    line 5: 203.0.113.0/28 leads back into the network, but holds the outside address 203.0.113.9

    Ann: 203.0.113.0/28 at mast
      203.0.113.0 - 203.0.113.8: no way back
        out:  hub > mast (arrives)
        back: mast (taken by Ann, 203.0.113.0/28) for 203.0.113.9
      203.0.113.9 - 203.0.113.10: vanishes
        out:  hub (taken by the gateway)
        back: mast (taken by Ann, 203.0.113.0/28) for 203.0.113.9
      203.0.113.11 - 203.0.113.15: no way back
        out:  hub > mast (arrives)
        back: mast (taken by Ann, 203.0.113.0/28) for 203.0.113.9

    Ben: 10.0.1.0/24 at ridge
      10.0.1.0 - 10.0.1.255: vanishes
        out:  hub (no usable route)
        back: ridge > hub (arrives) for 198.51.100.1

    2 blocks in 4 ranges: 0 healthy, 0 looping, 2 vanishing, 2 with no way back. 1 flag.

    """

  with_tool(() => {
    expect run_command("-", input: input) == CommandResult { exit_code: 1, stdout: expected }
  })
}

test "a block that's written again vanishes, and an IPv4-mapped route takes no IPv4 traffic"
    with scenarios {
  input = """
    link hub mast
    link hub spur
    tower hub
      gateway 198.51.100.1
      route 10.0.0.0/24 via mast
      route 10.0.0.0/24 via spur
      route ::ffff:10.0.0.128/121 via spur
    tower mast
      customer 10.0.0.0/24 Ann
      customer 10.0.0.0/24 Ann
      route 0.0.0.0/0 via hub
    tower spur
      customer 10.0.0.0/24 Ann
      route 0.0.0.0/0 via hub
    """

  expected = """
    Ann: 10.0.0.0/24 at mast
      10.0.0.0 - 10.0.0.255: healthy

    Ann: 10.0.0.0/24 at mast
      10.0.0.0 - 10.0.0.255: vanishes
        out:  hub > mast (taken by Ann, 10.0.0.0/24)
        back: mast > hub (arrives)

    Ann: 10.0.0.0/24 at spur
      10.0.0.0 - 10.0.0.255: vanishes
        out:  hub > mast (taken by Ann, 10.0.0.0/24)
        back: spur > hub (arrives)

    3 blocks in 3 ranges: 1 healthy, 0 looping, 2 vanishing, 0 with no way back. 0 flags.

    """

  with_tool(() => {
    expect run_command("-", input: input) == CommandResult { exit_code: 1, stdout: expected }
  })
}

test "a block can be its whole family, with the gateway at either end of it" with scenarios {
  input = """
    link hub mast
    tower hub
      gateway 255.255.255.255
      gateway ::
      route 0.0.0.0/1 via mast
      route ::/0 via mast
    tower mast
      customer 0.0.0.0/0 Four
      customer ::/0 Six
      route 255.255.255.255/32 via hub
      route ::/128 via hub
      route 8000::/1 via hub
    """

  expected = """
    Four: 0.0.0.0/0 at mast
      0.0.0.0 - 127.255.255.255: healthy
      128.0.0.0 - 255.255.255.254: vanishes
        out:  hub (no usable route)
        back: mast > hub (arrives)
      255.255.255.255 - 255.255.255.255: vanishes
        out:  hub (taken by the gateway)
        back: mast > hub (arrives)

    Six: ::/0 at mast
      :: - ::: vanishes
        out:  hub (taken by the gateway)
        back: mast > hub (arrives)
      ::1 - 7fff:ffff:ffff:ffff:ffff:ffff:ffff:ffff: healthy
      8000:: - ffff:ffff:ffff:ffff:ffff:ffff:ffff:ffff: loops
        out:  hub > mast > hub (loop)
        back: mast > hub (arrives)

    2 blocks in 6 ranges: 2 healthy, 1 looping, 3 vanishing, 0 with no way back. 0 flags.

    """

  with_tool(() => {
    expect run_command("-", input: input) == CommandResult { exit_code: 1, stdout: expected }
  })
}

// The way back.

test "a tower that reaches only the gateway's own address has no way back" with scenarios {
  input = """
    link hub mast
    tower hub
      gateway 198.51.100.1 203.0.113.9 192.0.2.7
      route 10.0.0.0/24 via mast
    tower mast
      customer 10.0.0.0/24 Ann
      route 198.51.100.1/32 via hub
    """

  expected = """
    Ann: 10.0.0.0/24 at mast
      10.0.0.0 - 10.0.0.255: no way back
        out:  hub > mast (arrives)
        back: mast (no usable route) for 203.0.113.9

    1 block in 1 range: 0 healthy, 0 looping, 0 vanishing, 1 with no way back. 0 flags.

    """

  with_tool(() => {
    expect run_command("-", input: input) == CommandResult { exit_code: 1, stdout: expected }
  })
}

test "replies avoid the link that's down, and a lone address isn't named" with scenarios {
  input = """
    link hub mast
    link hub ridge
    link ridge mast
    tower hub
      gateway 198.51.100.1
      gateway 2001:db8::1 2001:DB8:FFFF:0::9
      route 10.0.0.0/25 via ridge
      route 2001:db8:1::/48 via mast
      route 2001:db8:1::/48 via ridge
    tower ridge
      route 10.0.0.0/24 via mast
      route 0.0.0.0/0 via hub
      route 2001:db8::/64 via hub
      route ::/0 via mast
    tower mast
      customer 10.0.0.0/24 Ann
      customer 2001:db8:1::/120 Ben
      route 0.0.0.0/0 via ridge
      route ::/0 via hub
      route ::/0 via ridge
    """

  expected = """
    The link between hub and mast is down.

    Ann: 10.0.0.0/24 at mast
      10.0.0.128 - 10.0.0.255: vanishes
        out:  hub (no usable route)
        back: mast > ridge > hub (arrives)

    Ben: 2001:db8:1::/120 at mast
      2001:db8:1:: - 2001:db8:1::ff: no way back
        out:  hub > ridge > mast (arrives)
        back: mast > ridge > mast (loop) for 2001:db8:ffff::9

    2 blocks in 3 ranges: 1 healthy, 0 looping, 1 vanishing, 1 with no way back. 0 flags.

    """

  with_tool(() => {
    expect run_command("- --down hub,mast --faults", input: input)
      == CommandResult { exit_code: 1, stdout: expected }
  })
}
