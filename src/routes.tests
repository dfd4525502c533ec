// Runs the real main with --routes, on a simulated machine.
import server/scenarios { CommandResult, run_command }
import ./helpers { refused, with_tool }

const school = """
  link nairobi ruiru
  link ruiru thika
  tower nairobi
    gateway 198.51.100.1
    route 10.20.0.0/16 via ruiru
  tower ruiru
    route 0.0.0.0/0 via nairobi
    route 10.20.2.0/25 via thika
  tower thika
    customer 10.20.2.0/24 School
    route 0.0.0.0/0 via ruiru
  """

test "a loop shows the default route that caused it" with scenarios {
  expected = """
    School: 10.20.2.0/24 at thika
      10.20.2.0 - 10.20.2.127: healthy
      10.20.2.128 - 10.20.2.255: loops
        out:  nairobi [10.20.0.0/16] > ruiru [0.0.0.0/0] > nairobi (loop)
        back: thika [0.0.0.0/0] > ruiru [0.0.0.0/0] > nairobi (arrives)

    1 block in 2 ranges: 1 healthy, 1 looping, 0 vanishing, 0 with no way back. 0 flags.

    """

  with_tool(() => {
    expect run_command("- --routes", input: school)
      == CommandResult { exit_code: 1, stdout: expected }
  })
}

test "what's refused without --routes is refused with it" with scenarios {
  with_tool(() => {
    expect run_command("- --routes --down nairobi,thika", input: school)
      == refused("--down: there's no link between nairobi and thika")
  })
}

test "host bits are cleared, and a reply's routes are for the address that ends its line"
    with scenarios {
  input = """
    link hub mast
    link mast spur
    tower hub
      gateway 198.51.100.1 203.0.113.9
      route 10.0.0.0/8 via mast
      route 10.0.1.77/24 via mast
    tower mast
      route 10.0.0.0/23 via spur
      route 198.51.100.0/24 via hub
    tower spur
      customer 10.0.1.0/24 Clinic
      customer 10.0.2.0/24 Mill
      route 0.0.0.0/0 via mast
      route 198.51.100.1/32 via mast
    """

  expected = """
    line 6: 10.0.1.77/24 has stray host bits, and is read as 10.0.1.0/24

    Clinic: 10.0.1.0/24 at spur
      10.0.1.0 - 10.0.1.255: no way back
        out:  hub [10.0.1.0/24] > mast [10.0.0.0/23] > spur (arrives)
        back: spur [0.0.0.0/0] > mast (no usable route) for 203.0.113.9

    Mill: 10.0.2.0/24 at spur
      10.0.2.0 - 10.0.2.255: vanishes
        out:  hub [10.0.0.0/8] > mast (no usable route)
        back: spur [0.0.0.0/0] > mast (no usable route) for 203.0.113.9

    2 blocks in 2 ranges: 0 healthy, 0 looping, 1 vanishing, 1 with no way back. 1 flag.

    """

  with_tool(() => {
    expect run_command("- --routes", input: input)
      == CommandResult { exit_code: 1, stdout: expected }
  })
}

test "IPv6 prefixes are short, and a path of one tower has no brackets" with scenarios {
  input = """
    link hub mast
    tower hub
      gateway 2001:db8::1
      customer 2001:db8:7::/48 Office
      route 2001:0DB8:0005:0000::/48 via mast
    tower mast
      customer 2001:db8:5::/48 Farm
      customer 2001:db8:5:8000::/49 Dairy
      customer 2001:db8:6::/48 Kiosk
      route ::/0 via hub
    """

  expected = """
    Farm: 2001:db8:5::/48 at mast
      2001:db8:5:8000:: - 2001:db8:5:ffff:ffff:ffff:ffff:ffff: vanishes
        out:  hub [2001:db8:5::/48] > mast (taken by Dairy, 2001:db8:5:8000::/49)
        back: mast [::/0] > hub (arrives)

    Kiosk: 2001:db8:6::/48 at mast
      2001:db8:6:: - 2001:db8:6:ffff:ffff:ffff:ffff:ffff: vanishes
        out:  hub (no usable route)
        back: mast [::/0] > hub (arrives)

    4 blocks in 5 ranges: 3 healthy, 0 looping, 2 vanishing, 0 with no way back. 0 flags.

    """

  with_tool(() => {
    expect run_command("- --faults --routes", input: input)
      == CommandResult { exit_code: 1, stdout: expected }
  })
}

const ridge = """
  link hub mast
  link hub ridge
  link ridge mast
  link mast spur
  tower hub
    gateway 198.51.100.1
    route 10.0.1.0/24 via mast
    route 10.0.2.0/24 via mast
    route 10.0.0.0/16 via ridge
  tower ridge
    route 10.0.1.0/24 via mast
    route 0.0.0.0/0 via hub
  tower mast
    customer 10.0.1.0/24 Clinic
    route 10.0.2.0/24 via spur
    route 198.51.100.0/24 via hub
    route 0.0.0.0/0 via ridge
  tower spur
    customer 10.0.2.0/24 Mill
    route 0.0.0.0/0 via mast
  """

test "with --routes, healthy ranges show no paths" with scenarios {
  expected = """
    Clinic: 10.0.1.0/24 at mast
      10.0.1.0 - 10.0.1.255: healthy

    Mill: 10.0.2.0/24 at spur
      10.0.2.0 - 10.0.2.255: healthy

    2 blocks in 2 ranges: 2 healthy, 0 looping, 0 vanishing, 0 with no way back. 0 flags.

    """

  with_tool(() => {
    expect run_command("- --routes", input: ridge)
      == CommandResult { exit_code: 0, stdout: expected }
  })
}

test "with a link down, the brackets show the routes that are chosen then" with scenarios {
  expected = """
    The link between mast and hub is down.

    Clinic: 10.0.1.0/24 at mast
      10.0.1.0 - 10.0.1.255: healthy

    Mill: 10.0.2.0/24 at spur
      10.0.2.0 - 10.0.2.255: loops
        out:  hub [10.0.0.0/16] > ridge [0.0.0.0/0] > hub (loop)
        back: spur [0.0.0.0/0] > mast [0.0.0.0/0] > ridge [0.0.0.0/0] > hub (arrives)

    2 blocks in 2 ranges: 1 healthy, 1 looping, 0 vanishing, 0 with no way back. 0 flags.

    """

  with_tool(() => {
    expect run_command("- --down mast,hub --routes", input: ridge)
      == CommandResult { exit_code: 1, stdout: expected }
  })
}

test "the sections of --each-link have brackets, and cut-off blocks have no paths" with scenarios {
  expected = """
    2 blocks in 2 ranges: 2 healthy, 0 looping, 0 vanishing, 0 with no way back. 0 flags.

    Without hub,mast:

    Mill: 10.0.2.0/24 at spur
      10.0.2.0 - 10.0.2.255: loops
        out:  hub [10.0.0.0/16] > ridge [0.0.0.0/0] > hub (loop)
        back: spur [0.0.0.0/0] > mast [0.0.0.0/0] > ridge [0.0.0.0/0] > hub (arrives)

    Without mast,spur:

    Mill: 10.0.2.0/24 at spur (cut off)

    hub,mast: 1 block hurt, 0 cut off
    mast,spur: 1 block hurt, 1 cut off
    4 links tried, 2 harmful. 1 block at risk.

    """

  with_tool(() => {
    expect run_command("- --routes --each-link --faults", input: ridge)
      == CommandResult { exit_code: 1, stdout: expected }
  })
}

const two_routes = """
  link hub mast
  tower hub
    gateway 198.51.100.1
    route 10.0.0.0/8 via mast
    route 10.0.0.128/25 via mast
  tower mast
    customer 10.0.0.0/24 Ann
  """

test "a faulty range is split where its brackets change, and each piece is counted" with scenarios {
  expected = """
    Ann: 10.0.0.0/24 at mast
      10.0.0.0 - 10.0.0.127: no way back
        out:  hub [10.0.0.0/8] > mast (arrives)
        back: mast (no usable route)
      10.0.0.128 - 10.0.0.255: no way back
        out:  hub [10.0.0.128/25] > mast (arrives)
        back: mast (no usable route)

    1 block in 2 ranges: 0 healthy, 0 looping, 0 vanishing, 2 with no way back. 0 flags.

    """

  with_tool(() => {
    expect run_command("- --routes", input: two_routes)
      == CommandResult { exit_code: 1, stdout: expected }
    expect run_command("-", input: two_routes).stdout.contains("10.0.0.0 - 10.0.0.255: no way back")
  })
}

test "the last tower's routes aren't shown, so they split no range" with scenarios {
  input = "tower hub\ngateway 192.0.2.1 192.0.2.2\ncustomer 192.0.2.0/24 Ann"
  with_tool(() => {
    outcome = run_command("- --routes", input: input)
    expect outcome.stdout.contains("192.0.2.1 - 192.0.2.2: vanishes\n")
    expect outcome == run_command("-", input: input)
  })
}

test "--routes splits the ranges under a link, with every other option given too" with scenarios {
  input = """
    link mast hub
    link hub ridge
    link ridge mast
    link hub mast
    link hub spur
    link spur mast
    tower hub
      gateway 198.51.100.1 203.0.113.9
      route 10.0.0.0/24 via spur
      route 10.0.0.0/24 via mast
      route 10.0.0.0/16 via ridge
    tower ridge
      route 10.0.0.0/8 via mast
      route 10.0.0.64/26 via mast
      route 198.51.100.0/24 via hub
    tower spur
      route 10.0.0.0/24 via mast
      route 0.0.0.0/0 via hub
    tower mast
      customer 10.0.0.0/24 Ann
      route 0.0.0.0/0 via hub
      route 0.0.0.0/0 via ridge
    """

  expected = """
    The link between spur and hub is down.

    1 block in 1 range: 1 healthy, 0 looping, 0 vanishing, 0 with no way back. 0 flags.

    Without mast,hub:

    Ann: 10.0.0.0/24 at mast
      10.0.0.0 - 10.0.0.63: no way back
        out:  hub [10.0.0.0/16] > ridge [10.0.0.0/8] > mast (arrives)
        back: mast [0.0.0.0/0] > ridge (no usable route) for 203.0.113.9
      10.0.0.64 - 10.0.0.127: no way back
        out:  hub [10.0.0.0/16] > ridge [10.0.0.64/26] > mast (arrives)
        back: mast [0.0.0.0/0] > ridge (no usable route) for 203.0.113.9
      10.0.0.128 - 10.0.0.255: no way back
        out:  hub [10.0.0.0/16] > ridge [10.0.0.0/8] > mast (arrives)
        back: mast [0.0.0.0/0] > ridge (no usable route) for 203.0.113.9

    mast,hub: 1 block hurt, 0 cut off
    4 links tried, 1 harmful. 1 block at risk.

    """

  with_tool(() => {
    expect run_command("--routes --each-link --down spur,hub --faults -", input: input)
      == CommandResult { exit_code: 1, stdout: expected }
  })
}
