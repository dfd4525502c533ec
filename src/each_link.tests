// Runs the real main with --each-link, on a simulated machine.
import server/scenarios { CommandResult, run_command }
import ./helpers { refused, with_tool }

const triangle = """
  link hub mast
  link hub ridge
  link ridge mast
  tower hub
    gateway 198.51.100.1
    route 10.0.0.0/24 via mast
    route 10.0.0.0/24 via ridge
  tower ridge
    route 10.0.0.0/24 via mast
    route 0.0.0.0/0 via hub
  tower mast
    customer 10.0.0.0/24 Ann
    route 0.0.0.0/0 via hub
    route 0.0.0.0/0 via ridge
  """

test "a triangle with backups both ways has no harmful link" with scenarios {
  expected = """
    Ann: 10.0.0.0/24 at mast
      10.0.0.0 - 10.0.0.255: healthy

    1 block in 1 range: 1 healthy, 0 looping, 0 vanishing, 0 with no way back. 0 flags.

    hub,mast: 0 blocks hurt, 0 cut off
    hub,ridge: 0 blocks hurt, 0 cut off
    ridge,mast: 0 blocks hurt, 0 cut off
    3 links tried, 0 harmful. 0 blocks at risk.

    """

  with_tool(() => {
    expect run_command("- --each-link", input: triangle)
      == CommandResult { exit_code: 0, stdout: expected }
  })
}

test "during a repair, the link that's down stays down and isn't tried" with scenarios {
  expected = """
    The link between mast and hub is down.

    Ann: 10.0.0.0/24 at mast
      10.0.0.0 - 10.0.0.255: healthy

    1 block in 1 range: 1 healthy, 0 looping, 0 vanishing, 0 with no way back. 0 flags.

    Without hub,ridge:

    Ann: 10.0.0.0/24 at mast (cut off)

    Without ridge,mast:

    Ann: 10.0.0.0/24 at mast (cut off)

    hub,ridge: 1 block hurt, 1 cut off
    ridge,mast: 1 block hurt, 1 cut off
    2 links tried, 2 harmful. 1 block at risk.

    """

  with_tool(() => {
    expect run_command("- --each-link --down mast,hub", input: triangle)
      == CommandResult { exit_code: 1, stdout: expected }
  })
}

const spur_and_farm = """
  link spur mast
  link hub ridge
  link ridge mast
  link hub mast
  link mast spur
  link hub farm
  tower hub
    gateway 198.51.100.1
    route 10.0.0.0/23 via mast
    route 10.0.0.0/23 via ridge
    route 10.0.2.0/24 via farm
  tower ridge
    route 10.0.0.0/25 via mast
    route 0.0.0.0/0 via hub
  tower spur
    customer 10.0.1.0/24 Ben
    route 0.0.0.0/0 via mast
  tower mast
    customer 10.0.0.0/24 Ann
    route 10.0.1.0/24 via spur
    route 0.0.0.0/0 via hub
    route 0.0.0.0/0 via ridge
  tower farm
    customer 10.0.2.0/24 Cara
    route 0.0.0.0/0 via hub
  """

test "--faults leaves out the lines of harmless links, and still counts them" with scenarios {
  expected = """
    3 blocks in 3 ranges: 3 healthy, 0 looping, 0 vanishing, 0 with no way back. 0 flags.

    Without hub,mast:

    Ben: 10.0.1.0/24 at spur
      10.0.1.0 - 10.0.1.255: loops
        out:  hub > ridge > hub (loop)
        back: spur > mast > ridge > hub (arrives)

    Ann: 10.0.0.0/24 at mast
      10.0.0.128 - 10.0.0.255: loops
        out:  hub > ridge > hub (loop)
        back: mast > ridge > hub (arrives)

    Without spur,mast:

    Ben: 10.0.1.0/24 at spur (cut off)

    Without hub,farm:

    Cara: 10.0.2.0/24 at farm (cut off)

    hub,mast: 2 blocks hurt, 0 cut off
    spur,mast: 1 block hurt, 1 cut off
    hub,farm: 1 block hurt, 1 cut off
    5 links tried, 3 harmful. 3 blocks at risk.

    """

  with_tool(() => {
    expect run_command("- --each-link --faults", input: spur_and_farm)
      == CommandResult { exit_code: 1, stdout: expected }
  })
}

test "a bad --down is refused with --each-link" with scenarios {
  with_tool(() => {
    expect run_command("- --each-link --down ridge,farm", input: spur_and_farm)
      == refused("--down: there's no link between ridge and farm")
  })
}

test "only hurt addresses are shown, in ranges that follow their new paths" with scenarios {
  input = """
    link hub core
    link core mast
    link core ridge
    link ridge mast
    link hub ridge
    tower hub
      gateway 198.51.100.1
      route 10.0.0.0/24 via core
    tower core
      route 10.0.0.0/26 via mast
      route 10.0.0.64/26 via ridge
      route 10.0.0.192/26 via mast
    tower ridge
      route 10.0.0.0/24 via mast
      route 0.0.0.0/0 via hub
    tower mast
      customer 10.0.0.0/24 Ann
      route 0.0.0.0/0 via ridge
    """

  expected = """
    Ann: 10.0.0.0/24 at mast
      10.0.0.128 - 10.0.0.191: vanishes
        out:  hub > core (no usable route)
        back: mast > ridge > hub (arrives)

    1 block in 4 ranges: 3 healthy, 0 looping, 1 vanishing, 0 with no way back. 0 flags.

    Without hub,core:

    Ann: 10.0.0.0/24 at mast
      10.0.0.0 - 10.0.0.127: vanishes
        out:  hub (no usable route)
        back: mast > ridge > hub (arrives)
      10.0.0.192 - 10.0.0.255: vanishes
        out:  hub (no usable route)
        back: mast > ridge > hub (arrives)

    Without core,mast:

    Ann: 10.0.0.0/24 at mast
      10.0.0.0 - 10.0.0.63: vanishes
        out:  hub > core (no usable route)
        back: mast > ridge > hub (arrives)
      10.0.0.192 - 10.0.0.255: vanishes
        out:  hub > core (no usable route)
        back: mast > ridge > hub (arrives)

    Without core,ridge:

    Ann: 10.0.0.0/24 at mast
      10.0.0.64 - 10.0.0.127: vanishes
        out:  hub > core (no usable route)
        back: mast > ridge > hub (arrives)

    Without ridge,mast:

    Ann: 10.0.0.0/24 at mast
      10.0.0.0 - 10.0.0.63: no way back
        out:  hub > core > mast (arrives)
        back: mast (no usable route)
      10.0.0.64 - 10.0.0.127: loops
        out:  hub > core > ridge > hub (loop)
        back: mast (no usable route)
      10.0.0.192 - 10.0.0.255: no way back
        out:  hub > core > mast (arrives)
        back: mast (no usable route)

    Without hub,ridge:

    Ann: 10.0.0.0/24 at mast
      10.0.0.0 - 10.0.0.63: no way back
        out:  hub > core > mast (arrives)
        back: mast > ridge (no usable route)
      10.0.0.64 - 10.0.0.127: no way back
        out:  hub > core > ridge > mast (arrives)
        back: mast > ridge (no usable route)
      10.0.0.192 - 10.0.0.255: no way back
        out:  hub > core > mast (arrives)
        back: mast > ridge (no usable route)

    hub,core: 1 block hurt, 0 cut off
    core,mast: 1 block hurt, 0 cut off
    core,ridge: 1 block hurt, 0 cut off
    ridge,mast: 1 block hurt, 0 cut off
    hub,ridge: 1 block hurt, 0 cut off
    5 links tried, 5 harmful. 1 block at risk.

    """

  with_tool(() => {
    expect run_command("- --each-link --faults", input: input)
      == CommandResult { exit_code: 1, stdout: expected }
  })
}

test "each family has its own gateway, and every listed address needs a way back" with scenarios {
  input = """
    link hub mast
    link hub ridge
    link ridge mast
    link hub six
    tower hub
      gateway 198.51.100.1 203.0.113.9
      route 10.0.0.0/24 via mast
      route 10.0.0.0/24 via ridge
      route 2001:db8:1::/48 via mast
      route ::/0 via six
    tower six
      gateway 2001:db8::1
      route 2001:db8:1::/48 via hub
    tower ridge
      route 10.0.0.0/24 via mast
      route 198.51.100.1/32 via hub
    tower mast
      customer 10.0.0.0/24 Ann
      customer 2001:db8:1::/48 Ann
      route 0.0.0.0/0 via hub
      route 0.0.0.0/0 via ridge
      route ::/0 via hub
    """

  expected = """
    2 blocks in 2 ranges: 2 healthy, 0 looping, 0 vanishing, 0 with no way back. 0 flags.

    Without hub,mast:

    Ann: 10.0.0.0/24 at mast
      10.0.0.0 - 10.0.0.255: no way back
        out:  hub > ridge > mast (arrives)
        back: mast > ridge (no usable route) for 203.0.113.9

    Ann: 2001:db8:1::/48 at mast
      2001:db8:1:: - 2001:db8:1:ffff:ffff:ffff:ffff:ffff: loops
        out:  six > hub > six (loop)
        back: mast (no usable route)

    Without hub,six:

    Ann: 2001:db8:1::/48 at mast (cut off)

    hub,mast: 2 blocks hurt, 0 cut off
    hub,six: 1 block hurt, 1 cut off
    4 links tried, 2 harmful. 2 blocks at risk.

    """

  with_tool(() => {
    expect run_command("- --each-link --faults", input: input)
      == CommandResult { exit_code: 1, stdout: expected }
  })
}

test "overlapping blocks are each hurt by their own link" with scenarios {
  input = """
    link hub mast
    link hub ridge
    tower hub
      gateway 198.51.100.1
      route 10.0.0.0/24 via mast
      route 10.0.0.5/25 via ridge
    tower ridge
      customer 10.0.0.0/25 Ben
      route 0.0.0.0/0 via hub
    tower mast
      customer 10.0.0.0/24 Ann
      route 0.0.0.0/0 via hub
    """

  expected = """
    line 6: 10.0.0.5/25 has stray host bits, and is read as 10.0.0.0/25

    Ben: 10.0.0.0/25 at ridge
      10.0.0.0 - 10.0.0.127: healthy

    Ann: 10.0.0.0/24 at mast
      10.0.0.0 - 10.0.0.127: vanishes
        out:  hub > ridge (taken by Ben, 10.0.0.0/25)
        back: mast > hub (arrives)
      10.0.0.128 - 10.0.0.255: healthy

    2 blocks in 3 ranges: 2 healthy, 0 looping, 1 vanishing, 0 with no way back. 1 flag.

    Without hub,mast:

    Ann: 10.0.0.0/24 at mast (cut off)

    Without hub,ridge:

    Ben: 10.0.0.0/25 at ridge (cut off)

    hub,mast: 1 block hurt, 1 cut off
    hub,ridge: 1 block hurt, 1 cut off
    2 links tried, 2 harmful. 2 blocks at risk.

    """

  with_tool(() => {
    expect run_command("- --each-link", input: input)
      == CommandResult { exit_code: 1, stdout: expected }
  })
}

test "with no link to try, only the last line is added" with scenarios {
  input = """
    tower hub
      gateway 198.51.100.1
      customer 10.0.0.0/24 Ann
    """

  expected = """
    Ann: 10.0.0.0/24 at hub
      10.0.0.0 - 10.0.0.255: healthy

    1 block in 1 range: 1 healthy, 0 looping, 0 vanishing, 0 with no way back. 0 flags.

    0 links tried, 0 harmful. 0 blocks at risk.

    """

  with_tool(() => {
    expect run_command("- --each-link", input: input)
      == CommandResult { exit_code: 0, stdout: expected }
  })
}

test "a link's name can't send commands to the terminal" with scenarios {
  input = spur_and_farm.replace("farm", "farm\u{1b}[2J")
  with_tool(() => {
    report = run_command("- --each-link", input: input).stdout
    expect report.contains("\nWithout hub,farm\u{fffd}[2J:\n") and not report.has(0x1b)
  })
}
