// Runs the real main on files that have slips.
import server/scenarios { CommandResult, run_command }
import ./helpers { with_line, with_tool }

test "a gateway that sends outside traffic back in is flagged" with scenarios {
  expected = """
    line 7: 0.0.0.0/0 leads back into the network, but holds the outside address 203.0.113.9

    Ann: 10.0.0.0/24 at mast
      10.0.0.0 - 10.0.0.255: healthy

    1 block in 1 range: 1 healthy, 0 looping, 0 vanishing, 0 with no way back. 1 flag.

    """

  with_tool(() => {
    expect run_command("-", input: with_line(7, "  route 0.0.0.0/0 via mast"))
      == CommandResult { exit_code: 1, stdout: expected }
  })
}

test "a route that leads back is flagged once and last, even if its link is missing or down"
    with scenarios {
  input = """
    link hub mast
    link hub ridge
    tower hub
      route 2001:db8:1::/48 via mast
      route 2001:DB8:F::1/48 via spur
      route 2001:db8:e::7/128 via ridge
      gateway 2001:db8::1 2001:db8:e::7 2001:db8:f::9 2001:db8:f::2
    tower mast
      customer 2001:db8:1::/48 Ben
      route ::/0 via hub
    tower ridge
    tower spur
    """

  expected = """
    line 5: 2001:DB8:F::1/48 has stray host bits, and is read as 2001:db8:f::/48
    line 5: hub has no link to spur, so this route is never used
    line 5: 2001:db8:f::/48 leads back into the network, but holds the outside address 2001:db8:f::9
    line 6: 2001:db8:e::7/128 leads back into the network, but holds the outside address 2001:db8:e::7

    The link between hub and ridge is down.

    1 block in 1 range: 1 healthy, 0 looping, 0 vanishing, 0 with no way back. 4 flags.

    """

  with_tool(() => {
    expect run_command("- --faults --down hub,ridge", input: input)
      == CommandResult { exit_code: 1, stdout: expected }
  })
}
