// Runs the real main on the examples, and tests its options and exit codes. report.tests,
// flags.tests and refusals.tests have what it says of other files.
import server/scenarios { CommandResult, run_command, start_command, write_file }
import ./helpers { kiambu, one_tower, refused, with_tool }

const school: [u8] = embed "../examples/school.net"

test "README.md's first run, before and after its route is mended" with scenarios {
  expected = """
    Thika Market: 10.20.1.0/24 at thika
      10.20.1.0 - 10.20.1.255: healthy

    Thika High School: 10.20.2.0/24 at thika
      10.20.2.0 - 10.20.2.127: healthy
      10.20.2.128 - 10.20.2.255: vanishes
        out:  nairobi (no usable route)
        back: thika > nairobi (arrives) for 198.51.100.1

    2 blocks in 3 ranges: 2 healthy, 0 looping, 1 vanishing, 0 with no way back. 0 flags.

    """

  with_tool(() => {
    write_file("school.net", school)
    expect run_command("school.net") == CommandResult { exit_code: 1, stdout: expected }
    write_file("school.net", school.replace("/25", "/24"))
    expect run_command("school.net").exit_code == 0
  })
}

test "kiambu.net's report has every verdict, and a flag" with scenarios {
  expected = """
    line 27: 10.30.1.5/24 has stray host bits, and is read as 10.30.1.0/24

    Ruiru Market: 10.20.1.0/24 at ruiru
      10.20.1.0 - 10.20.1.255: healthy

    Thika High School: 10.20.2.0/24 at thika
      10.20.2.0 - 10.20.2.127: healthy
      10.20.2.128 - 10.20.2.255: loops
        out:  nairobi > ruiru > nairobi (loop)
        back: thika > ruiru > nairobi (arrives) for 198.51.100.1

    Limuru Tea Estate: 10.30.0.0/23 at limuru
      10.30.0.0 - 10.30.0.255: vanishes
        out:  nairobi > kiambu (no usable route)
        back: limuru (no usable route) for 198.51.100.1
      10.30.1.0 - 10.30.1.255: no way back
        out:  nairobi > kiambu > limuru (arrives)
        back: limuru (no usable route) for 198.51.100.1

    3 blocks in 5 ranges: 2 healthy, 1 looping, 1 vanishing, 1 with no way back. 1 flag.

    """

  with_tool(() => {
    expect run_command("kiambu.net") == CommandResult { exit_code: 1, stdout: expected }
  })
}

test "README.md's example of --routes" with scenarios {
  with_tool(() => {
    expect run_command("kiambu.net --routes").stdout.contains("""
        10.20.2.128 - 10.20.2.255: loops
          out:  nairobi [10.20.0.0/16] > ruiru [0.0.0.0/0] > nairobi (loop)
          back: thika [0.0.0.0/0] > ruiru [0.0.0.0/0] > nairobi (arrives) for 198.51.100.1
      """)
  })
}

test "README.md's example of --each-link" with scenarios {
  added = """

    Without nairobi,ruiru:

    Ruiru Market: 10.20.1.0/24 at ruiru (cut off)

    Thika High School: 10.20.2.0/24 at thika (cut off)

    Without ruiru,thika:

    Thika High School: 10.20.2.0/24 at thika (cut off)

    nairobi,ruiru: 2 blocks hurt, 2 cut off
    ruiru,thika: 1 block hurt, 1 cut off
    nairobi,kiambu: 0 blocks hurt, 0 cut off
    kiambu,limuru: 0 blocks hurt, 0 cut off
    4 links tried, 2 harmful. 2 blocks at risk.

    """

  with_tool(() => {
    first = run_command("kiambu.net --down kiambu,ruiru").stdout
    expect run_command("kiambu.net --each-link --down kiambu,ruiru")
      == CommandResult { exit_code: 1, stdout: first + added }
  })
}

test "--faults leaves out the healthy ranges, and still counts them" with scenarios {
  with_tool(() => {
    shorter = run_command("kiambu.net").stdout
      .replace("Ruiru Market: 10.20.1.0/24 at ruiru\n  10.20.1.0 - 10.20.1.255: healthy\n\n", "")
      .replace("  10.20.2.0 - 10.20.2.127: healthy\n", "")
    expect run_command("kiambu.net --faults") == CommandResult { exit_code: 1, stdout: shorter }
  })
}

test "with a link down, the backups take over on the way out and on the way back" with scenarios {
  with_tool(() => {
    report = run_command("kiambu.net --down ruiru,nairobi").stdout
    expect report.contains("\nThe link between ruiru and nairobi is down.\n")
    expect report.contains("""
        10.20.2.0 - 10.20.2.127: healthy
        10.20.2.128 - 10.20.2.255: loops
          out:  nairobi > kiambu > ruiru > kiambu (loop)
          back: thika > ruiru > kiambu > nairobi (arrives) for 198.51.100.1
      """)
  })
}

test "only one link that exists can be taken down" with scenarios {
  with_tool(() => {
    expect run_command("kiambu.net --down {each("thika", "thika,ruiru,kiambu")}")
      == refused("--down: expected two towers, as in A,B")
    expect run_command("kiambu.net --down thika,nyeri")
      == refused("--down: there's no tower named nyeri")
    expect run_command("kiambu.net --down thika,limuru")
      == refused("--down: there's no link between thika and limuru")
    expect run_command("kiambu.net --down thika,ruiru --down kiambu,limuru").exit_code == 2
  })
}

test "the exit code is 0 only with no fault and no flag" with scenarios {
  with_tool(() => {
    expect run_command("-", input: "{one_tower}customer 10.0.0.0/8 Ann").exit_code == 0
    expect run_command("-", input: "{one_tower}customer 10.0.0.1/8 Ann").exit_code == 1
    expect run_command("-", input: "{one_tower}tower b\ncustomer 10.0.0.0/8 Ann").exit_code == 1
  })
}

test "a reader that goes away ends the tool with 141" with scenarios {
  with_tool(() => {
    process = start_command("kiambu.net")
    process.close_output()
    expect process.wait_for_exit(1m) == 141
  })
}

// Stet's own damaging of inputs leaves out tests that call Go.
test "a damaged file gets a report or one message" (position: u16, new_byte: u8?) with scenarios {
  var input = copy kiambu
  index = Int(position) % input.size
  if new_byte is some(byte) { input[index] = byte } else { input.truncate(index) }
  with_tool(() => {
    write_file("damaged", input)
    outcome = run_command("damaged")
    if outcome.exit_code == 2 {
      expect outcome.stdout == "" and outcome.stderr.count("\n") == 1
    } else {
      expect outcome.exit_code <= 1 and outcome.stderr == ""
      expect outcome.stdout.contains(" with no way back. ")
    }
  })
}
