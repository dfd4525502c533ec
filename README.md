# Tower Route Tracer

This command checks the hand-written routes of a wireless provider. You describe your towers, radio links, routes and
customers in a file. It follows each customer's addresses out from the gateway and back again, for IPv4 and IPv6, and prints
the exact ranges that loop, vanish or have no way back. It can also tell you whom the loss of a link would hurt.

## A first run
This is the whole of examples/school.net. It has two towers, and one route that's too narrow.

    link nairobi thika                  # a radio link, which works both ways

    tower nairobi                       # the lines below are this tower's
      gateway 198.51.100.1 203.0.113.9  # its own address, and then one on the internet
      route 10.20.1.0/24 via thika
      route 10.20.2.0/25 via thika      # the school's block has grown since

    tower thika
      customer 10.20.1.0/24 Thika Market
      customer 10.20.2.0/24 Thika High School
      route 0.0.0.0/0 via nairobi

Build the program and give it the file. Building needs Stet, a C compiler and Go 1.23 or later, since Go's net/netip reads
the addresses. If you move the program, keep the folder tmp/main.foreign beside it.

    stet build
    tmp/main examples/school.net

The program prints this, and exits with 1 because it found a fault:

    Thika Market: 10.20.1.0/24 at thika
      10.20.1.0 - 10.20.1.255: healthy

    Thika High School: 10.20.2.0/24 at thika
      10.20.2.0 - 10.20.2.127: healthy
      10.20.2.128 - 10.20.2.255: vanishes
        out:  nairobi (no usable route)
        back: thika > nairobi (arrives) for 198.51.100.1

    2 blocks in 3 ranges: 2 healthy, 0 looping, 1 vanishing, 0 with no way back. 0 flags.

Half of the school's block vanishes. The `out:` line shows that its traffic stops at nairobi, and the `back:` line shows that
its replies would arrive. Change `/25` to `/24` in the file, and every range is healthy.

## Reading the report
| A range is | when |
|-|-|
| `healthy` | traffic reaches the customer, and replies reach every address that the gateway lists |
| `loops` | outward traffic comes back to a tower that it has passed |
| `vanishes` | outward traffic meets a tower with no usable route, or is handed to someone else |
| `no way back` | outward traffic arrives, but replies to one of those addresses loop or vanish |

A `back:` line shows the reply to the first listed address that fails, or to the first of all if every reply arrives. It ends
with that address if the gateway lists several.

The report begins with *flags*, if there are any. A flag names a line that's probably a slip, and there are three kinds:
- A prefix has stray host bits, as `10.30.1.5/24` does. It's traced with those bits cleared.
- A route leads to a tower that there's no link to. It's never used.
- A route at a gateway's tower holds one of that gateway's outside addresses, and so leads back into the network. It's flagged
  whatever other routes there are, and whether or not its link exists or is up. This flag changes no path or verdict.

The program exits with 0 if every range is healthy and no line is flagged, and with 1 if not. It exits with 2 if the command
line or the file can't be used, with 3 if the report couldn't be written, and with 141 if its reader closed the pipe.

## Writing the file
The file is UTF-8 text, and the example above has every kind of line. The name `-` stands for standard input.

- A `link` may be anywhere in the file. A `route`, a `customer` or a `gateway` belongs to the `tower` above it.
- There's one `gateway` for IPv4 customers, and one for IPv6. Traffic starts at its tower, and replies go to each address that
  it lists. The first is its own, and the others are outside ones that are reached through it. **List an outside address,**
  since only the listed ones are checked.
- A second `route` for the same prefix is a backup. Backups are tried in the order written.
- Each `customer` line is a customer of its own, even if another has the same name, and **each block needs its own line.** The
  words after the block are the name, and the line is refused if one of them is a prefix of either family, with or without
  stray host bits. `Shop 24/7` and `Camera 10.0.1.9` are good names.
- A `#` that begins a line or follows white space starts a comment, which may hold a prefix or another `#`. So a customer
  written as `Shop #4` is `Shop`. A line whose first `#` touches the word before it, as in `via mast#2`, is refused.

A file with a bad line gets no report, and nor does one with no customers. The message names the first line that has a fault
of its own, such as `Tower hub` or a second `tower mast`. Only if there's none does it name the first line that mentions an
unknown tower. Text that isn't UTF-8 comes before both, and is named by its first line with a bad byte. NOTES.md lists all
the reasons to refuse a line.

## Options
The options work in any mix. You can try them on examples/kiambu.net, which has five towers and some backup routes.

| Option | What it does |
|-|-|
| `--down A,B` | It takes down the link between towers A and B. |
| `--faults` | It leaves out the healthy ranges, and the links that hurt nobody. |
| `--routes` | It shows the route that each tower chose. |
| `--each-link` | It adds whom the loss of each link would hurt. |

### Which route each tower chose
With `--routes`, each tower that passes the traffic on is followed by the prefix of the route that it chose, and the last name
on a line has none. This part of `tmp/main examples/kiambu.net --routes` shows that ruiru fell back on its default route:

      10.20.2.128 - 10.20.2.255: loops
        out:  nairobi [10.20.0.0/16] > ruiru [0.0.0.0/0] > nairobi (loop)
        back: thika [0.0.0.0/0] > ruiru [0.0.0.0/0] > nairobi (arrives) for 198.51.100.1

With a link down, the brackets show the route that's chosen then. On a `back:` line, they're for the address that's replied to.

The brackets are true of every address in the range. So a faulty range is split just where the brackets on its `out:` line
change, and each piece is counted as a range. A healthy range is never split.

### Which links you can't afford to lose
`--each-link` prints the usual report, and then takes each working link down in turn. With `--down`, that link stays down
throughout. So `tmp/main examples/kiambu.net --each-link --down kiambu,ruiru` ends with what's exposed during that repair:

    Without nairobi,ruiru:

    Ruiru Market: 10.20.1.0/24 at ruiru (cut off)

    Thika High School: 10.20.2.0/24 at thika (cut off)

    Without ruiru,thika:

    Thika High School: 10.20.2.0/24 at thika (cut off)

    nairobi,ruiru: 2 blocks hurt, 2 cut off
    ruiru,thika: 1 block hurt, 1 cut off
    nairobi,kiambu: 0 blocks hurt, 0 cut off
    kiambu,limuru: 0 blocks hurt, 0 cut off
    4 links tried, 2 harmful. 2 blocks at risk.

A link *hurts* an address that's healthy in the first report, and isn't with that link down. The links that hurt the most
blocks come first, and each one's blocks are in file order. A hurt block is *cut off* if no chain of working links joins its
tower to its gateway's, which needs a new radio. Any other is shown with its hurt ranges and their paths, and may only need
better routes. The exit code is 1 if any link hurts a block.

## Limits
These can hide a fault:
- A file that's cut short, or joined to another with no newline between them, can pass.
- There's no hop limit, so a long path that arrives is healthy, though a real packet may expire on the way.
- Addresses that no customer has aren't traced, and nor is traffic between customers.
- An IPv4-mapped route, such as `::ffff:10.0.0.0/120`, is IPv6, and never matches IPv4 traffic.
- Only the addresses that a gateway lists are checked on the way back. If it lists no outside one, a tower that reaches the
  gateway and nothing beyond it has healthy customers.
- Shared traffic isn't traced. If your routers spread traffic over equal routes, a fault behind the second isn't reported
  until the first one's link is down.
- A mistyped second block on a `customer` line, such as `10.0.1.0/33` or `10.0.1.0/24,`, is taken as part of the name, and
  isn't traced.
- `--each-link` can't hurt an address that's already faulty. That's why `kiambu,limuru` looks harmless above, though it's the
  only link to Limuru Tea Estate. **Mend the first report's faults, and then run it again.**

These can raise a false alarm:
- A link that's written twice is one link, and not a spare radio.
- A block that's written at two towers vanishes at one.

A tree of 1,023 towers with 460,000 routes takes a few seconds and about 200 MB, or about 300 MB with `--each-link`. But
`--each-link` can need minutes and gigabytes on a long ring or a large grid. Its work grows with the number of routes at each
link's two towers, and with the length of the report, which is held in memory. `--routes` makes the report longer.

## What's proved, and what's only tested
Stet's prover checks the statements below for every file and every mix of options. It trusts Go to read and print each address
correctly. Most of the rules are written out in the files `src/*_rules.stet`, apart from the code that they judge.

- **Every line is accounted for.** Each is read as its words say, or stops the run. No line is hidden by an unusual line
  break, no word is cut short by a `#`, and no word of a customer's name is a prefix. The network that's traced has just the
  file's towers, links, routes, customers and gateways.
- **The right lines are flagged or blamed.** Every slip of the three kinds gets a flag with its line number, and no flag is
  false. A line that can be read stops the run just when NOTES.md says so, and the blame follows the order given there.
- **The paths are the true ones.** At each tower, the longest matching usable prefix decides the next hop. Every address in a
  range takes the range's path. No path crosses a link that's down or doesn't exist, and a loop is followed only once.
- **The ranges and verdicts are exact.** The ranges cover each block exactly once, in order, and are as wide as they can be.
  Each has the verdict in the table above, and is printed with it, unless it's healthy and `--faults` hides it.
- **`--each-link` finds just the blocks that each link hurts.** It tries every working link once, and ranks them by blocks
  hurt. Unless a block is marked as cut off, its ranges cover just its hurt addresses, once each.
- **`--routes` finds the routes that the towers chose,** and changes neither a verdict nor whether the exit code is 0 or 1.
- **The exit code can be trusted.** Once the command line is accepted, 0 and 1 come only after a whole report on at least one
  block. It's 0 just when there's no flag, no faulty range and no harmful link among those tried.
- **Building the network and tracing the first report never panic,** and that tracing always finishes.

The rest is only tested:
- A good file and a good `--down` get a report at all. Nothing else panics, and `--each-link` finishes.
- The command line and the file are read correctly, and text that isn't UTF-8 is blamed on the right line.
- The Go code is right, and an IPv4 address has 32 bits and an IPv6 one 128. What goes to and from Go is also checked on every
  call, to see that it fits its family.
- The paths and brackets that were found are the ones printed, and each heading names the right customer or link.
- The words of flags and messages, the line number in a message, the lines of counts, and exit codes 2 and 3 are right.
- Flags come in order and once each. Links that tie come in the order written, and `--faults` hides just the harmless ones.
- The blocks that are marked as cut off are the right ones.

The main tests, in src/model_comparison.tests, compare the whole output and the exit code with those of the slow, plain model
in src/model.tests, on random networks and with every option. test/large.sh runs the tree of 1,023 towers. To check it all, run
`stet prove --thorough` and then `stet test --thorough --scripts`.
