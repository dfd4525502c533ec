# Tower Route Tracer

This command checks the hand-written routes of a wireless provider. You describe your towers, radio links, routes and
customers in a file. It follows each customer's addresses out from the gateway and back again, for IPv4 and IPv6, and prints
the exact ranges that loop, vanish or have no way back. It can also tell you whom the loss of a link would hurt.

## A first run
This is the whole of examples/school.net. It has two towers, and one route that's too narrow.

    link nairobi thika                  # a radio link, which works both ways

    tower nairobi                       # the lines below are this tower's
      gateway 198.51.100.1 203.0.113.9  # its own address, and then one on the internet
      route 10.20.1.0/24 via thika
      route 10.20.2.0/25 via thika      # the school's block has grown since

    tower thika
      customer 10.20.1.0/24 Thika Market
      customer 10.20.2.0/24 Thika High School
      route 0.0.0.0/0 via nairobi

Build the program and give it the file. Building needs Stet, a C compiler and Go 1.23 or later, since Go's net/netip reads
the addresses. If you move the program, keep the folder tmp/main.foreign beside it.

    stet build
    tmp/main examples/school.net

The program prints this, and exits with 1 because it found a fault:

    Thika Market: 10.20.1.0/24 at thika
      10.20.1.0 - 10.20.1.255: healthy

    Thika High School: 10.20.2.0/24 at thika
      10.20.2.0 - 10.20.2.127: healthy
      10.20.2.128 - 10.20.2.255: vanishes
        out:  nairobi (no usable route)
        back: thika > nairobi (arrives) for 198.51.100.1

    2 blocks in 3 ranges: 2 healthy, 0 looping, 1 vanishing, 0 with no way back. 0 flags.

Half of the school's block vanishes. The `out:` line shows that its traffic stops at nairobi, and the `back:` line shows that
its replies would arrive. Change `/25` to `/24` in the file, and every range is healthy.

## Reading the report
| A range is | when |
|-|-|
| `healthy` | traffic reaches the customer, and replies reach every address that the gateway lists |
| `loops` | outward traffic comes back to a tower that it has passed |
| `vanishes` | outward traffic meets a tower with no usable route, or is handed to someone else |
| `no way back` | outward traffic arrives, but replies to one of those addresses loop or vanish |

A `back:` line shows the reply to the first listed address that fails, or to the first of all if every reply arrives. It ends
with that address if the gateway lists several.

The report begins with *flags*, if there are any. A flag names a line that's probably a slip, and there are three kinds:
- A prefix has stray host bits, as `10.30.1.5/24` does. It's traced with those bits cleared.
- A route leads to a tower that there's no link to. It's never used.
- A route at a gateway's tower holds one of that gateway's outside addresses, and so leads back into the network. It's flagged
  whatever other routes there are, and whether or not its link exists or is up. This flag changes no path or verdict.

The program exits with 0 if every range is healthy and no line is flagged, and with 1 if not. It exits with 2 if the command
line or the file can't be used, with 3 if the report couldn't be written, and with 141 if its reader closed the pipe.

## Writing the file
The file is UTF-8 text, and the example above has every kind of line. The name `-` stands for standard input.

- A `link` may be anywhere in the file. A `route`, a `customer` or a `gateway` belongs to the `tower` above it.
- There's one `gateway` for IPv4 customers, and one for IPv6. Traffic starts at its tower, and replies go to each address that
  it lists. The first is its own, and the others are outside ones that are reached through it. **List an outside address,**
  since only the listed ones are checked.
- A second `route` for the same prefix is a backup. Backups are tried in the order written.
- Each `customer` line is a customer of its own, even if another has the same name, and **each block needs its own line.** The
  words after the block are the name, and the line is refused if one of them is a prefix of either family, with or without
  stray host bits. `Shop 24/7` and `Camera 10.0.1.9` are good names.
- A `#` that begins a line or follows white space starts a comment, which may hold a prefix or another `#`. So a customer
  written as `Shop #4` is `Shop`. A line whose first `#` touches the word before it, as in `via mast#2`, is refused.

A file with a bad line gets no report, and nor does one with no customers. The message names the first line that has a fault
of its own, such as `Tower hub` or a second `tower mast`. Only if there's none does it name the first line that mentions an
unknown tower. Text that isn't UTF-8 comes before both, and is named by its first line with a bad byte. NOTES.md lists all
the reasons to refuse a line.

## Options
The options work in any mix. You can try them on examples/kiambu.net, which has five towers and some backup routes.

| Option | What it does |
|-|-|
| `--down A,B` | It takes down the link between towers A and B. |
| `--faults` | It leaves out the healthy ranges, and the links that hurt nobody. |
| `--routes` | It shows the route that each tower chose. |
| `--each-link` | It adds whom the loss of each link would hurt. |

### Which route each tower chose
With `--routes`, each tower that passes the traffic on is followed by the prefix of the route that it chose, and the last name
on a line has none. This part of `tmp/main examples/kiambu.net --routes` shows that ruiru fell back on its default route:

      10.20.2.128 - 10.20.2.255: loops
        out:  nairobi [10.20.0.0/16] > ruiru [0.0.0.0/0] > nairobi (loop)
        back: thika [0.0.0.0/0] > ruiru [0.0.0.0/0] > nairobi (arrives) for 198.51.100.1

With a link down, the brackets show the route that's chosen then. On a `back:` line, they're for the address that's replied to.

The brackets are true of every address in the range. So a faulty range is split just where the brackets on its `out:` line
change, and each piece is counted as a range. A healthy range is never split.

### Which links you can't afford to lose
`--each-link` prints the usual report, and then takes each working link down in turn. With `--down`, that link stays down
throughout. So `tmp/main examples/kiambu.net --each-link --down kiambu,ruiru` ends with what's exposed during that repair:

    Without nairobi,ruiru:

    Ruiru Market: 10.20.1.0/24 at ruiru (cut off)

    Thika High School: 10.20.2.0/24 at thika (cut off)

    Without ruiru,thika:

    Thika High School: 10.20.2.0/24 at thika (cut off)

    nairobi,ruiru: 2 blocks hurt, 2 cut off
    ruiru,thika: 1 block hurt, 1 cut off
    nairobi,kiambu: 0 blocks hurt, 0 cut off
    kiambu,limuru: 0 blocks hurt, 0 cut off
    4 links tried, 2 harmful. 2 blocks at risk.

A link *hurts* an address that's healthy in the first report, and isn't with that link down. The links that hurt the most
blocks come first, and each one's blocks are in file order. A hurt block is *cut off* if no chain of working links joins its
tower to its gateway's, which needs a new radio. Any other is shown with its hurt ranges and their paths, and may only need
better routes. The exit code is 1 if any link hurts a block.

## Limits
These can hide a fault:
- A file that's cut short, or joined to another with no newline between them, can pass.
- There's no hop limit, so a long path that arrives is healthy, though a real packet may expire on the way.
- Addresses that no customer has aren't traced, and nor is traffic between customers.
- An IPv4-mapped route, such as `::ffff:10.0.0.0/120`, is IPv6, and never matches IPv4 traffic.
- Only the addresses that a gateway lists are checked on the way back. If it lists no outside one, a tower that reaches the
  gateway and nothing beyond it has healthy customers.
- Shared traffic isn't traced. If your routers spread traffic over equal routes, a fault behind the second isn't reported
  until the first one's link is down.
- A mistyped second block on a `customer` line, such as `10.0.1.0/33` or `10.0.1.0/24,`, is taken as part of the name, and
  isn't traced.
- `--each-link` can't hurt an address that's already faulty. That's why `kiambu,limuru` looks harmless above, though it's the
  only link to Limuru Tea Estate. **Mend the first report's faults, and then run it again.**

These can raise a false alarm:
- A link that's written twice is one link, and not a spare radio.
- A block that's written at two towers vanishes at one.

A tree of 1,023 towers with 460,000 routes takes a few seconds and about 200 MB, or about 300 MB with `--each-link`. But
`--each-link` can need minutes and gigabytes on a long ring or a large grid. Its work grows with the number of routes at each
link's two towers, and with the length of the report, which is held in memory. `--routes` makes the report longer.

## What's proved, and what's tested
The proofs run from the text of the file to the ranges and verdicts that are printed, with any link down or none. They also
cover which paths, routes, blocks and links are found, but **printing those is only tested.** That includes which customer
or link a heading names. The proofs trust Go to read and print each address correctly.

**Reading the file** (src/file_rules.stet, claimed in src/statements.stet and src/parser.stet; src/addresses.stet)
- A line is passed over only if it has no words before its comment. Any other is read as its words say, or stops the run.
  No line is hidden in a comment or a name by an unusual line break.
- No word of a file that's accepted is cut short by a `#`.
- No word of an accepted customer's name is a prefix: each has no slash, or Go refused it as one.
- Every tower, link, route, customer and gateway address in the file is in the network that's traced, and nothing else is.
  Each tower has its routes in the order written.
- A prefix holds exactly the addresses that begin with its first bits, as many as its length says. So of two that match an
  address, the longer lies inside the shorter.
- Every prefix with stray host bits is flagged, and so is every route to a tower that there's no link to. No flag is false.
- Every route of a gateway's tower that holds one of its outside addresses is flagged, with the first listed one that it
  holds, and no other line gets that flag.
- A line that can be read stops the run when, and only when, NOTES.md says so, as when it names an unknown tower.
- The line that's blamed is the first with a fault of its own. Only if there's none is it the first that names an unknown
  tower, and failing that, the first customer with no gateway.

**Tracing** (src/routing_rules.stet, claimed of `audit` in src/audit.stet)
- At each tower of each path, the longest matching usable prefix decides the next hop.
- The ranges cover each customer block exactly once, in order, and two ranges in a row never have the same outward path,
  unless `--routes` has split them.
- Each range has the verdict that the table above gives it. So it's healthy when, and only when, its traffic reaches that
  customer, and replies reach every address that the gateway lists.
- The path for the `back:` line is the one to the first listed address whose reply fails, or to the first if all arrive.
- Every address in a range takes the range's outward path, and no other.
- No path has a tower twice, apart from the hop that closes a loop.
- No path crosses the link that's down, or a link that doesn't exist.
- Tracing always finishes. It never panics, and nor does building the network from the file's lines. For the extra tracing
  that `--each-link` does, this is only tested.

**The report** (src/report_rules.stet, claimed in src/report.stet and src/main.stet)
- Every flag gets a line that starts with its line number.
- Every range gets one line, in order, with its first and last address and the word for its verdict. `--faults` leaves out
  the healthy ones, and no others.
- Once the command line is accepted, the exit code is 0 or 1 only if the whole report was written. It's 0 if no line is
  flagged, every range is healthy and no link that's tried is harmful, and 1 if not.
- A report that exits with 0 or 1 has traced at least one customer block.
- The link that's taken down is the one that `--down` names.

**`--each-link`** (src/outage_rules.stet, claimed in src/outages.stet, src/report.stet and src/main.stet)
- Every link that's up is tried once, and the links are ranked by blocks hurt.
- Each harmful link gets a section, with just the blocks that it hurts, once each and in file order.
- Unless a block is marked as cut off, each of its hurt addresses is in exactly one range, and no other address is in any.
  The ranges are in order, and two that touch never have the same outward path, unless `--routes` has split them.
- Their paths and verdicts are the true ones with that link down. No path crosses it, or the link that `--down` names.
- Exit code 0 means that there's no flag, and that every address of every block is healthy, and stays so whichever one link
  is lost.

**`--routes`** (src/routing_rules.stet and src/outage_rules.stet, claimed in src/audit.stet, src/outages.stet and src/main.stet)
- On a faulty range's paths, each tower that passes the traffic on gets one route for its brackets. That route is the tower's
  own, and leads to the next tower.
- It's the longest usable match, given the links that are down. That holds for every address in the range on the way out,
  and for the address that's replied to on the way back.
- `--routes` splits only faulty ranges, and only where the prefix of an outward route changes.
- It changes no address's verdict, and never turns exit code 0 into 1, or 1 into 0.

**Only tested**
- That a well-formed line is accepted, and that a good file and a good `--down` get a report at all.
- The Go code, and that an IPv4 address has 32 bits and an IPv6 one 128.
- Reading the command line and opening the file, and which line is named if it isn't UTF-8.
- That each faulty range has its `out:` and `back:` lines, and that they show the paths and the address that were traced.
- That the brackets show the prefixes of the routes that were traced, each after its own tower.
- The names and prefixes in headings, the words of flags and messages, and the counts on the last line.
- The order of the flags, and that none is given twice.
- That the message gives the blamed line's number and what's wrong with it, and which failures exit with 2 and which with 3.
- That splitting the lines and wording the report don't panic.
- For `--each-link`: which hurt blocks are cut off, the order of links that tie, the lines of counts, and which of those
  `--faults` leaves out.

The main test, in src/model.tests, compares the whole output and the exit code with a plain model's. Its random networks
lie all over the address space, and have default routes, short prefixes, gateways with up to three addresses, `--down` and
`--faults`. Another does the same for `--each-link`, and adds networks that are mostly healthy and have backup routes. Two
more do it with `--routes`.

**Checked at run time:** that the addresses and prefix lengths that go to and from Go fit their family.
