# Tower Route Tracer

Follows a wireless provider's static routes from tower to tower, and finds the exact address ranges that loop, vanish or
have no way back. It traces every customer block out from the gateway and back again, for IPv4 and IPv6. Go's net/netip
reads the prefixes.

## Running it
Building needs Stet, Go 1.23 or later and a C compiler. Keep the folder tmp/main.foreign beside the program.

    stet build
    tmp/main examples/kiambu.net                                # every range of every block
    tmp/main examples/kiambu.net --down nairobi,ruiru --faults  # one link down, and only what's wrong

Part of the first report:

    line 27: 10.30.1.5/24 has stray host bits, and is read as 10.30.1.0/24

    Thika High School: 10.20.2.0/24 at thika
      10.20.2.0 - 10.20.2.127: healthy
      10.20.2.128 - 10.20.2.255: loops
        out:  nairobi > ruiru > nairobi (loop)
        back: thika > ruiru > nairobi (arrives)

| A range is | when |
|-|-|
| `healthy` | traffic reaches the customer, and replies reach the gateway |
| `loops` | outward traffic comes back to a tower that it has passed |
| `vanishes` | outward traffic meets a tower with no usable route, or is handed to someone else |
| `no way back` | outward traffic arrives, but replies loop or vanish |

It exits with 0 if every range is healthy and no line is flagged, 1 if not, 2 if the command line or the file can't be
used, and 3 if the report couldn't be written. The file `-` is standard input.

## The file
    link nairobi thika                    # a radio link, which works both ways

    tower nairobi                         # the lines below are this tower's
      gateway 198.51.100.1                # traffic starts here, and replies come to this address
      route 10.20.0.0/16 via thika

    tower thika
      customer 10.20.2.0/24 Thika High School
      route 0.0.0.0/0 via nairobi

There's one `gateway` for IPv4 customers, and one for IPv6. A `link` may be anywhere in the file. A second route for the
same prefix is a backup. A prefix with stray host bits is flagged, and so is a route to a tower that there's no link to.

## What's proved, and what's tested
These are proved of the findings, for any network once it has been read, with any link down or none. The rules are
written out in src/routing_rules.stet, and claimed of `audit` in src/audit.stet.
- At each tower of each path, the longest matching usable prefix decides the next hop.
- The ranges cover each customer block exactly once, in order, and two ranges in a row never have the same outward path.
- A range is healthy when, and only when, the outward path reaches that customer and the return path reaches the gateway.
- Every address in a range takes the outward path that's given for the range.
- No path crosses the link that's down, or a link that doesn't exist.
- Tracing never runs forever. That it never panics is only tested.

Only tested: reading the file and `--down`, the Go code, turning a prefix into its first and last address, the flags, which
of the three faults a range is given, printing the report, and the exit code. The main test compares the whole output, on
random networks, with a model that traces one address at a time. test/large.sh runs 1,023 towers with 460,000 routes, which
takes about 2 seconds and 220 MB.

Checked at run time: that Go's addresses and prefix lengths fit their family.
