# Notes

## Open questions about the spec
- **Outward from where, and back to what?** The spec doesn't say. Here the file names a gateway: a tower, and an address
  that it holds. Outward is from that tower to the customer's address. Back is from the customer's tower to the gateway's
  address. So a tower with a route to the gateway but no default route has healthy customers who can't reach the internet.
  The file could instead list outside addresses that replies must also reach.
- **What makes a prefix usable?** Here a route is usable when its tower has a radio link to the neighbor that it names,
  and that link isn't the one that's down. A tower knows nothing of links further on.
- **Is a prefix with stray host bits still used?** Here it's flagged, and traced with those bits cleared. Some routers
  refuse such a route instead.
- **What if two usable routes have the same prefix?** Here a tower's own customer or gateway address wins, and then the
  route that's written first. So later ones are backups, and traffic is never shared between them. If the routers do
  share it, a loop behind the second route isn't reported until the first one's link is down.
- **Are two `customer` lines with one name the same customer?** Here they aren't. So if Ann's line is written twice, or she
  has one block inside another, or one block at two towers, a range `vanishes`, "taken by Ann". Going by the name would end
  that false alarm, but would call a block healthy that was given to two customers who share a name.

## Rules that must always hold
1. At each tower, the longest matching usable prefix decides the next hop.
2. The reported ranges cover each customer block exactly once.
3. A range is called healthy only when both the outward and the return path arrive.
4. The path shown for a range is the path of every address in it, and not just of the first.
5. No path crosses the link that's down, or a link that doesn't exist.
6. Every prefix with stray host bits is flagged, and no line that can't be read is skipped.
7. Every route and customer in the file is in the network that's traced.
8. A range's verdict is the one that README.md's table gives it, and a loop is shown once.
9. A report exits with 0 only if it has no flag, and every range is healthy.
10. No word of a line that's accepted is cut short by a `#`.
11. A report that exits with 0 has traced at least one customer block.

## Other rules
- A customer's block and a gateway's address count as routes at their tower, so a longer route there takes traffic away.
- Customer blocks may overlap. Each is reported whole, and the part that another `customer` line takes vanishes.
- A range that fails both outward and back is named for its outward fault. Both paths are printed.
- Ranges that take the same towers to the same end are one range, even if different routes lead them there.
- A path has no hop limit, so a long one that arrives is healthy.
- An IPv4-mapped prefix, such as `::ffff:10.0.0.0/120`, is IPv6, and never matches IPv4 traffic.
- The first line that can't be read stops the run, with no report. So does a tower that's unknown or declared twice, a
  second gateway for a family, or a customer whose family has none.
- A file with no `customer` line is refused, even if it has flags. A bad line or a bad `--down` is named first.
- A link from a tower to itself is refused, and so is a route, a customer or a gateway above the first `tower` line.
- A line ends with LF or CR LF. One with any other line break in it is refused, even in a comment, since that could hide a
  route. Those are CR, form feed, vertical tab, U+0085, U+2028 and U+2029. The first two may begin or end a line.
- A line is refused if its first `#` comes directly after anything but the white space that separates words. A no-break
  space, like any other outside ASCII, is part of a word, so a `#` can't follow it.
- The file has to be UTF-8. A byte order mark is dropped only at its very start, so joined files may be refused.
- A prefix needs its length, even if that's /32. An address can't have a zone.
- A tower's name is one word with no comma, and its case matters.
- A link that's written twice is one link, and `--down` takes it down in both directions.
- `--down` is refused if it's given twice, or if the two towers have no link.
- `--faults` hides healthy ranges, but the last line still counts them.
