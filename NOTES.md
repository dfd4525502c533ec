# Notes

## Open questions about the spec
- **May a `#` follow a no-break space?** Here it's refused. Only ASCII white space separates words, so any other space is
  part of a word, and the `#` would cut that word short.
- **Which message does an empty file get with `--down`?** Here a `--down` that names no link is reported before the lack of
  customers, since a run that was already refused keeps its message. The exit code is 2 either way.

## Rules that must always hold
1. At each tower, the longest matching usable prefix decides the next hop.
2. The reported ranges cover each customer block exactly once.
3. A range is healthy only when its outward path arrives, and replies arrive for every address that its gateway lists.
4. The path shown for a range is the path of every address in it, and not just of the first.
5. No path crosses the link that's down, or a link that doesn't exist.
6. Every prefix with stray host bits is flagged, and no line that can't be read is skipped.
7. Every route and customer in the file is in the network that's traced.
8. A range's verdict is the one that README.md's table gives it, and a loop is shown once.
9. A report exits with 0 only if it has no flag, and every range is healthy.
10. No word of a line that's accepted is cut short by a `#`.
11. A report that exits with 0 has traced at least one customer block.

## Other rules
- Traffic starts at the gateway's tower. Replies go from the customer's tower to each address that the gateway lists.
- A route is usable when its link exists and is up. A tower knows nothing of links further on.
- A prefix with stray host bits is flagged, and traced with those bits cleared.
- Among usable routes with equal prefixes, a tower's own customer or gateway address wins, and then the one written first.
  The rest are backups, in written order.
- Each `customer` line is a customer of its own, whatever its name. So if Ann's line is written twice, the second vanishes.
- A customer's block and each gateway address count as routes at their tower, so a longer route there takes traffic away.
  A gateway address in a customer's block is "taken by the gateway".
- A faulty range has one `back:` line, for the first listed address whose reply fails, or the first if all arrive. The line
  ends with that address only if its gateway lists several.
- A `gateway` line is refused if it mixes IPv4 and IPv6, or has the same address twice, however it's spelled.
- Customer blocks may overlap. Each is reported whole, and the part that another `customer` line takes vanishes.
- A range that fails both outward and back is named for its outward fault. Both paths are printed.
- Ranges that take the same towers to the same end are one range, even if different routes lead them there.
- A path has no hop limit, so a long one that arrives is healthy.
- An IPv4-mapped prefix, such as `::ffff:10.0.0.0/120`, is IPv6, and never matches IPv4 traffic.
- The first line that can't be read stops the run, with no report. So does a tower that's unknown or declared twice, a
  second gateway for a family, or a customer whose family has none.
- A file with no `customer` line is refused, even if it has flags. A bad line or a bad `--down` is named first.
- A link from a tower to itself is refused, and so is a route, a customer or a gateway above the first `tower` line.
- A line ends with LF or CR LF. One with any other line break in it is refused, even in a comment, since that could hide a
  route. Those are CR, form feed, vertical tab, U+0085, U+2028 and U+2029. The first two may begin or end a line.
- A line is refused if its first `#` comes directly after anything but the white space that separates words.
- The file has to be UTF-8. A byte order mark is dropped only at its very start, so joined files may be refused.
- A prefix needs its length, even if that's /32. An address can't have a zone.
- A tower's name is one word with no comma, and its case matters.
- A link that's written twice is one link, and `--down` takes it down in both directions.
- `--down` is refused if it's given twice, or if the two towers have no link.
- `--faults` hides healthy ranges, but the last line still counts them.
