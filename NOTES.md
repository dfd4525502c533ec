# Notes

## Open questions about the spec
None.

## Rules that must always hold
1. At each tower, the longest matching usable prefix decides the next hop.
2. The reported ranges cover each customer block exactly once. Rule 12 says what the sections of `--each-link` cover.
3. A range is healthy only when its outward path arrives, and replies arrive for every address that its gateway lists.
4. The path shown for a range is the path of every address in it, and not just of the first. So are its brackets.
5. No path crosses the link that's down, or a link that doesn't exist.
6. Every prefix with stray host bits is flagged, and no line that can't be read is skipped.
7. Every route and customer in the file is in the network that's traced.
8. A range's verdict is the one that README.md's table gives it, and a loop is shown once.
9. A report exits with 0 only if it has no flag, and every range is healthy.
10. No word of a line that's accepted is cut short by a `#`.
11. A report that exits with 0 has traced at least one customer block.
12. Under each link that `--each-link` tries, the ranges and cut-off blocks cover every address that it hurts exactly once,
    and no range holds an address that it doesn't hurt.
13. No path shown under a link crosses that link, or the one that `--down` names.
14. With `--each-link`, exit code 0 means that there's no flag, and that every range is healthy at the start and stays so
    whichever one link is lost.
15. A prefix in brackets is that of the route that the tower chose: one of its own, which leads to the next tower on the line.
16. `--routes` never changes an address's verdict, or the exit code.
17. Every route of a gateway's tower that holds one of its outside addresses is flagged, and no other route gets that flag.
18. In a file that's accepted, no word of a customer's name is a prefix.
19. A line is blamed for an unknown tower only if no line has a fault of its own.

## Other rules
- Traffic starts at the gateway's tower. Replies go from the customer's tower to each address that the gateway lists.
- A route is usable when its link exists and is up. A tower knows nothing of links further on.
- A prefix with stray host bits is flagged, and traced with those bits cleared.
- Among usable routes with equal prefixes, a tower's own customer or gateway address wins, and then the one written first.
  The rest are backups, in written order.
- Each `customer` line is a customer of its own, whatever its name. So if Ann's line is written twice, the second vanishes.
- A customer's block and each gateway address count as routes at their tower, so a longer route there takes traffic away.
  A gateway address in a customer's block is "taken by the gateway".
- A faulty range has one `back:` line, for the first listed address whose reply fails, or the first if all arrive. The line
  ends with that address only if its gateway lists several.
- A route that holds outside addresses gets that flag once, after its line's other flags. It names the first listed one that
  the route holds, and gives the prefix as a heading would. A `customer` line never gets it.
- A `gateway` line is refused if it mixes IPv4 and IPv6, or has the same address twice, however it's spelled.
- Customer blocks may overlap. Each is reported whole, and the part that another `customer` line takes vanishes.
- A range that fails both outward and back is named for its outward fault. Both paths are printed.
- Ranges that take the same towers to the same end are one range, even if different routes lead them there. With
  `--routes`, a faulty range is split just where the brackets on its `out:` line change, and each piece counts as a
  range. A healthy one is never split.
- With `--routes`, each tower that passes traffic on has brackets, and the last name on a line has none. They show the route
  that's chosen with the links that are down there, and on a `back:` line, the route for that line's address.
- A path has no hop limit, so a long one that arrives is healthy.
- An IPv4-mapped prefix, such as `::ffff:10.0.0.0/120`, is IPv6, and never matches IPv4 traffic.
- A file with a bad line gets no report. The message names the first line with a fault of its own: one that can't be read,
  declares a tower again, gives a family a second gateway, or is refused by another rule here. If there's none, it names the
  first line that mentions an unknown tower, and failing that, the first customer whose family has no gateway.
- A file with no `customer` line is refused, even if it has flags. A bad line or a bad `--down` is named before the
  lack of customers.
- A link from a tower to itself is refused, and so is a route, a customer or a gateway above the first `tower` line. Those
  are faults of the line's own, even if it also names an unknown tower.
- A line ends with LF or CR LF. One with any other line break in it is refused, even in a comment, since that could hide a
  route. Those are CR, form feed, vertical tab, U+0085, U+2028 and U+2029. The first two may begin or end a line.
- A line is refused if its first `#` comes directly after anything but the ASCII white space that separates words. So a
  `#` after a no-break space is refused.
- The file has to be UTF-8. If it isn't, the message names the first line with a bad byte, ahead of any other fault.
- A byte order mark is dropped only at the file's very start, so joined files may be refused.
- A prefix needs its length, even if that's /32. An address can't have a zone.
- A tower's name is one word with no comma, and its case matters.
- A link that's written twice is one link, and `--down` takes it down in both directions.
- `--down` is refused if it's given twice, or if the two towers have no link.
- `--faults` hides healthy ranges, but the last line still counts them.
- `--each-link` tries each link once, apart from the one that `--down` names, and calls it `A,B` as it was first written.
- Links are ranked by blocks hurt, most first, and then in the order first written. A link's blocks are in file order.
- An address that's faulty at the start isn't shown under any link, whatever becomes of it. So a block with no healthy
  address is never hurt, cut off or at risk.
- Where blocks overlap, an address is hurt only in the block that it's healthy for. A cut-off heading names the whole block,
  and stands for just its addresses that were healthy.
- Adjacent hurt addresses that now take the same outward path are one range, even if their paths differed at the start.
  With `--routes`, their brackets have to be the same too.
- The blocks hurt include those cut off. A block that several links hurt is at risk once.
- `--faults` hides the lines of harmless links, but the last line still counts them.
