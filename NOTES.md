# Notes

## Open questions about the spec
None.

## Rules that must always hold
1. At each tower, the longest matching usable prefix decides the next hop. A route is usable when its link exists and is up.
2. The reported ranges cover each customer block exactly once. Under a link that `--each-link` tries, the ranges and cut-off
   blocks cover each address that it hurts exactly once, and no range holds an address that it doesn't hurt.
3. A range has the verdict that README.md's table gives it. So it's healthy only when its outward path arrives, and replies
   arrive for every address that its gateway lists.
4. The path shown for a range is the path of every address in it, and so are its brackets. A loop is shown once. A prefix in
   brackets is that of the route that the tower chose: one of its own, which leads to the next tower on the line.
5. No path crosses a link that doesn't exist, the one that `--down` names, or the one that it's shown under by `--each-link`.
6. Every route and customer in the file is in the network that's traced. So no line that can't be read is skipped, no word
   of an accepted line is cut short by a `#`, and no word of an accepted customer's name is a prefix.
7. Every prefix with stray host bits is flagged. So is every route of a gateway's tower that holds one of its outside
   addresses, and no other line gets that flag.
8. A report exits with 0 only if it has traced at least one customer block, has no flag, and every range is healthy. With
   `--each-link`, every range also stays healthy whichever one link is lost.
9. `--routes` never changes an address's verdict, or the exit code.
10. A line is blamed for an unknown tower only if no line has a fault of its own.

## Other rules
### Reading the file
- A file is refused for a line that has a fault of its own, then for one that names an unknown tower, and then for a customer
  whose family has no gateway. These are a line's own faults, even if it also names an unknown tower:
  - It can't be read.
  - It declares a tower again, or one with a comma in its name.
  - It links a tower to itself.
  - It's a route, a customer or a gateway above the first `tower` line.
  - It's a family's second gateway, or one that mixes IPv4 and IPv6 or has an address twice, however it's spelled.
- A line ends with LF or CR LF. One with any other line break in it can't be read, even in a comment, since that could hide a
  route. Those are CR, form feed, vertical tab, U+0085, U+2028 and U+2029. The first two may begin or end a line.
- Only ASCII white space separates words, so a line whose first `#` comes after a no-break space can't be read.
- A byte order mark is dropped only at the file's very start, so joined files may be refused.
- A prefix needs its length, even if that's /32. An address can't have a zone. A tower's name is one word, and its case matters.
- `--down` takes its link down in both directions. It's refused if it's given twice, or if the two towers have no link.
- A file with no customers is refused even if it has flags, but a bad line or a bad `--down` is named first.

### Tracing
- A tower knows nothing of links further on.
- A customer's block and each gateway address count as routes at their tower, so a longer route there takes traffic away.
  Among usable routes with equal prefixes, those win, and then the one written first.
- Customer blocks may overlap. Each is reported whole, and the part that another `customer` line takes vanishes, as does an
  address that's "taken by the gateway". So if Ann's line is written twice, the second vanishes.

### The report
- Adjacent addresses that take the same towers to the same end are one range, even if different routes lead them there. Under
  a link that's tried, that holds even if their paths differed at the start.
- A range that fails both outward and back is named for its outward fault. Both paths are printed.
- The flag for a route that holds outside addresses comes once, after its line's other flags. It names the first listed one
  that the route holds, and gives the prefix as a heading would.
- The lines of counts include the healthy ranges and the harmless links that `--faults` hides.

### `--each-link`
- A link is called `A,B` as it was first written. Links that hurt as many blocks are in the order first written.
- Where blocks overlap, an address is hurt only in the block that it's healthy for. A cut-off heading names the whole block,
  and stands for just its addresses that were healthy.
- The blocks hurt include those cut off. A block that several links hurt is at risk once.
