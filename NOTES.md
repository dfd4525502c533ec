# Notes

## Open questions about the spec
- **Outward from where, and back to what?** The spec doesn't say. Here the file names a gateway: a tower, and an address
  that it holds. Outward is from that tower to the customer's address. Back is from the customer's tower to the gateway's
  address. So a route that only spoils replies to some other outside address isn't noticed.
- **What makes a prefix usable?** Here a route is usable when its tower has a radio link to the neighbor that it names,
  and that link isn't the one that's down. A tower knows nothing of links further on.
- **Is a prefix with stray host bits still used?** Here it's flagged, and traced with those bits cleared. Some routers
  refuse such a route instead.
- **What if two usable routes have the same prefix?** Here a tower's own customer or gateway address wins, and then the
  route that's written first. So later ones are backups, and traffic is never shared between them.

## Rules that must always hold
1. At each tower, the longest matching usable prefix decides the next hop.
2. The reported ranges cover each customer block exactly once.
3. A range is called healthy only when both the outward and the return path arrive.
4. The path shown for a range is the path of every address in it, and not just of the first.
5. No path crosses the link that's down, or a link that doesn't exist.
6. Every prefix with stray host bits is flagged, and no line that can't be read is skipped.
