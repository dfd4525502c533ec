# Reviews

## 2027-01-07, at ec0f5da
**No bug found.**

### Tried
- 10,000 random networks against a separate model, written in Python for this review, with every mix of `--down`,
  `--faults`, `--each-link` and `--routes`. They had both families, overlapping blocks, backups, repeated links and the ends
  of the address space. The whole output and the exit code always matched.
- Odd text: byte order marks, UTF-16, Latin-1, NULs, each kind of line break, escapes in names, towers named like keywords,
  misspelled prefixes and an 80 MB word. Also bad and repeated options.
- A file given twice, cut short, joined to another and replaced during a run, and the report piped back in.
- A slow writer and reader, a 40 s suspension, signals, a full disk, closed streams, and the Go helper missing or killed.
  No run that failed exited with 0 or 1.
- Stars, chains, rings and two-hub networks of up to 1,023 towers and 695,000 lines.

### For the owner to decide
Each of these was seen, and follows from README.md or NOTES.md, so none is counted as a bug. The first six can hide a fault.

1. **A customer's name takes in the rest of its line.** `customer 10.0.0.0/24 10.0.1.0/24 Ann` traces only the first
   block, and exits with 0 though the second has no route. And if one file ends in `customer 10.0.0.0/24 Ann` with no final
   newline, and the next begins with `tower c`, then `cat` makes a customer named `Anntower c`, and gives c's customers to
   Ann's tower. That exited with 0, where with the newline a block loops. Should such names be flagged?
2. **A file that's cut short can pass.** Cut inside Ann's name, a file lost the faulty customer on its last line, and exited
   with 0. Flagging a missing final newline would catch that, but not a cut between lines.
3. **There's no hop limit.** In a chain of 300 towers every block is healthy, but no packet survives more than 255 hops, and
   many start with 64. Should a long path be flagged?
4. **Shared traffic isn't traced.** With `route 10.0.0.0/24 via a` and then `via b`, where b has no routes, the block is
   healthy. A router that uses both would lose some of its traffic.
5. **Only listed addresses are checked.** With `gateway 198.51.100.1`, a tower whose only route is for `198.51.100.1/32` has
   healthy customers, and nothing in the report warns of it.
6. **A link that serves only faulty blocks looks harmless.** `examples/kiambu.net --each-link --down kiambu,ruiru` says
   `kiambu,limuru: 0 blocks hurt`, though it's Limuru's only link.
7. **`--each-link` takes minutes where a tower has both many links and many routes.** Take two linked hubs, and 1,022 towers
   that are linked to both, with 225 customers each. Each hub has a route for every customer, which makes about 460,000.
   The first report takes 6 s. `--each-link --faults` takes 209 s, to find that no link is harmful. The ticket allowed a
   minute for a tree with as many towers and routes. This isn't counted, since 1,022 radio links at one tower are unlikely:
   with 200 towers of 250 customers it takes 9 s.
8. **`--each-link` needs gigabytes on a long ring,** since the report is held in memory. A ring of 400 towers with 50
   customers each, and backups that loop, printed 2 GB in 59 s and used 8.7 GB. A ring of 40 towers with 650 each used 355 MB.
