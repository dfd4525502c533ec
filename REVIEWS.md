# Reviews

## 2027-01-07, at ec0f5da
**No bug found.**

### Tried
- 10,000 random networks against a separate model, written in Python for this review, with every mix of `--down`,
  `--faults`, `--each-link` and `--routes`. They had both families, overlapping blocks, backups, repeated links and the ends
  of the address space. The whole output and the exit code always matched.
- Odd text: byte order marks, UTF-16, Latin-1, NULs, each kind of line break, escapes in names, towers named like keywords,
  misspelled prefixes and an 80 MB word. Also bad and repeated options.
- A file given twice, cut short, joined to another and replaced during a run, and the report piped back in.
- A slow writer and reader, a 40 s suspension, signals, a full disk, closed streams, and the Go helper missing or killed.
  No run that failed exited with 0 or 1.
- Stars, chains, rings and two-hub networks of up to 1,023 towers and 695,000 lines.

### For the owner to decide
Each of these was seen, and follows from README.md or NOTES.md, so none is counted as a bug. The first six can hide a fault.

1. **A customer's name takes in the rest of its line.** `customer 10.0.0.0/24 10.0.1.0/24 Ann` traces only the first
   block, and exits with 0 though the second has no route. And if one file ends in `customer 10.0.0.0/24 Ann` with no final
   newline, and the next begins with `tower c`, then `cat` makes a customer named `Anntower c`, and gives c's customers to
   Ann's tower. That exited with 0, where with the newline a block loops. Should such names be flagged?
2. **A file that's cut short can pass.** Cut inside Ann's name, a file lost the faulty customer on its last line, and exited
   with 0. Flagging a missing final newline would catch that, but not a cut between lines.
3. **There's no hop limit.** In a chain of 300 towers every block is healthy, but no packet survives more than 255 hops, and
   many start with 64. Should a long path be flagged?
4. **Shared traffic isn't traced.** With `route 10.0.0.0/24 via a` and then `via b`, where b has no routes, the block is
   healthy. A router that uses both would lose some of its traffic.
5. **Only listed addresses are checked.** With `gateway 198.51.100.1`, a tower whose only route is for `198.51.100.1/32` has
   healthy customers, and nothing in the report warns of it.
6. **A link that serves only faulty blocks looks harmless.** `examples/kiambu.net --each-link --down kiambu,ruiru` says
   `kiambu,limuru: 0 blocks hurt`, though it's Limuru's only link.
7. **`--each-link` takes minutes where a tower has both many links and many routes.** Take two linked hubs, and 1,022 towers
   that are linked to both, with 225 customers each. Each hub has a route for every customer, which makes about 460,000.
   The first report takes 6 s. `--each-link --faults` takes 209 s, to find that no link is harmful. The ticket allowed a
   minute for a tree with as many towers and routes. This isn't counted, since 1,022 radio links at one tower are unlikely:
   with 200 towers of 250 customers it takes 9 s.
8. **`--each-link` needs gigabytes on a long ring,** since the report is held in memory. A ring of 400 towers with 50
   customers each, and backups that loop, printed 2 GB in 59 s and used 8.7 GB. A ring of 40 towers with 650 each used 355 MB.

## 2027-01-07, second review, at fa2e475
**No bug found.** This looked where the review above didn't.

### Tried
- 120 networks of 25 to 90 towers and up to 158 links, with both families, backups and many tied links, some with
  `--routes`. Each `--each-link` report was worked out from a separate `--down` run for every link, and all matched exactly.
  The brackets on those runs' `out:` lines were checked against the tables. The 23 given cases pass too.
- Builds from before `--each-link` and before `--routes`, on the network of 1,023 towers. Runs without the newer options
  keep their speed, and those with `--down` that were compared print the same.
- The program and the file reached through links, a FIFO, a terminal, non-blocking pipes and a partly read standard input.
  Odd file names, towers named `-ruiru` and `r=1`, and the report appended to its own file. A connection that was reset or
  a terminal that hung up gave exit code 2 or 3.
- One core, a busy machine and eight runs at once. Low limits on open files, stack and file size.
- Grids, trees with a backup for every route, 4,161 towers, a large IPv6 tree, a gateway with 100 addresses, and a default
  route written 30,000 times.

### For the owner to decide
Each of these was seen, and none is ruled out by SPEC.md, README.md or NOTES.md. The first four can hide a fault. Items 9 to
13 start from this file, which is healthy as it stands:

    link hub mast
    tower mast
      customer 10.0.0.0/24 Ann
      route 0.0.0.0/0 via hub
    tower hub
      gateway 198.51.100.1 203.0.113.9
      route 10.0.0.0/24 via mast

9. **Listing an outside address doesn't check the gateway's own routes.** Change the last line to
   `route 0.0.0.0/0 via mast`. Ann is healthy, with exit code 0, since a listed address always arrives at the gateway's
   tower. By the tables, her traffic for any outside address would loop between hub and mast. Should a route at the
   gateway's tower be flagged if it sends a listed outside address back in?
10. **Addresses that no customer has aren't traced.** Change the last line to `route 10.0.0.0/16 via mast`. The rest of
    that /16 loops between hub and mast, which wastes the radio link, and the exit code is 0. So deleting or forgetting a
    `customer` line also hides that block's faults.
11. **Traffic between customers isn't traced.** Add Ben at a third tower, and have mast send his block to a fourth, which
    has no routes. Ann can't reach Ben, but both are healthy, with exit code 0.
12. **An IPv4-mapped route isn't flagged.** Add `route ::ffff:10.0.0.128/121 via spur` at hub, where spur is linked and has
    no routes. It's ignored, as NOTES.md says, with exit code 0. If it was meant as `10.0.0.128/25`, half of Ann's block
    vanishes. Should an IPv6 route be flagged in a file with no IPv6 gateway?
13. **Two kinds of spare give false alarms.** With `link hub mast` written twice, for two radios, `--each-link` still says
    that Ann is cut off. And a customer with one block at two towers always has it vanish at the second, so that network
    can never exit with 0. `--each-link` also calls the first cut off, though the backup route reaches the second.
14. **A mistyped `tower` line is blamed on another line.** In examples/kiambu.net, write `Tower thika` or
    `tower thika town` on line 21. The message is `line 6: there's no tower named thika`, and line 21 isn't named. A Latin-1
    letter in a comment gets `the file isn't UTF-8 text`, with no line at all.
15. **Two more shapes take `--each-link` over a minute,** at about the size that README.md mentions. A grid of 32 by 32
    towers with 50 customers each took 93 s and 4.4 GB, and printed 1 GB, as in item 8. A tree of 1,023 towers with a backup
    for every route took 15 s if its gateway listed 3 addresses, and 62 s if it listed 100.
16. **A tiny limit on file size makes it panic.** Under `ulimit -f 100`, even examples/kiambu.net ends with exit code 101.
    The message blames "too many open files". It works with a limit of 1 MB, so few users would meet this.
