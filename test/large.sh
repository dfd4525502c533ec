#!/bin/sh
# Runs the built program, $PROGRAM, on a tree of 1,023 towers with 50 customers each. Each customer
# has a route of its own at every tower above it, which makes about 460,000 lines.
set -eu
. "$(dirname "$0")/helpers.sh"

awk -v towers=1023 -v each=50 '
function block(tower, i,  n) {
  n = tower * each + i
  return sprintf("10.%d.%d", int(n / 256), n % 256)
}
function add_routes(below, via,  i) {
  if (below > towers) return
  for (i = 0; i < each; i++) print "route " block(below, i) ".0/24 via t" via
  add_routes(2 * below, via)
  add_routes(2 * below + 1, via)
}
BEGIN {
  for (t = 1; t <= towers; t++) {
    print "tower t" t
    if (t == 1) print "gateway 192.0.2.1 198.51.100.1 203.0.113.9"
    else print "link t" t " t" int(t / 2) "\nroute 0.0.0.0/0 via t" int(t / 2)
    for (i = 0; i < each; i++) print "customer " block(t, i) ".0/24 c" t "." i
    add_routes(2 * t, 2 * t)
    add_routes(2 * t + 1, 2 * t + 1)
  }
}' > network

expect_exit 0 "$PROGRAM" network
test "$(tail -n 1 out)" = \
  '51,150 blocks in 51,150 ranges: 51,150 healthy, 0 looping, 0 vanishing, 0 with no way back. 0 flags.'

# The 255 towers from t4 down are cut off, and t2 sends their traffic back by its default route.
expect_exit 1 "$PROGRAM" network --down t2,t4
test "$(tail -n 1 out)" = \
  '51,150 blocks in 51,150 ranges: 38,400 healthy, 12,750 looping, 0 vanishing, 0 with no way back. 0 flags.'

# With a customer's address listed as an outside one, just one of the gateway's routes is flagged.
sed 's/^gateway .*/& 10.0.100.7/' network | expect_exit 1 "$PROGRAM" - --faults
test "$(grep '^line ' out)" = \
  'line 53: 10.0.100.0/24 leads back into the network, but holds the outside address 10.0.100.7'

# A fault on the last line is named ahead of an unknown tower on the first.
last=$(($(wc -l < network) + 2))
for fault in 'Tower x' '# caf\351'; do
  { echo 'link t1 x'; cat network; printf "$fault\n"; } | expect_exit 2 "$PROGRAM" -
  grep -q "^towertrace: line $last: " err
done

# --each-link has to finish within a minute on a network of this size.
time_limit=60

# Every link of a tree cuts off all that's below it.
expect_exit 1 timeout "$time_limit" "$PROGRAM" network --each-link
test "$(grep -c ' (cut off)$' out)" = 409700
grep -qx 't2,t1: 25,550 blocks hurt, 25,550 cut off' out
test "$(tail -n 1 out)" = '1,022 links tried, 1,022 harmful. 51,100 blocks at risk.'

# With a link between each two siblings, and no route over it, nobody is cut off. So every hurt block
# has its paths printed.
awk 'BEGIN { for (t = 2; t < 1023; t += 2) print "link t" t " t" t + 1 }' >> network
expect_exit 1 timeout "$time_limit" "$PROGRAM" network --each-link
test "$(grep -c '^    out:  ' out)" = 409700
grep -qx 't2,t1: 25,550 blocks hurt, 0 cut off' out
test "$(tail -n 1 out)" = '1,533 links tried, 1,022 harmful. 51,100 blocks at risk.'

# With --routes, each of those paths that leaves its first tower has brackets.
expect_exit 1 timeout "$time_limit" "$PROGRAM" network --each-link --routes
test "$(grep -c '^    out:  ' out)" = 409700
grep -qxF '    out:  t1 [10.0.200.0/24] > t2 [0.0.0.0/0] > t1 (loop)' out
test "$(grep -c '^    \(out:  \|back: \)t[0-9]* > ' out)" = 0
test "$(tail -n 1 out)" = '1,533 links tried, 1,022 harmful. 51,100 blocks at risk.'
