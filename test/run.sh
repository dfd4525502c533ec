#!/bin/sh
# Tests the output and exit codes of the built program, $PROGRAM. It runs in an empty folder.
set -eu
. "$(dirname "$0")/helpers.sh"

expect_text() {
  grep -qF -- "$2" "$1" || { echo "expected '$2' in $1, but got: $(cat "$1")"; exit 1; }
}

cat > network <<'END'
link hill lake
tower hill
  gateway 2001:db8::1
  route 2001:db8:5::/48 via lake
tower lake
  customer 2001:db8:5::/48 Ann
  route ::/0 via hill
END
expect_exit 0 "$PROGRAM" network
expect_text out '2001:db8:5:: - 2001:db8:5:ffff:ffff:ffff:ffff:ffff: healthy'

echo 'route 2001:db8:5::9/127 via hill' >> network
expect_exit 1 "$PROGRAM" - < network
expect_text out 'line 8: 2001:db8:5::9/127 has stray host bits'
expect_text out '2001:db8:5::8 - 2001:db8:5::9: loops'

code=0
"$PROGRAM" network > /dev/full 2> err || code=$?
test "$code" = 3
expect_text err 'the report is incomplete'

expect_exit 2 "$PROGRAM" missing
expect_text err 'no such file or folder'

expect_exit 0 "$PROGRAM" --help
expect_text out usage
expect_text out --routes
