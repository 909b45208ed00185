#!/bin/sh
# Runs the built program, $PROGRAM, on the example. It starts in an empty folder.
set -eu

example="$(dirname "$0")/../examples/move.json"
"$PROGRAM" "$example" > report
grep -qF 'UNSAFE: 192.0.2.1 is retired 20h40m too early.' report

# The timetables are rehearsed on several cores, which must make no difference.
"$PROGRAM" - < "$example" | diff report -

# A second move, whose old address is on time anyway, brings no surge that could hold up the first.
sed '/"timetable": \[/a\
{"at": "3d", "action": "move", "name": "ns2.nic.xx", "address": "198.51.100.2"},\
{"at": "7d", "action": "retire", "address": "192.0.2.2"},
' "$example" | "$PROGRAM" - > report
grep -q '^3d2h40m .* retire 192.0.2.1$' report
grep -q '^4d40m .* retire 192.0.2.2$' report
[ "$(grep -cF 'the lifetime of ns2.nic.xx' report)" -eq 0 ]

# Moving only IPv4 leaves the AAAA record uncut, so no lookup fails and nothing is held up.
sed -e '/"move".*2001:db8/d' -e '/"retire".*2001:db8/d' "$example" | "$PROGRAM" - > report
grep -q '^\* cut to 1h  *3d2h40m .* 0$' report
[ "$(sed -n '/^Proposal$/,$p' report | grep -cF 'AAAA')" -eq 0 ]

# IPv6 moves a week after IPv4, and the cut for it is never restored. Neither record keeps that cut.
sed -e '/"move".*2001:db8/s/"3d"/"10d"/' -e '/"retire".*2001:db8/s/"3d4h"/"10d4h"/' \
  -e '/"timetable": \[/a\
{"at": "9d", "action": "set_lifetime", "name": "ns1.nic.xx", "lifetime": "1m"},
' "$example" | "$PROGRAM" - > report
grep -q '^\* cut to 1h  *10d2h40m .* 0$' report
grep -q '^10d2h40m .* retire 2001:db8:1::1$' report
grep -qxF 'ns1.nic.xx A ends with a lifetime of 2d, not the 1m that you timetabled.' report
grep -qxF 'ns1.nic.xx AAAA ends with a lifetime of 2d, not the 1m that you timetabled.' report

# On the hour, the rehearsed proposal keeps the old addresses a little longer.
sed 's/"start":/"round_to": "1h", &/' "$example" | "$PROGRAM" - > report
grep -qF 'UNSAFE: 192.0.2.1 is retired 20h40m too early.' report
grep -q '^3d3h .* retire 192.0.2.1$' report

# With a parent, the same move has to wait for the parent's copies.
"$PROGRAM" "$(dirname "$0")/../examples/parent.json" > report
grep -qF "UNSAFE: 192.0.2.1 is retired 3d20h too early. It's safe from 7d." report
grep -qF 'UNSAFE: 2001:db8:1::1 is retired, but the parent is left with it.' report
grep -q '^7d .* retire 2001:db8:1::1$' report

# A report that can't be written is an error, where there's a device that's always full.
if [ -w /dev/full ]; then
  status=0
  "$PROGRAM" "$example" > /dev/full 2> errors || status=$?
  [ "$status" -eq 3 ]
  grep -qF 'the report is incomplete' errors
fi
