#!/bin/sh
# Runs the built program, $PROGRAM, on the example. It starts in an empty folder.
set -eu

example="$(dirname "$0")/../examples/move.json"
"$PROGRAM" "$example" > report
grep -qF 'UNSAFE: 192.0.2.1 is retired 20h40m too early.' report

# The timetables are rehearsed on several cores, which must make no difference.
"$PROGRAM" - < "$example" | diff report -

# A report that can't be written is an error, where there's a device that's always full.
if [ -w /dev/full ]; then
  status=0
  "$PROGRAM" "$example" > /dev/full 2> errors || status=$?
  [ "$status" -eq 3 ]
  grep -qF 'the report is incomplete' errors
fi
