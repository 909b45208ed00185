#!/bin/sh
# Runs the built program, $PROGRAM, on the example. It starts in an empty folder.
set -eu

example="$(dirname "$0")/../examples/move.json"
"$PROGRAM" "$example" > report
grep -qF 'UNSAFE: 192.0.2.1 is retired 20h40m too early.' report

# The timetables are rehearsed on several cores, which must make no difference.
"$PROGRAM" - < "$example" | diff report -
