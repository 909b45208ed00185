#!/bin/sh
# Runs README.md's example on the built program, $PROGRAM, and looks for each line that it shows.
set -eu

readme="$(dirname "$0")/../README.md"

# Prints what's inside each block that's fenced as $1.
blocks() {
  awk -v opening="\`\`\`$1" '/^```/ { inside = ($0 == opening); next } inside' "$readme"
}

blocks sh | sed -e '/^stet build$/d' -e 's|^tmp/main|"$PROGRAM"|' | sh -e > report
blocks text > shown
[ -s shown ]

if grep -vxFf report shown; then
  echo "README.md shows those lines, but the report doesn't have them"
  exit 1
fi
