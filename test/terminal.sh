#!/bin/sh
# A terminal takes the --boundaries table, even though it's also standard input.
set -eu
. "$(dirname "$0")/helpers.sh"
if ! script -qec true /dev/null < /dev/null > /dev/null 2>&1; then
  echo "this needs util-linux's script, and a terminal for it" > "$SKIP_FILE"
  exit 0
fi

copy_example
for name in /dev/stdin /dev/tty; do
  script -qec "\"\$PROGRAM\" --grid grid.csv --step 25 --to 125 --boundaries $name traces.csv" \
    /dev/null < /dev/null > shown
  grep -q '^east,1000,0,shale,60,95,3000,yes,' shown
done
