#!/bin/sh
# Runs the built program, $PROGRAM, on the example show. It starts in an empty folder.
set -eu

cp "$(dirname "$0")/../examples/tides.json" .

"$PROGRAM" tides.json --cycle 2 --investors > out
grep -qx "Investors' result           96,623.25" out
grep -qx "Investors' cash             90,661.00" out

# Statements that couldn't be written must not look like a success.
code=0
"$PROGRAM" tides.json > /dev/full 2> err || code=$?
test "$code" = 3
grep -q 'the output is incomplete' err
