#!/bin/sh
# Runs the built program, $PROGRAM, on the example show. It starts in an empty folder.
set -eu

cp "$(dirname "$0")/../examples/tides.json" .

# The README's first example prints just what it shows.
"$PROGRAM" tides.json --cycle 2 --participant "Ann Okafor" > out
sed -n '/^```text$/,/^```$/p' "$(dirname "$0")/../README.md" | grep -v '^```' | diff - out

"$PROGRAM" tides.json --cycle 2 --investors > out
grep -qx "Investors' result           96,623.25" out
grep -qx "Investors' cash             90,661.00" out

# The README's example of recoupment.
recouped="$(dirname "$0")/../examples/tides-recouped.json"
"$PROGRAM" "$recouped" --cycle 2 --investors > out
grep -qx "Cycle 2: 3 weeks to 2027-02-14, settled" out
grep -qx "Recouped in the week ending 2027-02-14" out
grep -qx "Net profit       6,078.98" out
"$PROGRAM" "$recouped" --cycle 3 --participant "Bo Lindqvist" > out
grep -qx "Weekly minimum: 1,500.00, raised by matching from 1,000.00" out

# The README's example of a cap.
capped="$(dirname "$0")/../examples/tides-capped.json"
"$PROGRAM" "$capped" --cycle 2 --participant "Ann Okafor" > out
grep -qx "Weekly cap: 4,000.00" out
grep -qx "Share after cap    16,000.00" out
"$PROGRAM" "$capped" --cycle 2 --investors > out
grep -qx "Investors' result          112,640.42" out

# Statements that couldn't be written must not look like a success.
code=0
"$PROGRAM" tides.json > /dev/full 2> err || code=$?
test "$code" = 3
grep -q 'the output is incomplete' err
