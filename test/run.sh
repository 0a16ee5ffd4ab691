#!/bin/sh
# Runs the built program, $PROGRAM, on README.md's examples.
set -e
example="$(dirname "$0")/../examples/hillside.json"

"$PROGRAM" "$example" --out plan.svg
"$PROGRAM" "$example" | cmp - plan.svg
[ "$(grep -c "class='cell'.*>Wush Wush<" plan.svg)" = 4 ]
grep -q '>240</text>' plan.svg

# The sheet is pinned byte for byte, since a researcher may redraw a trial years after it was planted.
[ "$(cksum < plan.svg)" = "4060795194 196074" ]

sed 's/"blocks": 4/"blocks": 9/' "$example" > crowded.json
code=0
"$PROGRAM" crowded.json --out crowded.svg 2> err || code=$?
[ "$code" = 1 ]
[ ! -e crowded.svg ]
grep -q 'could fit 5 blocks of the 9 requested' err

"$PROGRAM" "$(dirname "$0")/../examples/obstacles.json" --out rough.svg
[ "$(grep -c "class='obstacle-name" rough.svg)" = 4 ]
grep -q '>The baseline crosses Drain from 43.49 m to 45.13 m.<' rough.svg
grep -q 'alley of at least 1.00 m' rough.svg

"$PROGRAM" "$(dirname "$0")/../examples/field_day.json" --out visit.svg 2> err
[ ! -s err ]
grep -q '>Fixed by hand: Wush Wush in P1, Geisha in P2.<' visit.svg
