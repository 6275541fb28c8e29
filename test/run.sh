#!/bin/sh
# Runs the built program, $PROGRAM, on the examples at their real size.
set -eu
examples=$(dirname "$0")/../examples

expect_line() {
  grep -qE -- "$1" out || { echo "expected '$1', but got: $(cat out)"; exit 1; }
}

# The thin web freezes first, and cuts off the rim.
"$PROGRAM" "$examples/wheel.json" > out
expect_line '^Pocket 1: cut off from the feeder at 129\.'
expect_line '^  place   r 121\.., z 70\.0 mm'
expect_line '^Pockets: 1\.'
expect_line 'all of the metal is solid'

# The rim leaves 3% of the 875 cm3 of liquid that it held, and the feeder makes up the rest of 3% of
# all 3374 cm3.
expect_line '^Cavities: 26\.3 cm3 in the casting, 75\.0 cm3 in the feeder\.'
expect_line '^The pipe stays in the feeder\.'
expect_line '^Cavity of pocket 1: 26\.3 cm3, within r 102\.5 to 135\.0, z 70\.0 to 92\.5 mm\.'

# A cover on the top keeps the feeder liquid for longer, and so its top freezes last.
expect_line '^The feeder froze last at r 1\.25, z 158\.8 mm, at 124.\...'
cover='"changes": [{ "at": 90, "ambient": 25, "heat_transfer": 5 }],'
sed "s/\"heat_transfer\": 12,/& $cover/" "$examples/wheel.json" > covered.json
"$PROGRAM" covered.json > covered
grep -q '^The feeder froze last at r 1\.25, z 188\.8 mm, at 145.\...' covered

# Without shrinkage, the report is the same as far as it goes.
sed 's/"shrinkage": 0.03/"shrinkage": 0/' "$examples/wheel.json" > plain.json
"$PROGRAM" plain.json > plain
tail -n 1 plain | grep -q '^Largest energy error'
head -n "$(wc -l < plain)" out | cmp - plain

# Halving the cells' size leaves the answer as it was.
sed 's/"columns": 76, "rows": 80/"columns": 152, "rows": 160/' "$examples/wheel.json" > fine.json
"$PROGRAM" fine.json --out results.json > out
expect_line '^152 x 160 cells'
expect_line '^Pocket 1: cut off from the feeder at 129\.'
expect_line '^Pockets: 1\.'
expect_line '^Cavity of pocket 1: 2[56]\.. cm3'
grep -q '^{"ending":"frozen"' results.json

# A chill below and a sleeve above make the ball freeze toward its feeder.
"$PROGRAM" "$examples/chilled_ball.json" > out
expect_line '^Pockets: 0\.'
expect_line 'all of the metal is solid'

# Once the neck of this feeder is empty, the well below it has nothing to give the casting.
"$PROGRAM" "$(dirname "$0")/well.json" > out
expect_line '^Cavities: 129\.9 cm3 in the casting'
