#!/bin/sh
# Runs the built program, $PROGRAM, on the examples at their real size.
set -eu
examples=$(dirname "$0")/../examples

expect_line() {
  grep -qE -- "$1" out || { echo "expected '$1', but got: $(cat out)"; exit 1; }
}

# The thin web freezes first, and cuts off the rim.
"$PROGRAM" "$examples/wheel.json" > out
expect_line '^Pocket 1: cut off from the feeder at 129\.'
expect_line '^  place   r 121\.., z 70\.0 mm'
expect_line '^Pockets: 1\.'
expect_line 'all of the metal is solid'

# Halving the cells' size leaves the answer as it was.
sed 's/"columns": 76, "rows": 80/"columns": 152, "rows": 160/' "$examples/wheel.json" > fine.json
"$PROGRAM" fine.json --out results.json > out
expect_line '^152 x 160 cells'
expect_line '^Pocket 1: cut off from the feeder at 129\.'
expect_line '^Pockets: 1\.'
grep -q '^{"ending":"frozen"' results.json

# A chill below and a sleeve above make the ball freeze toward its feeder.
"$PROGRAM" "$examples/chilled_ball.json" > out
expect_line '^Pockets: 0\.'
expect_line 'all of the metal is solid'
