#!/bin/sh
# Runs the built program, $PROGRAM, on the example at its real size.
set -eu
examples=$(dirname "$0")/../examples

expect_line() {
  grep -qE -- "$1" out || { echo "expected '$1', but got: $(cat out)"; exit 1; }
}

# The thin web freezes first, and cuts off the rim.
"$PROGRAM" "$examples/wheel.json" > out
expect_line '^Pocket 1: cut off from the feeder at 129\.'
expect_line '^  place   r 121\.., z 70\.0 mm'
expect_line '^Pockets: 1\.'
expect_line 'all of the metal is solid'
