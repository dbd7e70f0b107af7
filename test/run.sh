#!/bin/sh
# Runs the built program, $PROGRAM, at the size that the spec speaks of.
set -eu

expect_line() {
  grep -qE -- "$1" out || { echo "expected a line like '$1', but got:"; cat out; exit 1; }
}

# Over ten million cells are grown and walked in seconds.
timeout 10 "$PROGRAM" --seasons 99 --words 10500000 > out
expect_line '^garden +10,[0-9]{3},[0-9]{3} .* 50\.0%$'
expect_line '^The heap filled in season'
