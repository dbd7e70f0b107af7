#!/bin/sh
# Runs the built program, $PROGRAM, at the size that the spec speaks of.
set -eu

expect_line() {
  grep -qE -- "$1" out || { echo "expected a line like '$1', but got:"; cat out; exit 1; }
}

# Over ten million cells are grown and drawn in seconds. walk.stet times a walk of them all.
timeout 10 "$PROGRAM" --seasons 99 --words 10500000 --grafts 0 > out
expect_line '^garden +10,[0-9]{3},[0-9]{3} .* 50\.0%$'
expect_line '^The heap filled in season'

# Rare grafts cost little of the saving.
timeout 10 "$PROGRAM" --seasons 99 --words 10500000 --grafts 1 > out
expect_line '^garden +10,[0-9]{3},[0-9]{3} .* 49\.[0-9]%$'

# Even if every stem is grafted every season, the report counts each word that the heap gave out.
timeout 10 "$PROGRAM" --seasons 99 --words 11000000 --grafts 100 > out
expect_line '^garden +10,[0-9]{3},[0-9]{3} '
expect_line "^Heap: $(awk '$1 == "garden" { print $3 }' out) of 11,000,000 "
