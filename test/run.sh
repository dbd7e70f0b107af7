#!/bin/sh
# Runs the built program, $PROGRAM, at the size that the spec speaks of.
set -eu

expect_line() {
  grep -qE -- "$1" out || { echo "expected a line like '$1', but got:"; cat out; exit 1; }
}

# Over ten million cells are grown and drawn in seconds.
timeout 10 "$PROGRAM" --seasons 99 --words 10500000 --grafts 0 > out
expect_line '^garden +10,[0-9]{3},[0-9]{3} .* 50\.0%$'
expect_line '^The heap filled in season'

# Rare grafts cost little of the saving.
timeout 10 "$PROGRAM" --seasons 99 --words 10500000 --grafts 1 > out
expect_line '^garden +10,[0-9]{3},[0-9]{3} .* 49\.[0-9]%$'

# Even if every stem is grafted every season, the report counts each word that the heap gave out.
timeout 10 "$PROGRAM" --seasons 99 --words 11000000 --grafts 100 > out
expect_line '^garden +10,[0-9]{3},[0-9]{3} '
expect_line "^Heap: $(awk '$1 == "garden" { print $3 }' out) of 11,000,000 "

# So are they grown and walked, and what the walk passed adds up to the words in use.
for garden in '--words 11000000' 'oak fern pine reed yarrow --words 12000000'; do
  for grafts in 0 1 100; do
    timeout 10 "$PROGRAM" $garden --seasons 99 --grafts $grafts --walk > out
    expect_line '^Walked: cells 1[01],[0-9]{3},[0-9]{3}, '
    tr -d , < out | awk '/^Heap:/ { used = $2 } END { exit $3 + $5 + $7 != used }' \
      || { echo "the walk doesn't add up:"; cat out; exit 1; }
  done
done

# The line about narrow beds comes after the report, even if both go to one file.
"$PROGRAM" --width 11 > out 2>&1
[ "$(tail -n 1 out)" = 'garden: the beds are too narrow; try --width 12' ] || { cat out; exit 1; }

# Help that can't be written says why, and exits with 1, as a garden does.
expect_lost() {
  [ "$1" = 1 ] || { echo "$2: exit $1"; cat out; exit 1; }
  expect_line '^garden: the output is incomplete: "standard output": .'
}

for option in --help -h; do
  code=0
  "$PROGRAM" $option >&- 2> out || code=$?
  expect_lost $code "$option, with standard output closed"
  if [ -e /dev/full ]; then
    code=0
    "$PROGRAM" $option > /dev/full 2> out || code=$?
    expect_lost $code "$option, on a full disk"
  fi
done
