#!/bin/sh
# Runs the built program, $PROGRAM, on the largest heaps. The checksums are from the plain version
# of the whole program, which grew, drew and printed every plant a cell at a time.
set -eu
. "$(dirname "$0")/helpers.sh"

expect_sum '988010514 3483' --words 200000000
expect_sum '1206137474 3497' --words 200000000 --grafts 100
expect_sum '1598803030 214770548' --words 200000000 --grafts 100 --show lists
expect_sum '4220771238 4659092087' --words 200000000 --show words

# These reach the last addresses that a word can hold.
expect_sum '369795029 3341' oak reed yarrow --words 536870912 --grafts 30
expect_sum '3264697451 623049977' oak reed yarrow --words 536870912 --grafts 30 --show lists

# The number of cores changes nothing.
(export STET_CORES=1; expect_sum '1206137474 3497' --words 200000000 --grafts 100)

# Output that's lost is reported, whichever view wrote it and however long it is.
if [ -e /dev/full ]; then
  for size in '--seasons 10' '--seasons 99 --words 200000000'; do
    for view in picture lists words; do
      code=0
      "$PROGRAM" $size --show $view > /dev/full 2> err || code=$?
      [ $code = 1 ] && grep -q 'the output is incomplete.*disk is full' err \
        || { echo "$size --show $view: exit $code"; cat err; exit 1; }
    done
  done
fi
