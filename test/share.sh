#!/bin/sh
# Runs the built program, $PROGRAM, with --share on the largest heap and on a very large twig. The
# checksums are from a version that grew every plant a cell at a time.
set -eu
. "$(dirname "$0")/helpers.sh"

expect_sum '574895831 3497' --share --words 200000000 --grafts 100
expect_sum '3765798950 660864776' oak reed yarrow --share --words 536870912 --grafts 30 \
  --show lists --walk

# One stem has five million grafts of a twig of five million cells. Growing, walking and drawing
# them takes seconds, since none of those reads the twig for each graft.
{ printf 'species pole 1\nA=F\ngraft ['; head -c 4999999 /dev/zero | tr '\0' +; echo '*]'; } > own.txt
timeout 20 "$PROGRAM" --rules own.txt --seasons 5000001 --grafts 100 --share --walk > out
[ "$(tail -n 1 out)" = 'Walked: cells 10,000,002, forwarders 1, links 5,000,000.' ] \
  || { cat out; exit 1; }
