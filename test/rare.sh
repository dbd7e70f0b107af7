#!/bin/sh
# Runs the built program, $PROGRAM, with rare grafts on plants that grow for millions of seasons.
set -eu

grow_rope() {
  printf 'species rope 0\nA=FA\n' > own.txt
  timeout 20 "$PROGRAM" --rules own.txt --seasons 9999999 --words 10500000 --show nothing --walk \
    --grafts "$1" > out || { echo "--grafts $1: exit $?"; exit 1; }
}

# A full heap takes seconds, however many stems are passed over for each graft.
for grafts in 1 0.99 0.1 0.01 0.0001; do
  grow_rope $grafts
  grep -q '^The heap filled in season' out || { cat out; exit 1; }
done

grow_rope 0.000000000000000000001
diff - out <<'END'
plant        cells       words  as two-word cells  saving
rope    10,499,999  10,499,999         20,999,998   50.0%
garden  10,499,999  10,499,999         20,999,998   50.0%

Tags: 5,249,999 next, 5,250,000 end, 0 linked, 0 moved.
Heap: 10,499,999 of 10,500,000 32-bit words used.
The heap filled in season 5250000, so growth stopped. Every plant is intact.
Cells held: 10,499,999, where two-word cells would allow 5,250,000.
Walked: cells 10,499,999, forwarders 0, links 0.
END

# It takes seconds for 20,000 poles too, though each has a graft only once in a trillion seasons.
printf 'species pole 0\nA=F\n' > own.txt
timeout 20 "$PROGRAM" --rules own.txt $(yes pole | head -n 20000) --seasons 72057594037927936 \
  --words 10500000 --grafts 0.0000000001 --show nothing --walk > out
grep -q '^The heap filled in season' out || { tail out; exit 1; }
