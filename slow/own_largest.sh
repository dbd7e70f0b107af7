#!/bin/sh
# Runs the built program, $PROGRAM, on the largest plants and rules that a rules file can give. It
# takes over a minute and over 4 GiB, so the gate doesn't run it. Run it in an empty folder.
set -eu

expect_line() {
  grep -qF -- "$1" out || { echo "expected '$1', but got:"; cat out; exit 1; }
}

# A plant that reaches the last address, 268 million lists deep.
printf 'species rope 0\nA=AF\n' > own.txt
"$PROGRAM" --rules own.txt --seasons 999999999 --grafts 0 --words 536870912 --walk > out
expect_line 'Walked: cells 536,870,911, forwarders 0, links 0.'

# A rule that's one word too large for any heap is right, and stops growth when it's picked.
{ printf 'species wall 0\nA=FB\nB='; head -c 536870913 /dev/zero | tr '\0' +; } > own.txt
"$PROGRAM" --rules own.txt --grafts 0 --words 536870912 --show lists > out
expect_line 'wall: [FB]'
expect_line 'The heap filled in season 2'

# Rare grafts fill the largest heap too, on a rope that has nearly 200 million stems by then.
printf 'species rope 0\nA=FA\n' > own.txt
"$PROGRAM" --rules own.txt --seasons 999999999 --grafts 0.0000001 --words 536870912 --walk > out
expect_line 'The heap filled in season'
