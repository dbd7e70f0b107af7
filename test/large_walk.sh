#!/bin/sh
# Walks the largest heap with the built program, $PROGRAM. The checksum is of the text that large.sh
# expects of the same garden, followed by the line that its counts of each tag call for.
set -eu

expected='2111980749 623050044'
actual=$("$PROGRAM" oak reed yarrow --seasons 99 --words 536870912 --grafts 30 --show lists --walk \
  | cksum)
[ "$actual" = "$expected" ] || { echo "expected $expected, but got $actual"; exit 1; }
