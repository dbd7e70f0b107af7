#!/bin/sh
# Walks the largest heap with the built program, $PROGRAM. The checksum is of the text that large.sh
# expects of the same garden, followed by the line that its counts of each tag call for.
set -eu
. "$(dirname "$0")/helpers.sh"

expect_sum '2111980749 623050044' oak reed yarrow --words 536870912 --grafts 30 --show lists --walk
