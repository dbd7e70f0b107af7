# What the scripts share. They read it with `.`, so it has no #! line and isn't run as a test.

# Runs $PROGRAM for 99 seasons with the other arguments, and expects this checksum of its output.
expect_sum() {
  expected=$1
  shift
  actual=$("$PROGRAM" --seasons 99 "$@" | cksum)
  [ "$actual" = "$expected" ] || { echo "$*: expected $expected, but got $actual"; exit 1; }
}
