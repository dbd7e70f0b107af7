#!/bin/sh
# Runs the built program, $PROGRAM, on rules files whose plants are very deep or very large.
set -eu

repeated() { yes "$1" | head -n "$2" | tr -d '\n'; }

cat > report <<'END'
plant        cells       words  as two-word cells  saving
rope    10,000,001  10,000,001         20,000,002   50.0%
garden  10,000,001  10,000,001         20,000,002   50.0%

Tags: 5,000,000 next, 5,000,001 end, 0 linked, 0 moved.
Heap: 10,000,001 of 10,000,002 32-bit words used.
The heap filled in season 5000001, so growth stopped. Every plant is intact.
Cells held: 10,000,001, where two-word cells would allow 5,000,001.
END
{ cat report; echo 'Walked: cells 10,000,001, forwarders 0, links 0.'; } > report--walk

grow_rope() {
  timeout 20 "$PROGRAM" --rules own.txt --seasons 99999999 --grafts 0 --words 10000002 "$@"
}

# Ten million cells, five million lists deep, take seconds in every view. The second rule leaves
# something to come back to in each list, and draws all of its stems in one place.
for rule in FA AF; do
  printf 'species rope 0\nA=%s\n' $rule > own.txt
  for view in picture lists words nothing; do
    for walk in '' --walk; do
      grow_rope --show $view --height 1000 $walk | tail -n "$(wc -l < report$walk)" \
        | cmp - report$walk || { echo "A=$rule --show $view $walk"; exit 1; }
    done
  done
done

{ printf 'rope: '; repeated '[' 5000000; printf A; repeated 'F]' 5000000; echo; cat report; } > lists
grow_rope --show lists | cmp - lists

# A rule may be as deep itself.
{ repeated '[' 5000000; printf F; repeated ']' 5000000; } > list
{ printf 'species rope 0\nA='; cat list; } > own.txt
{ printf 'rope: ['; cat list; echo ']'; } > lists
grow_rope --show lists --walk | head -n 1 | cmp - lists

# Large plants with a built-in species' rules, and names as long, differ only in those names.
cat > own.txt <<'END'
species elm 12
A=F[++7A][---7A]
A=F[+++7A][--7A]
A=F[+++6A][8A][---6A]
species firs 25
A=F[++++5B][----5B]8A
B=F[++4B][--4B]7B
species sorrel 22
A=F+[[5A]-5A]-F[-F5A]+5A
END
for view in picture lists words; do
  options="--seasons 99 --words 5000000 --grafts 30 --width 300 --height 100 --show $view"
  expected=$("$PROGRAM" oak fern pine yarrow $options | cksum)
  actual=$("$PROGRAM" --rules own.txt elm fern firs sorrel $options \
    | sed 's/^elm/oak/; s/^firs/pine/; s/^sorrel/yarrow/' | cksum)
  [ "$actual" = "$expected" ] || { echo "--show $view differs from the built-in species'"; exit 1; }
done
