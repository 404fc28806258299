#!/bin/sh
# Checks that the built program, $PROGRAM, counts or refuses large sets of rules within seconds. It
# runs in an empty folder.
set -eu

# Writes this many ifs in a row, and a trace that skips them all.
draw_ifs() {
  awk -v count="$1" 'BEGIN {
    print "function f"
    for (i = 0; i < count; i++) print "c" i " -> t" i " c" i + 1 "\nt" i " -> c" i + 1
    print "c" count
  }' > graph
  awk -v count="$1" 'BEGIN { printf "trace none\nf:"; for (i = 0; i <= count; i++) print "c" i }' > traces
}

# Writes a rule for each i below the count, whose items are this awk expression.
draw_rules() {
  awk -v count="$1" 'BEGIN { for (i = 0; i < count; i++) print "f " '"$2"' }' > rules
}

run() { timeout 40 "$PROGRAM" "$@" --never rules > out 2> err; }

fail() { echo "$1: $(cut -c 1-300 out err | head -n 5)"; exit 1; }

# Takes the shape's name, and a pattern for the count of the paths that remain.
expect_count() {
  run report graph traces || fail "$1: the report failed"
  grep -q "^f: 1 of $2 paths tested (<0.01%), [0-9]* ruled out\$" out || fail "$1: wrong count"
  [ "$(grep -c '^      like ' out)" = 5 ] || fail "$1: expected 5 suggestions"
}

expect_untested() {
  run untested graph f traces -n 3 || fail "$1: untested failed"
  [ "$(grep -c -v '#' out)" = 3 ] || fail "$1: expected 3 untested paths"
}

expect_refusal() {
  code=0
  run report graph || code=$?
  [ "$code" = 2 ] && [ ! -s out ] && grep -q 'too tangled to count the paths of f$' err ||
    fail "$1: expected a refusal, but got exit code $code"
}

# The count is the 1,002nd Fibonacci number.
draw_ifs 1000; draw_rules 999 '"t" i " t" i + 1'
expect_count 'ifs tied to the next' '1137969253983602[0-9]\{184\}2172632376'
expect_untested 'ifs tied to the next'

# All ten rules are open at once. The count is 3^10 * 2^229.
draw_ifs 249; draw_rules 10 '"t" i " t" i + 239'
expect_count 'ten rules' '5094265250395450[0-9]\{48\}1390578688'
expect_untested 'ten rules'

# The most that ten rules on 500 blocks can take, since every block but the last leads to them all.
# Too few paths are one decision from the trace's, so this also times search_farther.
awk 'BEGIN {
  print "function f"
  for (i = 0; i < 499; i++) {
    printf "b%d ->", i
    for (j = 1; j <= 500; j++) printf " b%d", (i + j) % 500
    print ""
  }
  print "b499"
}' > graph
printf 'trace short\nf:b0 b499\n' > traces
draw_rules 10 '"b" i + 1 " b" i + 489'
expect_count 'ten rules and every edge' '[0-9]*'

# Each path that's one decision from the trace's is ruled out, but only at the far end. So this
# also times search_farther.
draw_ifs 10000; draw_rules 9999 '"t" i " c9999->c10000"'
expect_count 'rules that end far away' '[0-9]*'

# Every other arm of a wide switch is ruled out, and nearly all the rest are tested.
awk 'BEGIN {
  printf "function f\ns ->"
  for (i = 0; i < 100000; i++) printf " a%d", i
  for (i = 0; i < 100000; i++) printf "\na%d", i
}' > graph
awk 'BEGIN { for (i = 1; i < 99990; i += 2) print "trace t\nf:s a" i }' > traces
draw_rules 50000 '"a" 2 * i'
run report graph traces || fail 'a wide switch: the report failed'
grep -q '^f: 49995 of 50000 paths tested (99.99%), 50000 ruled out$' out || fail 'a wide switch'
grep -q '^    99999  s a99999$' out || fail 'a wide switch'

# These go over the limits on states, steps and memory in turn.
draw_ifs 200; draw_rules 100 '"t" i " t" i + 100'
expect_refusal 'rules that all cross'
draw_ifs 5000; draw_rules 4985 '"t" i " t" i + 15'
expect_refusal 'a long band of rules'
draw_ifs 10000; draw_rules 5000 '"t" i " t" i + 5000'
expect_refusal 'thousands of rules that all cross'
