#!/bin/sh
# Checks that the built program, $PROGRAM, summarizes 100,000 functions within seconds, in order and
# with the report's counts. It runs in an empty folder.
set -eu

# Each function is some ifs in a row, and two in three have a trace. The last one has 10,000 ifs.
awk 'BEGIN {
  for (f = 1; f <= 100000; f++) {
    ifs = f < 100000 ? f % 4 : 10000
    print "function f" f
    for (i = 0; i < ifs; i++) print "c" i " -> t" i " c" i + 1 "\nt" i " -> c" i + 1
    print "c" ifs
    if (f % 3 == 0) continue
    printf "trace t\nf%d:", f > "traces"
    for (i = 0; i <= ifs; i++) print "c" i > "traces"
  }
}' > graph

"$PROGRAM" report graph traces -n 0 | awk '/^f/ { print $1, $2, $4 }' | sort > expected

for depth in 0 1; do
  timeout 30 "$PROGRAM" summary graph traces --inline "$depth" > out
  [ "$(wc -l < out)" -eq 100001 ]
  awk '$2 != "in" { print $2 ":", $3, $5 }' out | sort | cmp - expected

  # With none or one of each function's paths tested, more paths always come first.
  awk '$2 != "in" { print $3, $5, substr($2, 2) }' out | sort -c -k 1,1n -k 2,2nr -k 3,3n
  grep -q '^ <1%  f100000  1 of 1995063116[0-9]*9376$' out
  grep -q '^ <1%  in all  66667 of 1995063116[0-9]*$' out
done
