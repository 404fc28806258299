#!/bin/sh
# Runs each command of the built program, $PROGRAM, on large inputs. It runs in an empty folder.
set -eu

# 20,000 ifs in a row, whose path numbers have about 6,000 digits. The trace skips every third.
awk 'BEGIN {
  print "function f"
  for (i = 0; i < 20000; i++) print "if" i " -> then" i " if" i + 1 "\nthen" i " -> if" i + 1
  print "if20000"
}' > long.graph
awk 'BEGIN {
  for (i = 0; i < 20000; i++) printf "if%d %s", i, (i % 3 ? "then" i " " : "")
  print "if20000"
}' > blocks
{ printf 'trace thirds\nf:'; cat blocks; } > long.traces

number=$("$PROGRAM" encode long.graph long.traces | awk 'NR == 2 { print $2 }')
[ "${#number}" = 6021 ]
{ printf '%s  ' "$number"; cat blocks; } > expected
"$PROGRAM" decode long.graph f "$number" | cmp - expected
"$PROGRAM" list long.graph f --from "$number" -n 1 | cmp - expected

# In binary this number ends in 10, so the next one also skips the last if.
"$PROGRAM" untested long.graph f long.traces --from "$number" -n 1 > out
grep -q ' if19998 if19999 if20000$' out

"$PROGRAM" report long.graph long.traces > out
grep -q '^f: 1 of 3980276840[0-9]*9376 paths tested (<0.01%)$' out
grep -q 'but take if0 -> then0$' out

# All but one of 65,536 paths are tested, and the traces come through a pipe.
head -n 33 long.graph > dense.graph
echo if16 >> dense.graph
awk 'BEGIN {
  for (n = 0; n < 65536; n++) {
    if (n == 40000) continue
    printf "trace t%d\nf:", n
    for (i = 0; i < 16; i++) printf "if%d %s", i, (int(n / 2 ^ (15 - i)) % 2 ? "" : "then" i " ")
    print "if16"
  }
}' | "$PROGRAM" report dense.graph - > out
grep -q '^f: 65535 of 65536 paths tested (99.99%)$' out
grep -q '^    40000  if0 ' out

# A recursion that's a million calls deep.
printf 'function f\n  a -> b c\n  b calls f\n  c\n' > deep.graph
awk 'BEGIN { print "trace deep\nf:a"; for (i = 0; i < 1000000; i++) print "b a"; print "c" }' > deep.traces
"$PROGRAM" report deep.graph deep.traces --inline 255 > out
grep -q '^f: 2 of 2 paths tested (100.00%)$' out

# 100,000 loops in a row, which the search for back edges is inside all at once. The trace goes
# round each of them, and dies in the last block, so its last path isn't finished.
awk 'BEGIN {
  print "function f"
  for (i = 0; i < 100000; i++) print "h" i " -> h" i " h" i + 1
  print "h100000"
}' > loops.graph
awk 'BEGIN {
  printf "trace loops\nf:"
  for (i = 0; i < 100000; i++) print "h" i " h" i
  print "h100000 ..."
}' > loops.traces
"$PROGRAM" report loops.graph loops.traces -n 0 > out
grep -q '^f: 100000 of 5000250001 paths tested (<0.01%)$' out

# Its suggestions are one decision from those 100,000 tested paths, so they need no search.
timeout 20 "$PROGRAM" report loops.graph loops.traces > out
grep -q '^    1  h0 h1 (back to h1)$' out
