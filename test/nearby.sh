#!/bin/sh
# Checks that the suggestions of the built program, $PROGRAM, are quick when enough untested paths
# are one decision from tested ones. It runs in an empty folder.
set -eu

# A switch whose last ten arms are untested, with a rule against the first way on from it.
awk 'BEGIN {
  printf "function f\ns ->"
  for (i = 1; i <= 20000; i++) printf " c%d", i
  for (i = 1; i <= 20000; i++) printf "\nc%d -> j", i
  print "\nj -> oom ok\noom\nok"
  for (i = 1; i <= 19990; i++) print "trace t" i "\nf:s c" i " j ok" > "traces"
}' > graph
echo 'f oom' > rules
cat > expected <<'END'
f: 19990 of 20000 paths tested (99.95%), 20000 ruled out
  Branches that multiply paths most:
    x20000.00  s (20000 arms)
    x2.00  j (2 arms)
  Untested paths closest to tested ones:
    39981  s c19991 j ok
      like 1 (trace t1), but take s -> c19991
    39983  s c19992 j ok
      like 1 (trace t1), but take s -> c19992
    39985  s c19993 j ok
      like 1 (trace t1), but take s -> c19993
    39987  s c19994 j ok
      like 1 (trace t1), but take s -> c19994
    39989  s c19995 j ok
      like 1 (trace t1), but take s -> c19995
END
timeout 10 "$PROGRAM" report graph traces --never rules > out
diff expected out
