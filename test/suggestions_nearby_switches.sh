#!/bin/sh
# Times the suggestions of the built program, $PROGRAM, on many kinds of large switch.
# Enough untested paths are one decision from tested ones, so none runs search_farther. It runs in
# an empty folder.
set -eu
. "$(dirname "$0")/suggestions_helpers.sh"

# A switch whose last ten arms are untested, with a rule against the first way on from it.
awk 'BEGIN {
  printf "function f\ns ->"
  for (i = 1; i <= 20000; i++) printf " c%d", i
  for (i = 1; i <= 20000; i++) printf "\nc%d -> j", i
  print "\nj -> oom ok\noom\nok"
  for (i = 1; i <= 19990; i++) print "trace t" i "\nf:s c" i " j ok" > "traces"
}' > graph
echo 'f oom' > rules
cat > expected <<'END'
f: 19990 of 20000 paths tested (99.95%), 20000 ruled out
  Branches that multiply paths most:
    x20000.00  s (20000 arms)
    x2.00  j (2 arms)
  Untested paths closest to tested ones:
    39981  s c19991 j ok
      like 1 (trace t1), but take s -> c19991
    39983  s c19992 j ok
      like 1 (trace t1), but take s -> c19992
    39985  s c19993 j ok
      like 1 (trace t1), but take s -> c19993
    39987  s c19994 j ok
      like 1 (trace t1), but take s -> c19994
    39989  s c19995 j ok
      like 1 (trace t1), but take s -> c19995
END
timeout 10 "$PROGRAM" report graph traces --never rules > out
diff expected out

# Writes a switch of 30,000 arms, and traces that take all but the last ten. It takes:
# - the kind of the arms, which may be `plain`, or each have an `if` or a `loop` of its own
# - what comes after them, as in the awk program
# - the order of the traces: `rising`, `falling` or `shuffled`
draw_switch() {
  awk -v arm="$1" -v tail="$2" -v order="$3" 'BEGIN {
    srand(1)
    size = 30000; tested = size - 10
    printf "function f\ns ->"
    for (i = 0; i < size; i++) printf " c%d", i
    for (i = 0; i < size; i++) {
      printf "\nc%d", i
      if (i >= tested) printf (tail == "farther" ? "" : " -> j")
      else if (arm == "if") printf " -> t%d j\nt%d -> j", i, i
      else printf (arm == "loop" ? " -> c" i " j" : " -> j")
    }

    # The lower numbers are one decision away, ruled out, or two decisions away.
    printf "" > "rules"
    if (tail == "open" || tail == "barred") print "\nj -> err ok\nerr\nok"
    if (tail == "barred") print "f err" > "rules"
    if (tail == "farther") print "\nj -> err ok\nerr -> e1 e2\ne1\ne2\nok"

    # No two traces end alike. If it is `tied`, every other arm is ruled out by how they all go on.
    if (tail == "switch" || tail == "tied") {
      printf "\nj -> ok err\nerr\nok ->"
      for (i = 0; i < size; i++) printf " d%d", i
      for (i = 0; i < size; i++) printf "\nd%d", i
      if (tail == "tied") for (i = 0; i < tested; i += 2) print "f c" i " ok" > "rules"
    }

    for (i = 0; i < tested; i++) taken[i] = order == "falling" ? tested - 1 - i : i
    if (order == "shuffled") for (i = 1; i < tested; i++) {
      other = int(rand() * (i + 1)); was = taken[i]; taken[i] = taken[other]; taken[other] = was
    }

    for (n = 0; n < tested; n++) {
      i = taken[n]
      if (tail == "tied" && i % 2 == 0) continue
      rest = tail == "switch" || tail == "tied" ? " j ok d" i : " j ok"
      print "trace t\nf:s c" i (arm == "loop" ? " c" i " c" i : "") rest > "traces"
      if (arm != "plain") print "trace t\nf:s c" i (arm == "if" ? " t" i : "") rest > "traces"
    }
  }' > graph
}

# Each report needs under a second, but would need minutes if each tested path went through all the
# others' arms.
seconds=10
for arm in plain if loop; do
  for tail in open barred farther switch tied; do
    for order in rising falling shuffled; do
      draw_switch $arm $tail $order
      expect_suggestions nearby "$arm arms, $tail, $order" 5 --never rules
    done
  done
done

draw_switch plain switch falling
expect_suggestions nearby 'a long list' 20000

[ -z "$has_failed" ]
