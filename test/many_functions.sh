#!/bin/sh
# Checks that the built program, $PROGRAM, takes time in proportion to the number of functions, when
# they're tiny. Each command here needs about a second at most, but would need minutes if it went
# through the whole program for each function. It runs in an empty folder.
set -eu

# Runs a command for up to 15 seconds, and saves what it prints in the file out.
run() {
  timeout 15 "$PROGRAM" "$@" > out 2> err || { echo "$*: exit code $?: $(cat err)"; exit 1; }
}

# Writes this many functions, each drawn from the kinds that are named, with their traces and rules.
# `check` is an assertion whose failing block calls a halt loop, and `knot` is one that also has a
# loop with two entries.
draw() {
  awk -v count="$1" -v names="$2" 'BEGIN {
    srand(1)
    kinds = split(names, kind)
    print "function halt\nspin -> spin\nfunction check\na -> ok bad\nbad calls halt\nok"
    print "check bad" > "rules"
    if (names ~ /knot/) {
      print "function knot\na -> bad x\nbad calls halt -> y\nx -> y\ny -> x ok\nok"
      print "knot bad" > "rules"
    }
    for (i = 1; i <= count; i++) {
      f = "f" i; drawn = kind[1 + int(rand() * kinds)]
      print "function " f
      if (drawn == "check") { print "a calls check -> b c\nb -> c\nc"; blocks = "check:a ok c" }
      if (drawn == "knot") { print "a calls knot -> b c\nb -> c\nc"; blocks = "knot:a x y ok c" }
      if (drawn == "halt") { print "a -> b c\nb calls halt\nc"; blocks = "c" }
      if (drawn == "cycle") {
        print "a -> b c\nb calls g" i "\nc\nfunction g" i "\na calls " f " knot"; blocks = "c"
      }
      if (drawn == "halt" || drawn == "cycle") print f " b" > "rules"
      print "trace t" i "\n" f ":a " blocks > "traces"
    }
  }' > graph
}

draw 10000 check
run summary graph traces --never rules --inline 255 -n 0
echo ' 33%  in all  10001 of 30004, 10001 ruled out' | diff - out
run report graph traces --never rules --inline 255 -n 0 -f f1
printf '%s\n' 'f1: 1 of 3 paths tested (33.33%), 1 ruled out' \
  '  Blocks that no path reaches: a/check:bad+1' | diff - out

# The assertion now also calls a logger, which adds 65,000 blocks to every function. A report on one
# of them has no need to expand the others.
sed -i.bak 's/^bad calls halt$/bad calls log0 halt/' graph
awk 'BEGIN {
  for (i = 0; i < 14; i++) print "function log" i "\na calls log" i + 1 " log" i + 1
  print "function log14\na"
}' >> graph
run report graph traces --never rules --inline 255 -n 0 -f f1
grep -qx 'f1: 1 of 3 paths tested (33.33%), 1 ruled out' out

draw 20000 'check knot halt cycle'
for options in '' '--never rules' '--inline 255' '--never rules --inline 255'; do
  run summary graph traces $options
  run report graph traces $options
  run report graph traces -f f1 $options
  run untested graph f1 traces $options
  run encode graph traces $options
  run list graph f1 $options
  run decode graph f1 0 $options
done
