#!/bin/sh
# Times the suggestions of the built program, $PROGRAM, on large functions of several shapes.
# Enough untested paths are one decision from tested ones, so none runs search_farther. It runs in
# an empty folder.
set -eu
. "$(dirname "$0")/suggestions_helpers.sh"

# Writes a tree of branches that never join, and a trace for each of its paths but the last few.
draw_tree() {
  awk -v width="$1" -v depth="$2" -v untested="$3" '
    function grow(block, path, level,   arm) {
      printf "%s%s", block, (level < depth ? " ->" : "") > "graph"
      if (level < depth) for (arm = 0; arm < width; arm++) printf " %s.%d", block, arm > "graph"
      print "" > "graph"
      if (level < depth) for (arm = 0; arm < width; arm++) {
        grow(block "." arm, path " " block "." arm, level + 1)
      } else if (++paths <= width ^ depth - untested) print "trace t\n" path > "traces"
    }
    BEGIN { print "function f" > "graph"; grow("n", "f:n", 0) }
  '
}

# These need a few seconds at most, but would need minutes if their time grew with the product of
# two of a function's sizes.
seconds=20
draw_function 10000 'if loop switch'; draw_traces 150
expect_suggestions nearby 'many loops' 5

draw_function 10000 'if call'; draw_traces 100
expect_suggestions nearby 'many expanded calls' 5 --inline 1

draw_tree 50000 1 10
expect_suggestions nearby 'a wide switch that is nearly covered' 5

draw_tree 2 16 1
expect_suggestions nearby 'a deep tree that is nearly covered' 1

# One trace goes round each of 15,000 loops in a row, which --inline makes from a small graph.
awk 'BEGIN {
  printf "function fill\nh -> b z\nb -> h\nz\nfunction row\na calls"
  for (i = 0; i < 100; i++) printf " fill"
  printf "\nfunction f\na calls"
  for (i = 0; i < 150; i++) printf " row"
  print " -> r1 r2 r3 r4 r5 r6\nr1\nr2\nr3\nr4\nr5\nr6"
  print "trace t\nf:a" > "traces"
  for (i = 0; i < 15000; i++) print (i % 100 ? "" : "row:a ") "h b h b h z" > "traces"
  print "r1" > "traces"
}' > graph
seconds=10
expect_suggestions nearby 'loops in a row' 5 --inline 2

[ -z "$has_failed" ]
