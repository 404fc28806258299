#!/bin/sh
# Checks that the suggestions of the built program, $PROGRAM, stay quick when a large function has
# many tested paths, whatever its shape. Each report here needs a few seconds at most, but would
# need minutes if its time grew with the product of two of its sizes. It runs in an empty folder.
set -eu

# Writes a function with this many statements in a row, each drawn from the kinds that are named.
draw_function() {
  awk -v count="$1" -v names="$2" 'BEGIN {
    srand(1)
    kinds = split(names, kind)
    print "function f"
    for (i = 0; i < count; i++) {
      here = "s" i; after = "s" i + 1; drawn = kind[1 + int(rand() * kinds)]
      if (drawn == "if") print here " -> a" i " " after "\na" i " -> " after
      if (drawn == "loop") print here " -> a" i " " after "\na" i " -> " here
      if (drawn == "call") print here " calls g -> " after
      if (drawn == "switch") {
        print here " -> a" i " b" i " c" i
        print "a" i " -> " after "\nb" i " -> " after "\nc" i " -> " after
      }
    }
    print "s" count "\nfunction g\nx -> y z\ny -> x\nz"
  }' > graph
}

# Writes this many random traces of that function.
draw_traces() {
  awk -v count="$1" '
    { line[$1] = $0 }
    function run(block,   words, size) {
      for (;;) {
        printf "%s ", block
        size = split(line[block], words)
        if (size == 1) return
        if (words[2] == "calls") { run("x"); block = words[5] }
        else block = words[3 + int(rand() * (size - 2))]
      }
    }
    END { srand(2); for (t = 0; t < count; t++) { printf "trace t%d\nf:", t; run("s0"); print "" } }
  ' graph > traces
}

# Writes a tree of branches that never join, and a trace for each of its paths but the last few.
draw_tree() {
  awk -v width="$1" -v depth="$2" -v untested="$3" '
    function grow(block, path, level,   arm) {
      printf "%s%s", block, (level < depth ? " ->" : "") > "graph"
      if (level < depth) for (arm = 0; arm < width; arm++) printf " %s.%d", block, arm > "graph"
      print "" > "graph"
      if (level < depth) for (arm = 0; arm < width; arm++) {
        grow(block "." arm, path " " block "." arm, level + 1)
      } else if (++paths <= width ^ depth - untested) print "trace t\n" path > "traces"
    }
    BEGIN { print "function f" > "graph"; grow("n", "f:n", 0) }
  '
}

has_failed=

# Takes the shape's name, the number of suggestions to expect, and any options.
expect_quick() {
  shape=$1 wanted=$2
  shift 2
  if ! timeout 20 "$PROGRAM" report graph traces -f f -n "$wanted" "$@" > out; then
    echo "$shape: the report failed, or took over 20 seconds"
    has_failed=yes
  elif [ "$(grep -c '^      like ' out)" != "$wanted" ]; then
    echo "$shape: expected $wanted suggestions"
    has_failed=yes
  fi
}

draw_function 10000 'if loop switch'; draw_traces 150
expect_quick 'many loops' 5

draw_function 10000 'if call'; draw_traces 100
expect_quick 'many expanded calls' 5 --inline 1

draw_tree 50000 1 10
expect_quick 'a wide switch that is nearly covered' 5

draw_tree 2 16 1
expect_quick 'a deep tree that is nearly covered' 1

draw_function 20 if; draw_traces 5000
expect_quick 'a long list of suggestions' 100000

[ -z "$has_failed" ]
