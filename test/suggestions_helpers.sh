# What the scripts that time suggestions share. It has no #! line, so it isn't run by itself.

# Writes a function with this many statements in a row, each drawn from the kinds that are named.
draw_function() {
  awk -v count="$1" -v names="$2" 'BEGIN {
    srand(1)
    kinds = split(names, kind)
    print "function f"
    for (i = 0; i < count; i++) {
      here = "s" i; after = "s" i + 1; drawn = kind[1 + int(rand() * kinds)]
      if (drawn == "if") print here " -> a" i " " after "\na" i " -> " after
      if (drawn == "loop") print here " -> a" i " " after "\na" i " -> " here
      if (drawn == "call") print here " calls g -> " after
      if (drawn == "switch") {
        print here " -> a" i " b" i " c" i
        print "a" i " -> " after "\nb" i " -> " after "\nc" i " -> " after
      }
    }
    print "s" count "\nfunction g\nx -> y z\ny -> x\nz"
  }' > graph
}

# Writes this many random traces of that function.
draw_traces() {
  awk -v count="$1" '
    { line[$1] = $0 }
    function run(block,   words, size) {
      for (;;) {
        printf "%s ", block
        size = split(line[block], words)
        if (size == 1) return
        if (words[2] == "calls") { run("x"); block = words[5] }
        else block = words[3 + int(rand() * (size - 2))]
      }
    }
    END { srand(2); for (t = 0; t < count; t++) { printf "trace t%d\nf:", t; run("s0"); print "" } }
  ' graph > traces
}

has_failed=

# Expects a report on the files graph and traces within $seconds. It takes:
# - `nearby` if all the suggestions are one decision away, or `farther` if some aren't, which is
#   just when search_farther runs
# - the shape's name
# - the number of suggestions to expect, and any options
expect_suggestions() {
  kind=$1 shape=$2 wanted=$3
  shift 3
  if ! timeout "$seconds" "$PROGRAM" report graph traces -f f -n "$wanted" "$@" > out; then
    echo "$shape: the report failed, or took over $seconds seconds"
    has_failed=yes
    return
  fi

  if grep -q 'but take .*,' out; then found=farther; else found=nearby; fi
  count=$(grep -c '^      like .*, but take ' out || true)
  if [ "$count $found" != "$wanted $kind" ]; then
    echo "$shape: expected $wanted $kind suggestions, but got $count $found ones"
    has_failed=yes
  fi
}
