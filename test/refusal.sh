#!/bin/sh
# Checks that the built program, $PROGRAM, refuses a vast --inline within seconds, whatever the shape
# of the calls, and that the depth that it names is the last to be accepted. It runs in an empty
# folder.
set -eu

# Writes a graph. The awk statements define each function by its name and its callees.
draw() {
  awk '
    function define(name, callees) { print "function " name "\na" (callees ? " calls " callees : "") }
    function ladder(name, rungs, last,   i, below) {
      for (i = 0; i <= rungs; i++) {
        below = i < rungs ? name "l" i + 1 " " name "r" i + 1 : last
        define(name "l" i, below); define(name "r" i, below)
      }
    }
    BEGIN { '"$1"' }
  ' > graph
}

# Takes the depth to ask for, and the function and the depth that a whole report should name.
expect_refusal() {
  code=0
  timeout 20 "$PROGRAM" report graph --inline "$1" > out 2> err || code=$?
  message="--inline $1 would add more than 100000 blocks to $2; the most that fits is --inline $3"
  if [ "$code" != 2 ] || [ -s out ] || [ "$(cat err)" != "pathnum: $message" ]; then
    echo "expected '$message', but got exit code $code: $(cat err)"
    exit 1
  fi
}

# Checks both sides of the depth that's named for this function.
expect_deepest() {
  expect_refusal 255 "$1" "$2"
  expect_refusal $(($2 + 1)) "$1" "$2"
  "$PROGRAM" report graph -f "$1" -n 0 --inline "$2" | grep -q "^$1: 0 of 1 path"
}

# 256 functions that all call each other.
draw 'for (i = 0; i < 256; i++) all = all " f" i; for (i = 0; i < 256; i++) define("f" i, all)'
expect_deepest f0 1

# 100,000 functions that nearly reach the limit, before the first that passes it.
draw 'for (i = 0; i < 100000; i++) define("w" i, "fl0"); ladder("f", 14); ladder("g", 100)'
expect_deepest gl0 14

# 100,000 functions in one cycle of calls.
draw 'ladder("f", 50000, "fl0 fr0")'
expect_deepest fl0 14

# Half a million recursive calls in a function that's expanded thousands of times.
draw 'back = "top"; for (i = 0; i < 19; i++) back = back " " back
  define("top", "fl0"); ladder("f", 13, back)'
expect_refusal 255 fl0 0

# 5,000 callers of a large expansion that has recursion in it.
draw 'for (i = 0; i < 5000; i++) define("w" i, "fl0")
  ladder("f", 13, "even"); define("even", "odd"); define("odd", "even"); ladder("g", 100)'
expect_deepest gl0 14
