#!/bin/sh
# Checks that the built program, $PROGRAM, takes time in proportion to the number of functions, when
# they're tiny. It runs in an empty folder.
set -eu

# Each of 10,000 functions calls an assertion, whose failing block calls a halt loop.
printf 'function halt\nspin -> spin\nfunction check\na -> ok bad\nbad calls halt\nok\n' > graph
awk 'BEGIN {
  for (f = 1; f <= 10000; f++) {
    print "function f" f "\na calls check -> b c\nb -> c\nc"
    print "trace t" f "\nf" f ":a check:a ok c" > "traces"
  }
}' >> graph
echo 'check bad' > rules

timeout 10 "$PROGRAM" summary graph traces --never rules --inline 255 -n 0 > out
echo ' 33%  in all  10001 of 30004, 10001 ruled out' | diff - out
timeout 10 "$PROGRAM" report graph traces --never rules --inline 255 -n 0 -f f1 > out
echo 'f1: 1 of 3 paths tested (33.33%), 1 ruled out' | diff - out
