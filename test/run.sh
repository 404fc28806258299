#!/bin/sh
# Tests the output and exit codes of the built program, $PROGRAM. It runs in an empty folder.
set -eu

# Runs a command, saves what it prints in the files out and err, and checks its exit code.
expect_exit() {
  expected_code=$1
  shift
  code=0
  "$@" > out 2> err || code=$?
  if [ "$code" != "$expected_code" ]; then
    echo "$*: expected exit code $expected_code, but got $code: $(cat err)"
    exit 1
  fi
}

expect_text() {
  grep -qF -- "$2" "$1" || { echo "expected '$2' in $1, but got: $(cat "$1")"; exit 1; }
}

printf 'function f\n  a -> b c\n  b -> c\n  c\n' > graph
printf '0  a b c\n1  a c\n' > expected
expect_exit 0 "$PROGRAM" list graph f
diff expected out

expect_exit 2 "$PROGRAM" list missing f
expect_text err 'no such file or folder'

printf 'trace t\nf:a b b c\n' > traces
expect_exit 1 "$PROGRAM" report graph traces
expect_text err "traces:2: trace t: there's no edge from f:b to b"
[ ! -s out ]

if [ -w /dev/full ]; then
  expect_exit 3 sh -c '"$PROGRAM" report graph > /dev/full'
  expect_text err 'the output is incomplete'
fi

expect_exit 0 "$PROGRAM" --help
expect_text out usage
