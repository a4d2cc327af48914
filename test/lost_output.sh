#!/bin/sh
# A confirmation or an answer that can't be printed gets its own exit code, and the batch stands.
set -eu

expect_exit_code() {
  expected=$1
  shift
  actual=0
  "$PROGRAM" book "$@" > /dev/full 2> errors || actual=$?
  [ "$actual" = "$expected" ] || { echo "$*: expected exit code $expected, but got $actual"; exit 1; }
}

expect_exit_code 0 init
expect_exit_code 3 add whales 41
grep -q 'saved generation 1,' errors
expect_exit_code 101 lookup whales
expect_exit_code 101 list

[ "$("$PROGRAM" book lookup whales)" = 41 ]
[ "$("$PROGRAM" book add whales 42)" = 'generation 2' ]
