#!/bin/sh
# Runs each command on an index far larger than a book's: 200,000 headings, 2 million locators
# and a reflow of 50,000 separate ranges.
set -eu

expect_output() {
  expected=$1
  shift
  actual=$("$PROGRAM" book "$@" | tr '\n' ' ')
  [ "$actual" = "$expected" ] || { echo "$*: expected '$expected', but got '$actual'"; exit 1; }
}

expect_refusal() {
  actual=0
  "$PROGRAM" book apply 2> errors || actual=$?
  [ "$actual" = 2 ] && grep -q "$1" errors || { echo "expected '$1': $(cat errors)"; exit 1; }
}

# Heading n is on pages n to n + 9.
awk 'BEGIN {
  for (n = 200000; n >= 1; n--) {
    printf "add heading %d:", n
    for (page = n; page < n + 10; page++) printf " %d", page
    print ""
  }
}' > entries

# This deletes pages 1-2, 5-6 and so on, and puts one heading on all of the first million.
awk 'BEGIN {
  print "begin"
  for (page = 1; page < 200000; page += 4) printf "delete %d-%d\n", page, page + 1
  for (page = 1000000; page >= 1; page--) printf "add passim: %d\n", page
  print "end"
}' > reflow

expect_answers() {
  expect_output '3 4 7 8 ' lookup 'heading 1'
  expect_output '99999 100000 100003 100004 100007 100008 ' lookup 'heading 99999'
  expect_output '200000 ' lookup 'heading 200000'
  expect_output '' lookup 'heading 0'
  "$PROGRAM" book lookup passim > found
  seq 1 200000 | cmp - found
}

expect_output '' init
expect_output 'generation 1 ' apply < entries
sed '$d' reflow | expect_refusal 'cut short'

# The slip comes after a million colons, each of which could have begun one.
awk 'BEGIN { printf "add a"; for (n = 1; n <= 1000000; n++) printf ": %d", n; print " # was: 1" }' |
  expect_refusal 'line 1: put a comment'

expect_output 'generation 2 ' apply < reflow
expect_output 'generation 3 ' delete 200001-9223372036854775807
expect_answers

size_before=$(cat book/* | wc -c)
expect_output '' merge
expect_answers
[ "$(cat book/* | wc -c)" -lt "$size_before" ]
"$PROGRAM" book verify | grep -q '^segment-000004: generations 1-3, '

# One damaged block among hundreds stops a batch, but not a lookup that doesn't need it.
printf 'damage' | dd of=book/segment-000004 bs=1 seek=1000000 conv=notrunc 2> /dev/null
code=0
"$PROGRAM" book add krill 1 2> errors || code=$?
[ "$code" = 1 ]
grep -q 'segment-000004" is damaged' errors
expect_output '3 4 7 8 ' lookup 'heading 1'
