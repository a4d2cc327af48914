#!/bin/sh
# Runs each command on an index far larger than a book's: 200,000 headings, 2 million locators
# and a reflow of 50,000 separate ranges.
set -eu
. "$(dirname "$0")/helpers.sh"

# Heading n is on pages n to n + 9.
awk 'BEGIN {
  for (n = 200000; n >= 1; n--) {
    printf "add heading %d:", n
    for (page = n; page < n + 10; page++) printf " %d", page
    print ""
  }
}' > entries

# This deletes pages 1-2, 5-6 and so on, and puts one heading on all of the first million.
awk 'BEGIN {
  print "begin"
  for (page = 1; page < 200000; page += 4) printf "delete %d-%d\n", page, page + 1
  for (page = 1000000; page >= 1; page--) printf "add passim: %d\n", page
  print "end"
}' > reflow

expect_answers() {
  expect_output '3\n4\n7\n8\n' book lookup 'heading 1'
  expect_output '99999\n100000\n100003\n100004\n100007\n100008\n' book lookup 'heading 99999'
  expect_output '200000\n' book lookup 'heading 200000'
  expect_output '' book lookup 'heading 0'
  book lookup passim > found
  seq 1 200000 | cmp - found
}

expect_output '' book init
expect_output 'generation 1\n' book apply < entries
sed '$d' reflow | expect_exit_code 2 book apply
expect_error 'cut short'

# The slip comes after a million colons, each of which could have begun one.
awk 'BEGIN { printf "add a"; for (n = 1; n <= 1000000; n++) printf ": %d", n; print " # was: 1" }' |
  expect_exit_code 2 book apply
expect_error 'line 1: put a comment'

expect_output 'generation 2\n' book apply < reflow
expect_output 'generation 3\n' book delete 200001-9223372036854775807
expect_answers

size_before=$(cat book/* | wc -c)
expect_output '' book merge
expect_answers
[ "$(cat book/* | wc -c)" -lt "$size_before" ]
book verify | grep -q '^segment-000004: generations 1-3, '

expect_output 'generation 4\n' book add krill 3
expect_output 'generation 5\n' book remove 'heading 2' 3
expect_output '# generation 5\nadd heading 1: 3\nadd heading 3: 3\nadd krill: 3\nadd passim: 3\n' \
  book list 3

# That's the generation, every numbered heading, krill and passim.
book list > found
[ "$(wc -l < found)" -eq 200003 ]

# One damaged block among hundreds stops a batch, but not a lookup that doesn't need it.
printf 'damage' | dd of=book/segment-000004 bs=1 seek=1000000 conv=notrunc 2> /dev/null
expect_exit_code 1 book add krill 1
expect_error 'segment-000004" is damaged'
expect_output '3\n4\n7\n8\n' book lookup 'heading 1'
