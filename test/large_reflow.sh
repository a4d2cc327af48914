#!/bin/sh
# Lists and moves 100,000 headings of 50 pages each, by one move and then by 100,000.
set -eu
. "$(dirname "$0")/helpers.sh"

# Prints the index as `list` should, with every page from 59 on raised by $1.
entries() {
  awk -v by="$1" 'BEGIN {
    for (n = 0; n < 100000; n++) {
      printf "add %s %06d:", (n % 2 ? "Heading" : "heading"), n
      for (page = n % 2000 + 1; page <= 100000; page += 2000) printf " %d", page + (page >= 59) * by
      print ""
    }
  }'
}

expect_list() {
  book list > found
  { echo "# generation $1"; entries "$2"; } | cmp - found
}

book init
entries 0 | expect_output 'generation 1\n' book apply
expect_list 1 0

printf 'begin after 1\nmove 59-100000 to 61\nend\n' > reflow
expect_output 'generation 2\n' book apply < reflow
expect_list 2 2

# Each page gets a move of its own, in falling order, and lands on the next one's range.
awk 'BEGIN {
  print "begin after 2"
  for (page = 100060; page >= 61; page--) printf "move %d to %d\n", page, page + 1
  print "end"
}' > reflow

# Of four real runs at once, one is saved.
for run in 1 2 3 4; do
  { book apply < reflow 2>&1 || echo "exit code $?"; } > "outcome-$run" &
done
wait
[ "$(cat outcome-* | grep -c '^generation 3$')" = 1 ]
[ "$(cat outcome-* | grep -c '^exit code 4$')" = 3 ]
expect_list 3 3

book merge
expect_list 3 3
