#!/bin/sh
# Removes one page from each of 100,000 headings of 50 pages, and then all the others. Every page
# loses some headings and keeps others, so the first batch has to save all the rest again.
set -eu
. "$(dirname "$0")/helpers.sh"

# Prints a line that begins with $1 for each heading, with `all` its pages, `one` or the `others`.
lines() {
  awk -v word="$1" -v which="$2" 'BEGIN {
    for (n = 0; n < 100000; n++) {
      printf "%s heading %06d:", word, n
      for (k = 0; k < 50; k++) {
        is_one = k == int(n / 2000)
        if (which == "all" || is_one == (which == "one")) printf " %d", n % 2000 + 1 + 2000 * k
      }
      print ""
    }
  }'
}

expect_list() { book list > found && cmp expected found; }

book init
lines add all | expect_output 'generation 1\n' book apply

# This takes under a second, and the limit leaves room for a busy machine.
lines remove one > removal
expect_output 'generation 2\n' timeout 20 "$PROGRAM" book apply < removal
{ echo '# generation 2'; lines add others; } > expected
expect_list
book merge
expect_list

lines remove others | expect_output 'generation 3\n' book apply
echo '# generation 3' > expected
expect_list
