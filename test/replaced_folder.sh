#!/bin/sh
# Puts a copy in the folder's place while a batch waits for a backup's lock.
set -eu
. "$(dirname "$0")/helpers.sh"

command -v flock > /dev/null && [ -d /proc/self/fd ] || skip "this needs flock and /proc"

book init
exec 9< book
flock -s 9
"$PROGRAM" book add krill 45 > output 9<&- &
batch=$!

# The batch is waiting once it has opened the folder for itself.
timeout 30 sh -c "until ls -l /proc/$batch/fd | grep -v ' 9 -> ' | grep -q '/book\$'; do sleep 0.01; done"
mv book aside
cp -Rp aside book
flock -u 9

expect_exit_code 1 wait "$batch"
[ ! -s output ] || fail "the refused batch printed: $(cat output)"
expect_output '# generation 0\n' book list
expect_output '# generation 0\n' "$PROGRAM" aside list

ln -s book link
expect_output 'generation 1\n' "$PROGRAM" link add krill 45
