#!/bin/sh
# Puts a copy in the folder's place while a batch waits for a backup's lock.
set -eu

command -v flock > /dev/null && [ -d /proc/self/fd ] ||
  { echo "this needs flock and /proc" > "$SKIP_FILE"; exit 0; }

"$PROGRAM" book init
exec 9< book
flock -s 9
"$PROGRAM" book add krill 45 > output 9<&- &
batch=$!

# The batch is waiting once it has opened the folder for itself.
timeout 30 sh -c "until ls -l /proc/$batch/fd | grep -v ' 9 -> ' | grep -q '/book\$'; do sleep 0.01; done"
mv book aside
cp -Rp aside book
flock -u 9

code=0
wait "$batch" || code=$?
[ "$code" = 1 ] && [ ! -s output ] || { echo "exit code $code: $(cat output)"; exit 1; }
[ "$("$PROGRAM" book list)" = '# generation 0' ]
[ "$("$PROGRAM" aside list)" = '# generation 0' ]

ln -s book link
[ "$("$PROGRAM" link add krill 45)" = 'generation 1' ]
