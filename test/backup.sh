#!/bin/sh
# Takes backups as README.md says, while batches and merges run. Each is the index at one moment.
set -eu

command -v flock > /dev/null || { echo "flock isn't installed" > "$SKIP_FILE"; exit 0; }

"$PROGRAM" book init
for page in $(seq 1 60); do
  "$PROGRAM" book add whales "$page" > /dev/null
  "$PROGRAM" book merge
done &
writer=$!
trap wait EXIT

for _ in $(seq 1 60); do
  confirmed=$("$PROGRAM" book lookup whales | wc -l)
  mkdir backup
  flock -s book cp -Rp book/. backup
  "$PROGRAM" backup verify > /dev/null
  "$PROGRAM" backup lookup whales > found
  kept=$(wc -l < found)
  [ "$kept" -ge "$confirmed" ]
  seq 1 "$kept" | cmp - found
  rm -r backup
done

wait "$writer"
