#!/bin/sh
# Takes backups as README.md says, while batches and merges run. Each is the index at one moment.
set -eu
. "$(dirname "$0")/helpers.sh"

command -v flock > /dev/null || skip "flock isn't installed"

book init
for page in $(seq 1 60); do
  book add whales "$page" > /dev/null
  book merge
done &
writer=$!
trap wait EXIT

for _ in $(seq 1 60); do
  confirmed=$(book lookup whales | wc -l)
  mkdir backup
  flock -s book cp -Rp book/. backup
  "$PROGRAM" backup verify > /dev/null
  "$PROGRAM" backup lookup whales > found
  kept=$(wc -l < found)
  [ "$kept" -ge "$confirmed" ]
  seq 1 "$kept" | cmp - found
  rm -r backup
done

wait "$writer"
