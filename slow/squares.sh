#!/bin/sh
# Checks that every total of squares from 1 to 200 is reached with seeds 1 to 3. Set PROGRAM to the
# built program's whole path. It takes about two minutes.
set -eu

folder=$(mktemp -d)
trap 'rm -r "$folder"' EXIT
cd "$folder"

for seed in 1 2 3; do
  for total in $(seq 200); do
    "$PROGRAM" key --shape squares --total "$total" --seed "$seed" > key.svg
    test "$(grep -c 'class="thumbnail"' key.svg)" = "$total"
    grep '^<line' key.svg | LC_ALL=C sort >> lines
  done
done

# See test/seeds.sh for why these figures mustn't change.
test "$(cksum < lines | cut -d ' ' -f 1)" = 410901748
