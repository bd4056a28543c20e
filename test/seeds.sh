#!/bin/sh
# Pins the figures that seeds give, since a key may be made weeks after its puzzle was published, or
# on another machine. If this fails, published puzzles have lost their keys. Undo the change, or
# else tell the users before you put in the new checksums.
set -eu

failed=0

# Adds a puzzle's lines to the file `lines`. They're sorted, since their order doesn't show.
draw() {
  "$PROGRAM" puzzle "$@" > puzzle.svg
  grep '^<line' puzzle.svg | LC_ALL=C sort >> lines
}

draw_totals() {
  for total in $(seq 2 3 59); do draw --total "$total" --seed "$total" "$@"; done
}

# Takes a checksum, and then the command whose figures should have it.
pin() {
  expected=$1
  shift
  : > lines
  "$@"
  found=$(cksum < lines | cut -d ' ' -f 1)
  if [ "$found" != "$expected" ]; then
    echo "$*: the checksum has changed from $expected to $found" >&2
    failed=1
  fi
}

pin 4156968508 draw_totals --frame triangle
pin 3011888853 draw_totals --frame square
pin 4154046877 draw_totals --frame hexagon
pin 145126060 draw_totals --shape squares

# The defaults are part of a published puzzle too.
pin 1089805903 draw
pin 1079150056 draw --shape squares

pin 1804060035 draw --seed 0
pin 4018603964 draw --seed -1
pin 3730985865 draw --seed 9223372036854775807 --frame hexagon
pin 567912879 draw --seed -9223372036854775808 --shape squares

# The first of these is only reached by giving up the symmetry. largest.sh pins a missed total.
pin 1641548104 draw --total 401 --frame square
pin 2353152500 draw --total 149 --frame hexagon
pin 25696851 draw --total 149 --shape squares

# In these, tidying passes over a figure that's nearer to the total than its attempt had got.
pin 1853764921 draw --total 58 --seed 4
pin 2763039999 draw --total 44 --seed 3 --frame square
pin 553501869 draw --total 65 --frame hexagon
pin 4171446509 draw --total 28 --seed 3 --shape squares

# These are other figures than they'd be if near squares were allowed.
pin 1029108414 draw --total 9 --seed 2 --shape squares
pin 358594889 draw --total 29 --seed 1 --shape squares
pin 3086454999 draw --total 9 --seed 3 --shape squares
pin 724402229 draw --total 120 --seed 3 --shape squares
pin 3222992100 draw --total 200 --seed 1 --shape squares

exit $failed
