#!/bin/sh
# Runs the largest files through --figure.
set -eu

# Takes an exit code, a part of the message, and the options.
refused() {
  expected=$1 message=$2 code=0
  shift 2
  "$PROGRAM" key "$@" > out 2> err || code=$?
  test "$code" = "$expected"
  test ! -s out
  grep -q "$message" err
}

# A mesh of zigzags, in which no two pieces merge.
awk 'BEGIN {
  for (i = 0; i < 38; i++) {
    across = down = ""
    for (j = 0; j < 38; j++) {
      x = 19 * i + 2 * (j % 2)
      y = 19 * j + 2 * (i % 2)
      down = down " " x "," y
      across = across " " y "," x
    }
    print down "\n" across
  }
}' > mesh

# Its lines have 5,624 points, and are read back all the same.
"$PROGRAM" lines --figure mesh -o kept
test "$(wc -l < kept)" -eq 2812
"$PROGRAM" lines --figure kept -o again
cmp kept again

# Nothing that `lines` wouldn't print gets past the limit, even if it's laid out alike.
sort -r kept > shuffled
refused 2 'over 5,000 points' --figure shuffled
awk 'BEGIN { for (x = 0; x < 150; x += 3) for (y = 0; y < 51; y++) print x "," y, x + 1 "," y }' > dashes
refused 2 'over 5,000 points' --figure dashes
head -n 2500 dashes > fewer
refused 4 'almost meet' --figure fewer --shape squares

# A grid with diagonals has more triangles than any seeded figure.
awk 'BEGIN {
  for (i = 0; i <= 16; i++) print i ",0 " i ",16\n0," i " 16," i
  for (i = 0; i < 16; i += 2) {
    j = 16 - i
    print i ",0 16," j "\n0," i " " j ",16\n" j ",0 0," j "\n16," i " " i ",16"
  }
}' > grid
"$PROGRAM" key --figure grid -o key.svg
test "$(grep -c 'class="thumbnail"' key.svg)" = 4784
"$PROGRAM" count --figure grid | grep -qx '4,784 triangles'
