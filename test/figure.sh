#!/bin/sh
# Runs the largest files through --figure.
set -eu

# Takes an exit code, a part of the message, and the options.
refused() {
  expected=$1 message=$2 code=0
  shift 2
  "$PROGRAM" key "$@" > out 2> err || code=$?
  test "$code" = "$expected"
  test ! -s out
  grep -q "$message" err
}

# A mesh of zigzags, in which no two pieces merge.
awk 'BEGIN {
  for (i = 0; i < 38; i++) {
    across = down = ""
    for (j = 0; j < 38; j++) {
      x = 19 * i + 2 * (j % 2)
      y = 19 * j + 2 * (i % 2)
      down = down " " x "," y
      across = across " " y "," x
    }
    print down "\n" across
  }
}' > mesh

# What `lines` prints is read back, in any order.
"$PROGRAM" lines --figure mesh -o kept
test "$(wc -l < kept)" -eq 2812
"$PROGRAM" lines --figure kept -o again
cmp kept again
sort -r kept > shuffled
"$PROGRAM" lines --figure shuffled -o again
cmp kept again

# Only `lines` may replace its own file, on a real disk too.
ln -s again link
ln again twin
for name in again ./again "$PWD/again" link twin; do
  refused 2 'are the same file' --figure again -o "$name"
done
"$PROGRAM" lines --figure shuffled -o shuffled
cmp kept again
cmp kept shuffled

# A file is judged if it has 5,000 pieces, and not if it has one more.
awk 'BEGIN { for (x = 0; x < 300; x += 3) for (y = 0; y < 51; y++) print x "," y, x + 1 "," y }' > dashes
head -n 5001 dashes > over
refused 2 'over 5,000 pieces' --figure over
head -n 5000 dashes > most
refused 4 'almost meet' --figure most --shape squares

# A grid with diagonals has more triangles than any seeded figure.
awk 'BEGIN {
  for (i = 0; i <= 16; i++) print i ",0 " i ",16\n0," i " 16," i
  for (i = 0; i < 16; i += 2) {
    j = 16 - i
    print i ",0 16," j "\n0," i " " j ",16\n" j ",0 0," j "\n16," i " " i ",16"
  }
}' > grid
"$PROGRAM" key --figure grid -o key.svg
test "$(grep -c 'class="thumbnail"' key.svg)" = 4784
"$PROGRAM" count --figure grid | grep -qx '4,784 triangles'

# A pen is measured against all of those triangles, and against each of the mesh's gaps.
refused 2 'its key takes 17$' --figure grid --pen 24
"$PROGRAM" key --figure grid --pen 17 -o key.svg
test "$(grep -c 'stroke-width="22"' key.svg)" = 4784
refused 2 'its key takes 13$' --figure mesh --pen 24
