#!/bin/sh
# Runs the built program, $PROGRAM, as README.md does. It starts in an empty folder.
set -eu

"$PROGRAM" puzzle --total 27 --seed 8 -o puzzle.svg
"$PROGRAM" key --total 27 --seed 8 -o key.svg
grep -q '<title>How many triangles?</title>' puzzle.svg
grep -q '<title>27 triangles</title>' key.svg
test "$(grep -c 'class="thumbnail"' key.svg)" = 27

# Separate runs draw the same figure.
grep '^<line' puzzle.svg > puzzle.lines
grep '^<line' key.svg | cmp - puzzle.lines

# A key may be made weeks after its puzzle was published, or on another machine. If this fails,
# seeds have changed their figures, and users have to be told.
test "$(cksum < puzzle.lines)" = "2151552882 296"

"$PROGRAM" key --shape squares --total 40 > squares.svg
test "$(grep -c 'class="thumbnail"' squares.svg)" = 40

# Covers every byte of a sheet but the number in its figure's id, which doesn't show.
checksum() { sed 's/figure-[0-9]*"/figure"/' "$1" | cksum; }

# Near squares don't matter to a key for triangles, even in this frame.
"$PROGRAM" key --frame square -n 44 -s 3 -o triangles.svg
test "$(checksum triangles.svg)" = "644294949 22182"

# The seeded sheets are pinned whole, with their words and layout.
test "$(checksum puzzle.svg)" = "812106557 1125"
test "$(checksum key.svg)" = "735613828 14212"
test "$(checksum squares.svg)" = "3244017288 19940"

# The default pen is 4, and a bold puzzle differs only in the width of its lines.
"$PROGRAM" key --total 27 --seed 8 --pen 4 | cmp - key.svg
"$PROGRAM" puzzle --total 27 --seed 8 --pen 12 -o bold.svg
sed 's/stroke-width="12"/stroke-width="4"/' bold.svg | cmp - puzzle.svg
grep -q 'stroke-width="12"' bold.svg
