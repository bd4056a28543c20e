#!/bin/sh
# No attempt ends on this total, but one comes across it while it's rubbing out marks.
set -eu

"$PROGRAM" key --frame hexagon --total 440 --seed 2 -o key.svg
test "$(grep -c 'class="thumbnail"' key.svg)" = 440
