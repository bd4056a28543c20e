#!/bin/sh
# Asks for more shapes than any figure can hold, which makes the longest search and the largest key.
# slow/largest.sh passes it the other shapes and frames.
set -eu

shape=${1:-triangles} frame=${2:-triangle} at_least=${3:-500} checksum=${4:-1323216768}

code=0
"$PROGRAM" key --shape "$shape" --frame "$frame" --total 9223372036854775807 -o key.svg 2> err ||
  code=$?
test "$code" = 1

thumbnails=$(grep -c 'class="thumbnail"' key.svg)
test "$thumbnails" -ge "$at_least"
tr -d , < key.svg | grep -q "<title>$thumbnails $shape</title>"
tr -d , < err | grep -q "this figure has $thumbnails $shape"

# This search uses every attempt. See seeds.sh for why its figure mustn't change.
test "$(grep '^<line' key.svg | LC_ALL=C sort | cksum | cut -d ' ' -f 1)" = "$checksum"
