#!/bin/sh
# Makes the largest key for each shape and frame that test/largest.sh leaves out. Set PROGRAM to the
# built program's whole path. It takes about a minute, or several with an unoptimized build.
set -eu

check=$(cd "$(dirname "$0")/../test" && pwd)/largest.sh
folder=$(mktemp -d)
trap 'rm -r "$folder"' EXIT
cd "$folder"

"$check" triangles square 1000 3131335566
"$check" triangles hexagon 1000 1479979429
"$check" squares square 1000 883507252
