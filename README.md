# How Many Triangles

Makes "how many triangles?" and "how many squares?" puzzles as SVG, with a key that settles
arguments. The key gives the total and shades each shape in a numbered thumbnail, grouped by size.

Build it with `stet release -o out/how-many`. Then:

    out/how-many puzzle --total 27 --seed 8 -o puzzle.svg
    out/how-many key --total 27 --seed 8 -o key.svg
    out/how-many key --shape squares --total 40 > squares.svg

Give `puzzle` and `key` the same options, and they draw the same figure.

| Option | What it chooses | Default |
|-|-|-|
| `--shape` | `triangles` or `squares` | `triangles` |
| `--frame` | `triangle`, `square` or `hexagon`. Squares need `square` | the shape that's counted |
| `-n`, `--total` | how many shapes to aim for | 24 |
| `-s`, `--seed` | which figure to make | 1 |
| `-o`, `--out` | the file to save | standard output |

Totals up to 200 take about a second at most. One that no figure can hold takes up to half a minute.

It exits with 0 if the figure has the requested total, and with 1 if it wrote the nearest that it
found. 2 means a wrong option, and 3 that the file couldn't be saved.

## What's proved
- Crossings are exact. Two segments that aren't parallel are found to cross just when they share a
  point, and the crossing lies on both.
- Merging adds no ink and loses none, and leaves no two segments that touch along one line.
- Every three of the merged segments that make a triangle are counted exactly once, and nothing else
  is. They make one just when they meet in pairs at three corners that aren't in a line.
- Every four that pass the test for a square are counted exactly once, and nothing else is. That
  test itself (right angles, equal sides) is only tested.
- The key's layout has one place for each counted shape, and as many places as the total.

These rest on the few lines in src/geometry.stet that say what it means for a point to be on a
segment. Those are tested against the model below.

## What's checked on every figure
No line almost meets a crossing of two others, and every counted shape is wide enough to see. It's
proved that no figure is drawn without passing both checks, but how they measure is only tested.

## What's only tested
- The whole count, from loose pieces to shapes, against well-known puzzles and a slow model that
  merges nothing and looks for corners.
- The SVG. Tests read it back, recount its figure, and match each shape with one thumbnail.
- The sizes that shapes are grouped by, and that no thumbnail hides another.
- That the search reaches a total (each from 1 to 60, in every frame), that a miss is reported, and
  that a seed repeats its figure. `slow/largest.sh` tries the largest totals, and is run by hand.
