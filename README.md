# How Many Triangles

Makes "how many triangles?" and "how many squares?" puzzles as SVG, with a key that settles
arguments. The key gives the total and shades each shape in a numbered thumbnail, grouped by size.

Build it with `stet release -o out/how-many`. Then:

    out/how-many puzzle --total 27 --seed 8 -o puzzle.svg
    out/how-many key --total 27 --seed 8 -o key.svg
    out/how-many key --shape squares --total 40 > squares.svg

Give `puzzle` and `key` the same options, and they draw the same figure.

A puzzle about squares has no oblong that could pass for one: each oblong's short side is less than
nine tenths of its long side, which is proved. **A square puzzle that was made before this rule
(January 2027) has to be made again, along with its key,** since its options may now give another
figure. Triangle puzzles and their keys haven't changed.

| Option | What it chooses | Default |
|-|-|-|
| `--shape` | `triangles` or `squares` | `triangles` |
| `--frame` | `triangle`, `square` or `hexagon`. Squares need `square` | the shape that's counted |
| `-n`, `--total` | how many shapes to aim for | 24 |
| `-s`, `--seed` | which figure to make | 1 |
| `-o`, `--out` | the file to save | standard output |

Totals up to 200 take a second or two at most. One that no figure can hold takes up to a minute.
The most squares that the search finds is about 1,300, as measured with seeds 1 to 3.

It exits with 0 if the figure has the requested total, and with 1 if it wrote the nearest that it
found. 2 means a wrong option, and 3 that the file couldn't be saved.

## What's proved
src/ruler.stet says what a triangle, a square, a near square, a distance, an angle and a width are,
and what it is to lie on a segment. The program runs none of it, and its own formulas are proved to
agree with it.

**The count**
- Crossings are exact. Two segments that aren't parallel are found to cross just when they share a
  point, and the crossing lies on both.
- Merging adds no ink and loses none. Each piece ends up on one segment, and so do two stretches of
  ink that carry straight on from each other.
- If a reader points to the corners of a triangle or a square, at any tilt, and each side lies on a
  merged segment, then exactly one counted shape runs around those corners.
- Whatever is counted has corners that form a triangle or a square, with its sides on the figure.

**Which figures are rejected,** in a frame that's 720 wide. Each of these rejects one, and nothing
else does. A sheet can only be drawn from a figure that has passed.
- A line comes within less than 18 of a crossing, or of another line's end, without touching it.
- Two lines meet at a slope of less than 1 in 6.
- A counted triangle is less than 30 wide in some direction, or a counted square's side is under 30.
- Squares are counted, and a reader can point to the corners of a near square, at any size or tilt,
  with each side on a merged segment. That's an oblong whose short side is at least nine tenths of
  its long side.

**The key, the search and the command**
- The key's layout has one place for each counted shape, and as many places as the total. No two of
  them overlap, and all are within the layout's bounds. The proof stops there, before the SVG.
- Of all the figures that the search tries and doesn't reject, none is nearer to the requested total
  than the one that it returns. One that it never tried may be.
- The command never exits with 0 after making a figure that misses the requested total.
- If it exits with 0 or 1, it has searched just once, and its write has succeeded. Any sheet that it
  draws is of the figure that the search returned.

The proofs are about calls that return. They don't rule out a crash, or show that the search ends.
Some arithmetic and indexes are checked at run time, as is that a bare frame is accepted.

## What's only tested
- What the sheets show. Tests work out from the SVG what's painted where, and recount its figure.
  Each shape has one numbered thumbnail, nothing overlaps or leaves the page, and pens, colors and
  shapes can be seen. They estimate how wide words are in DejaVu Sans, which is wider than the fonts
  that the sheets ask for, and use no real viewer.
- The sizes that shapes are grouped by, and that each heading is true of the thumbnails under it.
- That the same options keep their figure. Scripts pin about 100, of both shapes and in every frame,
  and a slow one pins 600 square puzzles. A change that moved only others would get past them.
- That the search reaches a total (each from 1 to 60 in every frame, and each from 1 to 200 for
  squares with seeds 1 to 3), that it uses the shape and frame that were asked for, and the message
  for a miss.
- The whole count from loose pieces to shapes, in one go, against well-known puzzles and a slow
  model that merges nothing and looks for corners. It looks for near squares too.

Two scripts are run by hand: `slow/largest.sh` tries the largest totals, and `slow/squares.sh` the
totals of squares up to 200.
