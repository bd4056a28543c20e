# How Many Triangles

This program makes "how many triangles?" and "how many squares?" puzzles for a newsletter. Readers
always dispute the answer, so it also makes a key, which gives the total and shades each shape in a
numbered thumbnail, grouped by size. It can invent a figure for you, or count one that you drew. It
rejects any figure that could mislead the eye, such as one where three lines almost meet.

## Make a puzzle and its key
Build the program, and then ask it for a figure with 27 triangles:

    stet release -o out/how-many
    out/how-many puzzle --total 27 --seed 8 -o puzzle.svg
    out/how-many key --total 27 --seed 8 -o key.svg

Both sheets are SVG pictures. You can open them in a browser, or paste any number of them into one
web page, in any order. The seed chooses the figure, and the same options always give the same one,
so you can make the key weeks after the puzzle. To count squares, add `--shape squares`:

    out/how-many key --shape squares --total 40 > squares.svg

Two more commands take the same options, and give text. `lines` prints the figure as a file that you
can keep or change, and `count` prints the total and the key's groups:

    $ out/how-many count --shape squares --total 9
    9 squares
    1/16 of the frame: 4
    1/4 of the frame: 4
    The whole frame: 1

## Options
| Option | What it chooses | Default |
|-|-|-|
| `--shape` | `triangles` or `squares` | `triangles` |
| `--figure` | a file with a figure of your own. It can't go with `--seed` or `--frame` | a seeded figure |
| `--frame` | `triangle`, `square` or `hexagon`. Squares need `square` | the shape that's counted |
| `-n`, `--total` | how many shapes to aim for, or to expect of your own figure | 24, or none with `--figure` |
| `-s`, `--seed` | which figure to make | 1 |
| `--pen` | how wide the lines are (see [Bolder lines](#bolder-lines)) | 4 |
| `-o`, `--out` | the file to save | standard output |

If the search misses your total, it writes the nearest figure that it found, with that figure's true
total, and tells you. The exit code says how a command ended:

| Code | What it means |
|-|-|
| 0 | All went well. |
| 1 | The output was written, but its figure misses the total that you requested. |
| 2 | An option is wrong, the `--figure` file can't be used or would be lost, or the pen is too wide. |
| 3 | The output couldn't be saved. |
| 4 | Your own figure is rejected. |

## A figure of your own
Draw it on graph paper, and write each stroke on a line, as the points that it goes through. Save
this as star.txt:

    # A star in a pentagon
    10,0 20,7 16,19 4,19 0,7 10,0
    10,0 16,19 0,7 20,7 4,19 10,0  # the star

Then make its puzzle, its key with 35 thumbnails, and its answer:

    $ out/how-many puzzle --figure star.txt -o puzzle.svg
    $ out/how-many key --figure star.txt -o key.svg
    $ out/how-many count --figure star.txt
    35 triangles
    1 region: 10
    2 regions: 10
    3 regions: 10
    5 regions: 5

A point is `x,y`, each from 0 to 720, and y grows downward. A file may have 5,000 pieces, each of
which runs from one point of a stroke to the next. **A stroke can only end, or turn, on whole
coordinates,** though strokes may cross anywhere. To end one halfway between two, double every
number in the file.

No frame is added. The figure is enlarged by the largest whole factor that keeps it within 720 by
720, and then has to be as legible as a seeded one. The key gives a square's area in your file's
units. If you add the stroke `0,22 10,22 20,23`, the figure is rejected:

    how-many: line 4: strokes make a shallow angle at 10,22

To change a seeded figure, start from `out/how-many lines --total 27 --seed 8 -o mine.txt`.
Only `lines` may save over the file that it reads, which keeps the figure but not your comments.
The other commands refuse if `--out` and `--figure` are the same file, by any name or link.

## Bolder lines
`--pen` sets the width of the lines, from 4 to 24, where a frame or your enlarged figure is up to
720 wide. If 720 is printed as 9 cm, the default of 4 is half a millimeter. For large print or a
photocopy, `--pen 8` gives 1 mm, and `--pen 24` gives 3 mm:

    out/how-many puzzle --total 27 --seed 8 --pen 12 -o bold.svg

The pen changes nothing but the widths of lines, so a bold puzzle matches a key that was made with
no `--pen`. It works with `--figure` too, and `count` and `lines` take any pen and ignore it.

A tight figure can't take the widest pens, which would close a gap between its lines or fill in a
triangle. If less than 4 of white would be left, no sheet is made:

    $ out/how-many puzzle --total 50 --seed 11 --pen 24
    how-many: --pen 24 would make this figure's lines run together. At the widest, its puzzle takes 17

Use that pen, or another seed. A key may need a thinner pen than its puzzle, for two reasons. Its
large figure is drawn 1 wider, so here the key takes 16. It also needs room in each counted shape
for a circle as wide as the shape's outline, which is the pen plus 5, and 4 of shading. So with
`--frame hexagon --seed 19`, the puzzle takes 24 and the key takes 20.

## Limits
- Totals up to 200 take a second or two at most. One that no figure can hold takes up to a minute.
- The most squares that the search finds is about 1,300, as measured with seeds 1 to 3.
- A key may need a thinner pen than its puzzle.
- Different seeds often give the same figure. At the default total, 20 of seeds 1 to 52 share one.
- After a miss, the key needs the total that you requested, and not the one that was found.
- A plain grid of 10 by 10 is rejected for squares, since its 9 by 10 oblongs could pass for them.

## Older square puzzles
A puzzle about squares has no oblong that could pass for one: each oblong's short side is less than
nine tenths of its long side. **A square puzzle that was made before this rule (January 2027) has to
be made again, along with its key,** since its options may now give another figure. Triangle puzzles
and their keys haven't changed.

## What's proved
The compiler proves these rules for every input, when you run `stet prove` or make a release.
src/ruler.stet says what a triangle, a square, a near square, a distance, an angle and a width are,
and what it is to lie on a segment. The program runs none of it, and its own formulas are proved to
agree with it.

**The count**
- Crossings are exact. Two segments that aren't parallel are found to cross just when they share a
  point, and the crossing lies on both.
- Merging adds no ink and loses none. Each piece ends up on one segment, and so do two stretches of
  ink that carry straight on from each other.
- If a reader points to the corners of a triangle or a square, at any tilt, and each side lies on a
  merged segment, then exactly one counted shape runs around those corners.
- Whatever is counted has corners that form a triangle or a square, with its sides on the figure.

**Which figures are rejected**

Each of these faults rejects a figure, and nothing else does. The fault that's found is really in
the figure, and a sheet can only be drawn from a figure that has passed. Lengths are in a frame
that's 720 wide, or in your own figure once it's enlarged.
- A line comes within less than 18 of a crossing, or of another line's end, without touching it.
- Two lines meet at a slope of less than 1 in 6.
- A counted triangle is less than 30 wide in some direction, or a counted square's side is under 30.
- Squares are counted, and a reader can point to the corners of a near square, at any size or tilt,
  with each side on a merged segment. That's an oblong whose short side is at least nine tenths of
  its long side.

**Your own figure**

These proofs start from the strokes that were read. Reading them is only tested.
- The merged segments have just the ink of your strokes. The figure that's counted has those
  segments and no others, all moved alike and enlarged by the largest whole factor that fits.
- A file with a stroke, no bad line and at most 5,000 pieces is only refused for a fault above,
  though its sheet may still be refused for too wide a pen. A file with more pieces is never taken.
- `puzzle`, `key` and `count` only save to `--out` once the system has said that it isn't the file
  that they read. No other file is written.

**The sheets, the search and the command**
- The key's layout has one place for each counted shape, and as many places as the total. No two of
  them overlap, and all are within the layout's bounds. The proof stops there, before the SVG.
- No pen closes a gap, on the puzzle or the key, and that includes the default. Wherever a line
  misses a crossing or another line's end, there's room for the figure's lines and 4 of white. The
  proof doesn't cover the room inside a triangle, or a shaded shape's wider outline on the key.
- Your options ask the search for the same shape, frame, total and seed whatever the pen.
- Of all the figures that the search tries and doesn't reject, none is nearer to the requested total
  than the one that it returns. One that it never tried may be.
- The command never exits with 0 after making a figure that misses the requested total.
- If it exits with 0 or 1, it has searched just once or taken in just one file, and its write has
  succeeded. Any puzzle, key or count is of that figure. With `--figure` it never searches.
- If it exits with 2 or 4, it hasn't begun to print or save its output.

The proofs are about calls that return. They don't rule out a crash, or show that the search ends.
Some arithmetic and indexes are checked at run time, as is that a bare frame is accepted.

## What's only tested
These are checked on chosen and generated examples, by `stet test --scripts`.

**The count and the search**
- The whole count, from loose pieces to shapes, is compared with well-known puzzles and with a slow
  model that merges nothing and looks for corners. The model looks for near squares too.
- The figure has the shape and the frame that you asked for.
- The search reaches each total from 1 to 60 in every frame, and each from 1 to 200 for squares with
  seeds 1 to 3. After a miss, the message gives both totals.
- The same options keep their figure. Scripts pin about 100 figures, of both shapes and in every
  frame, and a slow one pins 600 square puzzles. A change that moved only others would get past.

**The sheets**
- Each shape has one numbered thumbnail, nothing overlaps or leaves the page, and the lines, colors
  and shapes can be seen. The tests work out from the SVG what's painted where, and recount its
  figure. They use no real viewer, and estimate how wide words are in DejaVu Sans, which is wider
  than the fonts that the sheets ask for.
- Shapes are grouped by the right sizes and are in order within a group, and each heading is true of
  the thumbnails under it.
- Each sheet looks as it does alone when others share its page. A figure's id is a 64-bit hash of
  its lines, so two figures are very unlikely to get the same one.
- Lines get the pen's widths, and nothing else on a sheet changes with it. The figure's lines never
  fill in a triangle, and each thumbnail shows some shading with the widest pen that's taken. A pen
  is only refused if it doesn't fit.

**Files and messages**
- A file's strokes are read correctly, and its first bad line is named. A rejection has the right
  words, line numbers and place.
- Accepted files with the same ink give the same output, byte for byte.
- `count` and `lines` print the right text, and what `lines` prints is read back with the same lines
  and shapes.
- A file is known by its other names and links, and `lines` rewrites it all or nothing.
- When several things are wrong, they're looked for in a fixed order, and the first is reported.

Two scripts are too slow for that command, and are run by hand. `slow/largest.sh` tries the largest
totals, and `slow/squares.sh` tries the totals of squares up to 200.
