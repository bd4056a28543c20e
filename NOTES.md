# Notes

## Open question
- Should a key's 4 of shading also be clear of the lines inside a counted shape? For now it's
  measured against the outline alone, as the ticket words it. With the strokes
  `0,0 50,0 50,50 0,50 0,0 50,50` and `0,100 720,100`, `key --shape squares` takes a pen of 24, and
  the diagonal leaves two specks of shading that are under 3 wide.

## Rules that must always hold
1. No reader can find a triangle or a square in the figure that the key missed, even one that's
   tilted, is made of smaller regions, or has a side that was drawn in several pieces.
2. No shape is counted twice, and nothing is counted that isn't in the figure.
3. The key's total is the number of its thumbnails, and each shape has a thumbnail of its own.
4. Lines either meet exactly or plainly miss. Three lines never almost meet.
5. Every counted shape is big enough to see.
6. The same options always give the same figure, so a key matches its puzzle. The one exception is a
   square puzzle that was made before rule 8.
7. If the figure doesn't have the total that I asked for, I'm told.
8. In a puzzle about squares, every oblong that a reader can trace has a short side of less than
   nine tenths of its long side.
9. No figure is rejected for a reason that these notes don't give.
10. My own figure is counted and shown exactly as I drew it, only moved and enlarged, or else it's
    refused. No line is ever nudged, added or dropped.
11. All that's promised of a seeded figure's count, key and legibility holds for mine.
12. What `lines` prints, read back by `--figure` for the same shape, is accepted and has the same
    lines and shapes.
13. The pen never changes which figure I get, or its total, so a bold puzzle matches a key that was
    made with no `--pen`.
14. Every sheet shows its own figure, and looks as it does alone, whichever other sheets are pasted
    into the same web page and in whatever order.
15. No command loses the figure in the file that it reads.
16. Every thumbnail shows its shading, with any pen that's taken.
17. The default pen fits every figure.

## Other rules
- A seeded figure's frame is part of it, and counts if it's the shape that's asked for. Squares
  count at any tilt, and an oblong never does.
- An oblong has four right angles and sides that are drawn all the way, and isn't a square. It's a
  near square if its short side is at least nine tenths of its long side, compared exactly. When
  squares are counted, one rejects its figure wherever a square would be found, even after a miss.
  When triangles are counted, oblongs don't matter.
- Every total of squares from 1 to 200 is reached with seeds 1 to 3.
- Lines almost meet if they miss by less than 18, and a shape is too small if it's narrower than 30,
  in a frame that's 720 wide or in a file's figure once it's enlarged. Those are 2.25 mm and 3.75 mm
  if 720 is printed as 9 cm.
- A shape's width is measured in its narrowest direction, so a long sliver is too small too. Shapes
  of the kind that isn't counted may be smaller.
- A figure is also rejected if a line ends just short of another or just past it, or if two lines
  meet at a slope of less than 1 in 6, since a slight bend could pass for a straight side.
- Seeded figures are symmetric, unless the search's first 100 attempts all miss the total.
- Of two figures that are as near to the total, the one with fewer lines wins, symmetric or not.
- Size in the key is the number of regions for triangles, and the exact area for squares.
- The key goes from the smallest size up. Within a group it goes by exact area, and then as on a
  page: the higher middle first, and then the left one. A middle is the average of the corners.
- The puzzle shows its seed if it has one, and never its total.
- Two seeds may give the same figure, most often for a small total. The same seed with a nearby
  total may give one that differs by just a line or two.
- After a miss, the nearest figure that was found is written, with its true total, a message and
  exit code 1.
- After a miss, the key needs the total that was requested, and not the one that was found.
- `--out` replaces a file that's there, all or nothing. After exit 2 or 4 it's untouched, and
  nothing is printed.
- `puzzle`, `key` and `count` refuse an `--out` that's the `--figure` file before they read it, even
  through a hard link. If the two can't be compared, nothing is saved. They can't see where a pipe
  gets its text, and don't check where the shell sends their output.
- Accepted files that draw the same ink give the same output, byte for byte.
- A coordinate is just digits, and may have leading zeros. A comment may be in any encoding. A
  carriage return that no line feed follows makes a bad line, even in a comment, where it could hide
  a stroke.
- One UTF-8 byte order mark at the very start of a file is ignored. Any other makes a bad line,
  unless it's in a comment.
- A piece counts toward a file's 5,000 each time it's written. A bad line is reported before that
  limit, and a fault in the figure after it.
- A rejection names the file's lines that have ink in the fault, and not those that only carry the
  same segment on. It gives a point or a shape's corners, rounded to two decimal places.
- A file's figure is centered across the puzzle and each thumbnail, at a seeded figure's scale.
  However tall or flat it is, nothing overlaps or leaves the page. A long heading gets two columns.
- `--pen N` is in the enlarged figure's units. The puzzle's lines and the thumbnails' are N wide, the
  key's large figure's are N + 1, and a shaded shape's outline is N + 5. Nothing else depends on it.
- A sheet's widest lines (N on the puzzle, N + 1 on the key) have to leave 4 of white. So that width
  plus 4 has to fit between a line and each end or crossing that it misses, and as a circle inside
  each triangle, even if squares are counted.
- On a key, the outline (N + 5) and 4 of shading also have to fit as a circle inside each counted
  shape. An exact fit will do, and circles are measured to within a billionth.
- A pen that doesn't fit exits with 2, even after a miss, and the message gives the widest that the
  sheet takes. No thinner pen is chosen for me.
- `count` and `lines` take any pen from 4 to 24.
- In `count`, the total has commas as in the key (`1,240 squares`). An area or a group's count has
  none.
