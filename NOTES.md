# Notes

Lengths are in a frame that's 720 wide, or in a file's figure once it's enlarged. If 720 is printed
as 9 cm, 8 is a millimeter.

## Rules that must always hold
1. No reader can find a triangle or a square in the figure that the key missed, even one that's
   tilted, is made of smaller regions, or has a side that was drawn in several pieces.
2. No shape is counted twice, and nothing is counted that isn't in the figure.
3. The key's total is the number of its thumbnails, and each shape has a thumbnail of its own.
4. Lines either meet exactly or plainly miss. A line that misses a crossing or another line's end
   does so by at least 18, so three lines never almost meet. Lines that meet have a slope of at
   least 1 in 6 between them, since a slighter bend could pass for a straight side.
5. Every counted shape is big enough to see, which is at least 30 wide in its narrowest direction.
   Shapes of the kind that isn't counted may be smaller.
6. In a puzzle about squares, even after a miss, every oblong that a reader can trace has a short
   side of less than nine tenths of its long side, compared exactly. An oblong has four right angles
   and sides that are drawn all the way, and isn't a square. It's never counted, and it doesn't
   matter in a puzzle about triangles.
7. A figure is only rejected for breaking rule 4, 5 or 6.
8. The same options always give the same figure and total, whatever the pen, so a key matches its
   puzzle. The one exception is a square puzzle that was made before rule 6 (January 2027).
9. If the figure doesn't have the total that I asked for, I'm told.
10. My own figure is counted and shown exactly as I drew it, only moved and enlarged, or else it's
    refused. No line is ever nudged, added or dropped. All that's promised of a seeded figure's
    count, key and legibility holds for mine.
11. What `lines` prints, read back by `--figure` for the same shape, is accepted and has the same
    lines and shapes.
12. Every sheet shows its own figure, and looks as it does alone, whichever other sheets are pasted
    into the same web page and in whatever order.
13. No command loses the figure in the file that it reads.
14. Every thumbnail shows its shading, with any pen that's taken. Its outline and 4 of shading have
    to fit as a circle inside the shape. The 4 is measured against the outline alone, and lines
    inside the shape don't count.
15. The default pen fits every figure.

## Other rules
**Seeded figures**
- The frame is part of the figure, and counts if it's the shape that's asked for.
- A figure is symmetric, unless the search's first 100 attempts all miss the total.
- Of two figures that are as near to the total, the one with fewer lines wins, symmetric or not.
- Seeds share a figure most often for a small total. The same seed with a nearby total may give a
  figure that differs by just a line or two.

**A figure's file**
- A coordinate is just digits, and may have leading zeros. A comment may be in any encoding. A
  carriage return that no line feed follows makes a bad line, even in a comment, where it could hide
  a stroke.
- One UTF-8 byte order mark at the very start of a file is ignored. Any other makes a bad line,
  unless it's in a comment.
- A piece counts toward a file's 5,000 each time it's written. A bad line is reported before that
  limit, and a fault in the figure after it.
- A rejection names the file's lines that have ink in the fault, and not those that only carry the
  same segment on. It gives a point or a shape's corners, rounded to two decimal places.

**What's shown**
- The puzzle shows its seed if it has one, and never its total.
- Size in the key is the number of regions for triangles, and the exact area for squares. The key
  goes from the smallest size up. Within a group it goes by exact area, and then as on a page: the
  higher middle first, and then the left one. A middle is the average of the corners.
- A file's figure is centered across the puzzle and each thumbnail, at a seeded figure's scale,
  however tall or flat it is. A long heading gets two columns.
- In `count`, the total has commas as in the key (`1,240 squares`). An area or a group's count has
  none.

**The pen**
- The puzzle's lines and the thumbnails' are as wide as the pen.
- The figure's widest lines (the pen on the puzzle, and 1 more on the key) plus 4 of white have to
  fit as a circle inside each triangle, even if squares are counted.
- An exact fit will do, in a gap or a shape, and circles are measured to within a billionth.
- A pen that doesn't fit exits with 2, even after a miss.

**Saving**
- `--out` replaces a file that's there, all or nothing.
- `puzzle`, `key` and `count` refuse an `--out` that's the `--figure` file before they read it, even
  through a hard link. If the two can't be compared, nothing is saved, but a fault in the figure or
  the pen is reported first. They can't see where a pipe gets its text, and don't check where the
  shell sends their output.
