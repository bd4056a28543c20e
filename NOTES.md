# Notes

## Rules that must always hold
1. No reader can find a triangle or a square in the figure that the key missed, even one that's
   tilted, is made of smaller regions, or has a side that was drawn in several pieces.
2. No shape is counted twice, and nothing is counted that isn't in the figure.
3. The key's total is the number of its thumbnails, and each shape has a thumbnail of its own.
4. Lines either meet exactly or plainly miss. Three lines never almost meet.
5. Every counted shape is big enough to see.
6. The same options always give the same figure, so a key matches its puzzle. The one exception is a
   square puzzle that was made before rule 8.
7. If the figure doesn't have the total that I asked for, I'm told.
8. In a puzzle about squares, every oblong that a reader can trace has a short side of less than
   nine tenths of its long side.
9. No figure is rejected for a reason that these notes don't give.

## Other rules
- The frame is part of the figure, and counts if it's the shape that's asked for. Squares count at
  any tilt, and an oblong never does.
- An oblong has four right angles and sides that are drawn all the way, and isn't a square. It's a
  near square if its short side is at least nine tenths of its long side, compared exactly. When
  squares are counted, one rejects its figure wherever a square would be found, even after a miss.
  When triangles are counted, oblongs don't matter.
- Every total of squares from 1 to 200 is reached with seeds 1 to 3.
- Lines almost meet if they miss by less than 1/40 of the frame's width, and a shape is too small if
  it's narrower than 1/24. Those are 2.25 mm and 3.75 mm in a figure that's printed 9 cm wide.
- A shape's width is measured in its narrowest direction, so a long sliver is too small too. Shapes
  of the kind that isn't counted may be smaller.
- A figure is also rejected if a line ends just short of another or just past it, or if two lines
  meet at a slope of less than 1 in 6, since a slight bend could pass for a straight side.
- Figures are symmetric, unless the search's first 100 attempts all miss the total.
- Of two figures that are as near to the total, the one with fewer lines wins, symmetric or not.
- Size in the key is the number of regions for triangles, and the exact area for squares.
- The key goes from the smallest size up. Within a group it goes by area, and then as on a page.
- The puzzle shows its seed, and never its total.
- Two seeds may give the same figure, most often for a small total. The same seed with a nearby
  total may give one that differs by just a line or two.
- After a miss, the nearest figure that was found is written, with its true total, a message and
  exit code 1.
- After a miss, the key needs the total that was requested, and not the one that was found.
- `--out` replaces a file that's there, all or nothing.
