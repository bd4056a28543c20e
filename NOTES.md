# Notes

## Open questions about the spec
- **What is a shape's "size" in the key?** Triangles are grouped by how many regions they're made
  of, which is how readers count them, since few have exactly the same area. Squares are grouped by
  exact area.
- **What if the requested total can't be reached?** The spec says "toward", so the nearest figure
  that was found is still written, with its true total. The command says so and exits with 1, so
  that a script can't take it for the total that was requested.
- **How near is "almost", and how small is "too small"?** The spec gives no numbers. We use 1/40 of
  the frame's width for the first and 1/24 for the second, which are 2.25 mm and 3.75 mm in a figure
  that's printed 9 cm wide.
- **Should an oblong that's nearly square get a figure rejected?** The spec doesn't list it, so it
  doesn't, but a reader may count one and dispute the key. `--shape squares -n 9 -s 2` has oblongs
  of 11 by 12. About 1 in 13 puzzles with up to 60 squares has one within 10% of square. Rejecting
  them would change seeds' figures, against rule 6.
- **Should a symmetric figure win over a lopsided one that's as near to the total?** The one with
  fewer lines wins now. So `-n 618` gives a lopsided figure with 623, though the search also found a
  symmetric one with 623. Preferring symmetry would change a few figures with large totals.

## Rules that must always hold
1. No reader can find a triangle or a square in the figure that the key missed, even one that's
   tilted, is made of smaller regions, or has a side that was drawn in several pieces.
2. No shape is counted twice, and nothing is counted that isn't in the figure.
3. The key's total is the number of its thumbnails, and each shape has a thumbnail of its own.
4. Lines either meet exactly or plainly miss. Three lines never almost meet.
5. Every counted shape is big enough to see.
6. The same options always give the same figure, so a key matches its puzzle.
7. If the figure doesn't have the total that I asked for, I'm told.

## Other rules
- The frame is part of the figure, and counts if it's the shape that's asked for. Squares count at
  any tilt, and an oblong never does, however near to square it is.
- A shape's width is measured in its narrowest direction, so a long sliver is too small too. Shapes
  of the kind that isn't counted may be smaller.
- A figure is also rejected if a line ends just short of another or just past it, or if two lines
  meet at less than about 9.5 degrees, since a slight bend could pass for a straight side.
- Figures are symmetric, unless the search's first 100 attempts all miss the total.
- The key goes from the smallest size up. Within a group it goes by area, and then as on a page.
- The puzzle shows its seed, and never its total.
- Two seeds may give the same figure, most often for a small total. The same seed with a nearby
  total may give one that differs by just a line or two.
- After a miss, the key needs the total that was requested, and not the one that was found.
- `--out` replaces a file that's there, all or nothing.
