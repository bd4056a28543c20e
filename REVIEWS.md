# Reviews

## 2027-01-08, after `--pen` (88eb4a2)

### Bug: a bold key fills in its smallest shapes, so they aren't shaded
Input: `key --frame hexagon --seed 19 --pen 24`

Right answer: each thumbnail shows its triangle shaded, or else the pen is refused with exit 2.
SPEC.md has "each shape shaded in its own thumbnail". README.md says that no sheet is made if a pen
would "fill in a triangle", or leave less than half a millimeter (4 units). NOTES.md has a sheet's
widest lines leave a circle of 4 in each triangle, though it takes the key's widest to be N + 1.

What it did: it exits with 0 and no message. In Chromium, thumbnails 1 and 2 are solid dark red
wedges with no shading, under the words "Each is shaded below". Their outline is 29 wide, and the
largest circle in those triangles is 29.01 across. With no `--pen`, both are shaded.

- Taking the program's advice leads there too. `key --frame square -n 50 -s 2 --pen 24` says that
  the widest pen is 16, and at 16 thumbnails 1 and 2 are solid.
- So can a file. With the strokes `0,0 720,0 0,540 0,0` and `52,0 0,39`, `key --pen 21` leaves no
  shading at all in thumbnail 1.
- So can a square. With `0,0 24,0 24,24 0,24 0,0` and `1,0 1,1 0,1`, `key --shape squares --pen 24`
  leaves a speck that's 0.2 pixels wide.
- Of 300 seeded keys (three frames, totals 24, 27, 35, 50 and 80, seeds 1 to 20), each at the widest
  pen that it takes, 79 leave under 4 units of shading in some triangle, and 52 leave under 1.

The totals are right, and the solid mark is in the right place.

### For the owner to decide
- **A puzzle may take a pen that its key refuses.** `-n 50 -s 11 --pen 17` makes the puzzle, but
  `key` exits with 2. It's documented, but the ticket wants one set of options to serve all four
  commands. Of those 300 keys, 49 refuse `--pen 24`. See the open question in NOTES.md.
- **The half millimeter of white is only true of a figure that's printed 9 cm wide.** On a key
  that's 19 cm wide, 4 units are 0.3 mm in the large figure and 0.14 mm in a thumbnail. Is that
  enough for large print?
- **Only an exact oblong is rejected as a near square.** A file with `0,0 720,0 720,720 0,719 0,0`
  gives `0 squares` and exit 0, though any reader would see one. That's within rule 8, but a slip
  of 1 in a file gives a key that readers will dispute.

### What was tried, and found right
- About 6,000 random files and 160 seeded figures, against a separate model in exact fractions:
  which are rejected, totals, groups, `lines`, each thumbnail's corners, the widest pen that's named,
  and that a pen changes only the widths of strokes.
- Each total from 0 to 200 with seed 7, for both shapes and in every frame. All but 0 triangles in a
  triangle and 0 squares were reached, in about 2 s at most. The largest total took up to 44 s.
- 5,000 and 5,001 pieces, 3 million pieces, 3 million comments, and grids up to 720 by 720.
- Odd values of `--pen`, odd numbers, line ends and encodings in a file, and an empty file.
- `--figure` through a link and a pipe, and `lines` piped into `count`. `--out` to a link, a pipe,
  a folder and the figure's own file. A write that's cut short keeps the old file, and exits with 3.
