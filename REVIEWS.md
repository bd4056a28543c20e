# Reviews

The three bugs below were fixed on 2027-01-08, and a byte order mark at the start of a file is now
ignored. The owner decided that the other questions stand as built.

## 2027-01-08, after `--pen` (88eb4a2)

### Bug: a bold key fills in its smallest shapes, so they aren't shaded
Input: `key --frame hexagon --seed 19 --pen 24`

Right answer: each thumbnail shows its triangle shaded, or else the pen is refused with exit 2.
SPEC.md has "each shape shaded in its own thumbnail". README.md says that no sheet is made if a pen
would "fill in a triangle", or leave less than half a millimeter (4 units). NOTES.md has a sheet's
widest lines leave a circle of 4 in each triangle, though it takes the key's widest to be N + 1.

What it did: it exits with 0 and no message. In Chromium, thumbnails 1 and 2 are solid dark red
wedges with no shading, under the words "Each is shaded below". Their outline is 29 wide, and the
largest circle in those triangles is 29.01 across. With no `--pen`, both are shaded.

- Taking the program's advice leads there too. `key --frame square -n 50 -s 2 --pen 24` says that
  the widest pen is 16, and at 16 thumbnails 1 and 2 are solid.
- So can a file. With the strokes `0,0 720,0 0,540 0,0` and `52,0 0,39`, `key --pen 21` leaves no
  shading at all in thumbnail 1.
- So can a square. With `0,0 24,0 24,24 0,24 0,0` and `1,0 1,1 0,1`, `key --shape squares --pen 24`
  leaves a speck that's 0.2 pixels wide.
- Of 300 seeded keys (three frames, totals 24, 27, 35, 50 and 80, seeds 1 to 20), each at the widest
  pen that it takes, 79 leave under 4 units of shading in some triangle, and 52 leave under 1.

The totals are right, and the solid mark is in the right place.

### For the owner to decide
- **A puzzle may take a pen that its key refuses.** `-n 50 -s 11 --pen 17` makes the puzzle, but
  `key` exits with 2. It's documented, but the ticket wants one set of options to serve all four
  commands. Of those 300 keys, 49 refuse `--pen 24`. See the open question in NOTES.md.
- **The half millimeter of white is only true of a figure that's printed 9 cm wide.** On a key
  that's 19 cm wide, 4 units are 0.3 mm in the large figure and 0.14 mm in a thumbnail. Is that
  enough for large print?
- **Only an exact oblong is rejected as a near square.** A file with `0,0 720,0 720,720 0,719 0,0`
  gives `0 squares` and exit 0, though any reader would see one. That's within rule 8, but a slip
  of 1 in a file gives a key that readers will dispute.

### What was tried, and found right
- About 6,000 random files and 160 seeded figures, against a separate model in exact fractions:
  which are rejected, totals, groups, `lines`, each thumbnail's corners, the widest pen that's named,
  and that a pen changes only the widths of strokes.
- Each total from 0 to 200 with seed 7, for both shapes and in every frame. All but 0 triangles in a
  triangle and 0 squares were reached, in about 2 s at most. The largest total took up to 44 s.
- 5,000 and 5,001 pieces, 3 million pieces, 3 million comments, and grids up to 720 by 720.
- Odd values of `--pen`, odd numbers, line ends and encodings in a file, and an empty file.
- `--figure` through a link and a pipe, and `lines` piped into `count`. `--out` to a link, a pipe,
  a folder and the figure's own file. A write that's cut short keeps the old file, and exits with 3.

## 2027-01-08, a second look (81e7e9a)

### Bug: with two sheets in one web page, the second shows the first one's figure
Input: this week's puzzle and last week's key, pasted into one page of a newsletter.

    (echo '<!doctype html>'; how-many puzzle -n 27 -s 8; how-many key -n 5 -s 1) > page.html

Right answer: the key shows its own figure, which has 5 triangles. By rule 1 in NOTES.md, no reader
can find a triangle that the key missed. README.md doesn't speak of pasting, but the sheets are for
newsletters, and src/svg.stet says that they "survive being pasted into a page layout".

What it did: in Chromium, the key's large figure and all five thumbnails show the puzzle's figure,
which has 27 triangles, under the title "5 triangles". Four of the shaded triangles aren't in that
figure at all. Nothing warns of it. The same key is right when it's shown through `<img>`.

### Bug, slight: a mirrored pair of thumbnails can be out of order
Input: `key -n 39 -s 731`

Right answer: thumbnails 13 and 14 are in one group, at the same height, and each has an area of
exactly 14,762.25. NOTES.md has them go "by area, and then as on a page", so the left one is first.

What it did: 13 is the right one and 14 the left, unlike the key's other pairs. So are 9 and 10 of
`key -n 55 -s 760`. It happened in 4 of 4,208 keys, and no count is affected. A cure would change
those keys' bytes, which the last ticket asked to keep.

### For the owner to decide
NOTES.md gives each of these as a rule, but they could hurt an editor.
- **At the default total, many seeds give the same puzzle.** Seeds 1 to 52 give just 23 figures, and
  20 of the seeds share one. An editor who uses the week's number prints it in weeks 9, 10, 11 and
  12. The other frames give 45 figures each, and squares give 50.
- **After a miss, a key for the wrong figure can pass for the right one.** `-n 500 -s 3` says that
  its figure has 501 triangles. `key -n 501 -s 3` then has the same seed and total in its title, but
  other lines. Neither the message nor the sheets say that the key needs `-n 500`.
- **A plain 10 by 10 grid can't have its squares counted.** It's a well-known puzzle, with 385, but
  it exits with 4 for its 9 by 10 oblongs. A chessboard is fine.
- **A byte order mark gets a misleading message.** If a good file begins with one, and then
  `# A roof`, it exits with 2 and "line 1: a point is two whole numbers from 0 to 720, as in 4,0".
  The editor can see nothing wrong in that line.

### What was tried, and found right
- 4,208 seeded keys, of both shapes and in every frame, with totals from 1 to 200 and mostly random
  seeds, including negative and 64-bit ones. Each reached its total and had that many thumbnails,
  in under 4 s with four running at once. Totals from 250 to 1,000 took up to 30 s.
- About 3,500 rejected files, for all four reasons: the lines and the place that the message names,
  checked in exact fractions.
- About 8,400 accepted files: the key is the same to the byte with the strokes shuffled, reversed
  and repeated, and after a trip through `lines`.
- A triangle inside another, a slightly tilted square, 1,558 separate dashes, and a file with 5,844
  triangles. In Chromium, the top of a key with 4,784 thumbnails, and a heading with 17 digits.
- Options that are repeated, misspelled, empty or out of range, and paths that are very long or
  aren't UTF-8. A full or closed standard output exits with 3. `--out` keeps a file's permissions.
