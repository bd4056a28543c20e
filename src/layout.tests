import ./figure { Figure }
import ./search { Request }
import ./sketch { flag }

test "small groups share a row, and a large one has rows of its own" {
  puzzle = Puzzle.of(Figure.of(flag()), :squares)
  squares = arrange(puzzle, :seeded(1), 144)
  expect squares.headings.map(heading => (heading.count, heading.x, heading.y))
    == [(4, 0, 0), (1, 672, 0)]

  triangles = arrange(Puzzle.of(puzzle.figure, :triangles), :seeded(1), 144)
  expect triangles.headings.map(heading => (heading.count, heading.x, heading.y))
    == [(8, 0, 0), (4, 0, 430), (4, 0, 678)]
  expect triangles.height == 926
}

test "nothing hides a thumbnail, and none is off the page" {
  request = Request {
    kind: :triangles,
    frame: :square,
    total: each(0, 1, 6, 7, 40, 90),
    seed: each(1..=3),
  }

  page = arrange(search.make(request), :seeded(1), 144)
  boxes = page.cells.map(cell => (cell.x, cell.y, thumbnail_width, 144 + number_height))
    + page.headings.map(heading => (heading.x, heading.y, heading.width, heading_height))
  for at, (x, y, across, down) in boxes {
    expect x >= 0 and x + across <= width and y >= 0 and y + down <= page.height
    for (x2, y2, across2, down2) in boxes[..at] {
      expect x + across <= x2 or x2 + across2 <= x or y + down <= y2 or y2 + down2 <= y
    }
  }
}
