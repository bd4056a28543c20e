import ./geometry { Segment }
import ./shapes { Kind }
import ./sketch { flag, line, polygon, square_at, square_grid, triangle_grid }

fn puzzle_of(pieces: [Segment], kind: Kind) -> Puzzle { Puzzle.of(Figure.of(pieces), kind) }

fn tally(pieces: [Segment], kind: Kind) -> List<(Measure, Int)> {
  groups(puzzle_of(pieces, kind), :seeded(1)).map(group => (group.measure, group.shapes.size))
}

test "triangles are grouped by their regions" {
  expect tally(triangle_grid(3), :triangles)
    == [(:regions(1), 9), (:regions(4), 3), (:regions(9), 1)]
  expect tally(square_at(0, 0, 720), :triangles) == []
}

test "squares are grouped by area, however they're cut up or tilted" {
  forty = square_grid(4, 180) + square_at(270, 90, 180) + square_at(270, 450, 180)
  expect tally(forty, :squares) == [
    (:share(1, 64), 8),
    (:share(1, 16), 18),
    (:share(1, 4), 9),
    (:share(9, 16), 4),
    (:share(1, 1), 1),
  ]

  diamond = polygon([(360, 0), (720, 360), (360, 720), (0, 360)])
  expect tally(flag() + diamond, :squares)
    == [(:share(1, 8), 4), (:share(1, 4), 4), (:share(1, 2), 1), (:share(1, 1), 1)]

  tilted = polygon([(360, 0), (480, 90), (390, 210), (270, 120)])
  expect tally(square_at(0, 0, 150) + tilted, :squares) == [(:share(25, 576), 2)]
}

test "the smaller triangle comes first in its group" {
  puzzle = puzzle_of(polygon([(0, 0), (720, 0), (0, 600)]) + [line(0, 600, 500, 0)], :triangles)
  single = groups(puzzle, :seeded(1))[0].shapes
  expect single.map(shape => place_in_group(puzzle.figure, shape).0) == [132_000.0, 300_000.0]
}
