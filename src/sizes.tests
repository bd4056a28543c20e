import ./geometry { Point, Segment }
import ./model
import ./seeded { each_puzzle }
import ./shapes { Kind }
import ./sketch { flag, line, polygon, square_at, square_grid, triangle_grid }

fn puzzle_of(pieces: [Segment], kind: Kind) -> Puzzle { Puzzle.of(Figure.of(pieces), kind) }

fn tally(pieces: [Segment], kind: Kind) -> List<(Measure, Int)> {
  groups(puzzle_of(pieces, kind), :seeded(1)).map(group => (group.measure, group.shapes.size))
}

fn share(top: Int, bottom: Int) -> Measure { :share(Fraction { top, bottom }) }

test "triangles are grouped by their regions" {
  expect tally(triangle_grid(3), :triangles)
    == [(:regions(1), 9), (:regions(4), 3), (:regions(9), 1)]
  expect tally(square_at(0, 0, 720), :triangles) == []
}

test "squares are grouped by area, however they're cut up or tilted" {
  forty = square_grid(4, 180) + square_at(270, 90, 180) + square_at(270, 450, 180)
  expect tally(forty, :squares) == [
    (share(1, 64), 8),
    (share(1, 16), 18),
    (share(1, 4), 9),
    (share(9, 16), 4),
    (share(1, 1), 1),
  ]

  diamond = polygon([(360, 0), (720, 360), (360, 720), (0, 360)])
  expect tally(flag() + diamond, :squares)
    == [(share(1, 8), 4), (share(1, 4), 4), (share(1, 2), 1), (share(1, 1), 1)]

  tilted = polygon([(360, 0), (480, 90), (390, 210), (270, 120)])
  expect tally(square_at(0, 0, 150) + tilted, :squares) == [(share(25, 576), 2)]
}

test "the smaller triangle comes first in its group" {
  puzzle = puzzle_of(polygon([(0, 0), (720, 0), (0, 600)]) + [line(0, 600, 500, 0)], :triangles)
  single = groups(puzzle, :seeded(1))[0].shapes
  areas = single.map(shape => Rank.of(shape.corners(puzzle.figure)).area)
  expect areas.map(area => (area.top / area.bottom, area.top % area.bottom))
    == [(66_000, 0), (150_000, 0)]
}

fn dots(puzzle: Puzzle, shape: Shape) -> List<model.Dot> {
  shape.corners(puzzle.figure).map(corner => model.dot(corner.x, corner.y, corner.scale)).sorted()
}

fn check_order(puzzle: Puzzle) {
  for group in groups(puzzle, :seeded(1)) {
    shown = group.shapes.map(shape => dots(puzzle, shape))
    for at in 1..shown.size { expect not model.goes_before(shown[at], shown[at - 1]) }
  }
}

test "a seeded figure's groups go by area, and then as on a page" {
  (total, seed) = each((24, 1), (39, 731), (55, 760))
  check_order(each_puzzle(total, seed))
}

type Nudge = Int where 0 <= it <= 30

// The triangle's sides overshoot, so its corners are at fractions. Its twin is a mirror image,
// which may be upside down at nearly the same height, and may have one side moved very slightly.
test "shapes that tie, or nearly do, are in the model's order" (a: Nudge, b: Nudge, c: Nudge) {
  (is_flipped, slip) = (each(false, true), each(0, 1))
  sides = [line(0, 240 + a, 330, 255), line(20 + b, 330, 190, 0), line(140, 0, 280 + c, 330)]
  middle = model.triangles(sides)[0].sum(corner => corner.floats().1) / 3.0
  level = (2.0 * middle).round().to_int() else panic("a middle is a number")
  (top, way) = if is_flipped { (200 + level, -1) } else { (200, 1) }

  var pieces = List<Segment>()
  for at, side in sides {
    (start, end, tilt) = (side.start, side.end, if at == 0 { slip } else { 0 })
    pieces.push(line(start.x, 200 + start.y, end.x, 200 + end.y))
    pieces.push(
      line(720 - start.x, top + way * start.y + tilt, 720 - end.x, top + way * end.y - tilt)
    )
  }

  if each(false, true) { pieces.reverse() }
  check_order(puzzle_of(pieces, :triangles))
}

fn square_rank(side: Int, scale: Int) -> Rank {
  Rank.of([(0, 0), (side, 0), (side, side), (0, side)].map(((x, y)) => Point { x, y, scale }))
}

test "the largest squares are ranked exactly, with the largest denominators" {
  (finest, scale) = (2 * 720 * 720, each(1, 1_000_003))
  frame = square_rank(720 * scale, scale)
  (same, smaller) = (square_rank(720 * finest, finest), square_rank(720 * finest - 1, finest))
  expect not same.is_before(frame) and not frame.is_before(same)
  expect smaller.is_before(frame) and not frame.is_before(smaller)
}
