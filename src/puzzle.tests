import ./geometry { Segment }
import ./model
import ./sketch { flag, line, oblong, pentagram, polygon, square_at, triangle_grid }

fn total(pieces: [Segment], kind: Kind) -> Int? {
  puzzle = Puzzle.of(Figure.of(pieces), kind) catch _ { return none }
  puzzle.total()
}

test "well-known puzzles are accepted" {
  expect total(flag(), :triangles) == 16
  expect total(flag(), :squares) == 5
  expect total(pentagram(), :triangles) == 35
  expect total(triangle_grid(12), :triangles) == 525
}

// These count squares, so that it's never the little triangle that gets the figure rejected.
test "a third line passes through a crossing, or misses it by at least 18" {
  cross = [line(0, 0, 720, 720), line(0, 720, 720, 0)]
  miss = each(-20..=20)
  is_accepted = total(cross + [line(360 + miss, 100, 360 + miss, 620)], :squares) is not none
  expect is_accepted == (miss == 0 or miss.abs() >= 18)
}

test "a line can't stop just short of another, or just past it" {
  miss = each(-20..=20)
  is_accepted = total([line(0, 360, 720, 360), line(99, 0, 99, 360 + miss)], :squares) is not none
  expect is_accepted == (miss == 0 or miss.abs() >= 18)
}

test "a gap in a line has to be plain to see" {
  expect total([line(0, 0, 100, 0), line(117, 0, 200, 0)], :triangles) is none
  expect total([line(0, 0, 100, 0), line(118, 0, 200, 0)], :triangles) == 0
}

test "a bend can't pass for a straight line" {
  expect total([line(0, 0, 360, 0), line(360, 0, 720, 59)], :triangles) is none
  expect total([line(0, 0, 360, 0), line(360, 0, 720, 60)], :triangles) == 0
}

test "a counted shape is at least 30 wide, however long it is" {
  expect total(square_at(0, 0, 29), :squares) is none
  expect total(square_at(0, 0, 30), :squares) == 1
  expect total(polygon([(0, 0), (300, 0), (150, 29)]), :triangles) is none
  expect total(polygon([(0, 0), (300, 0), (150, 30)]), :triangles) == 1
}

test "a small shape that isn't counted does no harm" {
  expect total(square_at(0, 0, 29), :triangles) == 0
}

test "a near square gets a figure rejected, but only when squares are counted" {
  x = each(646..=650)
  pieces = square_at(0, 0, 720) + [line(x, 0, x, 720)]
  expect total(pieces, :squares) == if x < 648 { 1 } else { none }
  expect total(pieces, :triangles) == 0
}

test "a near square is rejected even if it's smaller than a counted square may be" {
  expect total(oblong(18, 20), :squares) is none
  expect total(oblong(18, 21), :squares) == 0
}

test "an outline with a gap, or without right angles, rejects nothing" {
  expect total(square_at(0, 0, 720) + [line(660, 0, 660, 702)], :squares) == 1
  expect total(square_at(0, 0, 720) + [line(660, 0, 661, 720)], :squares) == 1
}

// Few lines, so that both answers are common. Floats can't settle a tie, so those are skipped.
test "figures are accepted as the model's ruler says" (pieces: [Segment; 4]) {
  figure = Figure.of(pieces)
  lines = figure.segments
  margins = [model.closest_miss(lines) - 18.0, model.slightest_slope(lines) - 1.0 / 6.0]
    + model.triangles(lines).map(corners => model.width(corners) - 30.0)
  if margins.any(margin => margin < -1e-9) { expect total(pieces, :triangles) is none }
  if margins.all(margin => margin > 1e-9) { expect total(pieces, :triangles) is not none }
}

test "a rejection gives its reason and the segments that make it" {
  (level, post, bent) = (line(0, 90, 360, 90), line(50, 0, 50, 80), line(360, 90, 720, 99))
  expect Puzzle.of(Figure.of([level, post]), :triangles) fails :near_end(ending, end, missed)
    and (ending, end, missed) == (post, post.end.point(), level)
  expect Puzzle.of(Figure.of([level, bent]), :triangles) fails :shallow(a, b, corner)
    and (a, b) == (bent, level)
    and corner.is_at(level.end.point())
  expect Puzzle.of(Figure.of(square_at(0, 0, 29)), :squares) fails :too_small(sides, _)
    and sides == square_at(0, 0, 29)
  expect Puzzle.of(Figure.of(oblong(95, 100)), :squares) fails :near_square(edges, _)
    and edges == oblong(95, 100)
}
