import ./model
import ./seeded { Style, each_puzzle }

test "every total up to 60 is reached" {
  set_time_limit(120s)
  total = each(1..=60)
  expect each_puzzle(total, total).total() == total
}

test "the model agrees with what's made, and finds it legible" {
  (style, total) = (each(Style.all), each(7, 24, 45))
  lines = style.puzzle(total, each(-1, 2, Int.max_value())).figure.segments
  found = model.counted(lines, style.kind)
  expect found.size == total
  expect model.closest_miss(lines) >= 18.0 - 1e-9
  expect found.all(corners => model.width(corners) >= 30.0 - 1e-9)
  if style.kind is :squares { expect model.near_squares(lines) == [] }
}

test "a seed repeats its figure, and other seeds mostly give others" {
  style = each(Style.all)
  figures = List.filled_by(10, seed => style.puzzle(22, seed).figure.segments)
  expect style.puzzle(22, 3).figure.segments == figures[3]
  expect Set.of(figures).size >= 7
}

test "a total that can't be reached gives the nearest" {
  expect Style.in_triangle.puzzle(0, 1).total() == 1
  expect Style.squares.puzzle(0, 1).total() == 1
  expect Style.in_hexagon.puzzle(0, 1).total() == 0
}

test "of the figures that were compared, the one with the fewest lines is kept" {
  request = Request { kind: :triangles, frame: each(Frame.all), total: 24, seed: each(1..=5) }
  bare = request.draft([]) else panic("it's legible")
  var line_counts = List<Int>(), number = 0
  while line_counts.size < 3 {
    puzzle = request.attempt(bare, number).tidied.puzzle
    if puzzle.total() == 24 { line_counts.push(puzzle.figure.segments.size) }
    number += 1
  }

  expect make(request).figure.segments.size == line_counts.min()
}

// Few searches get as far as these limits, so a new one would change some seeds' figures, and
// perhaps none of those that test/seeds.sh pins.
expect (attempts, symmetric_attempts) == (160, 100)
