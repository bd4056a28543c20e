import ./board { Frame }
import ./model
import ./search { Request }
import ./sketch { Dash, line, oblong, polygon, square_at }

fn widest(pieces: [Segment]) -> Int { widest_line(Figure.of(pieces), 25) }

test "lines that miss keep 4 of white between them" {
  gap = each(18..=30)
  pieces = each(
    oblong(720, gap),
    [line(0, 0, 720, 0), line(360, gap, 360, 720)],
    [line(0, 0, 300, 0), line(300 + gap, 0, 720, 0)],
  )

  expect widest(pieces) == min(gap - 4, 25)
}

test "a line keeps clear of a crossing that's far from any end" {
  // The three lines enclose a sliver, whose circle is over 21 across.
  cross = [line(0, 240, 720, 480), line(0, 480, 720, 240)]
  lines = Figure.of(cross + [line(0, 338, 720, 338)]).segments
  expect narrowest_gap(lines, 29) == 22
  expect widest(lines) == 17
}

test "a triangle keeps a white circle that's 4 across" {
  // These have sides as 3, 4 and 5, so their circles are exactly 24 and 26 across.
  expect widest(polygon([(0, 0), (48, 0), (0, 36)])) == 20
  expect widest(polygon([(0, 0), (52, 0), (0, 39)])) == 22

  // This is about the smallest that's ever counted. It's 30 wide, and a pen of 21 would fill it.
  expect widest(polygon([(0, 30), (18, 0), (36, 30)])) == 16
}

test "the smallest square that's counted takes any pen" { expect widest(square_at(0, 0, 30)) == 25 }

fn check_against_model(figure: Figure, wanted: Coordinate) {
  lines = figure.segments
  var room = model.closest_miss(lines)
  for corners in model.triangles(lines) { room = min(room, model.circle_in(corners)) }
  expect F64(widest_line(figure, wanted)) == min(F64(wanted), (room + 1e-9).floor() - 4.0)
}

test "a seeded figure has the room that the model measures" {
  request = Request { kind: :triangles, frame: each(Frame.all), total: 50, seed: each(1, 2, 11) }
  check_against_model(search.make(request).figure, each(12, 25))
}

test "any figure has the room that the model measures" (dashes: [Dash<4>; 4]) {
  step = each(30, 90)
  pieces = dashes.map(dash => dash.piece(step))
  check_against_model(Figure.of(pieces), 25)
}
