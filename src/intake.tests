import ./key
import ./model
import ./sketch { Dash, line, polygon }

// On a board this small most figures are legible, and many have loose ends and separate parts.
test "a file's count is the model's, and its lines are read back" (dashes: [Dash<2>; 7]) {
  var pieces = dashes.map(it => line(it.x1 + 1, it.y1 + 1, it.x2 + 1, it.y2 + 1))
  if each(false, true) { pieces = pieces[..4] + polygon([(0, 0), (6, 0), (0, 6)]) }
  kind = each(Kind.all)
  (puzzle, drawing) = accept(strokes.print(pieces), kind) catch :rejected(_) { return }

  expected = model.counted(pieces, kind)
  summary = key.summary(puzzle, :drawn(drawing))
  expect summary.lines()[0] == kind.counted(expected.size)
  if kind is :triangles {
    var counts = Map<Int, Int>()
    for size in expected.map(shape => model.regions(pieces, shape)).sorted() {
      counts.increment(size)
    }

    expect summary.lines()[1..].join(";")
      == counts.map((size, count) => "{size.with_noun("region")}: {count}").join(";")
  }

  expect accept(strokes.print(drawing.figure.segments), kind).0 == puzzle
}
