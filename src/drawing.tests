import ./geometry { Peg }
import ./sketch { Dash, line }

fn shown(text: Str) -> List<Segment> {
  Drawing.of(strokes.parse(text)).puzzle(:triangles).figure.segments
}

test "a figure is enlarged by the largest whole factor that fits its own width and height" {
  expect shown("0,4 4,0 8,4") == [line(0, 360, 360, 0), line(360, 0, 720, 360)]
  expect shown("700,713 701,720") == [line(0, 0, 102, 714)]
  expect shown("719,9 720,9") == [line(0, 0, 720, 0)]
  expect shown("9,9 9,369") == [line(0, 0, 0, 720)]
  expect shown("9,9 9,370") == [line(0, 0, 0, 361)]
  expect shown("0,720 720,0") == [line(0, 720, 720, 0)]
}

test "the same ink makes the same figure, in any order, direction or pieces" (
  dashes: [Dash<4>; 9],
) {
  whole = dashes.map(it => "{2 * it.x1},{2 * it.y1} {2 * it.x2},{2 * it.y2}")
  halved = dashes.reversed().map(it => {
    middle = "{it.x1 + it.x2},{it.y1 + it.y2}"
    "{2 * it.x2},{2 * it.y2} {middle} {2 * it.x1},{2 * it.y1} {middle}"
  })

  first = Drawing.of(strokes.parse(whole.join("\n")))
  second = Drawing.of(strokes.parse(halved.join("\n")))
  expect first.figure == second.figure and first.zoom == second.zoom
}
