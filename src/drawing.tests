import ./geometry { Peg }
import ./sketch { line }

fn shown(text: Str) -> List<Segment> {
  Drawing.of(strokes.parse(text)).puzzle(:triangles).figure.segments
}

test "a figure is enlarged by the largest whole factor that fits its own width and height" {
  expect shown("0,4 4,0 8,4") == [line(0, 360, 360, 0), line(360, 0, 720, 360)]
  expect shown("700,713 701,720") == [line(0, 0, 102, 714)]
  expect shown("719,9 720,9") == [line(0, 0, 720, 0)]
  expect shown("9,9 9,369") == [line(0, 0, 0, 720)]
  expect shown("9,9 9,370") == [line(0, 0, 0, 361)]
  expect shown("0,720 720,0") == [line(0, 720, 720, 0)]
}

// On a board this small, pieces often overlap.
type Place = Int where 0 <= it <= 4
data Dash { x1: Place, y1: Place, x2: Place, y2: Place } where (x1, y1) != (x2, y2)

test "the same ink makes the same figure, in any order, direction or pieces" (dashes: [Dash; 9]) {
  whole = dashes.map(it => "{2 * it.x1},{2 * it.y1} {2 * it.x2},{2 * it.y2}")
  halved = dashes.reversed().map(it => {
    middle = "{it.x1 + it.x2},{it.y1 + it.y2}"
    "{2 * it.x2},{2 * it.y2} {middle} {2 * it.x1},{2 * it.y1} {middle}"
  })

  first = Drawing.of(strokes.parse(whole.join("\n")))
  second = Drawing.of(strokes.parse(halved.join("\n")))
  expect first.figure == second.figure and first.zoom == second.zoom
}
