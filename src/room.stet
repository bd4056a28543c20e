// Measures how much room a figure leaves for ink. Legibility is judged between the lines' middles,
// so a wide pen could still close a gap or fill in a shape.
import ./figure { Figure }
import ./geometry { Coordinate, Point, Segment }
import ./shapes

// The white that has to show between lines. It's as wide as the thinnest line that's ever drawn.
const min_white = 4

// Returns `wanted` if lines that wide keep the figure legible, and otherwise the widest that do.
pub fn widest_line(figure: Figure, wanted: Coordinate) -> Int {
  var room = narrowest_gap(figure.segments, wanted + min_white)

  // Even where triangles aren't counted, one that's filled in looks like three lines that meet.
  for triangle in shapes.find(figure, :triangles) {
    room = min(room, inner_diameter(triangle.corners(figure)))
  }

  room - min_white
}

// The least distance by which a line misses an end or a crossing, rounded down, or else `limit` if
// that's less. A square's side is such a distance.
fn narrowest_gap(lines: [Segment], limit: Coordinate) -> Coordinate {
  var gap = limit
  for at, a in lines {
    gap = gap_around(lines, a.start.point(), gap)
    gap = gap_around(lines, a.end.point(), gap)
    for b in lines[..at] {
      if a.crossing(b) is some(corner) { gap = gap_around(lines, corner, gap) }
    }
  }

  gap
}

fn gap_around(lines: [Segment], point: Point, limit: Coordinate) -> Coordinate {
  var gap = limit
  for line in lines {
    while line.is_within(gap, point) and not line.has(point) { gap -= 1 }
  }

  gap
}

// The diameter of the largest circle in a triangle, rounded down. Lines that wide would fill it in.
fn inner_diameter(corners: [Point]) -> Int {
  [(ax, ay), (bx, by), (cx, cy)] =
    corners.map(corner => corner.floats()) else panic("a triangle has three corners")
  twice_area = ((bx - ax) * (cy - ay) - (by - ay) * (cx - ax)).abs()
  perimeter = (bx - ax).hypot(by - ay) + (cx - bx).hypot(cy - by) + (ax - cx).hypot(ay - cy)

  // Square roots aren't exact, and a whole diameter mustn't be rounded down to the one below.
  (2.0 * twice_area / perimeter + 1e-9).floor().to_int() else panic("a triangle has some size")
}
