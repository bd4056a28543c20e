// The pen that --pen chooses, and how wide a one a figure has room for. Legibility is judged
// between the lines' middles, so a wide pen could still close a gap or fill in a shape.
import ./figure { Figure }
import ./gaps { cross_clearly, is_clear, is_within_more, keeps_gaps, keeps_gaps_along }
import ./geometry { Coordinate, Point, Segment }
import ./puzzle { Puzzle }
import ./ruler { comes_within }
import ./shapes

// The width of a figure's lines, in the figure's own units.
pub type PenWidth = Int where 4 <= it <= 24, "has to be from 4 to 24"
pub const default_pen: PenWidth = 4

// How much wider than the pen the key draws its large figure, and a shaded shape's outline.
pub const figure_extra = 1
pub const outline_extra = 5

// The white that has to show between lines. It's as wide as the thinnest line that's ever drawn.
const min_white = 4

// The shading that has to show inside a shape's outline.
const min_shading = 4

// Returns `wanted` if the key has room for it, and otherwise the widest pen that fits. Where the
// large figure's lines keep a gap open, so does an outline, which is 4 wider.
pub fn widest_on_key(puzzle: Puzzle, wanted: PenWidth) -> Int {
  claim result <= wanted
  claim if result >= 0 { keeps_gaps(puzzle.figure.segments, result + 1 + 4) }

  min(
    widest_line(puzzle.figure, wanted + figure_extra) - figure_extra,
    widest_outline(puzzle, wanted + outline_extra) - outline_extra,
  )
}

// Returns `wanted` if lines that wide keep the figure legible, and otherwise the widest that do.
pub fn widest_line(figure: Figure, wanted: Coordinate) -> Int {
  claim result <= wanted
  claim every width in 0..=result { keeps_gaps(figure.segments, width + 4) }

  var room = narrowest_gap(figure.segments, wanted + min_white)

  // Even where triangles aren't counted, one that's filled in looks like three lines that meet.
  for triangle in shapes.find(figure, :triangles) {
    room = min(room, inner_diameter(triangle.corners(figure)))
  }

  room - min_white
}

// Returns `wanted` if an outline that wide leaves shading in each counted shape, and otherwise the
// widest that does.
fn widest_outline(puzzle: Puzzle, wanted: Int) -> Int {
  var widest = wanted
  for shape in puzzle.answers {
    widest = min(widest, inner_diameter(shape.corners(puzzle.figure)) - min_shading)
  }

  widest
}

// The least distance by which a line misses an end or a crossing, rounded down, or else `limit` if
// that's less. A square's side is such a distance.
fn narrowest_gap(lines: [Segment], limit: Coordinate) -> Coordinate {
  claim result <= limit
  claim every narrower in 0..=result { keeps_gaps(lines, narrower) }
  claim result == limit or not keeps_gaps(lines, result + 1)

  var gap = limit
  for at, a in lines {
    invariant gap <= limit and (gap == limit or not keeps_gaps(lines, gap + 1))
    invariant every narrower in 0..=gap {
      every done in 0..at { keeps_gaps_along(lines, done, narrower) }
    }

    gap = gap_around(lines, a.start.point(), gap)
    gap = gap_around(lines, a.end.point(), gap)
    spec at_ends = gap
    for before in 0..at {
      invariant gap <= at_ends and (gap == limit or not keeps_gaps(lines, gap + 1))
      invariant every narrower in 0..=gap {
        every done in 0..before { cross_clearly(lines, a, lines[done], narrower) }
      }

      if a.crossing(lines[before]) is some(corner) { gap = gap_around(lines, corner, gap) }
    }
  }

  gap
}

fn gap_around(lines: [Segment], point: Point, limit: Coordinate) -> Coordinate {
  claim result <= limit
  claim every narrower in 0..=result { is_clear(lines, point, narrower) }
  claim result == limit or not is_clear(lines, point, result + 1)

  var gap = limit
  for line in lines {
    while line.is_within(gap, point) and not line.has(point) { gap -= 1 }

    prove every narrower in 0..=gap {
      line.has(point) or not comes_within(line, narrower, point)
    } by {
      is_within_more(line, point, narrower, gap)
    }
  }

  gap
}

// The diameter of the largest circle in a shape, rounded down. Lines that wide would fill it in.
fn inner_diameter(corners: [Point]) -> Int {
  diameter = match corners.map(corner => corner.floats()) {
    [(ax, ay), (bx, by), (cx, cy)] => {
      twice_area = ((bx - ax) * (cy - ay) - (by - ay) * (cx - ax)).abs()
      perimeter = (bx - ax).hypot(by - ay) + (cx - bx).hypot(cy - by) + (ax - cx).hypot(ay - cy)
      2.0 * twice_area / perimeter
    }
    [(ax, ay), (bx, by), _, _] => (bx - ax).hypot(by - ay)
    else => panic("a shape is a triangle or a square")
  }

  // Square roots aren't exact, and a whole diameter mustn't be rounded down to the one below.
  (diameter + 1e-9).floor().to_int() else panic("a shape has some size")
}
