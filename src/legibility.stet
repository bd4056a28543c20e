// Decides whether a reader can trust their eyes. A figure that passes looks like what it is.
import ./figure { Figure }
import ./geometry { Point, Segment, extent }
import ./shapes { Shape }

// The least distance by which a line may miss a crossing or the end of another line.
const min_gap = extent / 40

// The least width of a counted shape, in its narrowest direction.
const min_width = extent / 24

// Lines that meet have to part by at least 1 in this many, which is about 9.5 degrees. A slighter
// bend could pass for a straight line, and a slighter crossing is a smear.
const max_run = 6

fn almost_touches(line: Segment, point: Point) -> Bool {
  line.is_within(min_gap, point) and not line.has(point)
}

fn is_shallow(a: Segment, b: Segment) -> Bool { a.cross(b).abs() * max_run < a.dot(b).abs() }

// Whether every line either passes through the point or keeps well away from it.
fn is_clear_at(lines: [Segment], point: Point) -> Bool {
  lines.all(line => not almost_touches(line, point))
}

// Whether each crossing of two lines is either on a third line, or `min_gap` or more away from it.
pub spec fn has_no_near_miss(lines: [Segment]) -> Bool {
  every j in 0..lines.size {
    every i in 0..j { none_almost_meets(lines, lines[j], lines[i]) }
  }
}

spec fn none_almost_meets(lines: [Segment], a: Segment, b: Segment) -> Bool {
  if a.crossing(b) is some(corner) {
    every third in lines { third.has(corner) or not third.is_within(min_gap, corner) }
  } else {
    true
  }
}

// Whether all lines either meet exactly or plainly miss.
pub fn is_clear(figure: Figure) -> Bool {
  claim if result { has_no_near_miss(figure.segments) }

  lines = figure.segments
  for at, a in lines {
    invariant every j in 0..at {
      every i in 0..j { none_almost_meets(lines, lines[j], lines[i]) }
    }

    if not is_clear_at(lines, a.start.point()) or not is_clear_at(lines, a.end.point()) {
      return false
    }

    for before in 0..at {
      invariant every i in 0..before { none_almost_meets(lines, a, lines[i]) }

      b = lines[before]
      corner = a.crossing(b) else continue
      if is_shallow(a, b) or not is_clear_at(lines, corner) { return false }
    }
  }

  true
}

// A convex shape is narrowest between one of its sides and the corner that's farthest from it. This
// goes by width and not by area, since a long sliver is as hard to see as a speck.
pub fn is_visible(figure: Figure, shape: Shape) -> Bool {
  corners = shape.corners(figure)
  shape.sides(figure).all(side => corners.any(corner => not side.is_line_within(min_width, corner)))
}
