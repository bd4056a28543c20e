// Decides whether a reader can trust their eyes. A figure that passes looks like what it is.
import ./fault { Fault }
import ./figure { Figure }
import ./gaps { cross_clearly, is_clear, keeps_gaps, keeps_gaps_along }
import ./geometry { Point, Segment, extent, is_on, runs_along, stays_on }
import ./ruler {
  are_nearly_parallel, all_fit_strip, comes_within, direction, enlarged, is_wide, is_wide_every_way,
}
import ./shapes { Shape, is_outline }
import ./vector { Vector, has_length, is_below, measured_against, splits_lengths }

part proofs/angles, proofs/widths

// The least distance by which a line may miss a crossing or the end of another line.
pub const min_gap = extent / 40

// The least width of a counted shape, in its narrowest direction.
const min_width = extent / 24

// Lines that meet have to part by at least 1 in this many, which is about 9.5 degrees. A slighter
// bend could pass for a straight line, and a slighter crossing is a smear.
const max_run = 6

// The spec functions spell out the limits that NOTES.md gives, so that a slip in one of the
// constants above can't move the rule with it.

// Whether all lines either meet exactly, at an angle that shows, or plainly miss.
pub spec fn has_no_near_miss(lines: [Segment]) -> Bool {
  keeps_gaps(lines, 18) and every at in 0..lines.size { crosses_steeply(lines, at, at) }
}

// Whether the line at `at` makes an angle that shows with any of the first `count` that it crosses.
spec fn crosses_steeply(lines: [Segment], at: Int, count: Int) -> Bool {
  every other in 0..count {
    lines[at].crossing(lines[other]) is none or not are_nearly_parallel(lines[at], lines[other], 6)
  }
}

fn almost_touches(line: Segment, point: Point) -> Bool {
  line.is_within(min_gap, point) and not line.has(point)
}

fn is_shallow(a: Segment, b: Segment) -> Bool {
  claim result == are_nearly_parallel(a, b, 6)

  proof slope_gives_angle(a, b)
  a.cross(b).abs() * max_run < a.dot(b).abs()
}

// Returns none if every line either passes through the point or keeps well away from it.
fn line_that_misses(lines: [Segment], point: Point) -> Segment? {
  claim (result is none) == is_clear(lines, point, 18)
  claim if result is some(line) { lines.has(line) and almost_touches(line, point) }

  lines.first_where(line => almost_touches(line, point))
}

// Returns none if all lines either meet exactly or plainly miss.
pub fn near_miss(figure: Figure) -> Fault? {
  claim (result is none) == has_no_near_miss(figure.segments)
  claim if result is some(found) { found.is_near_miss_in(figure.segments) }

  lines = figure.segments
  for at, a in lines {
    invariant every done in 0..at { keeps_gaps_along(lines, done, 18) }
    invariant every done in 0..at { crosses_steeply(lines, done, done) }

    (start, end) = (a.start.point(), a.end.point())
    if line_that_misses(lines, start) is some(missed) { return :near_end(a, start, missed) }
    if line_that_misses(lines, end) is some(missed) { return :near_end(a, end, missed) }

    for before in 0..at {
      invariant every done in 0..before { cross_clearly(lines, a, lines[done], 18) }
      invariant crosses_steeply(lines, at, before)

      b = lines[before]
      corner = a.crossing(b) else continue
      if is_shallow(a, b) { return :shallow(a, b, corner) }
      if line_that_misses(lines, corner) is some(missed) {
        return :near_crossing(a, b, corner, missed)
      }
    }
  }

  none
}

// A convex shape is narrowest between one of its sides and the corner that's farthest from it. This
// goes by width and not by area, since a long sliver is as hard to see as a speck.
pub fn is_visible(figure: Figure, shape: Shape) -> Bool {
  claim if shapes.is_in(figure, :triangles, shape) or shapes.is_in(figure, :squares, shape) {
    result == is_wide(shape.corners(figure), 30)
  }

  corners = shape.corners(figure)
  sides = shape.sides(figure)
  prove if shapes.is_in(figure, :triangles, shape) { is_outline(:triangles, sides, corners) }
  prove if shapes.is_in(figure, :squares, shape) { is_outline(:squares, sides, corners) }
  proof sides_decide_width(sides, corners)
  sides.all(side => corners.any(corner => not side.is_line_within(min_width, corner)))
}
