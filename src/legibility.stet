// Decides whether a reader can trust their eyes. A figure that passes looks like what it is. All
// the reasons to reject one are here: a near miss, a shape that's too small, and a near square.
import ./fault { Fault }
import ./figure { Figure, are_linked }
import ./gaps { cross_clearly, is_clear, keeps_gaps, keeps_gaps_along }
import ./geometry { Point, Segment, extent, is_on, runs_along, stays_on }
import ./ruler {
  all_fit_strip, are_nearly_equal, are_nearly_parallel, comes_within, direction, enlarged,
  form_near_square, is_wide, is_wide_every_way,
}
import ./shapes { Shape, are_apart, corners_of, is_outline, is_rung, meet, meet_at, side_between }
import ./vector { Vector, has_length, is_below, measured_against, splits_lengths }

part proofs/angles, proofs/near_squares, proofs/widths

// The least distance by which a line may miss a crossing or the end of another line.
pub const min_gap = extent / 40

// The least width of a counted shape, in its narrowest direction.
const min_width = extent / 24

// Lines that meet have to part by at least 1 in this many, which is about 9.5 degrees. A slighter
// bend could pass for a straight line, and a slighter crossing is a smear.
const max_run = 6

// The spec functions spell out the limits that NOTES.md gives, so that a slip in one of the
// constants above can't move the rule with it.

// Whether all lines either meet exactly, at an angle that shows, or plainly miss.
pub spec fn has_no_near_miss(lines: [Segment]) -> Bool {
  keeps_gaps(lines, 18) and every at in 0..lines.size { crosses_steeply(lines, at, at) }
}

// Whether the line at `at` makes an angle that shows with any of the first `count` that it crosses.
spec fn crosses_steeply(lines: [Segment], at: Int, count: Int) -> Bool {
  every other in 0..count {
    lines[at].crossing(lines[other]) is none or not are_nearly_parallel(lines[at], lines[other], 6)
  }
}

fn almost_touches(line: Segment, point: Point) -> Bool {
  line.is_within(min_gap, point) and not line.has(point)
}

fn is_shallow(a: Segment, b: Segment) -> Bool {
  claim result == are_nearly_parallel(a, b, 6)

  proof slope_gives_angle(a, b)
  a.cross(b).abs() * max_run < a.dot(b).abs()
}

// Returns none if every line either passes through the point or keeps well away from it.
fn line_that_misses(lines: [Segment], point: Point) -> Segment? {
  claim (result is none) == is_clear(lines, point, 18)
  claim if result is some(line) { lines.has(line) and almost_touches(line, point) }

  lines.first_where(line => almost_touches(line, point))
}

// Returns none if all lines either meet exactly or plainly miss.
pub fn near_miss(figure: Figure) -> Fault? {
  claim (result is none) == has_no_near_miss(figure.segments)
  claim if result is some(found) { found.is_near_miss_in(figure.segments) }

  lines = figure.segments
  for at, a in lines {
    invariant every done in 0..at { keeps_gaps_along(lines, done, 18) }
    invariant every done in 0..at { crosses_steeply(lines, done, done) }

    (start, end) = (a.start.point(), a.end.point())
    if line_that_misses(lines, start) is some(missed) { return :near_end(a, start, missed) }
    if line_that_misses(lines, end) is some(missed) { return :near_end(a, end, missed) }

    for before in 0..at {
      invariant every done in 0..before { cross_clearly(lines, a, lines[done], 18) }
      invariant crosses_steeply(lines, at, before)

      b = lines[before]
      corner = a.crossing(b) else continue
      if is_shallow(a, b) { return :shallow(a, b, corner) }
      if line_that_misses(lines, corner) is some(missed) {
        return :near_crossing(a, b, corner, missed)
      }
    }
  }

  none
}

// A convex shape is narrowest between one of its sides and the corner that's farthest from it. This
// goes by width and not by area, since a long sliver is as hard to see as a speck.
pub fn is_visible(figure: Figure, shape: Shape) -> Bool {
  claim if shapes.is_in(figure, :triangles, shape) or shapes.is_in(figure, :squares, shape) {
    result == is_wide(shape.corners(figure), 30)
  }

  corners = shape.corners(figure)
  sides = shape.sides(figure)
  prove if shapes.is_in(figure, :triangles, shape) { is_outline(:triangles, sides, corners) }
  prove if shapes.is_in(figure, :squares, shape) { is_outline(:squares, sides, corners) }
  proof sides_decide_width(sides, corners)
  sides.all(side => corners.any(corner => not side.is_line_within(min_width, corner)))
}

// Whether a and b are opposite sides of a near square, and c and d are the other two.
spec fn make_near_square(a: Segment, b: Segment, c: Segment, d: Segment) -> Bool {
  opaque
  a.is_parallel_to(b)
    and is_rung(a, b, c)
    and is_rung(a, b, d)
    and are_almost_equally_apart(a, b, c, d)
}

// Whether a reader can point to the corners of a near square, and follow the ink all around it.
pub spec fn shows_near_square(lines: [Segment]) -> Bool {
  opaque
  any p: Point {
    any q: Point {
      any r: Point {
        any s: Point { trace_near_square(lines, p, q, r, s) }
      }
    }
  }
}

spec fn trace_near_square(lines: [Segment], p: Point, q: Point, r: Point, s: Point) -> Bool {
  form_near_square(p, q, r, s)
    and are_linked(lines, p, q)
    and are_linked(lines, q, r)
    and are_linked(lines, r, s)
    and are_linked(lines, s, p)
}

// Whether the corners form a near square, and each is where one of these sides meets the next.
pub spec fn is_near_square_in(lines: [Segment], sides: [Segment], corners: [Point]) -> Bool {
  sides is [a, c, b, d]
    and corners is [p, q, r, s]
    and form_near_square(p, q, r, s)
    and meet_at(a, b, c, d, p, q, r, s)
    and every side in sides { lines.has(side) }
}

// Returns the sides and corners of some oblong, of any size or tilt, that could pass for a square.
pub fn near_square(figure: Figure) -> (List<Segment>, List<Point>)? {
  claim (result is not none) == shows_near_square(figure.segments)
  claim if result is some((sides, corners)) { is_near_square_in(figure.segments, sides, corners) }

  lines = figure.segments
  proof first_sides_decide(lines)
  for at, rail in lines {
    (other_rail, c, d) = rest_of_near_square(rail, lines[at + 1..]) else continue
    sides: List<Segment> = [rail, c, other_rail, d]
    corners = corners_of(sides)
    proof crossings_form_near_square(rail, other_rail, c, d, corners)
    return (sides, corners)
  }

  none
}

// Returns three of the others that make a near square with `rail`. The opposite side comes first.
fn rest_of_near_square(rail: Segment, others: [Segment]) -> (Segment, Segment, Segment)? {
  claim (result is not none) == is_side_of_near_square(rail, others)
  claim if result is some((b, c, d)) {
    make_near_square(rail, b, c, d) and others.has(b) and others.has(c) and others.has(d)
  }

  rungs = others.filter(line => rail.dot(line) == 0 and meet(rail, line))
  for at, other_rail in others {
    invariant every b in others[..at] { not are_opposite_sides(rail, b, others) }

    if not rail.is_parallel_to(other_rail) { continue }
    common = rungs.filter(rung => meet(other_rail, rung))
    proof only_rungs_matter(rail, other_rail, others, common)
    if near_square_rungs(rail, other_rail, common) is some((c, d)) { return (other_rail, c, d) }
  }

  none
}

fn near_square_rungs(rail: Segment, other_rail: Segment, rungs: [Segment]) -> (Segment, Segment)? {
  proved require rail.is_parallel_to(other_rail)
  proved require every rung in rungs { is_rung(rail, other_rail, rung) }
  claim (result is not none) == are_opposite_sides(rail, other_rail, rungs)
  claim if result is some((c, d)) {
    make_near_square(rail, other_rail, c, d) and rungs.has(c) and rungs.has(d)
  }

  proof each_pair_once_is_enough(rail, other_rail, rungs)
  for c in 0..rungs.size {
    invariant every i in 0..c {
      every j in i + 1..rungs.size { not make_near_square(rail, other_rail, rungs[i], rungs[j]) }
    }

    for d in c + 1..rungs.size {
      invariant every j in c + 1..d { not make_near_square(rail, other_rail, rungs[c], rungs[j]) }

      prove make_near_square(rail, other_rail, rungs[c], rungs[d])
        == are_almost_equally_apart(rail, other_rail, rungs[c], rungs[d])
      if are_almost_equally_apart(rail, other_rail, rungs[c], rungs[d]) {
        return (rungs[c], rungs[d])
      }
    }
  }

  none
}

// Whether the parallel segments a and b are almost as far apart as c and d, but not exactly.
fn are_almost_equally_apart(a: Segment, b: Segment, c: Segment, d: Segment) -> Bool {
  claim never panics

  (width, height) = (a.offset(b.start.point()), c.offset(d.start.point()))
  differ_slightly(width * width, a.length_squared(), height * height, c.length_squared())
}

type LengthSquared = Int where 0 <= it <= 2 * extent * extent

// m / m_scale and n / n_scale are the squares of two lengths, so nine tenths becomes 81 hundredths.
fn differ_slightly(m: Int, m_scale: LengthSquared, n: Int, n_scale: LengthSquared) -> Bool {
  claim never panics
  claim result == are_nearly_equal_ratios(m, m_scale, n, n_scale)

  (left, right) = (i128(m) * n_scale, i128(n) * m_scale)
  left != right and 100 * min(left, right) >= 81 * max(left, right)
}
