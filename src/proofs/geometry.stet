// The algebra behind the claims in geometry.stet.
part of geometry

// Whether the point is share / whole of the way from the segment's start to its end.
spec fn is_along(segment: Segment, point: Point, share: Int, whole: Int) -> Bool {
  (point.x - segment.start.x * point.scale) * whole == share * segment.dx() * point.scale
    and (point.y - segment.start.y * point.scale) * whole == share * segment.dy() * point.scale
}

// Compares a fraction with a whole number, given that they differ by share / whole of a step.
proof fn same_sign(difference: Int, share: Int, whole: Int, step: Int, scale: Int) {
  require whole > 0, step > 0, scale > 0, difference * whole == share * step * scale
  claim (difference < 0) == (share < 0) and (difference > 0) == (share > 0)
}

proof fn has_if_along(segment: Segment, point: Point, share: Int, whole: Int) {
  require whole > 0, is_along(segment, point, share, whole)
  claim segment.has(point) == (0 <= share <= whole)

  prove segment.offset(point) * whole == 0
  prove segment.offset(point) == 0

  if segment.dx() > 0 {
    same_sign(point.x - segment.start.x * point.scale, share, whole, segment.dx(), point.scale)
    same_sign(
      point.x - segment.end.x * point.scale,
      share - whole,
      whole,
      segment.dx(),
      point.scale,
    )
  } else {
    same_sign(point.y - segment.start.y * point.scale, share, whole, segment.dy(), point.scale)
    same_sign(
      point.y - segment.end.y * point.scale,
      share - whole,
      whole,
      segment.dy(),
      point.scale,
    )
  }
}

proof fn stays_between(first: Coordinate, last: Coordinate, share: Int, whole: Int) {
  require 0 <= share <= whole
  claim 0 <= first * whole + share * (last - first) <= extent * whole
}

// Cramer's rule, for a point that's on the lines of both segments.
proof fn where_lines_meet(a: Segment, b: Segment, point: Point) {
  require a.offset(point) == 0, b.offset(point) == 0
  claim is_along(a, point, b.offset(a.start.point()), a.cross(b))
}

proof fn has_where_lines_meet(a: Segment, b: Segment, point: Point) {
  require a.offset(point) == 0, b.offset(point) == 0, a.cross(b) != 0
  claim if a.cross(b) > 0 {
    a.has(point) == (0 <= b.offset(a.start.point()) <= a.cross(b))
  }

  claim if a.cross(b) < 0 {
    a.has(point) == (0 >= b.offset(a.start.point()) >= a.cross(b))
  }

  if a.cross(b) > 0 {
    // The two cases differ only in sign, since `has_if_along` needs a positive denominator.
    has_if_along(a, point, b.offset(a.start.point()), a.cross(b))
  } else {
    has_if_along(a, point, -b.offset(a.start.point()), -a.cross(b))
  }
}

// Parallel lines that share one point share every point.
pub proof fn same_line(a: Segment, b: Segment, common: Point, point: Point) {
  require a.cross(b) == 0, a.offset(common) == 0, b.offset(common) == 0
  claim (a.offset(point) == 0) == (b.offset(point) == 0)

  spec x = point.x * common.scale - common.x * point.scale
  spec y = point.y * common.scale - common.y * point.scale
  prove a.offset(point) * common.scale == a.dx() * y - a.dy() * x
  prove b.offset(point) * common.scale == b.dx() * y - b.dy() * x
  parallel_to_both(a.dx(), a.dy(), b.dx(), b.dy(), x, y)
  parallel_to_both(b.dx(), b.dy(), a.dx(), a.dy(), x, y)
}

proof fn parallel_to_both(ax: Int, ay: Int, bx: Int, by: Int, x: Int, y: Int) {
  require ax != 0 or ay != 0, ax * by == ay * bx
  claim if ax * y == ay * x { bx * y == by * x }
}

// Pegs come in the same order as their points do.
proof fn keeps_order(point: Point, first: Peg, second: Peg) {
  claim if not second.is_before(first) and point.is_before(first.point()) {
    point.is_before(second.point())
  }

  claim if not second.is_before(first) and second.point().is_before(point) {
    first.point().is_before(point)
  }

  claim if first.is_before(second) {
    point.is_before(second.point()) or first.point().is_before(point)
  }
}

// All three segments are on one line, so what's left is to compare their ends.
proof fn covers_both(a: Segment, b: Segment, whole: Segment, point: Point) {
  require a.cross(b) == 0, a.offset(b.start.point()) == 0
  require not a.end.is_before(b.start), not b.end.is_before(a.start)
  require whole.start == if b.start.is_before(a.start) { b.start } else { a.start }
  require whole.end == if a.end.is_before(b.end) { b.end } else { a.end }
  claim whole.has(point) == (a.has(point) or b.has(point))

  same_line(a, b, b.start.point(), point)
  same_line(a, whole, whole.start.point(), point)
  keeps_order(point, a.start, b.end)
}

// Lines that aren't parallel meet in just one place, however that point is written.
pub proof fn meet_once(a: Segment, b: Segment, p: Point, q: Point, third: Segment) {
  require a.cross(b) != 0, a.offset(p) == 0, b.offset(p) == 0, a.offset(q) == 0, b.offset(q) == 0
  claim (third.offset(p) == 0) == (third.offset(q) == 0)

  // Cramer's rule puts both points the same share of the way along a.
  where_lines_meet(a, b, p)
  where_lines_meet(a, b, q)  // The same goes for the other point.
  spec share = b.offset(a.start.point())
  same_fraction(p.x, p.scale, q.x, q.scale, a.start.x, share * a.dx(), a.cross(b))
  same_fraction(p.y, p.scale, q.y, q.scale, a.start.y, share * a.dy(), a.cross(b))
  zero_together(third.offset(p), q.scale, third.offset(q), p.scale)
}

// Two fractions that both equal base + step / whole are equal.
proof fn same_fraction(
  m: Int,
  m_scale: Int,
  n: Int,
  n_scale: Int,
  base: Int,
  step: Int,
  whole: Int,
) {
  require whole != 0
  require (m - base * m_scale) * whole == step * m_scale,
    (n - base * n_scale) * whole == step * n_scale
  claim m * n_scale == n * m_scale
}
