// What a reader with a ruler would say of some points and segments. Claims are stated in these
// terms, which use only the fields of geometry's types, and none of its formulas.
import ./geometry { Peg, Point, Segment }
import ./vector { Vector }

part proofs/ruler

pub spec fn place(peg: Peg) -> Vector { Vector { x: peg.x, y: peg.y } }
pub spec fn direction(line: Segment) -> Vector { place(line.end).minus(place(line.start)) }

// Where the point is when the figure is enlarged by `point.scale * factor`. Points are compared
// after enlarging by the product of all their scales, which leaves no fractions.
pub spec fn enlarged(point: Point, factor: Int) -> Vector {
  Vector { x: point.x * factor, y: point.y * factor }
}

// How far a place is along a segment, from 0 at its start to 1 at its end.
pub spec data Share { part: Int, whole: Int }

pub spec fn Share.is_proper(self) -> Bool { @whole > 0 and 0 <= @part <= @whole }

// The step from that place to the point, enlarged by `share.whole * point.scale`.
pub spec fn step_from(line: Segment, share: Share, point: Point) -> Vector {
  spot = place(line.start).times(share.whole).plus(direction(line).times(share.part))
  enlarged(point, share.whole).minus(spot.times(point.scale))
}

pub spec fn lies_on(line: Segment, point: Point) -> Bool {
  any share: Share {
    share.is_proper() and step_from(line, share, point).is_zero()
  }
}

pub spec fn is_near(line: Segment, share: Share, distance: Int, point: Point) -> Bool {
  step_from(line, share, point).is_shorter_than(distance * point.scale * share.whole)
}

// Whether some place on the segment is less than `distance` from the point.
pub spec fn comes_within(line: Segment, distance: Int, point: Point) -> Bool {
  opaque
  any share: Share { share.is_proper() and is_near(line, share, distance, point) }
}

// Whether their lines part by less than 1 in `run`. It compares the squares of the angles' cosines.
pub spec fn are_nearly_parallel(a: Segment, b: Segment, run: Int) -> Bool {
  opaque
  (u, v) = (direction(a), direction(b))
  u.dot(v) * u.dot(v) * (run * run + 1) > u.length_squared() * v.length_squared() * (run * run)
}

pub spec fn form_triangle(p: Point, q: Point, r: Point) -> Bool {
  is_triangle(
    enlarged(p, q.scale * r.scale),
    enlarged(q, p.scale * r.scale),
    enlarged(r, p.scale * q.scale),
  )
}

// A triangle has some area.
pub spec fn is_triangle(p: Vector, q: Vector, r: Vector) -> Bool {
  opaque
  q.minus(p).cross(r.minus(p)) != 0
}

// Whether these are the corners of a square, in order around it either way.
pub spec fn form_square(p: Point, q: Point, r: Point, s: Point) -> Bool {
  is_square(
    enlarged(p, q.scale * r.scale * s.scale),
    enlarged(q, p.scale * r.scale * s.scale),
    enlarged(r, p.scale * q.scale * s.scale),
    enlarged(s, p.scale * q.scale * r.scale),
  )
}

// A square is a parallelogram with two equal sides at a right angle.
pub spec fn is_square(p: Vector, q: Vector, r: Vector, s: Vector) -> Bool {
  opaque
  (first, last) = (q.minus(p), s.minus(p))
  not first.is_zero()
    and r.minus(s) == first
    and first.dot(last) == 0
    and first.length_squared() == last.length_squared()
}

// Whether these are the corners of an oblong that could pass for a square, in order either way.
pub spec fn form_near_square(p: Point, q: Point, r: Point, s: Point) -> Bool {
  is_near_square(
    enlarged(p, q.scale * r.scale * s.scale),
    enlarged(q, p.scale * r.scale * s.scale),
    enlarged(r, p.scale * q.scale * s.scale),
    enlarged(s, p.scale * q.scale * r.scale),
  )
}

pub spec fn is_near_square(p: Vector, q: Vector, r: Vector, s: Vector) -> Bool {
  opaque
  is_rectangle(p, q, r, s)
    and are_nearly_equal(q.minus(p).length_squared(), s.minus(p).length_squared())
}

// A rectangle is a parallelogram with a right angle, so it's a square or an oblong.
pub spec fn is_rectangle(p: Vector, q: Vector, r: Vector, s: Vector) -> Bool {
  (first, last) = (q.minus(p), s.minus(p))
  not first.is_zero() and not last.is_zero() and r.minus(s) == first and first.dot(last) == 0
}

// Whether two lengths differ, but each is at least nine tenths of the other, given their squares.
pub spec fn are_nearly_equal(m: Int, n: Int) -> Bool {
  opaque
  m != n and 10 * 10 * m >= 9 * 9 * n and 10 * 10 * n >= 9 * 9 * m
}

// Whether the shape with these corners is at least this wide. A square's width is its side.
pub spec fn is_wide(corners: [Point], width: Int) -> Bool {
  opaque
  match corners {
    [p, q, r] => is_wide_every_way(
      enlarged(p, q.scale * r.scale),
      enlarged(q, p.scale * r.scale),
      enlarged(r, p.scale * q.scale),
      width * p.scale * q.scale * r.scale,
    )
    [p, q, r, s] => {
      side =
        enlarged(q, p.scale * r.scale * s.scale).minus(enlarged(p, q.scale * r.scale * s.scale))
      not side.is_shorter_than(width * p.scale * q.scale * r.scale * s.scale)
    }
    else => false
  }
}

pub spec fn is_wide_every_way(p: Vector, q: Vector, r: Vector, width: Int) -> Bool {
  opaque
  every way: Vector { not all_fit_strip(p, q, r, way, width) }
}

pub spec fn all_fit_strip(p: Vector, q: Vector, r: Vector, way: Vector, width: Int) -> Bool {
  q.minus(p).fits_strip(way, width)
    and r.minus(q).fits_strip(way, width)
    and p.minus(r).fits_strip(way, width)
}
