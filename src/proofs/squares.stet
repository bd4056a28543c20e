// Shows that the test for a square agrees with a reader, who sees four corners.
part of shapes

// Whether a and b are opposite sides of a shape whose corners are p, q, r and s, and c and d are
// the other two.
pub spec fn meet_at(
  a: Segment,
  b: Segment,
  c: Segment,
  d: Segment,
  p: Point,
  q: Point,
  r: Point,
  s: Point,
) -> Bool {
  (a.has(p) and c.has(p))
    and (c.has(q) and b.has(q))
    and (b.has(r) and d.has(r))
    and (d.has(s) and a.has(s))
}

// Four segments that meet at four corners pass the test just when those corners form a square.
pub proof fn square_test_is_right(
  a: Segment,
  b: Segment,
  c: Segment,
  d: Segment,
  p: Point,
  q: Point,
  r: Point,
  s: Point,
) {
  require meet_at(a, b, c, d, p, q, r, s)
  claim make_square(a, b, c, d) == form_square(p, q, r, s)

  spec zoom = p.scale * q.scale * r.scale * s.scale
  spec big_p = enlarged(p, q.scale * r.scale * s.scale)
  spec big_q = enlarged(q, p.scale * r.scale * s.scale)
  spec big_r = enlarged(r, p.scale * q.scale * s.scale)
  spec big_s = enlarged(s, p.scale * q.scale * r.scale)
  rungs_make_rectangle(a, b, c, d, p, q, r, s)
  if form_square(p, q, r, s) { ruler.square_is_rectangle(big_p, big_q, big_r, big_s) }
  if a.is_parallel_to(b) and is_rung(a, b, c) and is_rung(a, b, d) {
    spec across = big_q.minus(big_p).length_squared()
    spec down = big_s.minus(big_p).length_squared()
    equal_gaps(a, b, c, d, across, down, zoom)
  }
}

// A rectangle's sides are two rails and two rungs, and are as long as those are apart. The proof
// for near squares starts from this too.
pub proof fn rungs_make_rectangle(
  a: Segment,
  b: Segment,
  c: Segment,
  d: Segment,
  p: Point,
  q: Point,
  r: Point,
  s: Point,
) {
  require meet_at(a, b, c, d, p, q, r, s)

  spec zoom = p.scale * q.scale * r.scale * s.scale
  spec big_p = enlarged(p, q.scale * r.scale * s.scale)
  spec big_q = enlarged(q, p.scale * r.scale * s.scale)
  spec big_r = enlarged(r, p.scale * q.scale * s.scale)
  spec big_s = enlarged(s, p.scale * q.scale * r.scale)
  spec has_rungs = a.is_parallel_to(b) and is_rung(a, b, c) and is_rung(a, b, d)
  claim if is_rectangle(big_p, big_q, big_r, big_s) { has_rungs }
  claim if has_rungs {
    sides_span_gaps(a, b, c, d, big_p, big_q, big_r, big_s, zoom)
  }

  stays_on(a, p, q.scale * r.scale * s.scale, zoom)
  stays_on(c, p, q.scale * r.scale * s.scale, zoom)
  stays_on(b, q, p.scale * r.scale * s.scale, zoom)
  stays_on(c, q, p.scale * r.scale * s.scale, zoom)
  stays_on(b, r, p.scale * q.scale * s.scale, zoom)
  stays_on(d, r, p.scale * q.scale * s.scale, zoom)
  stays_on(a, s, p.scale * q.scale * r.scale, zoom)
  stays_on(d, s, p.scale * q.scale * r.scale, zoom)

  if is_rectangle(big_p, big_q, big_r, big_s) {
    rectangle_has_right_angles(a, b, c, d, big_p, big_q, big_r, big_s, zoom)
  }

  if are_at_right_angles(a, b, c, d) {
    gaps_give_sides(a, b, c, d, big_p, big_q, big_r, big_s, zoom)
    rung_meets(a, c, p)
    rung_meets(b, c, q)
    rung_meets(b, d, r)
    rung_meets(a, d, s)
  }
}

// Whether the corners make a rectangle, perhaps a flat one, whose sides are as long as the two gaps
// are wide.
spec fn sides_span_gaps(
  a: Segment,
  b: Segment,
  c: Segment,
  d: Segment,
  p: Vector,
  q: Vector,
  r: Vector,
  s: Vector,
  zoom: Int,
) -> Bool {
  r.minus(s) == q.minus(p)
    and q.minus(p).dot(s.minus(p)) == 0
    and are_apart(a, b, q.minus(p).length_squared(), zoom)
    and are_apart(c, d, s.minus(p).length_squared(), zoom)
}

spec fn are_at_right_angles(a: Segment, b: Segment, c: Segment, d: Segment) -> Bool {
  a.cross(b) == 0 and a.dot(c) == 0 and a.dot(d) == 0
}

proof fn rung_meets(rail: Segment, rung: Segment, corner: Point) {
  require rail.has(corner), rung.has(corner)
  claim if rail.dot(rung) == 0 { meet(rail, rung) }

  if rail.dot(rung) == 0 { not_both_ways(direction(rail), direction(rung)) }
}

proof fn rectangle_has_right_angles(
  a: Segment,
  b: Segment,
  c: Segment,
  d: Segment,
  p: Vector,
  q: Vector,
  r: Vector,
  s: Vector,
  zoom: Int,
) {
  require is_on(a, p, zoom), is_on(c, p, zoom), is_on(c, q, zoom), is_on(b, q, zoom)
  require is_on(b, r, zoom), is_on(d, r, zoom), is_on(d, s, zoom), is_on(a, s, zoom)
  require is_rectangle(p, q, r, s)
  claim are_at_right_angles(a, b, c, d)

  both_parallel(direction(a), direction(b), s.minus(p))
  prove a.cross(b) == 0
  parallel(direction(a), s.minus(p), q.minus(p))
  prove q.minus(p).dot(direction(a)) == 0
  parallel(direction(c), q.minus(p), direction(a))
  parallel(direction(d), q.minus(p), direction(a))
}

proof fn gaps_give_sides(
  a: Segment,
  b: Segment,
  c: Segment,
  d: Segment,
  p: Vector,
  q: Vector,
  r: Vector,
  s: Vector,
  zoom: Int,
) {
  require is_on(a, p, zoom), is_on(c, p, zoom), is_on(c, q, zoom), is_on(b, q, zoom)
  require is_on(b, r, zoom), is_on(d, r, zoom), is_on(d, s, zoom), is_on(a, s, zoom)
  require zoom > 0, are_at_right_angles(a, b, c, d)
  claim sides_span_gaps(a, b, c, d, p, q, r, s, zoom)

  runs_along(a, p, s, zoom)
  runs_along(b, q, r, zoom)
  runs_along(c, p, q, zoom)
  runs_along(d, s, r, zoom)
  parallel(direction(a), direction(b), r.minus(q))
  perpendicular(direction(a), direction(c), q.minus(p))
  perpendicular(direction(a), direction(c), s.minus(p))
  perpendicular(direction(a), direction(c), direction(d))
  perpendicular(direction(a), direction(d), r.minus(s))
  not_both_ways(direction(a), r.minus(s).minus(q.minus(p)))
  prove r.minus(s) == q.minus(p)
  if not s.minus(p).is_zero() { parallel(direction(a), s.minus(p), q.minus(p)) }

  // Each side goes straight across one of the gaps.
  side_is_gap(a, b, p, q, zoom)
  side_is_gap(c, d, p, s, zoom)
}

// Whether a and b are the square root of `squared` apart, when the figure is enlarged by `zoom`.
pub spec fn are_apart(a: Segment, b: Segment, squared: Int, zoom: Int) -> Bool {
  opaque
  gap = a.offset(b.start.point()) * zoom
  gap * gap == a.length_squared() * squared
}

proof fn equal_gaps(
  a: Segment,
  b: Segment,
  c: Segment,
  d: Segment,
  across: Int,
  down: Int,
  zoom: Int,
) {
  require zoom > 0, are_apart(a, b, across, zoom), are_apart(c, d, down, zoom)
  claim are_equally_apart(a, b, c, d) == (across != 0 and across == down)

  spec width = a.offset(b.start.point())
  spec height = c.offset(d.start.point())
  compare_gaps(width, a.length_squared(), across, height, c.length_squared(), down, zoom)
}

// A side that goes straight across from a to b is as long as they're apart.
proof fn side_is_gap(a: Segment, b: Segment, p: Vector, q: Vector, zoom: Int) {
  require a.cross(b) == 0, is_on(a, p, zoom), is_on(b, q, zoom), direction(a).dot(q.minus(p)) == 0

  claim are_apart(a, b, q.minus(p).length_squared(), zoom)

  parallel(direction(a), direction(b), q.minus(place(b.start).times(zoom)))
  prove a.offset(b.start.point()) * zoom == direction(a).cross(q.minus(p))
  splits_lengths(direction(a), q.minus(p))
}

// It's opaque, since the prover gets lost if it multiplies out the segments' coordinates.
spec fn are_equal_ratios(m: Int, m_scale: Int, n: Int, n_scale: Int) -> Bool {
  opaque
  m * n_scale == n * m_scale
}

proof fn compare_gaps(
  width: Int,
  rail: Int,
  across: Int,
  height: Int,
  rung: Int,
  down: Int,
  zoom: Int,
) {
  require rail > 0, rung > 0, zoom > 0
  require (width * zoom) * (width * zoom) == rail * across,
    (height * zoom) * (height * zoom) == rung * down
  claim (width == 0) == (across == 0)
  claim are_equal_ratios(width * width, rail, height * height, rung) == (across == down)

  spec zoomed = zoom * zoom
  multiply_both_sides(width * width * zoomed, rail * across, rung)
}

proof fn product_fits(offset: Int, squared: Int, length_squared: Int) {
  require offset.abs() <= 1 << 20, squared == offset * offset, length_squared.abs() <= 1 << 20
  claim (squared * length_squared).abs() <= 1 << 60
}
