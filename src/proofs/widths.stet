// Shows that measuring from each side to the farthest corner finds a shape's true width.
part of legibility

spec fn has_far_corner(side: Segment, corners: [Point]) -> Bool {
  opaque

  claim result == any corner in corners { not side.is_line_within(30, corner) }

  any corner in corners { not is_by(side, corner) }
}

spec fn is_by(side: Segment, corner: Point) -> Bool {
  opaque
  side.is_line_within(30, corner)
}

proof fn sides_decide_width(sides: [Segment], corners: [Point]) {
  claim if is_outline(:triangles, sides, corners) or is_outline(:squares, sides, corners) {
    is_wide(corners, 30) == every side in sides { has_far_corner(side, corners) }
  }

  if is_outline(:triangles, sides, corners) and sides is [a, b, c] and corners is [p, q, r] {
    triangle_width(a, b, c, p, q, r)
    prove has_far_corner(a, corners) == not is_by(a, q)
    prove has_far_corner(b, corners) == not is_by(b, r)
    prove has_far_corner(c, corners) == not is_by(c, p)
  }

  if is_outline(:squares, sides, corners) and sides is [a, b, c, d] and corners is [p, q, r, s] {
    square_width(a, b, c, d, p, q, r, s)
  }
}

// A corner's distance from a side can be measured from any spot on that side.
proof fn measure_from(side: Segment, base: Vector, corner: Point, factor: Int, zoom: Int) {
  require factor > 0, zoom == corner.scale * factor, is_on(side, base, zoom)

  spec step = enlarged(corner, factor).minus(base)
  claim is_by(side, corner) == step.fits_strip(direction(side), 30 * zoom)

  prove direction(side).cross(step) == side.offset(corner) * factor
  below_when_scaled(
    side.offset(corner),
    30 * corner.scale,
    direction(side).length_squared(),
    factor,
  )
}

proof fn below_when_scaled(n: Int, limit: Int, squared: Int, factor: Int) {
  require factor != 0
  claim is_below(n, limit, squared) == is_below(n * factor, limit * factor, squared)
}

proof fn is_by_its_ends(side: Segment, p: Point, q: Point) {
  require side.offset(p) == 0, side.offset(q) == 0
  claim is_by(side, p) and is_by(side, q)

  is_by_offset(side, q)
  sign_is_ignored(0, 30 * p.scale, direction(side).length_squared())
}

proof fn is_by_offset(side: Segment, corner: Point) {
  claim is_by(side, corner)
    == is_below(side.offset(corner), 30 * corner.scale, direction(side).length_squared())
}

proof fn triangle_width(a: Segment, b: Segment, c: Segment, p: Point, q: Point, r: Point) {
  require a.offset(p) == 0,
    b.offset(p) == 0,
    b.offset(q) == 0,
    c.offset(q) == 0,
    c.offset(r) == 0,
    a.offset(r) == 0
  claim is_wide([p, q, r], 30) == not (is_by(a, q) or is_by(b, r) or is_by(c, p))
  claim is_by(a, r) and is_by(a, p) and is_by(b, p) and is_by(b, q) and is_by(c, q) and is_by(c, r)

  spec zoom = p.scale * q.scale * r.scale
  spec big_p = enlarged(p, q.scale * r.scale)
  spec big_q = enlarged(q, p.scale * r.scale)
  spec big_r = enlarged(r, p.scale * q.scale)
  triangle_side(a, r, p, q, zoom)
  triangle_side(b, p, q, r, zoom)
  triangle_side(c, q, r, p, zoom)
  narrowest_from_a_side(direction(a), direction(b), direction(c), big_p, big_q, big_r, 30 * zoom)
}

// The side runs from p to q, and r is the corner that's across from it.
proof fn triangle_side(side: Segment, p: Point, q: Point, r: Point, zoom: Int) {
  require side.offset(p) == 0, side.offset(q) == 0, zoom == p.scale * q.scale * r.scale

  spec big_p = enlarged(p, q.scale * r.scale)
  spec big_q = enlarged(q, p.scale * r.scale)
  spec big_r = enlarged(r, p.scale * q.scale)
  claim direction(side).cross(big_q.minus(big_p)) == 0 and is_by(side, p) and is_by(side, q)
  claim is_by(side, r) == big_r.minus(big_q).fits_strip(direction(side), 30 * zoom)

  stays_on(side, p, q.scale * r.scale, zoom)
  is_by_its_ends(side, p, q)
  measure_from(side, big_q, r, p.scale * q.scale, zoom)
}

// If a triangle fits any strip, it fits one that runs along a side. a, b and c are those
// directions.
proof fn narrowest_from_a_side(
  a: Vector,
  b: Vector,
  c: Vector,
  p: Vector,
  q: Vector,
  r: Vector,
  width: Int,
) {
  spec (u, v, w) = (q.minus(p), r.minus(q), p.minus(r))

  require width > 0, not a.is_zero(), not b.is_zero(), not c.is_zero()
  require a.cross(w) == 0, b.cross(u) == 0, c.cross(v) == 0

  spec is_thin = u.fits_strip(a, width) or v.fits_strip(b, width) or w.fits_strip(c, width)
  claim is_wide_every_way(p, q, r, width) == not is_thin

  prove every way: Vector {
    if all_fit_strip(p, q, r, way, width) { is_thin }
  } by {
    // Two of the three sides go the same way along the strip.
    if go_same_way(way, u, v) {
      fits_along_third(way, a, u, v, width)
    } else if go_same_way(way, v, w) {
      fits_along_third(way, b, v, w, width)
    } else {
      fits_along_third(way, c, w, u, width)
    }
  }

  // The other way round, a triangle that's thin from a side fits the strip along that side.
  along_a_side(a, p, q, r, width)
  along_a_side(b, q, r, p, width)
  along_a_side(c, r, p, q, width)
}

spec fn go_same_way(way: Vector, u: Vector, v: Vector) -> Bool {
  (way.dot(u) >= 0) == (way.dot(v) >= 0)
}

proof fn along_a_side(side: Vector, p: Vector, q: Vector, r: Vector, width: Int) {
  require width > 0, not side.is_zero(), side.cross(p.minus(r)) == 0
  claim all_fit_strip(p, q, r, side, width) == q.minus(p).fits_strip(side, width)
}

proof fn sign_is_ignored(n: Int, limit: Int, squared: Int) {
  require limit > 0, squared > 0
  claim is_below(-n, limit, squared) == is_below(n, limit, squared) and is_below(0, limit, squared)
}

proof fn fits_along_third(way: Vector, third: Vector, u: Vector, v: Vector, width: Int) {
  require not third.is_zero(), third.cross(v) == -third.cross(u), go_same_way(way, u, v)
  require u.fits_strip(way, width), v.fits_strip(way, width)
  claim u.fits_strip(third, width)

  measured_against(way, third, u)
  measured_against(way, third, v)
  spec (height, along, across) = (third.cross(u), way.dot(third), way.cross(third))
  spec squared = way.length_squared()

  // Since u and v go the same way, the height is bounded by how far one of them crosses the strip.
  spec rise = if (height * squared).abs() <= (along * way.cross(u)).abs() {
    way.cross(u)
  } else {
    way.cross(v)
  }

  height_is_below(height, rise, along, across, squared, third.length_squared(), width)
}

// `way` and `third` are squared lengths.
proof fn height_is_below(
  height: Int,
  rise: Int,
  along: Int,
  across: Int,
  way: Int,
  third: Int,
  width: Int,
) {
  require way >= 0, third > 0, across * across + along * along == way * third
  require (height * way).abs() <= (along * rise).abs(), is_below(rise, width, way)
  claim is_below(height, width, third)

  squaring_keeps_order(along * rise, height * way)
  scaling_keeps_order(rise * rise, width * width * way, way * third)
}

proof fn square_width(
  a: Segment,
  b: Segment,
  c: Segment,
  d: Segment,
  p: Point,
  q: Point,
  r: Point,
  s: Point,
) {
  require ruler.form_square(p, q, r, s)
  require a.offset(p) == 0, b.offset(p) == 0, b.offset(q) == 0, c.offset(q) == 0
  require c.offset(r) == 0, d.offset(r) == 0, d.offset(s) == 0, a.offset(s) == 0

  spec is_small = not is_wide([p, q, r, s], 30)
  claim sees(a, s, p, q, r, is_small) and sees(b, p, q, r, s, is_small)
  claim sees(c, q, r, s, p, is_small) and sees(d, r, s, p, q, is_small)

  square_side(a, p, q, r, s)
  square_side(b, q, r, s, p)
  square_side(c, r, s, p, q)
  square_side(d, s, p, q, r)
}

// Whether the side is by p and q, and is by r and s just if the square is small.
spec fn sees(side: Segment, p: Point, q: Point, r: Point, s: Point, is_small: Bool) -> Bool {
  is_by(side, p) and is_by(side, q) and is_by(side, r) == is_small and is_by(side, s) == is_small
}

proof fn square_side(side: Segment, p: Point, q: Point, r: Point, s: Point) {
  require ruler.form_square(p, q, r, s), side.offset(s) == 0, side.offset(p) == 0
  claim sees(side, s, p, q, r, not is_wide([p, q, r, s], 30))
  claim ruler.form_square(q, r, s, p) and is_wide([q, r, s, p], 30) == is_wide([p, q, r, s], 30)

  spec zoom = p.scale * q.scale * r.scale * s.scale
  spec big_p = enlarged(p, q.scale * r.scale * s.scale)
  spec big_q = enlarged(q, p.scale * r.scale * s.scale)
  spec big_r = enlarged(r, p.scale * q.scale * s.scale)
  spec big_s = enlarged(s, p.scale * q.scale * r.scale)
  stays_on(side, p, q.scale * r.scale * s.scale, zoom)
  is_by_its_ends(side, s, p)
  measure_from(side, big_p, q, p.scale * r.scale * s.scale, zoom)
  measure_from(side, big_s, r, p.scale * q.scale * s.scale, zoom)
  straight_across_square(direction(side), big_p, big_q, big_r, big_s, 30 * zoom)
  ruler.square_is_symmetric(p, q, r, s)
}

proof fn straight_across_square(
  way: Vector,
  p: Vector,
  q: Vector,
  r: Vector,
  s: Vector,
  width: Int,
) {
  require ruler.is_square(p, q, r, s), not way.is_zero(), way.cross(s.minus(p)) == 0

  spec side = q.minus(p)
  claim r.minus(s) == side and r.minus(q).is_shorter_than(width) == side.is_shorter_than(width)
  claim side.fits_strip(way, width) == side.is_shorter_than(width)

  vector.parallel(way, s.minus(p), side)
  vector.straight_across(way, side, way.cross(side), width, 1)
}
