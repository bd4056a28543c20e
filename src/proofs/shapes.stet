// Shows that `make_triangle` agrees with a reader, who sees a triangle as three corners.
part of shapes

// Whether ink runs from p along b to q, along c to r, and along a back to p, without going flat.
spec fn are_corners(a: Segment, b: Segment, c: Segment, p: Point, q: Point, r: Point) -> Bool {
  a.has(p)
    and b.has(p)
    and b.has(q)
    and c.has(q)
    and c.has(r)
    and a.has(r)
    and c.offset(p) != 0
    and a.offset(q) != 0
    and b.offset(r) != 0
}

// Any three corners that a reader can point to are counted, whichever side the reader starts from.
pub proof fn no_triangle_is_missed(
  a: Segment,
  b: Segment,
  c: Segment,
  p: Point,
  q: Point,
  r: Point,
) {
  require are_corners(a, b, c, p, q, r)
  claim make_triangle(a, b, c)

  meet_at_corner(a, b, p, q)
  meet_at_corner(b, c, q, r)
  meet_at_corner(c, a, r, p)
  if a.crossing(b) is some(corner) { geometry.meet_once(a, b, p, corner, c) }
}

// Whatever is counted has three such corners.
pub proof fn no_triangle_is_invented(a: Segment, b: Segment, c: Segment) {
  require make_triangle(a, b, c)
  claim a.crossing(b) is some(p)
    and b.crossing(c) is some(q)
    and c.crossing(a) is some(r)
    and are_corners(a, b, c, p, q, r)

  if a.crossing(b) is some(p) and b.crossing(c) is some(q) and c.crossing(a) is some(r) {
    if a.offset(q) == 0 { geometry.meet_once(a, b, p, q, c) }
    if b.offset(r) == 0 { geometry.meet_once(a, b, p, r, c) }
  }
}

proof fn crossings_form_triangle(a: Segment, b: Segment, c: Segment, p: Point, q: Point, r: Point) {
  require make_triangle(a, b, c), a.crossing(b) == p, b.crossing(c) == q, c.crossing(a) == r
  claim form_triangle(p, q, r) and are_corners(a, b, c, p, q, r)

  no_triangle_is_invented(a, b, c)
  geometry.off_the_line(b, p, q, r)
  geometry.same_offset(a, p, q)
}

proof fn meet_at_corner(a: Segment, b: Segment, corner: Point, away: Point) {
  require a.has(corner), b.has(corner), b.has(away), a.offset(away) != 0
  claim a.crossing(b) is not none

  if a.cross(b) == 0 { geometry.same_line(a, b, corner, away) }
}
