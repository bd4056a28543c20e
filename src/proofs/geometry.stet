// The algebra behind the claims in geometry.stet.
part of geometry

// Whether the point is share / whole of the way from the segment's start to its end.
spec fn is_along(segment: Segment, point: Point, share: Int, whole: Int) -> Bool {
  (point.x - segment.start.x * point.scale) * whole == share * segment.dx() * point.scale
    and (point.y - segment.start.y * point.scale) * whole == share * segment.dy() * point.scale
}

// Compares a fraction with a whole number, given that they differ by share / whole of a step.
proof fn same_sign(difference: Int, share: Int, whole: Int, step: Int, scale: Int) {
  require whole > 0, step > 0, scale > 0, difference * whole == share * step * scale
  claim (difference < 0) == (share < 0) and (difference > 0) == (share > 0)
}

proof fn has_if_along(segment: Segment, point: Point, share: Int, whole: Int) {
  require whole > 0, is_along(segment, point, share, whole)
  claim segment.has(point) == (0 <= share <= whole)

  prove segment.offset(point) * whole == 0
  prove segment.offset(point) == 0

  if segment.dx() > 0 {
    same_sign(point.x - segment.start.x * point.scale, share, whole, segment.dx(), point.scale)
    same_sign(
      point.x - segment.end.x * point.scale,
      share - whole,
      whole,
      segment.dx(),
      point.scale,
    )
  } else {
    same_sign(point.y - segment.start.y * point.scale, share, whole, segment.dy(), point.scale)
    same_sign(
      point.y - segment.end.y * point.scale,
      share - whole,
      whole,
      segment.dy(),
      point.scale,
    )
  }
}

// Cramer's rule, for a point that's on the lines of both segments.
proof fn where_lines_meet(a: Segment, b: Segment, point: Point) {
  require a.offset(point) == 0, b.offset(point) == 0
  claim is_along(a, point, b.offset(a.start.point()), a.cross(b))
}

proof fn has_where_lines_meet(a: Segment, b: Segment, point: Point) {
  require a.offset(point) == 0, b.offset(point) == 0, a.cross(b) != 0
  claim if a.cross(b) > 0 {
    a.has(point) == (0 <= b.offset(a.start.point()) <= a.cross(b))
  }

  claim if a.cross(b) < 0 {
    a.has(point) == (0 >= b.offset(a.start.point()) >= a.cross(b))
  }

  where_lines_meet(a, b, point)
  if a.cross(b) > 0 {
    has_if_along(a, point, b.offset(a.start.point()), a.cross(b))
  } else {
    has_if_along(a, point, -b.offset(a.start.point()), -a.cross(b))
  }
}
