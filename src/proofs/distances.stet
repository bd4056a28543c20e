// Shows that the formulas in geometry.stet measure what a ruler would.
part of geometry

// This is what lets other claims say `has` for "lies on".
pub proof fn has_just_its_points(line: Segment, point: Point) {
  claim line.has(point) == lies_on(line, point)

  prove every share: Share {
    if share.is_proper() and step_from(line, share, point).is_zero() { line.has(point) }
  } by {
    has_if_along(line, point, share.part, share.whole)
  }

  if line.has(point) {
    spec share = foot(line, point)
    foot_is_square_on(line, point)
    prove direction(line).cross(step_from(line, share, point)) == line.offset(point) * share.whole
    not_both_ways(direction(line), step_from(line, share, point))
    lies_at(line, share, point)
  }
}

proof fn lies_at(line: Segment, share: Share, point: Point) {
  require line.has(point), share.whole > 0, step_from(line, share, point).is_zero()
  claim lies_on(line, point)

  has_if_along(line, point, share.part, share.whole)
}

// The step from the peg to the point, enlarged by the point's scale.
spec fn from_peg(peg: Peg, point: Point) -> Vector {
  enlarged(point, 1).minus(place(peg).times(point.scale))
}

// Where the perpendicular from the point meets the segment's line.
spec fn foot(line: Segment, point: Point) -> Share {
  Share {
    part: direction(line).dot(from_peg(line.start, point)),
    whole: direction(line).length_squared() * point.scale,
  }
}

proof fn foot_is_square_on(line: Segment, point: Point) {
  claim foot(line, point).whole > 0
  claim direction(line).dot(step_from(line, foot(line, point), point)) == 0
}

proof fn foot_from_end(line: Segment, point: Point) {
  claim direction(line).times(-1).dot(from_peg(line.end, point))
    == foot(line, point).whole - foot(line, point).part
}

// A segment's line is no farther away than any point on it, and just as far as the foot.
proof fn line_is_nearest(line: Segment, share: Share, distance: Coordinate, point: Point) {
  require share.whole > 0
  claim if is_near(line, share, distance, point) { line.is_line_within(distance, point) }
  claim if line.is_line_within(distance, point)
      and direction(line).dot(step_from(line, share, point)) == 0 {
    is_near(line, share, distance, point)
  }

  vector.straight_across(
    direction(line),
    step_from(line, share, point),
    line.offset(point),
    distance * point.scale,
    share.whole,
  )
}

// From a point that's beyond an end, no part of the segment is nearer than that end.
proof fn end_is_nearest(line: Segment, share: Share, distance: Coordinate, point: Point) {
  require share.is_proper(), is_near(line, share, distance, point)
  claim if foot(line, point).part < 0 { line.start.is_within(distance, point) }
  claim if foot(line, point).part > foot(line, point).whole { line.end.is_within(distance, point) }

  spec reach = distance * point.scale
  if foot(line, point).part < 0 {
    vector.moves_away(
      from_peg(line.start, point),
      direction(line),
      share.part * point.scale,
      share.whole,
      reach,
      step_from(line, share, point),
    )
  }

  if foot(line, point).part > foot(line, point).whole {
    foot_from_end(line, point)
    spec back = (share.whole - share.part) * point.scale
    vector.moves_away(
      from_peg(line.end, point),
      direction(line).times(-1),
      back,
      share.whole,
      reach,
      step_from(line, share, point),
    )
  }
}

// The segment's nearest point is the foot, or else the end that the foot is beyond.
proof fn nearest_point_decides(line: Segment, distance: Coordinate, point: Point) {
  spec nearest = foot(line, point)
  spec is_within = line.is_line_within(distance, point)
    and (nearest.part >= 0 or line.start.is_within(distance, point))
    and (nearest.part <= nearest.whole or line.end.is_within(distance, point))
  claim comes_within(line, distance, point) == is_within
  claim nearest.whole > 0

  prove every share: Share {
    if share.is_proper() and is_near(line, share, distance, point) { is_within }
  } by {
    line_is_nearest(line, share, distance, point)
    end_is_nearest(line, share, distance, point)
  }

  foot_is_square_on(line, point)
  line_is_nearest(line, nearest, distance, point)
  if is_within {
    if nearest.part < 0 {
      comes_near_at(line, Share { part: 0, whole: 1 }, distance, point)
    } else if nearest.part > nearest.whole {
      comes_near_at(line, Share { part: 1, whole: 1 }, distance, point)
    } else {
      // Between the ends, the nearest place is the foot itself.
      comes_near_at(line, nearest, distance, point)
    }
  }
}

proof fn far_by_any_length(offset: Int, reach: Int, length_squared: Int) {
  require reach >= 0, length_squared <= max_length * max_length
  claim if offset.abs() >= reach * max_length { offset * offset >= reach * reach * length_squared }
}

proof fn comes_near_at(line: Segment, share: Share, distance: Int, point: Point) {
  require share.is_proper(), is_near(line, share, distance, point)
  claim comes_within(line, distance, point)
}

// Whether the spot is on the segment's line, when the figure is enlarged by `zoom`.
pub spec fn is_on(line: Segment, spot: Vector, zoom: Int) -> Bool {
  direction(line).cross(spot.minus(place(line.start).times(zoom))) == 0
}

pub proof fn stays_on(line: Segment, point: Point, factor: Int, zoom: Int) {
  require factor > 0, zoom == point.scale * factor
  claim is_on(line, enlarged(point, factor), zoom) == (line.offset(point) == 0)

  spec across = direction(line).cross(enlarged(point, factor).minus(place(line.start).times(zoom)))
  zero_together(across, 1, line.offset(point), factor)
}

pub proof fn runs_along(line: Segment, p: Vector, q: Vector, zoom: Int) {
  require is_on(line, p, zoom), is_on(line, q, zoom)
  claim direction(line).cross(q.minus(p)) == 0
}

pub proof fn two_points_fix_a_line(a: Segment, b: Segment, p: Point, q: Point) {
  require a.offset(p) == 0, a.offset(q) == 0, b.offset(p) == 0, b.offset(q) == 0, not p.is_at(q)
  claim a.is_parallel_to(b) and b.is_parallel_to(a)

  spec step = enlarged(q, p.scale).minus(enlarged(p, q.scale))
  vector.both_parallel(direction(a), direction(b), step)
}

pub proof fn same_offset(line: Segment, p: Point, q: Point) {
  claim if p.is_at(q) { (line.offset(p) == 0) == (line.offset(q) == 0) }

  if p.is_at(q) {
    zero_together(line.offset(p), q.scale, line.offset(q), p.scale)
  }
}

pub proof fn off_the_line(line: Segment, p: Point, q: Point, r: Point) {
  require line.offset(p) == 0, line.offset(q) == 0
  claim form_triangle(p, q, r) == (not p.is_at(q) and line.offset(r) != 0)

  spec zoom = p.scale * q.scale * r.scale
  stays_on(line, r, p.scale * q.scale, zoom)
  has_area(
    line,
    enlarged(p, q.scale * r.scale),
    enlarged(q, p.scale * r.scale),
    enlarged(r, p.scale * q.scale),
    zoom,
  )
}

proof fn has_area(line: Segment, p: Vector, q: Vector, r: Vector, zoom: Int) {
  require is_on(line, p, zoom), is_on(line, q, zoom)
  claim ruler.is_triangle(p, q, r) == (p != q and not is_on(line, r, zoom))

  if p != q { vector.parallel(direction(line), q.minus(p), r.minus(p)) }
}
