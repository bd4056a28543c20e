// Exact plane geometry. Segments end on whole coordinates and cross at fractions, so nothing that
// decides a count is ever rounded. As in SVG, y grows downward.
import ./ruler {
  Share, comes_within, direction, enlarged, form_triangle, is_near, lies_on, place, step_from,
}
import ./vector { Vector, has_length, not_both_ways, zero_together }

part proofs/geometry, proofs/distances

// The width of every frame, and the largest coordinate.
pub const extent = 720

pub type Coordinate = Int where 0 <= it <= extent

// A place where a segment may end.
pub data Peg { x: Coordinate, y: Coordinate }

pub fn Peg.is_before(self, other: Peg) -> Bool { @x < other.x or (@x == other.x and @y < other.y) }

pub fn Peg.point(self) -> Point { Point { x: @x, y: @y, scale: 1 } }

// A crossing's denominator is the cross product of two segments, so it can't be larger than this.
const max_scale = 2 * extent * extent

type Scale = Int where 1 <= it <= max_scale
type ScaledCoordinate = Int where 0 <= it <= extent * max_scale

// The point (x / scale, y / scale). It needn't be in lowest terms, so compare by `is_at`.
pub data Point { x: ScaledCoordinate, y: ScaledCoordinate, scale: Scale }

pub fn Point.is_at(self, other: Point) -> Bool {
  @x * other.scale == other.x * @scale and @y * other.scale == other.y * @scale
}

// In lowest terms, points that are in the same place are equal.
pub fn Point.reduced(self) -> Point {
  common = @x.gcd(@y).gcd(@scale)
  Point { x: @x / common, y: @y / common, scale: @scale / common }
}

// These are rounded, so they never decide a count or a rejection. They're for what's shown, and for
// the circle inside a shape, which limits the pen.
pub fn Point.floats(self) -> (F64, F64) { (F64(@x) / F64(@scale), F64(@y) / F64(@scale)) }

// Orders points from left to right, and then downward. Along any one line, that's the order in
// which they come.
pub fn Point.is_before(self, other: Point) -> Bool {
  (left, right) = (@x * other.scale, other.x * @scale)
  left < right or (left == right and @y * other.scale < other.y * @scale)
}

// The ends are kept in order, so two segments are equal if they cover the same points.
pub data Segment { start: Peg, end: Peg } where start.is_before(end)

// Returns none if the pegs are the same.
pub fn Segment.between(a: Peg, b: Peg) -> Segment? {
  if a == b { return none }
  if a.is_before(b) { Segment { start: a, end: b } } else { Segment { start: b, end: a } }
}

// Sorts segments by their four numbers in turn.
pub fn in_order(segments: [Segment]) -> List<Segment> {
  claim is_permutation(result, segments)

  segments.sorted_by(line => (line.start.x, line.start.y, line.end.x, line.end.y))
}

// Returns the top left and bottom right corners of the smallest upright box that holds the lines.
pub fn bounds(lines: [Segment]) -> (Peg, Peg) {
  require not lines.is_empty()
  claim are_in_box(lines, result.0, result.1) and touch_box(lines, result.0, result.1)

  var near = lines[0].start, far = near
  for line in lines {
    near = Peg { x: min(near.x, line.start.x), y: min(near.y, min(line.start.y, line.end.y)) }
    far = Peg { x: max(far.x, line.end.x), y: max(far.y, max(line.start.y, line.end.y)) }
  }

  (near, far)
}

spec fn are_in_box(lines: [Segment], near: Peg, far: Peg) -> Bool {
  every line in lines {
    near.x <= line.start.x <= line.end.x <= far.x
      and near.y <= line.start.y <= far.y
      and near.y <= line.end.y <= far.y
  }
}

spec fn touch_box(lines: [Segment], near: Peg, far: Peg) -> Bool {
  (any line in lines { line.start.x == near.x })
    and (any line in lines { line.start.x == far.x or line.end.x == far.x })
    and (any line in lines { line.start.y == near.y or line.end.y == near.y })
    and (any line in lines { line.start.y == far.y or line.end.y == far.y })
}

pub fn Segment.dx(self) -> Int { @end.x - @start.x }
pub fn Segment.dy(self) -> Int { @end.y - @start.y }
pub fn Segment.length_squared(self) -> Int { @dx() * @dx() + @dy() * @dy() }
pub fn Segment.cross(self, other: Segment) -> Int { @dx() * other.dy() - @dy() * other.dx() }
pub fn Segment.dot(self, other: Segment) -> Int { @dx() * other.dx() + @dy() * other.dy() }
pub fn Segment.is_parallel_to(self, other: Segment) -> Bool { @cross(other) == 0 }

// The point's signed distance from this segment's line, times the segment's length and the point's
// scale. It's 0 on the line, and has one sign on each side of it.
pub fn Segment.offset(self, point: Point) -> Int {
  @dx() * (point.y - @start.y * point.scale) - @dy() * (point.x - @start.x * point.scale)
}

// Whether the point is on this segment, which includes its ends.
pub fn Segment.has(self, point: Point) -> Bool {
  @offset(point) == 0 and not point.is_before(@start.point()) and not @end.point().is_before(point)
}

// Returns the point that two segments share, even if it's an end of one or both. Parallel segments
// have no crossing.
pub fn Segment.crossing(self, other: Segment) -> Point? {
  claim never panics
  claim if result is some(point) { @has(point) and other.has(point) }
  claim if result is not none { not @is_parallel_to(other) }
  claim if result is none and not @is_parallel_to(other) {
    every point: Point { not (@has(point) and other.has(point)) }
  }

  turn = @cross(other)
  if turn == 0 { return none }

  // The lines cross at here / scale of the way along this segment, and there / scale of the other.
  sign = if turn > 0 { 1 } else { -1 }
  scale = turn * sign
  here = other.offset(@start.point()) * sign
  there = -@offset(other.start.point()) * sign
  prove every point: Point {
    if @has(point) and other.has(point) { 0 <= here <= scale and 0 <= there <= scale }
  } by {
    has_where_lines_meet(self, other, point)
    has_where_lines_meet(other, self, point)
  }

  if not (0 <= here <= scale and 0 <= there <= scale) { return none }

  proof stays_between(@start.x, @end.x, here, scale)
  proof stays_between(@start.y, @end.y, here, scale)
  found = Point { x: @start.x * scale + here * @dx(), y: @start.y * scale + here * @dy(), scale }
  proof has_where_lines_meet(self, other, found)
  proof has_where_lines_meet(other, self, found)
  found
}

// Whether the two lie along one line, and overlap or touch end to end.
pub fn Segment.joins(self, other: Segment) -> Bool {
  claim if result { @is_parallel_to(other) }
  claim if result { @has(other.start.point()) or other.has(@start.point()) }
  claim if not result and @is_parallel_to(other) {
    every point: Point { not (@has(point) and other.has(point)) }
  }

  prove every point: Point {
    if @is_parallel_to(other) and @has(point) and other.has(point) {
      @offset(other.start.point()) == 0
        and not @end.is_before(other.start)
        and not other.end.is_before(@start)
    }
  } by {
    same_line(self, other, point, other.start.point())
  }

  @is_parallel_to(other)
    and @offset(other.start.point()) == 0
    and not @end.is_before(other.start)
    and not other.end.is_before(@start)
}

// Returns the one segment that covers exactly what the two do.
pub fn Segment.joined(self, other: Segment) -> Segment {
  require @joins(other)
  claim every point: Point { result.has(point) == (@has(point) or other.has(point)) }

  whole = Segment {
    start: if other.start.is_before(@start) { other.start } else { @start },
    end: if @end.is_before(other.end) { other.end } else { @end },
  }

  prove every point: Point { whole.has(point) == (@has(point) or other.has(point)) } by {
    covers_both(self, other, whole, point)
  }

  whole
}

// Whether the point is less than `distance` from this segment's line, which goes on past its ends.
pub fn Segment.is_line_within(self, distance: Coordinate, point: Point) -> Bool {
  squared(@offset(point)) < squared(distance * point.scale) * @length_squared()
}

// No segment is longer than this.
const max_length = extent * 3 / 2

// Whether the point is less than `distance` from some point of this segment.
pub fn Segment.is_within(self, distance: Coordinate, point: Point) -> Bool {
  claim result == comes_within(self, distance, point)

  proof nearest_point_decides(self, distance, point)
  proof far_by_any_length(@offset(point), distance * point.scale, @length_squared())

  // This rules out most points, and is quicker than the exact test that follows it.
  if @offset(point).abs() >= distance * point.scale * max_length { return false }
  if not @is_line_within(distance, point) { return false }
  along = @dx() * (point.x - @start.x * point.scale) + @dy() * (point.y - @start.y * point.scale)
  prove along == foot(self, point).part
  prove @length_squared() * point.scale == foot(self, point).whole
  if along < 0 { return @start.is_within(distance, point) }
  if along > @length_squared() * point.scale { return @end.is_within(distance, point) }
  true
}

fn Peg.is_within(self, distance: Coordinate, point: Point) -> Bool {
  squared(point.x - @x * point.scale) + squared(point.y - @y * point.scale)
    < squared(distance * point.scale)
}

fn squared(n: Int) -> i128 { i128(n) * n }
