// Shows that whatever triangle or square a reader points to in a figure is exactly one of the
// shapes that `find` lists, from whichever corner and in whichever direction the reader goes round.
part of shapes

pub proof fn each_triangle_counts_once(figure: Figure, p: Point, q: Point, r: Point) {
  spec lines = figure.segments

  require form_triangle(p, q, r)
  require are_linked(lines, p, q), are_linked(lines, q, r), are_linked(lines, r, p)

  claim any one: Shape { is_only_triangle(figure, one, p, q, r) }

  spec a = side_between(lines, r, p)
  spec b = side_between(lines, p, q)
  spec c = side_between(lines, q, r)
  triangle_both_ways(lines[a], lines[b], lines[c], p, q, r)
  triangle_both_ways(lines[b], lines[c], lines[a], q, r, p)
  triangle_both_ways(lines[c], lines[a], lines[b], r, p, q)
  no_other_side(figure, a, r, p)
  no_other_side(figure, b, p, q)
  no_other_side(figure, c, q, r)

  spec first = min(a, min(b, c))
  spec last = max(a, max(b, c))
  spec middle = max(min(a, b), min(max(a, b), c))
  prove is_only_triangle(figure, :triangle(first, middle, last), p, q, r)
}

pub proof fn each_square_counts_once(figure: Figure, p: Point, q: Point, r: Point, s: Point) {
  spec lines = figure.segments

  require form_square(p, q, r, s)
  require are_linked(lines, p, q), are_linked(lines, q, r)
  require are_linked(lines, r, s), are_linked(lines, s, p)

  claim any one: Shape { is_only_square(figure, one, p, q, r, s) }

  spec a = side_between(lines, s, p)
  spec b = side_between(lines, q, r)
  spec c = side_between(lines, p, q)
  spec d = side_between(lines, r, s)
  square_both_ways(lines[a], lines[b], lines[c], lines[d], p, q, r, s)
  square_both_ways(lines[c], lines[d], lines[b], lines[a], q, r, s, p)
  square_both_ways(lines[b], lines[a], lines[d], lines[c], r, s, p, q)
  square_both_ways(lines[d], lines[c], lines[a], lines[b], s, p, q, r)
  no_other_side(figure, a, s, p)
  no_other_side(figure, b, q, r)
  no_other_side(figure, c, p, q)
  no_other_side(figure, d, r, s)
  has_one_name(lines, a, b, c, d)
  prove is_only_square(figure, square_name(a, b, c, d), p, q, r, s)
}

// Whether `one` is a counted shape that runs around these corners, and no other is.
spec fn is_only_triangle(figure: Figure, one: Shape, p: Point, q: Point, r: Point) -> Bool {
  every shape: Shape {
    (is_in(figure, :triangles, shape) and shape.rings_three(figure, p, q, r)) == (shape == one)
  }
}

spec fn is_only_square(figure: Figure, one: Shape, p: Point, q: Point, r: Point, s: Point) -> Bool {
  every shape: Shape {
    (is_in(figure, :squares, shape) and shape.rings_four(figure, p, q, r, s)) == (shape == one)
  }
}

spec fn Shape.rings_three(self, figure: Figure, p: Point, q: Point, r: Point) -> Bool {
  @has_side(figure, p, q) and @has_side(figure, q, r) and @has_side(figure, r, p)
}

spec fn Shape.rings_four(self, figure: Figure, p: Point, q: Point, r: Point, s: Point) -> Bool {
  @has_side(figure, p, q)
    and @has_side(figure, q, r)
    and @has_side(figure, r, s)
    and @has_side(figure, s, p)
}

spec fn Shape.has_side(self, figure: Figure, p: Point, q: Point) -> Bool {
  lines = figure.segments
  match self {
    :triangle(a, b, c) => links(lines, a, p, q) or links(lines, b, p, q) or links(lines, c, p, q)
    :square(a, b, c, d) => links(lines, a, p, q)
      or links(lines, b, p, q)
      or links(lines, c, p, q)
      or links(lines, d, p, q)
  }
}

spec fn links(lines: [Segment], at: Int, p: Point, q: Point) -> Bool {
  opaque
  0 <= at < lines.size and lines[at].has(p) and lines[at].has(q)
}

pub spec fn side_between(lines: [Segment], p: Point, q: Point) -> Int {
  opaque

  claim if are_linked(lines, p, q) {
    0 <= result < lines.size and lines[result].has(p) and lines[result].has(q)
  }

  lines.find_where(line => line.has(p) and line.has(q)) else 0
}

// Two segments that shared two points would have been merged.
proof fn no_other_side(figure: Figure, side: Size, p: Point, q: Point) {
  spec lines = figure.segments

  require side < lines.size, lines[side].has(p), lines[side].has(q), not p.is_at(q)

  claim every other: Size { links(lines, other, p, q) == (other == side) }

  prove every other in 0..lines.size {
    if lines[other].has(p) and lines[other].has(q) { other == side }
  } by {
    geometry.two_points_fix_a_line(lines[side], lines[other], p, q)
  }
}

proof fn triangle_both_ways(a: Segment, b: Segment, c: Segment, p: Point, q: Point, r: Point) {
  require form_triangle(p, q, r), a.has(p), b.has(p), b.has(q), c.has(q), c.has(r), a.has(r)
  claim make_triangle(a, b, c) and make_triangle(b, a, c)
  claim form_triangle(q, r, p) and not p.is_at(q) and a != b

  prove form_triangle(q, r, p) and form_triangle(r, p, q)

  geometry.off_the_line(b, p, q, r)
  geometry.off_the_line(c, q, r, p)
  geometry.off_the_line(a, r, p, q)
  no_triangle_is_missed(a, b, c, p, q, r)
  no_triangle_is_missed(b, a, c, p, r, q)
}

proof fn square_both_ways(
  a: Segment,
  b: Segment,
  c: Segment,
  d: Segment,
  p: Point,
  q: Point,
  r: Point,
  s: Point,
) {
  require form_square(p, q, r, s), meet_at(a, b, c, d, p, q, r, s)
  claim make_square(a, b, c, d) and make_square(a, b, d, c)
  claim form_square(q, r, s, p) and not p.is_at(q)

  ruler.square_is_symmetric(p, q, r, s)
  square_test_is_right(a, b, c, d, p, q, r, s)
  square_test_is_right(a, b, d, c, s, r, q, p)
}

// The name of the square in which a is opposite b, and c is opposite d.
spec fn square_name(a: Size, b: Size, c: Size, d: Size) -> Shape {
  if min(a, b) < min(c, d) {
    :square(min(a, b), max(a, b), min(c, d), max(c, d))
  } else {
    :square(min(c, d), max(c, d), min(a, b), max(a, b))
  }
}

spec fn Shape.is_on(self, side: Size) -> Bool {
  self is :square(a, b, c, d) and (side == a or side == b or side == c or side == d)
}

proof fn has_one_name(lines: [Segment], a: Size, b: Size, c: Size, d: Size) {
  require a < lines.size, b < lines.size, c < lines.size, d < lines.size
  require are_pairs(lines[a], lines[b], lines[c], lines[d])
  require are_pairs(lines[c], lines[d], lines[a], lines[b])
  claim every shape: Shape {
    (is_square(lines, shape)
        and shape.is_on(a)
        and shape.is_on(b)
        and shape.is_on(c)
        and shape.is_on(d))
      == (shape == square_name(a, b, c, d))
  }

  sides_differ(lines[a], lines[b], lines[c], lines[d])
  sides_differ(lines[c], lines[d], lines[a], lines[b])
  prove a != b and a != c and a != d and b != c and b != d and c != d
  prove is_square(lines, square_name(a, b, c, d))
}

// Whether they pass the test for a square with each pair in either order.
spec fn are_pairs(a: Segment, b: Segment, c: Segment, d: Segment) -> Bool {
  make_square(a, b, c, d)
    and make_square(a, b, d, c)
    and make_square(b, a, c, d)
    and make_square(b, a, d, c)
}

proof fn sides_differ(a: Segment, b: Segment, c: Segment, d: Segment) {
  require make_square(a, b, c, d)
  claim a != b and a != c and a != d and b != c and b != d
  claim not (a.is_parallel_to(c)
    or a.is_parallel_to(d)
    or b.is_parallel_to(c)
    or b.is_parallel_to(d))
}
