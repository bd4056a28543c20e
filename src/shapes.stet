// Finds the shapes in a figure. A shape is known by the segments that its sides lie on, so it makes
// no difference how many smaller regions it's cut into.
import ./figure { Figure, are_linked }
import ./geometry { Point, Segment, is_on, runs_along, stays_on }
import ./ruler { direction, enlarged, form_square, form_triangle, is_rectangle, place }
import ./vector {
  Vector, both_parallel, has_length, not_both_ways, parallel, perpendicular, splits_lengths,
}

part proofs/shapes, proofs/squares, proofs/counting

pub table Kind | singular: Str {
  triangles    | "triangle"
  squares      | "square"
}

// As in "1 square" or "24 triangles".
pub fn Kind.counted(self, count: Int) -> Text { count.with_noun(@singular, @name) }

// The numbers are positions in the figure's segments, in an order that gives each shape just one
// name. A triangle's rise. A square's are two opposite sides and then the other two, where each
// pair rises and the lowest of the four comes first.
pub type Shape = triangle(Size, Size, Size) | square(Size, Size, Size, Size)

pub spec fn is_in(figure: Figure, kind: Kind, shape: Shape) -> Bool {
  match kind {
    :triangles => is_triangle(figure.segments, shape)
    :squares => is_square(figure.segments, shape)
  }
}

pub fn find(figure: Figure, kind: Kind) -> List<Shape> {
  claim every shape: Shape {
    result.count_of(shape) == if is_in(figure, kind, shape) { 1 } else { 0 }
  }

  match kind {
    :triangles => triangles(figure)
    :squares => squares(figure)
  }
}

// Returns the segments that the sides lie on, in order around the shape.
pub fn Shape.sides(self, figure: Figure) -> List<Segment> {
  claim every p: Point {
    every q: Point { are_linked(result, p, q) == @has_side(figure, p, q) }
  }

  lines = figure.segments
  match self {
    :triangle(a, b, c) => [lines[a], lines[b], lines[c]]
    :square(a, b, c, d) => [lines[a], lines[c], lines[b], lines[d]]
  }
}

// Whether the corners form a shape of this kind, and each is where a side meets the next.
pub spec fn is_outline(kind: Kind, sides: [Segment], corners: [Point]) -> Bool {
  match kind {
    :triangles => sides is [a, b, c]
      and corners is [p, q, r]
      and form_triangle(p, q, r)
      and are_corners(a, b, c, p, q, r)
    :squares => sides is [a, c, b, d]
      and corners is [p, q, r, s]
      and form_square(p, q, r, s)
      and meet_at(a, b, c, d, p, q, r, s)
  }
}

// Returns the corners in order around the shape.
pub fn Shape.corners(self, figure: Figure) -> List<Point> {
  claim if is_in(figure, :triangles, self) { is_outline(:triangles, @sides(figure), result) }
  claim if is_in(figure, :squares, self) { is_outline(:squares, @sides(figure), result) }

  sides = @sides(figure)
  corners = corners_of(sides)

  prove if is_in(figure, :triangles, self) { is_outline(:triangles, sides, corners) } by {
    crossings_form_triangle(sides[0], sides[1], sides[2], corners[0], corners[1], corners[2])
  }

  prove if is_in(figure, :squares, self) { is_outline(:squares, sides, corners) } by {
    square_test_is_right(
      sides[0],
      sides[2],
      sides[1],
      sides[3],
      corners[0],
      corners[1],
      corners[2],
      corners[3],
    )
  }

  corners
}

pub fn corners_of(sides: [Segment]) -> List<Point> {
  claim result.size == sides.size
  claim every at in 0..sides.size {
    sides[at].crossing(sides[(at + 1) % sides.size]) == result[at]
  }

  List.filled_by(sides.size, at => {
    sides[at].crossing(sides[(at + 1) % sides.size]) else panic("a shape's sides cross")
  })
}

pub fn meet(a: Segment, b: Segment) -> Bool { a.crossing(b) is not none }

// Three segments make a triangle if each crosses the others, unless they all pass through one
// point.
fn make_triangle(a: Segment, b: Segment, c: Segment) -> Bool {
  a.crossing(b) is some(corner) and meet(b, c) and meet(c, a) and c.offset(corner) != 0
}

spec fn is_triangle(lines: [Segment], shape: Shape) -> Bool {
  shape is :triangle(a, b, c)
    and a < b < c < lines.size
    and make_triangle(lines[a], lines[b], lines[c])
}

fn triangles(figure: Figure) -> List<Shape> {
  claim every shape: Shape {
    result.count_of(shape) == if is_triangle(figure.segments, shape) { 1 } else { 0 }
  }

  lines = figure.segments
  var found = List<Shape>()
  for a in 0..lines.size {
    invariant has_triangles_before(found, lines, a, 0, 0)

    for b in a + 1..lines.size {
      invariant has_triangles_before(found, lines, a, b, 0)

      if not meet(lines[a], lines[b]) { continue }
      for c in b + 1..lines.size {
        invariant has_triangles_before(found, lines, a, b, c)

        if make_triangle(lines[a], lines[b], lines[c]) { found.push(:triangle(a, b, c)) }
      }
    }
  }

  found
}

// Whether `found` holds each triangle that the search comes to before (i, j, k), just once.
spec fn has_triangles_before(found: [Shape], lines: [Segment], i: Int, j: Int, k: Int) -> Bool {
  every shape: Shape {
    found.count_of(shape)
      == if is_triangle(lines, shape) and shape is :triangle(a, b, c) and (a, b, c) < (i, j, k) {
        1
      } else {
        0
      }
  }
}

// Whether `rung` crosses both rails at a right angle.
pub fn is_rung(rail: Segment, other_rail: Segment, rung: Segment) -> Bool {
  rail.dot(rung) == 0 and meet(rail, rung) and meet(other_rail, rung)
}

// Whether the parallel segments a and b are just as far apart as c and d.
fn are_equally_apart(a: Segment, b: Segment, c: Segment, d: Segment) -> Bool {
  claim never panics

  (width, height) = (a.offset(b.start.point()), c.offset(d.start.point()))
  proof product_fits(width, width * width, c.length_squared())
  proof product_fits(height, height * height, a.length_squared())
  width != 0 and width * width * c.length_squared() == height * height * a.length_squared()
}

// Whether a and b are opposite sides of a square, and c and d are the other two.
spec fn make_square(a: Segment, b: Segment, c: Segment, d: Segment) -> Bool {
  opaque
  a.is_parallel_to(b) and is_rung(a, b, c) and is_rung(a, b, d) and are_equally_apart(a, b, c, d)
}

spec fn is_square(lines: [Segment], shape: Shape) -> Bool {
  shape is :square(a, b, c, d)
    and a < b < lines.size
    and a < c < d < lines.size
    and make_square(lines[a], lines[b], lines[c], lines[d])
}

// Finds the squares at every tilt.
fn squares(figure: Figure) -> List<Shape> {
  claim every shape: Shape {
    result.count_of(shape) == if is_square(figure.segments, shape) { 1 } else { 0 }
  }

  lines = figure.segments
  var found = List<Shape>()
  for a in 0..lines.size {
    for b in a + 1..lines.size {
      invariant has_squares_before(found, lines, a, b, 0, 0)

      if not lines[a].is_parallel_to(lines[b]) { continue }
      for c in a + 1..lines.size {
        invariant has_squares_before(found, lines, a, b, c, 0)

        if not is_rung(lines[a], lines[b], lines[c]) { continue }
        for d in c + 1..lines.size {
          invariant has_squares_before(found, lines, a, b, c, d)

          if lines[a].dot(lines[d]) != 0 { continue }  // This is the quickest part of `is_rung`.
          if are_equally_apart(lines[a], lines[b], lines[c], lines[d])
              and is_rung(lines[a], lines[b], lines[d]) {
            found.push(:square(a, b, c, d))
          }
        }
      }
    }
  }

  found
}

// Whether `found` holds each square that the search comes to before (i, j, k, l), just once.
spec fn has_squares_before(
  found: [Shape],
  lines: [Segment],
  i: Int,
  j: Int,
  k: Int,
  l: Int,
) -> Bool {
  every shape: Shape {
    found.count_of(shape)
      == if is_square(lines, shape)
          and shape is :square(a, b, c, d)
          and (a, b, c, d) < (i, j, k, l) {
            1
          } else {
            0
          }
  }
}
