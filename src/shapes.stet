// Finds the shapes in a figure. A shape is known by the segments that its sides lie on, so it makes
// no difference how many smaller regions it's cut into.
import ./figure { Figure }
import ./geometry { Point, Segment }

// The numbers are positions in the figure's segments. They're kept in rising order, which gives
// each shape just one name.
pub type Shape = triangle(Size, Size, Size)

// Returns the segments that the sides lie on, in order around the shape.
pub fn Shape.sides(self, figure: Figure) -> List<Segment> {
  lines = figure.segments
  match self {
    :triangle(a, b, c) => [lines[a], lines[b], lines[c]]
  }
}

// Returns the corners in order around the shape.
pub fn Shape.corners(self, figure: Figure) -> List<Point> {
  sides = @sides(figure)
  List.filled_by(sides.size, at => {
    sides[at].crossing(sides[(at + 1) % sides.size]) else panic("a shape's sides cross")
  })
}

fn meet(a: Segment, b: Segment) -> Bool { a.crossing(b) is not none }

// Three segments make a triangle if each crosses the others, unless they all pass through one
// point.
fn make_triangle(a: Segment, b: Segment, c: Segment) -> Bool {
  a.crossing(b) is some(corner) and meet(b, c) and meet(c, a) and not c.has(corner)
}

pub spec fn is_triangle(lines: [Segment], shape: Shape) -> Bool {
  shape is :triangle(a, b, c)
    and a < b < c < lines.size
    and make_triangle(lines[a], lines[b], lines[c])
}

pub fn triangles(figure: Figure) -> List<Shape> {
  claim every shape: Shape {
    result.count_of(shape) == if is_triangle(figure.segments, shape) { 1 } else { 0 }
  }

  lines = figure.segments
  var found = List<Shape>()
  for a in 0..lines.size {
    invariant has_triangles_before(found, lines, a, 0, 0)

    for b in a + 1..lines.size {
      invariant has_triangles_before(found, lines, a, b, 0)

      if not meet(lines[a], lines[b]) { continue }
      for c in b + 1..lines.size {
        invariant has_triangles_before(found, lines, a, b, c)

        if make_triangle(lines[a], lines[b], lines[c]) { found.push(:triangle(a, b, c)) }
      }
    }
  }

  found
}

// Whether `found` holds each triangle that the search comes to before (i, j, k), just once.
spec fn has_triangles_before(found: [Shape], lines: [Segment], i: Int, j: Int, k: Int) -> Bool {
  every shape: Shape {
    found.count_of(shape)
      == if is_triangle(lines, shape)
          and shape is :triangle(a, b, c)
          and (a < i or (a == i and (b < j or (b == j and c < k)))) {
            1
          } else {
            0
          }
  }
}
