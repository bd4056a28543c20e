import ./model
import ./sketch { flag, line, pentagram, square_at, triangle_grid }

fn count_triangles(pieces: [Segment]) -> Int { triangles(Figure.of(pieces)).size }

test "well-known triangle puzzles have their well-known answers" {
  expect count_triangles([]) == 0
  expect count_triangles(square_at(0, 0, 720)) == 0
  expect count_triangles(flag()) == 16
  expect count_triangles(pentagram()) == 35
  for at, answer in [1, 5, 13, 27, 48, 78, 118, 170, 235, 315, 411, 525] {
    expect count_triangles(triangle_grid(at + 1)) == answer
  }
}

test "three lines through one point aren't a triangle, but three that just miss are" {
  cross = [line(0, 0, 720, 720), line(0, 720, 720, 0)]
  expect count_triangles(cross + [line(360, 0, 360, 720)]) == 0
  expect count_triangles(cross + [line(360, 0, 361, 720)]) == 1
}

test "a side with a gap in it closes no triangle" {
  legs = [line(0, 0, 0, 9), line(0, 0, 9, 9)]
  expect count_triangles(legs + [line(0, 9, 4, 9), line(4, 9, 9, 9)]) == 1
  expect count_triangles(legs + [line(0, 9, 4, 9), line(5, 9, 9, 9)]) == 0
}

// In the model's form, so that a shape that's repeated, missed or misplaced makes a difference.
fn as_dots(figure: Figure, found: [Shape]) -> List<List<model.Dot>> {
  found
    .map(shape => shape.corners(figure).map(at => model.dot(at.x, at.y, at.scale)).sorted())
    .sorted()
}

// On a board this small, pieces often overlap, and three lines often meet.
type Place = Int where 0 <= it <= 4
data Stroke { x1: Place, y1: Place, x2: Place, y2: Place } where (x1, y1) != (x2, y2)

fn Stroke.piece(self) -> Segment { line(@x1 * 180, @y1 * 180, @x2 * 180, @y2 * 180) }

test "the triangles on a small board are the model's" (strokes: [Stroke; 12]) {
  pieces = strokes.map(stroke => stroke.piece())
  figure = Figure.of(pieces)
  expect as_dots(figure, triangles(figure)) == model.triangles(pieces)
}

test "the triangles among any segments are the model's" (pieces: [Segment; 8]) {
  figure = Figure.of(pieces)
  expect as_dots(figure, triangles(figure)) == model.triangles(pieces)
}
