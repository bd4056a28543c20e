import ./model
import ./sketch { Dash, flag, line, pentagram, polygon, square_at, square_grid, triangle_grid }

fn count_triangles(pieces: [Segment]) -> Int { triangles(Figure.of(pieces)).size }

test "well-known triangle puzzles have their well-known answers" {
  expect count_triangles([]) == 0
  expect count_triangles(square_at(0, 0, 720)) == 0
  expect count_triangles(flag()) == 16
  expect count_triangles(pentagram()) == 35
  for at, answer in [1, 5, 13, 27, 48, 78, 118, 170, 235, 315, 411, 525] {
    expect count_triangles(triangle_grid(at + 1)) == answer
  }
}

test "three lines through one point aren't a triangle, but three that just miss are" {
  cross = [line(0, 0, 720, 720), line(0, 720, 720, 0)]
  expect count_triangles(cross + [line(360, 0, 360, 720)]) == 0
  expect count_triangles(cross + [line(360, 0, 361, 720)]) == 1
}

test "a side with a gap in it closes no triangle" {
  legs = [line(0, 0, 0, 9), line(0, 0, 9, 9)]
  expect count_triangles(legs + [line(0, 9, 4, 9), line(4, 9, 9, 9)]) == 1
  expect count_triangles(legs + [line(0, 9, 4, 9), line(5, 9, 9, 9)]) == 0
}

// In the model's form, so that a shape that's repeated, missed or misplaced makes a difference.
fn as_dots(figure: Figure, found: [Shape]) -> List<List<model.Dot>> {
  found
    .map(shape => shape.corners(figure).map(at => model.dot(at.x, at.y, at.scale)).sorted())
    .sorted()
}

test "the triangles on a small board are the model's" (dashes: [Dash<4>; 12]) {
  pieces = dashes.map(dash => dash.piece(180))
  figure = Figure.of(pieces)
  expect as_dots(figure, triangles(figure)) == model.triangles(pieces)
}

test "the triangles among any segments are the model's" (pieces: [Segment; 8]) {
  figure = Figure.of(pieces)
  expect as_dots(figure, triangles(figure)) == model.triangles(pieces)
}

fn count_squares(pieces: [Segment]) -> Int { find(Figure.of(pieces), :squares).size }

test "well-known square puzzles have their well-known answers" {
  for cells in 1..=12 {
    expect count_squares(square_grid(cells, 60)) == cells * (cells + 1) * (2 * cells + 1) / 6
  }

  expect count_squares(square_grid(4, 180) + square_at(270, 90, 180) + square_at(270, 450, 180))
    == 40
  expect count_squares(flag() + polygon([(360, 0), (720, 360), (360, 720), (0, 360)])) == 10
  expect count_squares(pentagram()) == 0
}

test "a tilted square counts, but not an oblong, a rhombus or a square with a gap" {
  expect count_squares(polygon([(3, 0), (7, 3), (4, 7), (0, 4)])) == 1
  expect count_squares(polygon([(0, 0), (720, 0), (720, 719), (0, 719)])) == 0
  expect count_squares(polygon([(0, 0), (5, 0), (8, 4), (3, 4)])) == 0
  expect count_squares(square_at(0, 0, 9)[1..] + [line(0, 0, 4, 0), line(5, 0, 9, 0)]) == 0
}

test "a square's corners can be fractions" {
  pinwheel = [line(0, 0, 2, 1), line(2, 0, 1, 2), line(2, 2, 0, 1), line(0, 2, 1, 0)]
  figure = Figure.of(pinwheel)
  corners = [model.dot(2, 6, 5), model.dot(4, 2, 5), model.dot(6, 8, 5), model.dot(8, 4, 5)]
  expect as_dots(figure, find(figure, :squares)) == [corners.sorted()]
}

// Dashes seldom make a square by chance, so each is drawn at all four quarter turns.
test "the squares on a small board are the model's" (turned: [Dash<4>; 4], others: [Dash<4>; 3]) {
  var pieces = others.map(dash => dash.piece(180))
  for dash in turned {
    var next = dash
    for _ in 0..4 {
      pieces.push(next.piece(180))
      next = Dash<4> { x1: 4 - next.y1, y1: next.x1, x2: 4 - next.y2, y2: next.x2 }
    }
  }

  figure = Figure.of(pieces)
  expect as_dots(figure, find(figure, :squares)) == model.squares(pieces)
}
