import ./model
import ./sketch { flag, line, oblong, pentagram, polygon, square_at, square_grid, triangle_grid }

fn count_triangles(pieces: [Segment]) -> Int { triangles(Figure.of(pieces)).size }

test "well-known triangle puzzles have their well-known answers" {
  expect count_triangles([]) == 0
  expect count_triangles(square_at(0, 0, 720)) == 0
  expect count_triangles(flag()) == 16
  expect count_triangles(pentagram()) == 35
  for at, answer in [1, 5, 13, 27, 48, 78, 118, 170, 235, 315, 411, 525] {
    expect count_triangles(triangle_grid(at + 1)) == answer
  }
}

test "three lines through one point aren't a triangle, but three that just miss are" {
  cross = [line(0, 0, 720, 720), line(0, 720, 720, 0)]
  expect count_triangles(cross + [line(360, 0, 360, 720)]) == 0
  expect count_triangles(cross + [line(360, 0, 361, 720)]) == 1
}

test "a side with a gap in it closes no triangle" {
  legs = [line(0, 0, 0, 9), line(0, 0, 9, 9)]
  expect count_triangles(legs + [line(0, 9, 4, 9), line(4, 9, 9, 9)]) == 1
  expect count_triangles(legs + [line(0, 9, 4, 9), line(5, 9, 9, 9)]) == 0
}

// In the model's form, so that a shape that's repeated, missed or misplaced makes a difference.
fn as_dots(figure: Figure, found: [Shape]) -> List<List<model.Dot>> {
  found
    .map(shape => shape.corners(figure).map(at => model.dot(at.x, at.y, at.scale)).sorted())
    .sorted()
}

// On a board this small, pieces often overlap, and three lines often meet.
type Place = Int where 0 <= it <= 4
data Stroke { x1: Place, y1: Place, x2: Place, y2: Place } where (x1, y1) != (x2, y2)

fn Stroke.piece(self) -> Segment { line(@x1 * 180, @y1 * 180, @x2 * 180, @y2 * 180) }

test "the triangles on a small board are the model's" (strokes: [Stroke; 12]) {
  pieces = strokes.map(stroke => stroke.piece())
  figure = Figure.of(pieces)
  expect as_dots(figure, triangles(figure)) == model.triangles(pieces)
}

test "the triangles among any segments are the model's" (pieces: [Segment; 8]) {
  figure = Figure.of(pieces)
  expect as_dots(figure, triangles(figure)) == model.triangles(pieces)
}

fn count_squares(pieces: [Segment]) -> Int { find(Figure.of(pieces), :squares).size }

test "well-known square puzzles have their well-known answers" {
  for cells in 1..=12 {
    expect count_squares(square_grid(cells, 60)) == cells * (cells + 1) * (2 * cells + 1) / 6
  }

  expect count_squares(square_grid(4, 180) + square_at(270, 90, 180) + square_at(270, 450, 180))
    == 40
  expect count_squares(flag() + polygon([(360, 0), (720, 360), (360, 720), (0, 360)])) == 10
  expect count_squares(pentagram()) == 0
}

test "a tilted square counts, but not an oblong, a rhombus or a square with a gap" {
  expect count_squares(polygon([(3, 0), (7, 3), (4, 7), (0, 4)])) == 1
  expect count_squares(polygon([(0, 0), (720, 0), (720, 719), (0, 719)])) == 0
  expect count_squares(polygon([(0, 0), (5, 0), (8, 4), (3, 4)])) == 0
  expect count_squares(square_at(0, 0, 9)[1..] + [line(0, 0, 4, 0), line(5, 0, 9, 0)]) == 0
}

test "a square's corners can be fractions" {
  pinwheel = [line(0, 0, 2, 1), line(2, 0, 1, 2), line(2, 2, 0, 1), line(0, 2, 1, 0)]
  figure = Figure.of(pinwheel)
  corners = [model.dot(2, 6, 5), model.dot(4, 2, 5), model.dot(6, 8, 5), model.dot(8, 4, 5)]
  expect as_dots(figure, find(figure, :squares)) == [corners.sorted()]
}

// Strokes seldom make a square by chance, so each is drawn at all four quarter turns.
test "the squares on a small board are the model's" (turned: [Stroke; 4], others: [Stroke; 3]) {
  var pieces = others.map(stroke => stroke.piece())
  for stroke in turned {
    var next = stroke
    for _ in 0..4 {
      pieces.push(next.piece())
      next = Stroke { x1: 4 - next.y1, y1: next.x1, x2: 4 - next.y2, y2: next.x2 }
    }
  }

  figure = Figure.of(pieces)
  expect as_dots(figure, find(figure, :squares)) == model.squares(pieces)
}

// The program's answer, which the model has to agree with.
fn finds_near_square(pieces: [Segment]) -> Bool {
  is_found = near_square(Figure.of(pieces)) is not none
  expect is_found == not model.near_squares(pieces).is_empty()
  is_found
}

test "an oblong is a near square from exactly nine tenths up" {
  expect finds_near_square(oblong(660, 720))
  expect finds_near_square(oblong(648, 720))
  expect not finds_near_square(oblong(480, 540))
  expect not finds_near_square([])

  (long, nine_tenths) = each((20, 18), (720, 648))
  short = each(nine_tenths - 2..=long)
  expect finds_near_square(oblong(short, long)) == (nine_tenths <= short < long)
  expect finds_near_square(oblong(long, short)) == (nine_tenths <= short < long)
}

test "a tilted oblong is measured along its sides" {
  // Its sides are 100 and `steps` times as long as (x, y).
  (x, y) = each((1, 1), (2, 1), (3, 4))
  steps = each(88..=102)
  corners = [
    (steps * y, 0),
    (steps * y + 100 * x, 100 * y),
    (100 * x, 100 * y + steps * x),
    (0, steps * x),
  ]
  expect finds_near_square(polygon(corners)) == (steps >= 90 and steps != 100)
}

test "a near square may run along the frame, be cut into regions or have fractions for corners" {
  expect not finds_near_square(flag())
  expect finds_near_square(flag() + [line(660, 0, 660, 720)])
  expect finds_near_square([
    line(0, 0, 40, 20),
    line(40, 0, 20, 40),
    line(40, 41, 0, 21),
    line(0, 40, 20, 0),
  ])
}

test "a near square's side may be drawn in pieces, but can't have a gap" {
  var sides = oblong(660, 720)
  Segment { start, end } = sides.remove(each(0..4))
  (x, y) = ((start.x + end.x) / 2, (start.y + end.y) / 2)
  sides.insert(each(0, 3), line(start.x, start.y, x, y))
  expect finds_near_square(sides + [line(x, y, end.x, end.y)])
  expect not finds_near_square(sides + [line((x + end.x) / 2, (y + end.y) / 2, end.x, end.y)])
}

test "a shape without four right angles is no near square" {
  expect not finds_near_square(polygon([(0, 0), (660, 0), (661, 720), (1, 720)]))
  expect not finds_near_square(polygon([(0, 0), (660, 0), (661, 720), (0, 720)]))
}

// A stretch of one line of a grid. Lines and ends keep near the grid's edges, where they often
// close an oblong that's about square, or stop just short of it.
type Inset = Int where 0 <= it <= 3
data Bar { inset: Inset, start: Inset, end: Inset }

test "near squares on a grid at any tilt are found as the model finds them" (bars: [Bar; 12]) {
  for (x, y) in [(34, 0), (17, 17), (20, 13)] {
    var pieces = List<Segment>()
    for at, bar in bars {
      var ends = [(bar.start, bar.inset), (21 - bar.end, bar.inset)]
      for _ in 0..at % 4 {
        for edit end in ends { end = (21 - end.1, end.0) }
      }

      pegs = ends.map(((i, j)) => (i * x + (21 - j) * y, i * y + j * x))
      pieces.push(line(pegs[0].0, pegs[0].1, pegs[1].0, pegs[1].1))
    }

    expect (near_square(Figure.of(pieces)) is none) == model.near_squares(pieces).is_empty()
  }
}
