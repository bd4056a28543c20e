// The other reasons to reject a figure are tested through `Puzzle.of`, in puzzle.tests.
import ./model
import ./sketch { flag, line, oblong, polygon }

// The program's answer, which the model has to agree with.
fn finds_near_square(pieces: [Segment]) -> Bool {
  is_found = near_square(Figure.of(pieces)) is not none
  expect is_found == not model.near_squares(pieces).is_empty()
  is_found
}

test "an oblong is a near square from exactly nine tenths up" {
  expect finds_near_square(oblong(660, 720))
  expect finds_near_square(oblong(648, 720))
  expect not finds_near_square(oblong(480, 540))
  expect not finds_near_square([])

  (long, nine_tenths) = each((20, 18), (720, 648))
  short = each(nine_tenths - 2..=long)
  expect finds_near_square(oblong(short, long)) == (nine_tenths <= short < long)
  expect finds_near_square(oblong(long, short)) == (nine_tenths <= short < long)
}

test "a tilted oblong is measured along its sides" {
  // Its sides are 100 and `steps` times as long as (x, y).
  (x, y) = each((1, 1), (2, 1), (3, 4))
  steps = each(88..=102)
  corners = [
    (steps * y, 0),
    (steps * y + 100 * x, 100 * y),
    (100 * x, 100 * y + steps * x),
    (0, steps * x),
  ]
  expect finds_near_square(polygon(corners)) == (steps >= 90 and steps != 100)
}

test "a near square may run along the frame, be cut into regions or have fractions for corners" {
  expect not finds_near_square(flag())
  expect finds_near_square(flag() + [line(660, 0, 660, 720)])
  expect finds_near_square([
    line(0, 0, 40, 20),
    line(40, 0, 20, 40),
    line(40, 41, 0, 21),
    line(0, 40, 20, 0),
  ])
}

test "a near square's side may be drawn in pieces, but can't have a gap" {
  var sides = oblong(660, 720)
  Segment { start, end } = sides.remove(each(0..4))
  (x, y) = ((start.x + end.x) / 2, (start.y + end.y) / 2)
  sides.insert(each(0, 3), line(start.x, start.y, x, y))
  expect finds_near_square(sides + [line(x, y, end.x, end.y)])
  expect not finds_near_square(sides + [line((x + end.x) / 2, (y + end.y) / 2, end.x, end.y)])
}

test "a shape without four right angles is no near square" {
  expect not finds_near_square(polygon([(0, 0), (660, 0), (661, 720), (1, 720)]))
  expect not finds_near_square(polygon([(0, 0), (660, 0), (661, 720), (0, 720)]))
}

// A stretch of one line of a grid. Lines and ends keep near the grid's edges, where they often
// close an oblong that's about square, or stop just short of it.
type Inset = Int where 0 <= it <= 3
data Bar { inset: Inset, start: Inset, end: Inset }

test "near squares on a grid at any tilt are found as the model finds them" (bars: [Bar; 12]) {
  for (x, y) in [(34, 0), (17, 17), (20, 13)] {
    var pieces = List<Segment>()
    for at, bar in bars {
      var ends = [(bar.start, bar.inset), (21 - bar.end, bar.inset)]
      for _ in 0..at % 4 {
        for edit end in ends { end = (21 - end.1, end.0) }
      }

      pegs = ends.map(((i, j)) => (i * x + (21 - j) * y, i * y + j * x))
      pieces.push(line(pegs[0].0, pegs[0].1, pegs[1].0, pegs[1].1))
    }

    expect (near_square(Figure.of(pieces)) is none) == model.near_squares(pieces).is_empty()
  }
}
