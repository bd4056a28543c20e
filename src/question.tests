import ./paper { Paper }
import ./seeded { each_puzzle }
import ./sketch { each_odd_figure }

test "the puzzle shows its whole figure, large and clear of the words" {
  seed = each(1, Int.min_value())
  puzzle = each_puzzle(24, seed)

  sheet = Paper.of(draw(puzzle, :seeded(seed)))
  sheet.check_nothing_is_hidden()
  pictures = sheet.pictures()
  expect pictures.size == 1
  pictures[0].check_shows(puzzle.figure.segments)
  expect pictures[0].scale() >= 1.0
  expect pictures[0].paints.all(paint => paint.form is :line)
}

test "a flat or narrow figure is centered, at a seeded figure's scale" {
  drawing = each_odd_figure()
  puzzle = drawing.puzzle(:triangles)
  sheet = Paper.of(draw(puzzle, :drawn(drawing)))
  sheet.check_nothing_is_hidden()
  picture = sheet.pictures()[0]
  picture.check_shows(puzzle.figure.segments)
  expect picture.scale() == 1.0 and picture.bounds().middle() == sheet.page.middle()
}

test "a puzzle from a file shows no seed" {
  drawing = each_odd_figure()
  expect not draw(drawing.puzzle(:squares), :drawn(drawing)).lower_ascii().contains("seed")
}

test "the widest pen stays on the page, and clear of the words" {
  puzzle = each_odd_figure().puzzle(:triangles)
  Paper.of(draw(puzzle, :seeded(1), 24)).check_nothing_is_hidden()
}
