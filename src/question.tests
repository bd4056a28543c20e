import ./board { Frame }
import ./paper { Paper }
import ./search { Request }
import ./shapes { Kind }

test "the puzzle shows its whole figure, large and clear of the words" {
  frame = each(Frame.all)
  kind: Kind = if frame is :square { each(Kind.all) } else { :triangles }
  seed = each(1, Int.min_value())
  puzzle = search.make(Request { kind, frame, total: 24, seed })

  sheet = Paper.of(draw(puzzle, seed))
  sheet.check_nothing_is_hidden()
  pictures = sheet.pictures()
  expect pictures.size == 1
  pictures[0].check_shows(puzzle.figure.segments)
  expect pictures[0].scale() >= 1.0
  expect pictures[0].paints.all(paint => paint.form is :line)
}
