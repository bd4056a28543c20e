import ./key
import ./paper { Paper }
import ./pen { PenWidth }
import ./question
import ./shapes { Kind }
import ./sketch { Step, drawing_of, line, square_at }
import ./source { Source }

// A frame with one line across it. There are few, so the sheets on a page often have the same
// figure, or else the same size, seed, total and number of lines.
data Sample {
  top: Step<2>,
  bottom: Step<2>,
  kind: Kind,
  pen: PenWidth,
  has_seed: Bool,
  is_key: Bool,
}

fn Sample.sheet(self) -> Text {
  drawing = drawing_of(square_at(0, 0, 2) + [line(@top, 0, @bottom, 2)])
  puzzle = drawing.puzzle(@kind)
  source: Source = if @has_seed { :seeded(1) } else { :drawn(drawing) }
  if @is_key { key.draw(puzzle, source, @pen) } else { question.draw(puzzle, source, @pen) }
}

test "each sheet that's pasted into a page looks as it does alone" (samples: [Sample; 4]) {
  sheets = samples.map(sample => sample.sheet())
  expect paper.pasted(sheets) == sheets.map(sheet => Paper.of(sheet))
}
