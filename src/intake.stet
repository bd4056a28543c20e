// Turns a figure's file into a puzzle, or says why it can't be one.
import ./blame
import ./drawing { Drawing }
import ./puzzle { Puzzle }
import ./shapes { Kind }
import ./strokes

const max_points = 5000

// A file is unusable if it doesn't give a figure, and rejected if its figure has a fault.
pub type Refusal = unusable(Text) | rejected(Text)

pub fn accept(text: [u8], kind: Kind) -> (Puzzle, Drawing) uses nothing {
  claim if succeeds {
    (puzzle, drawing) = result
    drawing.strokes == strokes.parse(text)
      and puzzle.figure.is_enlargement(drawing.figure, drawing.zoom)
      and puzzle.kind == kind
  }

  // A file that's well formed and within the limit is only refused for a fault in its figure.
  claim if fails Refusal(:rejected(_)) { Drawing.puzzle failed }
  claim if strokes.parse(text) returns given
      and 0 < given.size
      and given.sum(stroke => stroke.pieces.size) + given.size <= 5000 {
    never fails Refusal(:unusable(_))
  }

  drawn = strokes.parse(text) catch bad {
    fail Refusal.unusable("line {bad.line_number}: {bad.mistake.message}")
  }

  if drawn.is_empty() { fail Refusal.unusable("the figure has no stroke") }

  // `lines` prints two points for each segment, so it can pass the limit where the editor's own
  // file didn't. What it prints still has to be read back, and that's the only exception.
  piece_count = drawn.sum(stroke => stroke.pieces.size)
  is_over_limit = piece_count + drawn.size > max_points
  if piece_count > max_points { fail too_many_points() }
  drawing = Drawing.of(drawn)
  if is_over_limit and text != strokes.print(drawing.figure.segments).bytes {
    fail too_many_points()
  }

  puzzle = drawing.puzzle(kind) catch fault {
    fail if is_over_limit {
      too_many_points()
    } else {
      Refusal.rejected(blame.message(drawing, fault))
    }
  }

  (puzzle, drawing)
}

fn too_many_points() -> Refusal {
  :unusable("the figure has over {max_points.with_commas()} points")
}
