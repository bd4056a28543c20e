// Turns a figure's file into a puzzle, or says why it can't be one.
import ./blame
import ./drawing { Drawing }
import ./puzzle { Puzzle }
import ./shapes { Kind }
import ./strokes

const max_pieces = 5000

// A file is unusable if it doesn't give a figure, and rejected if its figure has a fault.
pub type Refusal = unusable(Text) | rejected(Text)

pub fn accept(text: [u8], kind: Kind) -> (Puzzle, Drawing) uses nothing {
  claim if succeeds {
    (puzzle, drawing) = result
    drawing.strokes == strokes.parse(text)
      and puzzle.figure.is_enlargement(drawing.figure, drawing.zoom)
      and puzzle.kind == kind
  }

  // A file that's well formed and within the limit is only refused for a fault in its figure.
  claim if fails Refusal(:rejected(_)) { Drawing.puzzle failed }
  claim if strokes.parse(text) returns given
      and 0 < given.size
      and given.sum(stroke => stroke.pieces.size) <= 5000 {
    never fails Refusal(:unusable(_))
  }

  claim if succeeds { result.1.strokes.sum(stroke => stroke.pieces.size) <= 5000 }

  drawn = strokes.parse(text) catch bad {
    fail Refusal.unusable("line {bad.line_number}: {bad.mistake.message}")
  }

  if drawn.is_empty() { fail Refusal.unusable("the figure has no stroke") }
  if drawn.sum(stroke => stroke.pieces.size) > max_pieces {
    fail Refusal.unusable("the figure has over {max_pieces.with_commas()} pieces")
  }

  drawing = Drawing.of(drawn)
  puzzle = drawing.puzzle(kind) catch fault { fail Refusal.rejected(blame.message(drawing, fault)) }
  (puzzle, drawing)
}
