// Adjusts a seeded figure toward a total, by adding, moving and rubbing out marks. Each figure that
// it keeps is a Puzzle, so the search decides how near the total gets, and never whether it's
// right.
import random
import ./board { Board, Frame, Symmetry }
import ./figure { Figure }
import ./pen { Mark, Pen }
import ./puzzle { Puzzle }
import ./shapes { Kind }

// Effort is counted in steps and not in seconds, so that a seed gives the same figure everywhere.
const attempts = 160
const symmetric_attempts = 100  // Only the later ones may break the symmetry to get closer.
const patience = 150  // An attempt ends after this many steps in a row that get no closer.

pub type Total = Int where it >= 0, "can't be negative"

pub data Request { kind: Kind, frame: Frame, total: Total, seed: Int }

type Draft { marks: List<Mark>, puzzle: Puzzle }

// Returns a puzzle with the requested total, or else the nearest that was found.
pub fn make(request: Request) -> Puzzle {
  bare = request.draft([]) else panic("a bare frame is legible")
  var best = copy bare
  for attempt in 0..attempts {
    if request.miss(best) == 0 { break }
    var rng = random.stream(request.seed, attempt), draft = copy bare
    divisions = request.frame.divisions()
    board = Board { frame: request.frame, divisions: divisions[rng.below(divisions.size)] }
    symmetries: [Symmetry; 4] = [:mirror, :mirror, :pinwheel, :kaleidoscope]
    request.adjust(edit draft, Pen(board, request.kind, symmetries[rng.below(4)]), edit rng)
    if attempt >= symmetric_attempts {
      request.adjust(edit draft, Pen(board, request.kind, :free), edit rng)
    }

    if request.miss(draft) < request.miss(best) { best = draft }
  }

  request.tidy(edit best)
  best.puzzle
}

fn Request.miss(self, draft: Draft) -> Int { (draft.puzzle.total() - @total).abs() }

// Returns none if these marks make a figure that has to be rejected.
fn Request.draft(self, take marks: List<Mark>) -> Draft? {
  figure = Figure.of(@frame.sides() + marks.flat_map(mark => mark.pieces))
  Draft { puzzle: try Puzzle.of(figure, @kind), marks }
}

// Keeps a change that gets no closer too, since it can take two marks to complete a shape.
fn Request.adjust(self, edit draft: Draft, pen: Pen, edit rng: random.Rng) {
  var idle_steps = 0
  while @miss(draft) > 0 and idle_steps < patience {
    idle_steps += 1
    var marks = draft.marks
    has_too_few = draft.puzzle.total() < @total
    is_move = rng.below(2) == 0
    if marks.size > 0 and (is_move or not has_too_few) { _ = marks.remove(rng.below(marks.size)) }
    if is_move or has_too_few { marks.push(pen.mark(edit rng)) }

    next = @draft(marks) else continue
    if @miss(next) < @miss(draft) { idle_steps = 0 }
    if @miss(next) <= @miss(draft) { draft = next }
  }
}

// Rubs out the marks that add nothing to the total.
fn Request.tidy(self, edit draft: Draft) {
  for at in reverse 0..draft.marks.size {
    var marks = draft.marks
    _ = marks.remove(at)
    if @draft(marks) is some(next) and next.puzzle.total() == draft.puzzle.total() { draft = next }
  }
}
