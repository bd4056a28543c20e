// Adjusts a seeded figure toward a total, by adding, moving and rubbing out marks. Each figure that
// it keeps is a Puzzle, so the search decides how near the total gets, and never whether it's
// right.
import random
import ./board { Board, Frame, Symmetry }
import ./figure { Figure }
import ./mark { Mark, MarkMaker }
import ./puzzle { Puzzle }
import ./shapes { Kind }

// Effort is counted in steps and not in seconds, so that a seed gives the same figure everywhere.
const attempts = 160
const symmetric_attempts = 100  // Only the later ones may break the symmetry to get closer.
const patience = 150  // An attempt ends after this many steps in a row that get no closer.

// How many figures with the right total are compared. With more, seeds tend to give the same few.
const shortlist = 3

const symmetries: List<Symmetry> = [:mirror, :mirror, :pinwheel, :kaleidoscope]

pub type Total = Int where it >= 0, "can't be negative"

pub data Request { kind: Kind, frame: Frame, total: Total, seed: Int }

type Draft { marks: List<Mark>, puzzle: Puzzle }

// Tidying keeps a draft's total, so it may pass over one that's nearer to the requested total.
type Outcome { tidied: Draft, nearest: Draft }

// Whether no figure that has been accepted so far in this call is nearer to the total.
spec fn is_nearest(puzzle: Puzzle, total: Int) -> Bool {
  every Puzzle.of(_, _) returned other {
    (puzzle.answers.size - total).abs() <= (other.answers.size - total).abs()
  }
}

// Returns a puzzle with the requested total, or else the nearest that was found.
pub fn make(request: Request) -> Puzzle uses nothing {
  claim is_nearest(result, request.total)

  bare = request.draft([]) else panic("a bare frame is legible")
  var best = copy bare, nearest = copy bare, hits = 0
  for number in 0..attempts {
    if hits == shortlist or (hits > 0 and number >= symmetric_attempts) { break }
    outcome = request.attempt(bare, number)
    if request.miss(outcome.tidied) == 0 { hits += 1 }
    if request.is_better(outcome.tidied, best) { best = outcome.tidied }
    if request.miss(outcome.nearest) < request.miss(nearest) { nearest = outcome.nearest }
  }

  // A draft that was passed over is a last resort. If it competed with those that reach the total,
  // seeds would change their figures. Tidying it may pass over one that's nearer still.
  while request.miss(nearest) < request.miss(best) {
    invariant is_nearest(nearest.puzzle, request.total)

    outcome = request.tidy(nearest)
    best = outcome.tidied
    nearest = outcome.nearest
  }

  best.puzzle
}

fn Request.attempt(self, start: Draft, number: Int) -> Outcome {
  claim is_nearest(result.nearest.puzzle, @total)

  var rng = random.stream(@seed, number), draft = start
  divisions = @frame.divisions()
  board = Board { frame: @frame, divisions: divisions[rng.below(divisions.size)] }
  @adjust(edit draft, MarkMaker(board, @kind, symmetries[rng.below(symmetries.size)]), edit rng)
  if number >= symmetric_attempts {
    @adjust(edit draft, MarkMaker(board, @kind, :free), edit rng)
  }

  @tidy(draft)
}

// Of two that are as near to the total, the one with fewer lines hides more shapes in them, and
// looks cleaner.
fn Request.is_better(self, draft: Draft, rival: Draft) -> Bool {
  (@miss(draft), draft.puzzle.figure.segments.size)
    < (@miss(rival), rival.puzzle.figure.segments.size)
}

fn Request.miss(self, draft: Draft) -> Int { (draft.puzzle.total() - @total).abs() }

// Returns none if these marks make a figure that has to be rejected.
fn Request.draft(self, take marks: List<Mark>) -> Draft? {
  figure = Figure.of(@frame.sides() + marks.flat_map(mark => mark.pieces))
  puzzle = Puzzle.of(figure, @kind) catch _ { return none }
  Draft { puzzle, marks }
}

// Keeps a change that gets no closer too, since it can take two marks to complete a shape.
fn Request.adjust(self, edit draft: Draft, maker: MarkMaker, edit rng: random.Rng) {
  claim is_nearest(draft.puzzle, @total)

  var idle_steps = 0
  while @miss(draft) > 0 and idle_steps < patience {
    idle_steps += 1
    var marks = draft.marks
    has_too_few = draft.puzzle.total() < @total
    is_move = rng.below(2) == 0
    if marks.size > 0 and (is_move or not has_too_few) { _ = marks.remove(rng.below(marks.size)) }
    if is_move or has_too_few { marks.push(maker.mark(edit rng)) }

    next = @draft(marks) else continue
    if @miss(next) < @miss(draft) { idle_steps = 0 }
    if @miss(next) <= @miss(draft) { draft = next }
  }
}

// Rubs out the marks that add nothing to the total.
fn Request.tidy(self, start: Draft) -> Outcome {
  claim is_nearest(result.nearest.puzzle, @total)

  var tidied = start, nearest = start
  for at in reverse 0..start.marks.size {
    var marks = tidied.marks
    _ = marks.remove(at)
    next = @draft(marks) else continue
    if @miss(next) < @miss(nearest) { nearest = next }
    if next.puzzle.total() == tidied.puzzle.total() { tidied = next }
  }

  Outcome { tidied, nearest }
}
