// Makes the random marks that the search adds to a figure. Each one runs from rim to rim or is
// closed, so no line is left dangling when another is rubbed out.
import random
import ./board { Board, Spot, Symmetry, View, outline }
import ./geometry { Segment }
import ./shapes { Kind }

// What's added to a figure or rubbed out in one step: a path and its symmetric copies.
pub data Mark { pieces: List<Segment> }

pub type MarkMaker {
  board: Board,
  kind: Kind,
  views: List<View>,
  spots: List<Spot>,
  rim: List<Spot>,
  corners: List<Spot>,
}

pub fn MarkMaker.new(board: Board, kind: Kind, symmetry: Symmetry) -> MarkMaker {
  spots = board.spots()
  MarkMaker {
    board,
    kind,
    views: board.frame.views(symmetry),
    rim: spots.filter(spot => board.sides_at(spot) >= 1),
    corners: spots.filter(spot => board.sides_at(spot) == 2),
    spots,
  }
}

pub fn MarkMaker.mark(self, edit rng: random.Rng) -> Mark {
  loop {
    path = @path(edit rng)
    if path[0] == path[1] or not path.all(spot => @board.has(spot)) { continue }
    pieces = @views.flat_map(view => outline(path.map(spot => @board.peg(view, spot))))
    return Mark { pieces: Set.of(pieces).keys() }
  }
}

// Returns two ends or a polygon's corners, which may coincide or be off the board.
fn MarkMaker.path(self, edit rng: random.Rng) -> List<Spot> {
  roll = rng.below(10)
  match @kind {
    :triangles if roll < 4 => [pick(@corners, edit rng), pick(@rim, edit rng)]
    :triangles if roll < 6 => [pick(@rim, edit rng), pick(@rim, edit rng)]
    :triangles if roll < 9 => @grid_line(edit rng)
    :triangles => @polygon(edit rng)
    :squares if roll < 4 => @grid_line(edit rng)
    :squares => @polygon(edit rng)
  }
}

// One step along the grid, which on a square grid is sometimes a diagonal.
fn MarkMaker.direction(self, edit rng: random.Rng) -> Spot {
  var step = Spot { i: 1, j: if @board.frame is :square and rng.below(4) == 0 { 1 } else { 0 } }
  for _ in 0..rng.below(12) { step = @board.turned(step) }
  step
}

fn MarkMaker.grid_line(self, edit rng: random.Rng) -> List<Spot> {
  step = @direction(edit rng)
  var first = pick(@spots, edit rng), last = first
  while @board.has(first.moved(step, -1)) { first = first.moved(step, -1) }
  while @board.has(last.moved(step)) { last = last.moved(step) }
  [first, last]
}

// A square on a square grid, and otherwise a triangle that points up or down.
fn MarkMaker.polygon(self, edit rng: random.Rng) -> List<Spot> {
  side = rng.between(1, @board.divisions) * if rng.below(2) == 0 { 1 } else { -1 }
  var step = @direction(edit rng), corners: List<Spot> = [pick(@spots, edit rng)]
  for at in 1..if @board.frame is :square { 4 } else { 3 } {
    corners.push(corners[at - 1].moved(step, side))
    step = @board.turned(step)
  }

  corners
}

fn pick(spots: [Spot], edit rng: random.Rng) -> Spot { spots[rng.below(spots.size)] }
