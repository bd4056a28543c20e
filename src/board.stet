// The frames, and the grids of pegs inside them that lines are drawn between.
import ./geometry { Peg, Segment }

pub type Frame = triangle | square | hexagon

// Clockwise from the top, or the top left. The triangle and the hexagon are regular to within 0.1%,
// which puts their pegs on whole coordinates.
pub fn Frame.corners(self) -> List<Peg> {
  places: List<(Int, Int)> = match self {
    :triangle => [(360, 0), (720, 624), (0, 624)]
    :square => [(0, 0), (720, 0), (720, 720), (0, 720)]
    :hexagon => [(180, 0), (540, 0), (720, 312), (540, 624), (180, 624), (0, 312)]
  }

  places.map(((x, y)) => Peg { x, y })
}

pub fn Frame.sides(self) -> List<Segment> { outline(@corners()) }

// The numbers of equal parts that a side can be cut into, with every peg on whole coordinates.
pub fn Frame.divisions(self) -> List<Int> {
  match self {
    :triangle => [2, 3, 4, 6, 8, 12]
    :square => [2, 3, 4, 5, 6, 8, 10, 12]
    :hexagon => [1, 2, 3, 4, 6]
  }
}

// The sides of a polygon. Two pegs give the segment between them twice.
pub fn outline(corners: [Peg]) -> List<Segment> {
  List.filled_by(corners.size, at => {
    Segment.between(corners[at], corners[(at + 1) % corners.size]) else panic("a repeated corner")
  })
}

// A peg's place, in steps from one corner of the frame along the two sides that meet there. It's
// also used for a step between two places.
pub data Spot { i: Int, j: Int }

pub fn Spot.moved(self, step: Spot, times: Int = 1) -> Spot {
  Spot { i: @i + step.i * times, j: @j + step.j * times }
}

// The corner that spots are counted from, and which way around. Placing the same spots from
// several views makes a figure symmetric.
pub data View { corner: Size, is_flipped: Bool = false }

pub type Symmetry = free | mirror | pinwheel | kaleidoscope

pub fn Frame.views(self, symmetry: Symmetry) -> List<View> {
  turns = List.filled_by(@corners().size, corner => View { corner })
  match symmetry {
    :free => [View { corner: 0 }]
    :mirror => [
      View { corner: 0 },
      View { corner: if self is :triangle { 0 } else { 1 }, is_flipped: true },
    ]
    :pinwheel => turns
    :kaleidoscope => turns + turns.map(view => View { ..view, is_flipped: true })
  }
}

pub data Board { frame: Frame, divisions: Int } where divisions >= 1

// How many steps the spot is inside each side of the frame.
fn Board.margins(self, spot: Spot) -> List<Int> {
  (i, j, n) = (spot.i, spot.j, @divisions)
  match @frame {
    :triangle => [i, j, n - i - j]
    :square => [i, j, n - i, n - j]
    :hexagon => [i, j, 2 * n - i, 2 * n - j, n - i + j, n + i - j]
  }
}

pub fn Board.has(self, spot: Spot) -> Bool { @margins(spot).all(margin => margin >= 0) }

// This is 2 for a corner of the frame, 1 for the rest of its rim, and 0 inside.
pub fn Board.sides_at(self, spot: Spot) -> Int { @margins(spot).count(margin => margin == 0) }

pub fn Board.spots(self) -> List<Spot> {
  var spots = List<Spot>()
  for i in 0..=2 * @divisions {
    for j in 0..=2 * @divisions {
      if @has(Spot { i, j }) { spots.push(Spot { i, j }) }
    }
  }

  spots
}

// Turns a step by a right angle on a square grid, and by 120 degrees on a grid of triangles.
pub fn Board.turned(self, step: Spot) -> Spot {
  match @frame {
    :triangle => Spot { i: -step.i - step.j, j: step.i }
    :square => Spot { i: -step.j, j: step.i }
    :hexagon => Spot { i: -step.j, j: step.i - step.j }
  }
}

pub fn Board.peg(self, view: View, spot: Spot) -> Peg {
  require @has(spot)

  corners = @frame.corners()
  way = if view.is_flipped { -1 } else { 1 }
  origin = corners[view.corner]
  next = corners[(view.corner + way).floor_mod(corners.size)]
  last = corners[(view.corner - way).floor_mod(corners.size)]
  Peg {
    x: origin.x + (spot.i * (next.x - origin.x) + spot.j * (last.x - origin.x)) / @divisions,
    y: origin.y + (spot.i * (next.y - origin.y) + spot.j * (last.y - origin.y)) / @divisions,
  }
}
