// Helpers for writing figures in tests.
import ./drawing { Drawing }
import ./geometry { Peg, Segment }
import ./strokes { Stroke }

pub fn line(x1: Int, y1: Int, x2: Int, y2: Int) -> Segment {
  Segment.between(Peg { x: x1, y: y1 }, Peg { x: x2, y: y2 }) else panic("a line needs two ends")
}

// The sides of the polygon with these corners.
pub fn polygon(corners: [(Int, Int)]) -> List<Segment> {
  List.filled_by(corners.size, at => {
    (here, next) = (corners[at], corners[(at + 1) % corners.size])
    line(here.0, here.1, next.0, next.1)
  })
}

pub fn square_at(x: Int, y: Int, side: Int) -> List<Segment> {
  polygon([(x, y), (x + side, y), (x + side, y + side), (x, y + side)])
}

// An upright oblong in the top left corner.
pub fn oblong(width: Int, height: Int) -> List<Segment> {
  polygon([(0, 0), (width, 0), (width, height), (0, height)])
}

// A triangle with `rows` rows of small ones, each of which is drawn by itself.
pub fn triangle_grid(rows: Int) -> List<Segment> {
  var pieces = List<Segment>()
  for row in 0..rows {
    for column in 0..=row {
      (x, y) = (360 - 30 * row + 60 * column, 52 * row)
      pieces.append(polygon([(x, y), (x + 30, y + 52), (x - 30, y + 52)]))
    }
  }

  pieces
}

// A square with both diagonals and both middle lines.
pub fn flag() -> List<Segment> {
  square_at(0, 0, 720)
    + [line(0, 0, 720, 720), line(0, 720, 720, 0), line(360, 0, 360, 720), line(0, 360, 720, 360)]
}

// A five-pointed star in a pentagon.
pub fn pentagram() -> List<Segment> {
  polygon([(360, 0), (720, 262), (582, 685), (138, 685), (0, 262)])
    + polygon([(360, 0), (582, 685), (0, 262), (720, 262), (138, 685)])
}

// A board of small squares, each of which is drawn by itself.
pub fn square_grid(cells: Int, side: Int) -> List<Segment> {
  var pieces = List<Segment>()
  for at in 0..cells * cells {
    pieces.append(square_at(at % cells * side, at / cells * side, side))
  }

  pieces
}

pub type Step<last> = Int where 0 <= it <= last

// A piece to be generated, on a board whose coordinates go from 0 to `last`. On a small board,
// pieces often overlap, and three lines often meet.
pub data Dash<last> { x1: Step<last>, y1: Step<last>, x2: Step<last>, y2: Step<last> }
  where (x1, y1) != (x2, y2)

pub fn Dash.piece(self, zoom: Int) -> Segment {
  line(@x1 * zoom, @y1 * zoom, @x2 * zoom, @y2 * zoom)
}

pub fn drawing_of(pieces: [Segment]) -> Drawing { Drawing.of([Stroke { line_number: 1, pieces }]) }

// Figures with no frame, as flat or as narrow as they come, and of odd widths.
pub fn each_odd_figure() -> Drawing {
  figures: List<List<Segment>> = [
    [line(0, 0, 720, 0)],
    [line(0, 0, 0, 720)],
    oblong(720, 30) + [line(30, 0, 30, 30), line(690, 0, 690, 30)],
    oblong(31, 720) + [line(0, 31, 31, 31)],
    polygon([(0, 40), (181, 0), (361, 40)]) + [line(181, 0, 181, 40)],
    polygon([(41, 0), (0, 180), (41, 361)]),
  ]

  drawing_of(each(figures))
}
