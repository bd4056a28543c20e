// A figure that an editor drew, in the coordinates of their file.
import ./fault { Fault }
import ./figure { Figure, is_inked, keeps_links }
import ./geometry { Point, Segment }
import ./puzzle { Puzzle }
import ./shapes { Kind }
import ./strokes { Stroke }
import ./zoom { Zoom }

pub type Drawing {
  pub readonly strokes: List<Stroke>,
  pub readonly figure: Figure,
  pub readonly zoom: Zoom,
}
  claim every point: Point {
    is_inked(@figure.segments, point) == is_inked(pieces_of(@strokes), point)
  }
  claim keeps_links(pieces_of(@strokes), @figure.segments)
  claim @zoom.is_largest_for(@figure.segments)

fn pieces_of(drawn: [Stroke]) -> List<Segment> { drawn.flat_map(stroke => stroke.pieces) }

pub fn Drawing.of(drawn: [Stroke]) -> Drawing {
  claim result.strokes == drawn

  // Once they're sorted, the segments depend on the ink alone, and so does all that's made of them.
  figure = Figure.of(pieces_of(drawn)).sorted()
  Drawing { strokes: drawn, zoom: Zoom.fitting(figure.segments), figure }
}

pub fn Drawing.puzzle(self, kind: Kind) -> Puzzle {
  claim if succeeds {
    result.kind == kind and result.figure.is_enlargement(@figure, @zoom)
  }

  claim if fails Fault(found) { found.is_in(@figure.enlarged(@zoom), kind) }

  Puzzle.of(@figure.enlarged(@zoom), kind)
}
