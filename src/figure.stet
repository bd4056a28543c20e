// A web of lines. Pieces that lie along one line are merged as they're drawn, so any straight
// stretch of ink, such as the side of a shape, is part of exactly one segment.
import ./geometry { Point, Segment }

pub type Figure { pub readonly segments: List<Segment> }
  claim every j in 0..@segments.size {
    every i in 0..j { not @segments[i].joins(@segments[j]) }
  }

pub spec fn is_inked(segments: [Segment], point: Point) -> Bool {
  any segment in segments { segment.has(point) }
}

// Whether a single segment runs through both points.
pub spec fn are_linked(segments: [Segment], p: Point, q: Point) -> Bool {
  any segment in segments { segment.has(p) and segment.has(q) }
}

pub fn Figure.of(pieces: [Segment]) -> Figure {
  claim every point: Point { is_inked(result.segments, point) == is_inked(pieces, point) }

  var figure = Figure { segments: [] }
  for piece in pieces { figure.draw(piece) }

  figure
}

fn Figure.draw(edit self, piece: Segment) {
  claim every point: Point {
    is_inked(@segments, point) == (is_inked(old @segments, point) or piece.has(point))
  }

  var merged = piece
  while @segments.find_where(segment => segment.joins(merged)) is some(at) {
    invariant every point: Point {
      (is_inked(@segments, point) or merged.has(point))
        == (is_inked(old @segments, point) or piece.has(point))
    }

    merged = @segments.remove(at).joined(merged)
  }

  @segments.push(merged)
}
