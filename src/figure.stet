// A web of lines. Pieces that lie along one line are merged as they're drawn, so any straight
// stretch of ink, such as the side of a shape, is part of exactly one segment.
import ./geometry { Point, Segment }
import ./ruler { form_triangle }
import ./zoom { Zoom, joins_nothing_new }

pub type Figure { pub readonly segments: List<Segment> }
  claim every j in 0..@segments.size {
    every i in 0..j { not @segments[i].joins(@segments[j]) }
  }

pub spec fn is_inked(segments: [Segment], point: Point) -> Bool {
  any segment in segments { segment.has(point) }
}

// Whether a single segment runs through both points.
pub spec fn are_linked(segments: [Segment], p: Point, q: Point) -> Bool {
  any segment in segments { segment.has(p) and segment.has(q) }
}

pub spec fn keeps_links(before: [Segment], after: [Segment]) -> Bool {
  every p: Point {
    every q: Point {
      if are_linked(before, p, q) { are_linked(after, p, q) }
    }
  }
}

// So a straight side is on one segment, however many pieces it was drawn in.
pub proof fn straight_links_join_up(figure: Figure, p: Point, q: Point, r: Point) {
  spec lines = figure.segments

  require are_linked(lines, p, q), are_linked(lines, q, r)
  require not form_triangle(p, q, r), not p.is_at(q), not q.is_at(r)

  claim are_linked(lines, p, r)

  if lines.find_where(line => line.has(p) and line.has(q)) is some(first)
      and lines.find_where(line => line.has(q) and line.has(r)) is some(second) {
    geometry.off_the_line(lines[first], p, q, r)
    geometry.two_points_fix_a_line(lines[first], lines[second], q, r)
    prove lines[first].joins(lines[second]) and lines[second].joins(lines[first])
  }
}

pub fn Figure.of(pieces: [Segment]) -> Figure {
  claim every point: Point { is_inked(result.segments, point) == is_inked(pieces, point) }
  claim keeps_links(pieces, result.segments)

  var figure = Figure { segments: [] }
  for at, piece in pieces {
    invariant keeps_links(pieces[..at], figure.segments)

    figure.draw(piece)
  }

  figure
}

fn Figure.draw(edit self, piece: Segment) {
  claim every point: Point {
    is_inked(@segments, point) == (is_inked(old @segments, point) or piece.has(point))
  }

  claim keeps_links(old @segments, @segments) and keeps_links([piece], @segments)

  var merged = piece
  while @segments.find_where(segment => segment.joins(merged)) is some(at) {
    invariant every point: Point {
      (is_inked(@segments, point) or merged.has(point))
        == (is_inked(old @segments, point) or piece.has(point))
    }

    invariant keeps_links(old @segments + [piece], @segments + [merged])

    merged = @segments.remove(at).joined(merged)
  }

  @segments.push(merged)
}

pub fn Figure.sorted(self) -> Figure {
  claim every point: Point {
    is_inked(result.segments, point) == is_inked(@segments, point)
  }

  claim keeps_links(@segments, result.segments)

  Figure { segments: geometry.in_order(@segments) }
}

// Whether it has the segments of `small`, each moved and enlarged alike, and no others.
pub spec fn Figure.is_enlargement(self, small: Figure, zoom: Zoom) -> Bool {
  @segments.size == small.segments.size
    and every at in 0..@segments.size { zoom.takes(small.segments[at], @segments[at]) }
}

pub fn Figure.enlarged(self, zoom: Zoom) -> Figure {
  claim result.is_enlargement(self, zoom)

  large = @segments.map(line => zoom.enlarged(line))
  prove every j in 0..large.size {
    every i in 0..j { not large[i].joins(large[j]) }
  } by {
    joins_nothing_new(zoom, @segments[i], @segments[j], large[i], large[j])
  }

  Figure { segments: large }
}
