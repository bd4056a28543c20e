// Takes a figure from an editor's graph paper to the size that it's judged and shown at.
import ./geometry { Coordinate, Peg, Point, Segment, extent }
import ./ruler { place }

type Factor = Int where 1 <= it <= extent

// Moves `origin` to (0, 0), and then enlarges.
pub data Zoom { origin: Peg, factor: Factor }

spec fn Zoom.fits(self, peg: Peg, factor: Int) -> Bool {
  0 <= (peg.x - @origin.x) * factor <= 720 and 0 <= (peg.y - @origin.y) * factor <= 720
}

spec fn Zoom.fits_all(self, lines: [Segment], factor: Int) -> Bool {
  every line in lines { @fits(line.start, factor) and @fits(line.end, factor) }
}

// Whether it puts the lines against the top and the left, by the largest factor at which they fit.
pub spec fn Zoom.is_largest_for(self, lines: [Segment]) -> Bool {
  (any line in lines { line.start.x == @origin.x })
    and (any line in lines { line.start.y == @origin.y or line.end.y == @origin.y })
    and @fits_all(lines, @factor)
    and not @fits_all(lines, @factor + 1)
}

pub fn Zoom.fitting(lines: [Segment]) -> Zoom {
  require not lines.is_empty()
  claim result.is_largest_for(lines)

  (origin, far) = geometry.bounds(lines)
  Zoom { origin, factor: extent / max(far.x - origin.x, far.y - origin.y) }
}

// Whether `large` is `small`, moved and enlarged exactly.
pub spec fn Zoom.takes(self, small: Segment, large: Segment) -> Bool {
  place(large.start) == place(small.start).minus(place(@origin)).times(@factor)
    and place(large.end) == place(small.end).minus(place(@origin)).times(@factor)
}

pub fn Zoom.enlarged(self, line: Segment) -> Segment {
  claim @takes(line, result)

  Segment { start: @moved(line.start), end: @moved(line.end) }
}

fn Zoom.moved(self, peg: Peg) -> Peg {
  Peg { x: (peg.x - @origin.x) * @factor, y: (peg.y - @origin.y) * @factor }
}

// Where a point of the enlarged figure is on the graph paper. It's rounded, so it's only for
// messages.
pub fn Zoom.undone(self, point: Point) -> (F64, F64) {
  (x, y) = point.floats()
  (F64(@origin.x) + x / F64(@factor), F64(@origin.y) + y / F64(@factor))
}

pub proof fn joins_nothing_new(zoom: Zoom, a: Segment, b: Segment, big_a: Segment, big_b: Segment) {
  require zoom.takes(a, big_a), zoom.takes(b, big_b)
  claim big_a.joins(big_b) == a.joins(b)

  prove big_a.cross(big_b) == a.cross(b) * zoom.factor * zoom.factor
  prove big_a.offset(big_b.start.point()) == a.offset(b.start.point()) * zoom.factor * zoom.factor
  prove big_a.end.is_before(big_b.start) == a.end.is_before(b.start)
  prove big_b.end.is_before(big_a.start) == b.end.is_before(a.start)
}
