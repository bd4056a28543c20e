// Helpers for writing figures in tests.
import ./geometry { Peg, Segment }

pub fn line(x1: Int, y1: Int, x2: Int, y2: Int) -> Segment {
  Segment.between(Peg { x: x1, y: y1 }, Peg { x: x2, y: y2 }) else panic("a line needs two ends")
}
