// What it is for a figure's lines to keep their distance. Legibility asks for one gap, and each pen
// for another. The program runs none of this.
import ./geometry { Point, Segment }
import ./ruler { Share, comes_within, is_near }

// Whether each line either passes through each end and crossing, or stays `gap` away from it.
pub spec fn keeps_gaps(lines: [Segment], gap: Int) -> Bool {
  every at in 0..lines.size { keeps_gaps_along(lines, at, gap) }
}

pub spec fn keeps_gaps_along(lines: [Segment], at: Int, gap: Int) -> Bool {
  is_clear(lines, lines[at].start.point(), gap)
    and is_clear(lines, lines[at].end.point(), gap)
    and every before in 0..at { cross_clearly(lines, lines[at], lines[before], gap) }
}

pub spec fn cross_clearly(lines: [Segment], a: Segment, b: Segment, gap: Int) -> Bool {
  corner = a.crossing(b) else return true
  is_clear(lines, corner, gap)
}

pub spec fn is_clear(lines: [Segment], point: Point, gap: Int) -> Bool {
  every line in lines { line.has(point) or not comes_within(line, gap, point) }
}

pub proof fn keeps_narrower_gaps(lines: [Segment], less: Int, more: Int) {
  require 0 <= less <= more
  claim if keeps_gaps(lines, more) { keeps_gaps(lines, less) }

  prove every point: Point {
    every line in lines {
      if comes_within(line, less, point) { comes_within(line, more, point) }
    }
  } by {
    is_within_more(line, point, less, more)
  }
}

pub proof fn is_within_more(line: Segment, point: Point, less: Int, more: Int) {
  require 0 <= less <= more
  claim if comes_within(line, less, point) { comes_within(line, more, point) }

  prove every share: Share {
    if share.is_proper() and is_near(line, share, less, point) { is_near(line, share, more, point) }
  }
}
