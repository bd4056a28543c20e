// Why a figure is rejected, and where.
import ./figure { Figure }
import ./geometry { Point, Segment }
import ./legibility { is_near_square_in }
import ./ruler { are_nearly_parallel, comes_within, is_wide }
import ./shapes { Kind, Shape }

// Sides and corners go in order around a shape, and each corner is where a side meets the next.
pub type Fault =
  | near_end(line: Segment, end: Point, missed: Segment)
  | near_crossing(a: Segment, b: Segment, corner: Point, missed: Segment)
  | shallow(a: Segment, b: Segment, corner: Point)
  | too_small(sides: List<Segment>, corners: List<Point>)
  | near_square(sides: List<Segment>, corners: List<Point>)

// Whether the figure really has this fault.
pub spec fn Fault.is_in(self, figure: Figure, kind: Kind) -> Bool {
  match self {
    :too_small(sides, corners) => not is_wide(corners, 30) and any shape: Shape {
      shapes.is_in(figure, kind, shape)
        and shape.sides(figure) == sides
        and shape.corners(figure) == corners
    }
    :near_square(sides, corners) =>
      kind is :squares and is_near_square_in(figure.segments, sides, corners)
    else => @is_near_miss_in(figure.segments)
  }
}

pub spec fn Fault.is_near_miss_in(self, lines: [Segment]) -> Bool {
  match self {
    :near_end(line, end, missed) => lines.has(line)
      and (end == line.start.point() or end == line.end.point())
      and just_misses(lines, missed, end)
    :near_crossing(a, b, corner, missed) =>
      cross_at(lines, a, b, corner) and just_misses(lines, missed, corner)
    :shallow(a, b, corner) => cross_at(lines, a, b, corner) and are_nearly_parallel(a, b, 6)
    :too_small(_, _) | :near_square(_, _) => false
  }
}

spec fn cross_at(lines: [Segment], a: Segment, b: Segment, corner: Point) -> Bool {
  lines.has(a) and lines.has(b) and a.crossing(b) == corner
}

spec fn just_misses(lines: [Segment], line: Segment, point: Point) -> Bool {
  lines.has(line) and comes_within(line, 18, point) and not line.has(point)
}
