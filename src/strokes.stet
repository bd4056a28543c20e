// The text that a figure is kept in. Each line is a stroke through some points, as in
// `0,4 4,0 8,4`.
import ./geometry { Segment }

// The order in which `print` lists segments.
pub fn in_order(segments: [Segment]) -> List<Segment> {
  claim is_permutation(result, segments)

  segments.sorted_by(line => (line.start.x, line.start.y, line.end.x, line.end.y))
}

pub fn print(segments: [Segment]) -> Text {
  in_order(segments)
    .map(line => "{line.start.x},{line.start.y} {line.end.x},{line.end.y}\n")
    .join("")
}
