// Counts the regions that a figure's lines cut a shape into.
import graph { UnionFind }
import ./figure { Figure }
import ./geometry { Point }
import ./shapes { Shape }

// The figure as a graph. Its nodes are the ends and crossings, and a link joins two that are next
// to each other on a line.
pub type Web { figure: Figure, nodes: List<Point>, links: List<(Size, Size)> }

pub fn Web.of(figure: Figure) -> Web {
  var numbers = Map<Point, Size>(), links = List<(Size, Size)>()
  for line in figure.segments {
    var stops = figure.segments.filter_map(other => line.crossing(other)?.reduced())
    stops.extend([line.start.point(), line.end.point()])
    stops.sort_with((a, b) => a.is_before(b))
    stops.dedup()
    for stop in stops {
      if not numbers.has(stop) { numbers[stop] = numbers.size }
    }

    for at in 1..stops.size { links.push((numbers[stops[at - 1]], numbers[stops[at]])) }
  }

  Web { figure, nodes: numbers.keys(), links }
}

// Adds the links that are in the shape or on its edge, one at a time. Each that joins two nodes
// which were already connected closes off one more region.
pub fn Web.regions_in(self, shape: Shape) -> Int {
  var is_inside = List.filled(@nodes.size, true)
  corners = shape.corners(@figure)
  for side in shape.sides(@figure) {
    inward = corners.sum(corner => side.offset(corner).sign()).sign()
    for at, node in @nodes {
      if side.offset(node).sign() == -inward { is_inside[at] = false }
    }
  }

  var connected = UnionFind(), regions = 0
  for (a, b) in @links {
    if is_inside[a] and is_inside[b] and not connected.union(a, b) { regions += 1 }
  }

  regions
}
