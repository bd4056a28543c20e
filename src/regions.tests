import ./geometry { Segment }
import ./sketch { flag, line, pentagram, polygon, triangle_grid }

// The number of regions in each triangle, from the fewest up.
fn region_counts(pieces: [Segment]) -> List<Int> {
  figure = Figure.of(pieces)
  web = Web.of(figure)
  shapes.find(figure, :triangles).map(shape => web.regions_in(shape)).sorted()
}

// Expands pairs of a number of regions and how many triangles have that many.
fn tally(pairs: [(Int, Int)]) -> List<Int> {
  pairs.flat_map(((regions, times)) => List.filled(times, regions))
}

test "well-known puzzles break down in their well-known ways" {
  expect region_counts(flag()) == tally([(1, 8), (2, 4), (4, 4)])
  expect region_counts(pentagram()) == tally([(1, 10), (2, 10), (3, 10), (5, 5)])
  expect region_counts(triangle_grid(4)) == tally([(1, 16), (4, 7), (9, 3), (16, 1)])
}

test "an island is a region, and a line that closes nothing off makes none" {
  frame = polygon([(0, 0), (700, 0), (0, 700)])
  expect region_counts(frame + polygon([(50, 50), (200, 50), (50, 200)])) == [1, 2]
  expect region_counts(frame + [line(0, 0, 100, 100), line(300, 50, 400, 50)]) == [1]
}

test "lines outside a shape don't count, even where they touch it" {
  outside = [line(700, 0, 700, 700), line(0, 700, 700, 700)]
  expect region_counts(polygon([(0, 0), (700, 0), (0, 700)]) + outside) == [1, 1]
}
