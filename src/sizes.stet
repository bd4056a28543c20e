// Sorts a puzzle's shapes into groups of one size.
import ./figure { Figure }
import ./geometry { extent }
import ./puzzle { Puzzle }
import ./regions { Web }
import ./shapes { Shape }
import ./source { Source }

// A triangle is sized by its regions, since few have just the same area. A square is sized by its
// area in lowest terms, as a share of a seeded figure's frame or in the units of a file.
pub type Measure = regions(Int) | share(top: Int, bottom: Int) | area(top: Int, bottom: Int)

pub fn Measure.label(self) -> Text {
  match self {
    :regions(count) => count.with_noun("region")
    :share(1, 1) => "The whole frame"
    :share(top, bottom) => "{top}/{bottom} of the frame"
    :area(top, 1) => "Area {top}"
    :area(top, bottom) => "Area {top}/{bottom}"
  }
}

pub data Group { measure: Measure, shapes: List<Shape> }

data Measured { shape: Shape, measure: Measure }

// Returns the groups from the smallest size up, with the smallest shapes first in each.
pub fn groups(puzzle: Puzzle, source: Source) -> List<Group> {
  claim is_permutation(result.flat_map(group => group.shapes), puzzle.answers)
  claim every group in result { group.shapes.size > 0 }

  web = Web.of(puzzle.figure)
  ordered = puzzle.answers.sorted_by(shape => place_in_group(puzzle.figure, shape))
  var entries =
    ordered.map(shape => Measured { shape, measure: measure(puzzle.figure, web, source, shape) })
  spec unsorted = entries
  prove unsorted.map(entry => entry.shape) == ordered
  entries.sort_with((a, b) => a.measure.is_below(b.measure))
  gather(entries)
}

// Starts a new group wherever the measure changes.
fn gather(entries: [Measured]) -> List<Group> {
  claim result.flat_map(group => group.shapes) == entries.map(entry => entry.shape)
  claim every group in result { group.shapes.size > 0 }

  var found = List<Group>()
  for at, entry in entries {
    invariant found.flat_map(group => group.shapes) == entries[..at].map(done => done.shape)

    if found.size > 0 and found[found.size - 1].measure == entry.measure {
      found[found.size - 1].shapes.push(entry.shape)
    } else {
      found.push(Group { measure: entry.measure, shapes: [entry.shape] })
    }
  }

  found
}

fn measure(figure: Figure, web: Web, source: Source, shape: Shape) -> Measure {
  match shape {
    :triangle(_, _, _) => :regions(web.regions_in(shape))
    :square(a, b, _, _) => {
      side = figure.segments[a]
      width = side.offset(figure.segments[b].start.point())
      unit = if source is :drawn(drawing) { drawing.zoom.factor } else { extent }
      (top, bottom) = lowest_terms(width * width, side.length_squared() * unit * unit)
      if source is :drawn(_) { :area(top, bottom) } else { :share(top, bottom) }
    }
  }
}

fn lowest_terms(top: Int, bottom: Int) -> (Int, Int) {
  common = top.gcd(bottom)
  (top / common, bottom / common)
}

fn Measure.fraction(self) -> (Int, Int) {
  match self {
    :regions(count) => (count, 1)
    :share(top, bottom) | :area(top, bottom) => (top, bottom)
  }
}

fn Measure.is_below(self, other: Measure) -> Bool {
  (mine, theirs) = (@fraction(), other.fraction())
  i128(mine.0) * theirs.1 < i128(theirs.0) * mine.1
}

// Orders shapes by area, and then as on a page. It's rounded so that a shape and its mirror image
// tie, and it only decides where a thumbnail goes within its group.
fn place_in_group(figure: Figure, shape: Shape) -> (F64, F64, F64) {
  corners = shape.corners(figure).map(corner => corner.floats())
  var twice_area = 0.0, x_sum = 0.0, y_sum = 0.0
  for at, (x, y) in corners {
    (next_x, next_y) = corners[(at + 1) % corners.size]
    twice_area += x * next_y - next_x * y
    x_sum += x
    y_sum += y
  }

  (twice_area.abs().round(), y_sum.round(), x_sum.round())
}
