// Sorts a puzzle's shapes into groups of one size.
import ./figure { Figure }
import ./fraction { Fraction }
import ./geometry { Point, extent }
import ./puzzle { Puzzle }
import ./regions { Web }
import ./shapes { Shape }
import ./source { Source }

// A triangle is sized by its regions, since few have just the same area. A square is sized by its
// area in lowest terms, as a share of a seeded figure's frame or in the units of a file.
pub type Measure = regions(Int) | share(Fraction) | area(Fraction)

pub fn Measure.label(self) -> Text {
  match self {
    :regions(count) => count.with_noun("region")
    :share(Fraction { top: 1, bottom: 1 }) => "The whole frame"
    :share(Fraction { top, bottom }) => "{top}/{bottom} of the frame"
    :area(Fraction { top, bottom: 1 }) => "Area {top}"
    :area(Fraction { top, bottom }) => "Area {top}/{bottom}"
  }
}

pub data Group { measure: Measure, shapes: List<Shape> }

data Measured { shape: Shape, measure: Measure }

// Returns the groups from the smallest size up, with the smallest shapes first in each.
pub fn groups(puzzle: Puzzle, source: Source) -> List<Group> {
  claim is_permutation(result.flat_map(group => group.shapes), puzzle.answers)
  claim every group in result { group.shapes.size > 0 }

  web = Web.of(puzzle.figure)
  ordered = by_rank(puzzle)
  var entries =
    ordered.map(shape => Measured { shape, measure: measure(puzzle.figure, web, source, shape) })
  spec unsorted = entries
  prove unsorted.map(entry => entry.shape) == ordered
  entries.sort_with((a, b) => a.measure.amount().compare(b.measure.amount()) < 0)
  gather(entries)
}

fn by_rank(puzzle: Puzzle) -> List<Shape> {
  claim is_permutation(result, puzzle.answers)

  var ranked = puzzle.answers.map(shape => (shape, Rank.of(shape.corners(puzzle.figure))))
  prove ranked.map(pair => pair.0) == puzzle.answers
  ranked.sort_with((a, b) => a.1.is_before(b.1))
  ranked.map(pair => pair.0)
}

// Starts a new group wherever the measure changes.
fn gather(entries: [Measured]) -> List<Group> {
  claim result.flat_map(group => group.shapes) == entries.map(entry => entry.shape)
  claim every group in result { group.shapes.size > 0 }

  var found = List<Group>()
  for at, entry in entries {
    invariant found.flat_map(group => group.shapes) == entries[..at].map(done => done.shape)

    if found.size > 0 and found[found.size - 1].measure == entry.measure {
      found[found.size - 1].shapes.push(entry.shape)
    } else {
      found.push(Group { measure: entry.measure, shapes: [entry.shape] })
    }
  }

  found
}

fn measure(figure: Figure, web: Web, source: Source, shape: Shape) -> Measure {
  match shape {
    :triangle(_, _, _) => :regions(web.regions_in(shape))
    :square(a, b, _, _) => {
      side = figure.segments[a]
      width = side.offset(figure.segments[b].start.point())
      unit = if source is :drawn(drawing) { drawing.zoom.factor } else { extent }
      area = Fraction.in_lowest_terms(width * width, side.length_squared() * unit * unit)
      if source is :drawn(_) { :area(area) } else { :share(area) }
    }
  }
}

fn Measure.amount(self) -> Fraction {
  match self {
    :regions(count) => Fraction { top: count, bottom: 1 }
    :share(area) | :area(area) => area
  }
}

// What decides where a thumbnail goes within its group. It's exact, since any rounding would part
// some shapes that tie, and tie some that don't.
data Rank { area: Fraction, middle_y: Fraction, middle_x: Fraction }

fn Rank.of(corners: [Point]) -> Rank {
  var common: i128 = 1
  for corner in corners { common *= corner.scale }

  // These are all enlarged by `common`, which makes them whole.
  var twice_area: i128 = 0, x_sum: i128 = 0, y_sum: i128 = 0
  for at, here in corners {
    next = corners[(at + 1) % corners.size]
    factor = common / here.scale
    twice_area += factor / next.scale * (here.x * next.y - next.x * here.y)
    x_sum += factor * here.x
    y_sum += factor * here.y
  }

  Rank {
    area: Fraction { top: twice_area.abs(), bottom: common * 2 },
    middle_y: Fraction { top: y_sum, bottom: common * corners.size },
    middle_x: Fraction { top: x_sum, bottom: common * corners.size },
  }
}

// Orders shapes by area, and then as on a page.
fn Rank.is_before(self, other: Rank) -> Bool {
  var order = @area.compare(other.area)
  if order == 0 { order = @middle_y.compare(other.middle_y) }
  if order == 0 { order = @middle_x.compare(other.middle_x) }
  order < 0
}
