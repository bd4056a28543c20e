// Decides where the key's headings and thumbnails go.
import ./puzzle { Puzzle }
import ./shapes { Shape }
import ./sizes { Measure }
import ./source { Source }

pub const thumbnail_width = 144
const columns = 6
const column_gap = 24
const column_step = thumbnail_width + column_gap
pub const width = columns * column_step - column_gap

const heading_height = 66
const number_height = 38  // Below each thumbnail.

// Positions are of top left corners, measured from that of the whole layout.
pub data Heading { measure: Measure, count: Size, x: Int, y: Int, width: Int }
pub data Cell { shape: Shape, x: Int, y: Int }
pub data Layout { headings: List<Heading>, cells: List<Cell>, height: Int }

// Whether cells of this height all lie within a layout that ends at `bottom`.
spec fn are_on_page(cells: [Cell], height: Int, bottom: Int) -> Bool {
  every cell in cells {
    0 <= cell.x <= width - thumbnail_width and 0 <= cell.y <= bottom - height
  }
}

// Whether each cell is wholly below or to the right of each one before it.
spec fn are_apart(cells: [Cell], height: Int) -> Bool {
  every j in 0..cells.size {
    every i in 0..j { cells[i].ends_before(cells[j].x, cells[j].y, height) }
  }
}

spec fn Cell.ends_before(self, x: Int, y: Int, height: Int) -> Bool {
  @x + thumbnail_width < x or @y + height <= y
}

// A group goes beside the one before it if they both fit in one row, and otherwise starts below it.
pub fn arrange(puzzle: Puzzle, source: Source, thumbnail_height: Size) -> Layout {
  claim is_permutation(result.cells.map(cell => cell.shape), puzzle.answers)
  claim result.cells.size == puzzle.total()
  claim are_on_page(result.cells, thumbnail_height + number_height, result.height)
  claim are_apart(result.cells, thumbnail_height + number_height)

  row_step = thumbnail_height + number_height
  groups = sizes.groups(puzzle, source)
  var headings = List<Heading>(), cells = List<Cell>()
  var top = 0, bottom = 0, first_column = 0
  for done, group in groups {
    invariant cells.map(cell => cell.shape) == groups[..done].flat_map(earlier => earlier.shapes)
    invariant top >= 0 and first_column >= 0 and bottom >= 0
    invariant are_on_page(cells, row_step, bottom) and are_apart(cells, row_step)
    invariant if first_column < columns {
      bottom <= top + heading_height + row_step
        and every cell in cells { cell.ends_before(first_column * column_step, top, row_step) }
    }

    count = group.shapes.size
    span = max(count, heading_columns(group.measure))
    if first_column + span > columns {
      top = bottom
      first_column = 0
    }

    (x, y) = (first_column * column_step, top + heading_height)
    headings.push(Heading {
      measure: group.measure,
      count,
      x,
      y: top,
      width: min(span, columns) * column_step - column_gap,
    })

    cells.append(rows(group.shapes, x, y, row_step))
    bottom = y + count.ceil_div(columns) * row_step
    first_column += span
  }

  Layout { headings, cells, height: bottom }
}

// A tilted square's area can have 18 digits, and a column has room for 9.
fn heading_columns(measure: Measure) -> Int {
  if measure is :area(_) and measure.label().size > "Area 123456/789".size { 2 } else { 1 }
}

fn rows(shapes: [Shape], x: Int, y: Int, row_step: Int) -> List<Cell> {
  claim result.map(cell => cell.shape) == shapes
  claim if row_step >= 0 { are_apart(result, row_step) }
  claim if row_step >= 0 {
    every cell in result {
      x <= cell.x <= x + (min(shapes.size, columns) - 1) * column_step
        and y <= cell.y <= y + (shapes.size.ceil_div(columns) - 1) * row_step
    }
  }

  List.filled_by(shapes.size, at => Cell {
    shape: shapes[at],
    x: x + at % columns * column_step,
    y: y + at / columns * row_step,
  })
}
