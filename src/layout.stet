// Decides where the key's headings and thumbnails go.
import ./puzzle { Puzzle }
import ./shapes { Shape }
import ./sizes { Measure }

pub const thumbnail_width = 144
const columns = 6
const column_gap = 24
const column_step = thumbnail_width + column_gap
pub const width = columns * column_step - column_gap

const heading_height = 66
const number_height = 38  // Below each thumbnail.

// Positions are of top left corners, measured from that of the whole layout.
pub data Heading { measure: Measure, count: Size, x: Int, y: Int, width: Int }
pub data Cell { shape: Shape, x: Int, y: Int }
pub data Layout { headings: List<Heading>, cells: List<Cell>, height: Int }

// A group goes beside the one before it if they both fit in one row, and otherwise starts below it.
pub fn arrange(puzzle: Puzzle, thumbnail_height: Int) -> Layout {
  claim is_permutation(result.cells.map(cell => cell.shape), puzzle.answers)
  claim result.cells.size == puzzle.total()

  row_step = thumbnail_height + number_height
  groups = sizes.groups(puzzle)
  var headings = List<Heading>(), cells = List<Cell>()
  var top = 0, bottom = 0, first_column = 0
  for done, group in groups {
    invariant cells.map(cell => cell.shape) == groups[..done].flat_map(earlier => earlier.shapes)

    count = group.shapes.size
    if first_column + count > columns {
      top = bottom
      first_column = 0
    }

    (x, y) = (first_column * column_step, top + heading_height)
    headings.push(Heading {
      measure: group.measure,
      count,
      x,
      y: top,
      width: min(count, columns) * column_step - column_gap,
    })

    cells.append(rows(group.shapes, x, y, row_step))
    bottom = y + count.ceil_div(columns) * row_step
    first_column += count
  }

  Layout { headings, cells, height: bottom }
}

fn rows(shapes: [Shape], x: Int, y: Int, row_step: Int) -> List<Cell> {
  claim result.map(cell => cell.shape) == shapes

  List.filled_by(shapes.size, at => Cell {
    shape: shapes[at],
    x: x + at % columns * column_step,
    y: y + at / columns * row_step,
  })
}
