import cli
import io
import system
import ./board { Frame }
import ./key
import ./question
import ./search { Request, Total }
import ./shapes { Kind }
import ./source { Source }
import ./strokes

// Makes a shape-counting puzzle, as SVG. The same options always give the same figure.
data Options {
  sheet: Sheet,
  shape: Kind = :triangles,  // what to count
  frame: Frame?,             // the figure's outline, which by default is the shape that's counted
  total: Total = 24,         // how many shapes to aim for
  seed: Int = 1,             // which figure to make
  out: cli.File?,            // where to save the sheet, which is otherwise printed
} where shape is :triangles or (frame else :square) is :square, "squares need --frame square"

type Sheet =
  | puzzle  // the figure and its question
  | key     // the total, and a thumbnail of each shape
  | count   // the total, and how many there are of each size, as text
  | lines   // the ends of each line in the figure, as text

Options is cli.Cli {
  sheet as "COMMAND",
  shape as "--shape",
  frame as "--frame",
  total as "-n --total",
  seed as "-s --seed",
  out as "-o --out"
}

const missed_total: u8 = 1
const write_failed: u8 = 3

fn Options.request(self) -> Request {
  claim result.kind == @shape and result.total == @total and result.seed == @seed

  own_frame: Frame = match @shape {
    :triangles => :triangle
    :squares => :square
  }

  Request { kind: @shape, frame: @frame else own_frame, total: @total, seed: @seed }
}

fn report(exit_code: u8, message: Str) -> u8 {
  io.report(exit_code, "how-many: {system.unquoted_line(message)}")
}

fn main() -> u8 {
  claim if result == 0 {
    every search.make(request) returned made { made.total() == request.total }
  }

  claim if result == 0 or result == missed_total {
    search.make.calls.size == 1 and io.save_or_print returned _
  }

  claim before question.draw(drawn, _) {
    any search.make(_) returned made { made == drawn }
  }

  claim before key.draw(drawn, _) {
    any search.make(_) returned made { made == drawn }
  }

  options = cli.read<Options>("how-many") catch e { return cli.report(e) }
  puzzle = search.make(options.request())
  source = Source.seeded(options.seed)
  output = match options.sheet {
    :puzzle => question.draw(puzzle, source)
    :key => key.draw(puzzle, source)
    :count => key.summary(puzzle, source)
    :lines => strokes.print(puzzle.figure.segments)
  }

  io.save_or_print(options.out?.path(), add => add(output)) catch e {
    return report(write_failed, "couldn't write the sheet: {e}")
  }

  if puzzle.total() == options.total { return 0 }
  found = puzzle.kind.counted(puzzle.total())
  report(missed_total, "this figure has {found}, the nearest to {options.total} that was found")
}
