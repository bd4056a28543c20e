import cli
import io
import system
import ./board { Frame }
import ./intake
import ./key
import ./puzzle { Puzzle }
import ./question
import ./room
import ./search { Request, Total }
import ./shapes { Kind }
import ./source { Source }
import ./strokes
import ./svg { PenWidth }

// Makes a shape-counting puzzle, as SVG. The same options always give the same figure.
data Options {
  sheet: Sheet,
  shape: Kind = :triangles,  // what to count
  figure: cli.File?,  // a file of your own strokes, such as 0,4 4,0 8,4 0,4, to use with no search
  frame: Frame?,  // the figure's outline, which by default is the shape that's counted
  total: Total?,  // how many shapes to aim for (24 by default), or to expect of --figure
  seed: Int?,  // which figure to make (1 by default)
  pen: PenWidth = svg.default_pen,  // the lines' width, from 4 to 24, where a frame is 720 wide
  out: cli.File?,  // where to save the sheet, which is otherwise printed
}
  where figure is none or (seed is none and frame is none),
    "--figure can't go with --seed or --frame",
    shape is :triangles or (frame else :square) is :square, "squares need --frame square"

type Sheet =
  | puzzle  // the figure and its question
  | key     // the total, and a thumbnail of each shape
  | count   // the total, and how many there are of each size, as text
  | lines   // the ends of each line in the figure, as text

Options is cli.Cli {
  sheet as "COMMAND",
  shape as "--shape",
  figure as "--figure",
  frame as "--frame",
  total as "-n --total",
  seed as "-s --seed",
  pen as "--pen",
  out as "-o --out"
}

const default_total = 24
const default_seed = 1

const missed_total: u8 = 1
const unusable_file: u8 = 2
const pen_too_wide: u8 = 2
const write_failed: u8 = 3
const rejected_figure: u8 = 4

fn Options.request(self) -> Request {
  claim result.kind == @shape and result.total == (@total else 24) and result.seed == (@seed else 1)

  own_frame: Frame = match @shape {
    :triangles => :triangle
    :squares => :square
  }

  Request {
    kind: @shape,
    frame: @frame else own_frame,
    total: @total else default_total,
    seed: @seed else default_seed,
  }
}

// So a bold puzzle matches a key that was made with no --pen.
pub proof fn pen_never_changes_the_search(options: Options, pen: PenWidth) {
  claim Options { ..options, pen }.request() == options.request()
}

fn report(exit_code: u8, message: Str) -> u8 {
  io.report(exit_code, "how-many: {system.unquoted_line(message)}")
}

// Whether saving the sheet would replace the figure's file with something that isn't the figure.
fn Options.would_lose_figure(self) -> Bool {
  (some(figure), some(out)) = (@figure, @out) else return false
  @sheet is not :lines and io.is_same_file(figure.path(), out.path())
}

// Reads the figure from its file, or else searches for one.
fn Options.puzzle(self) -> (Puzzle, Source) {
  claim if @figure is none { intake.accept never called } else { search.make never called }

  if @figure is some(file) {
    (puzzle, drawing) = intake.accept(io.read(file.path()), @shape)
    return (puzzle, :drawn(drawing))
  }

  request = @request()
  (search.make(request), :seeded(request.seed))
}

// Returns `wanted` if the sheet stays legible with it, and otherwise the widest pen that would do.
fn Sheet.widest_pen(self, puzzle: Puzzle, wanted: PenWidth) -> Int {
  if wanted == svg.default_pen { return wanted }  // A figure with no room for this was rejected.

  match self {
    :puzzle => room.widest_line(puzzle.figure, wanted)
    :key => key.widest_pen(puzzle, wanted)
    :count | :lines => wanted
  }
}

fn Sheet.text(self, puzzle: Puzzle, source: Source, pen: PenWidth) -> Text {
  match self {
    :puzzle => question.draw(puzzle, source, pen)
    :key => key.draw(puzzle, source, pen)
    :count => key.summary(puzzle, source)
    :lines => match source {
      :seeded(_) => strokes.print(puzzle.figure.segments)
      :drawn(drawing) => strokes.print(drawing.figure.segments)
    }
  }
}

spec fn was_made(puzzle: Puzzle) -> Bool {
  (any search.make(_) returned made { made == puzzle })
    or (any intake.accept(_, _) returned accepted { accepted.0 == puzzle })
}

// Whether `out` was found to be another file than any figure's that has been read.
spec fn is_apart_from_figure(out: Path) -> Bool {
  every io.read(figure, _) returned _ { io.is_same_file(figure, out) returned false }
}

fn main() -> u8 {
  claim if result == 0 {
    every search.make(request) returned made { made.total() == request.total }
  }

  claim if result == 0 {
    every Options.puzzle(given) returned made {
      given.total is none or given.total == made.0.total()
    }
  }

  claim if result == 0 or result == missed_total {
    search.make.calls.size + intake.accept.calls.size == 1 and io.save_or_print returned _
  }

  claim if result == unusable_file or result == rejected_figure { io.save_or_print never called }
  claim never uses Stdout except [io.save_or_print, cli.read, cli.report]

  // Only `lines`, whose output is the figure, may be saved over the file that it came from.
  claim never uses files except [files.read, io.save_or_print]
  claim before io.save_or_print(out, _) {
    if out is some(path) { is_apart_from_figure(path) or Sheet.text(:lines) called }
  }

  claim before question.draw(drawn, _, _) { was_made(drawn) }
  claim before key.draw(drawn, _, _) { was_made(drawn) }
  claim before key.summary(counted, _) { was_made(counted) }

  // No pen closes a gap. With the default, that follows from what every Puzzle claims.
  claim before question.draw(drawn, _, pen) {
    pen == 4 or room.keeps_gaps(drawn.figure.segments, pen + 4)
  }

  claim before key.draw(drawn, _, pen) {
    pen == 4 or room.keeps_gaps(drawn.figure.segments, pen + 5)
  }

  options = cli.read<Options>("how-many") catch e { return cli.report(e) }

  // If the files can't be compared, nothing is saved. But any fault in the figure is told first.
  var unusable_path: io.Error? = none
  would_lose_figure = options.would_lose_figure() catch e {
    unusable_path = e
    false
  }

  if would_lose_figure {
    problem = "--out and --figure are the same file, so the figure would be lost"
    return report(unusable_file, problem)
  }

  (puzzle, source) = options.puzzle() catch e {
    return match e {
      io.Error(reason) => report(unusable_file, "couldn't read the figure: {reason}")
      intake.Refusal(:unusable(message)) => report(unusable_file, message)
      intake.Refusal(:rejected(message)) => report(rejected_figure, message)
    }
  }

  widest = options.sheet.widest_pen(puzzle, options.pen)
  if widest < options.pen {
    problem = "--pen {options.pen} would make this figure's lines run together"
    return report(pen_too_wide, "{problem}. At the widest, its {options.sheet.name} takes {widest}")
  }

  output = options.sheet.text(puzzle, source, options.pen)
  {
    if unusable_path is some(problem) { fail problem }
    io.save_or_print(options.out?.path(), add => add(output))
  } catch e {
    return report(write_failed, "couldn't write the sheet: {e}")
  }

  wanted: Total? = if source is :seeded(_) { options.request().total } else { options.total }
  total = wanted else return 0
  if puzzle.total() == total { return 0 }
  found = puzzle.kind.counted(puzzle.total())
  report(missed_total, match source {
    :seeded(_) => "this figure has {found}, the nearest to {total} that was found"
    :drawn(_) => "this figure has {found}, and not {total}"
  })
}
