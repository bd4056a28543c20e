import cli
import io
import system
import ./board { Frame }
import ./drawing { Drawing }
import ./gaps { keeps_gaps, keeps_narrower_gaps }
import ./intake
import ./key
import ./pen { PenWidth, default_pen, widest_line, widest_on_key }
import ./puzzle { Puzzle }
import ./question
import ./search { Request, Total }
import ./shapes { Kind }
import ./source { Source }
import ./strokes

// Makes a shape-counting puzzle, as SVG. The same options always give the same figure.
data Options {
  command: Command,
  shape: Kind = :triangles,  // what to count
  figure: cli.File?,  // a file of your own strokes, such as 0,4 4,0 8,4 0,4, to use with no search
  frame: Frame?,  // the figure's outline, which by default is the shape that's counted
  total: Total?,  // how many shapes to aim for (24 by default), or to expect of --figure
  seed: Int?,  // which figure to make (1 by default)
  pen: PenWidth = default_pen,  // the lines' width, from 4 to 24, where a frame is 720 wide
  out: cli.File?,  // where to save the sheet, which is otherwise printed
}
  where figure is none or (seed is none and frame is none),
    "--figure can't go with --seed or --frame",
    shape is :triangles or (frame else :square) is :square, "squares need --frame square"

type Command =
  | puzzle  // the figure and its question
  | key     // the total, and a thumbnail of each shape
  | count   // the total, and how many there are of each size, as text
  | lines   // the ends of each line in the figure, as text

Options is cli.Cli {
  command as "COMMAND",
  shape as "--shape",
  figure as "--figure",
  frame as "--frame",
  total as "-n --total",
  seed as "-s --seed",
  pen as "--pen",
  out as "-o --out"
}

const default_total = 24
const default_seed = 1

const missed_total: u8 = 1
const unusable_file: u8 = 2
const pen_too_wide: u8 = 2
const write_failed: u8 = 3
const rejected_figure: u8 = 4

data Failure { exit_code: u8, message: Text }

fn Options.request(self) -> Request {
  claim result.kind == @shape and result.total == (@total else 24) and result.seed == (@seed else 1)

  own_frame: Frame = match @shape {
    :triangles => :triangle
    :squares => :square
  }

  Request {
    kind: @shape,
    frame: @frame else own_frame,
    total: @total else default_total,
    seed: @seed else default_seed,
  }
}

// So a bold puzzle matches a key that was made with no --pen.
pub proof fn pen_never_changes_the_search(options: Options, pen: PenWidth) {
  claim Options { ..options, pen }.request() == options.request()
}

// Whether saving the output would replace the figure's file with something that isn't the figure.
type Overwrite = harmless | loses_figure | unknown(io.Error)

fn Options.overwrite(self) -> Overwrite {
  (some(figure), some(out)) = (@figure, @out) else return :harmless
  if @command is :lines { return :harmless }
  is_same = io.is_same_file(figure.path(), out.path()) catch e { return :unknown(e) }
  if is_same { :loses_figure } else { :harmless }
}

// Reads the figure from its file, or else searches for one. It comes with the total that's
// expected of it, if there is one.
fn Options.puzzle(self) -> (Puzzle, Source, Total?) {
  claim if @figure is none { intake.accept never called } else { search.make never called }

  if @figure is some(file) {
    (puzzle, drawing) = read_figure(file.path(), @shape)
    return (puzzle, :drawn(drawing), @total)
  }

  request = @request()
  (search.make(request), :seeded(request.seed), request.total)
}

fn read_figure(path: Path, kind: Kind) -> (Puzzle, Drawing) {
  text = io.read(path) catch e {
    fail Failure { exit_code: unusable_file, message: "couldn't read the figure: {e}" }
  }

  intake.accept(text, kind) catch refusal {
    fail match refusal {
      :unusable(message) => Failure { exit_code: unusable_file, message }
      :rejected(message) => Failure { exit_code: rejected_figure, message }
    }
  }
}

// Returns `wanted` if the output stays legible with it, and otherwise the widest pen that would do.
fn Command.widest_pen(self, puzzle: Puzzle, wanted: PenWidth) -> Int {
  claim if self is :puzzle and result >= wanted { keeps_gaps(puzzle.figure.segments, wanted + 4) }
  claim if self is :key and result >= wanted { keeps_gaps(puzzle.figure.segments, wanted + 5) }

  // A figure with no room for the default was rejected.
  proof keeps_narrower_gaps(puzzle.figure.segments, default_pen + 4, 18)
  proof keeps_narrower_gaps(puzzle.figure.segments, default_pen + 5, 18)
  if wanted == default_pen { return wanted }

  match self {
    :puzzle => widest_line(puzzle.figure, wanted)
    :key => widest_on_key(puzzle, wanted)
    :count | :lines => wanted
  }
}

fn Command.check_pen(self, puzzle: Puzzle, pen: PenWidth) {
  widest = @widest_pen(puzzle, pen)
  if widest >= pen { return }
  problem = "--pen {pen} would make this figure's lines run together"
  message = "{problem}. At the widest, its {@name} takes {widest}"
  fail Failure { exit_code: pen_too_wide, message }
}

fn Command.output(self, puzzle: Puzzle, source: Source, pen: PenWidth) -> Text {
  match self {
    :puzzle => question.draw(puzzle, source, pen)
    :key => key.draw(puzzle, source, pen)
    :count => key.summary(puzzle, source)
    :lines => match source {
      :seeded(_) => strokes.print(puzzle.figure.segments)
      :drawn(drawing) => strokes.print(drawing.figure.segments)
    }
  }
}

fn check_total(puzzle: Puzzle, source: Source, expected: Total) {
  if puzzle.total() == expected { return }
  found = puzzle.kind.counted(puzzle.total())
  message = match source {
    :seeded(_) => "this figure has {found}, the nearest to {expected} that was found"
    :drawn(_) => "this figure has {found}, and not {expected}"
  }

  fail Failure { exit_code: missed_total, message }
}

fn Failure.same_file() -> Failure {
  message = "--out and --figure are the same file, so the figure would be lost"
  Failure { exit_code: unusable_file, message }
}

fn Failure.unwritable(reason: io.Error) -> Failure {
  Failure { exit_code: write_failed, message: "couldn't write the sheet: {reason}" }
}

// The first step that fails is the one that's reported.
fn carry_out(options: Options) fails Failure {
  overwrite = options.overwrite()
  if overwrite is :loses_figure { fail Failure.same_file() }
  (puzzle, source, expected) = options.puzzle()
  options.command.check_pen(puzzle, options.pen)
  if overwrite is :unknown(reason) { fail Failure.unwritable(reason) }

  output = options.command.output(puzzle, source, options.pen)
  io.save_or_print(options.out?.path(), add => add(output)) catch e { fail Failure.unwritable(e) }
  if expected is some(total) { check_total(puzzle, source, total) }
}

spec fn was_made(puzzle: Puzzle) -> Bool {
  (any search.make(_) returned made { made == puzzle })
    or (any intake.accept(_, _) returned accepted { accepted.0 == puzzle })
}

// Whether `out` was found to be another file than any figure's that has been read.
spec fn is_apart_from_figure(out: Path) -> Bool {
  every io.read(figure, _) returned _ { io.is_same_file(figure, out) returned false }
}

fn main() -> u8 {
  claim if result == 0 {
    every search.make(request) returned made { made.total() == request.total }
  }

  claim if result == 0 {
    every Options.puzzle(given) returned made {
      given.total is none or given.total == made.0.total()
    }
  }

  claim if result == 0 or result == missed_total {
    search.make.calls.size + intake.accept.calls.size == 1 and io.save_or_print returned _
  }

  claim if result == unusable_file or result == rejected_figure { io.save_or_print never called }
  claim never uses Stdout except [io.save_or_print, cli.read, cli.report]

  // Only `lines`, whose output is the figure, may be saved over the file that it came from.
  claim never uses files except [files.read, io.save_or_print]
  claim before io.save_or_print(out, _) {
    if out is some(path) { is_apart_from_figure(path) or Command.output(:lines) called }
  }

  claim before question.draw(drawn, _, _) { was_made(drawn) }
  claim before key.draw(drawn, _, _) { was_made(drawn) }
  claim before key.summary(counted, _) { was_made(counted) }

  // No pen closes a gap.
  claim before question.draw(drawn, _, pen) { keeps_gaps(drawn.figure.segments, pen + 4) }
  claim before key.draw(drawn, _, pen) { keeps_gaps(drawn.figure.segments, pen + 5) }

  options = cli.read<Options>("how-many") catch e { return cli.report(e) }
  carry_out(options) catch failure {
    return io.report(failure.exit_code, "how-many: {system.unquoted_line(failure.message)}")
  }

  0
}
