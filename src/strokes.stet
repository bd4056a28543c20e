// The text that a figure is kept in. Each line is a stroke through points, as in `0,4 4,0 8,4`.
import ./geometry { Coordinate, Peg, Segment }

// A piece runs from each point of the stroke to the next.
pub data Stroke { line_number: Int, pieces: List<Segment> }

pub table Mistake | message: Str {
  not_a_point     | "a point is two whole numbers from 0 to 720, as in 4,0"
  repeated_point  | "a point repeats the one before it"
  lone_point      | "a stroke needs two or more points"
  lone_return     | "a carriage return has no line feed after it"
}

pub data BadLine { line_number: Int, mistake: Mistake }

// Some editors put this at the start of a file, and don't show it.
const byte_order_mark = "\u{feff}"

// Fails at the first bad line. It takes bytes, since a comment may be in any encoding.
pub fn parse(text: [u8]) -> List<Stroke> {
  var found = List<Stroke>(), line_number = 0
  unix_text = (text.strip_prefix(byte_order_mark) else text).replace("\r\n", "\n")
  for line in unix_text.split('\n') {
    line_number += 1
    pieces = parse_line(line) catch mistake { fail BadLine { line_number, mistake } }
    if not pieces.is_empty() { found.push(Stroke { line_number, pieces }) }
  }

  found
}

fn parse_line(line: [u8]) -> List<Segment> {
  // Some editors start a new line here, so a comment could swallow a stroke that they show.
  if line.has('\r') { fail Mistake.lone_return }

  spaced = line.cut('#').0.replace("\t", " ")
  pegs = spaced.split(' ')
    .filter(word => not word.is_empty())
    .map(word => parse_peg(word) else fail Mistake.not_a_point)
  if pegs.size == 1 { fail Mistake.lone_point }

  var pieces = List<Segment>()
  for at in 1..pegs.size {
    pieces.push(Segment.between(pegs[at - 1], pegs[at]) else fail Mistake.repeated_point)
  }

  pieces
}

fn parse_peg(word: [u8]) -> Peg? {
  (x, y) = word.cut(',')
  Peg { x: try parse_coordinate(x), y: try parse_coordinate(try y) }
}

fn parse_coordinate(digits: [u8]) -> Coordinate? { Coordinate.of(try digits.parse_digits(10)) }

pub fn print(segments: [Segment]) -> Text {
  geometry.in_order(segments)
    .map(line => "{line.start.x},{line.start.y} {line.end.x},{line.end.y}\n")
    .join("")
}
