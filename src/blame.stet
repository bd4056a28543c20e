// Traces a fault in an enlarged figure back to the editor's file.
import ./decimals
import ./drawing { Drawing }
import ./fault { Fault }
import ./geometry { Point, Segment }
import ./legibility { min_gap }

pub fn message(drawing: Drawing, fault: Fault) -> Text {
  (reason, places): (Str, List<Point>) = match fault {
    :near_end(_, at, _) | :near_crossing(_, _, at, _) => ("strokes almost meet", [at])
    :shallow(_, _, at) => ("strokes make a shallow angle", [at])
    :too_small(_, corners) => ("a shape is too small, with corners", copy corners)
    :near_square(_, corners) => ("there's a near square, with corners", copy corners)
  }

  in_file = places.map(place => decimals.coordinates(drawing.zoom.undone(place))).join(" ")
  "{listed(line_numbers(drawing, fault))}: {reason} at {in_file}"
}

fn line_numbers(drawing: Drawing, fault: Fault) -> List<Int> {
  drawing.strokes
    .filter(stroke => stroke.pieces.any(piece => is_part_of(fault, drawing.zoom.enlarged(piece))))
    .map(stroke => stroke.line_number)
}

// A segment may be merged from many pieces, of which only some have ink in the fault.
fn is_part_of(fault: Fault, piece: Segment) -> Bool {
  match fault {
    :near_end(line, end, missed) => inks(piece, line, end) or inks_near(piece, missed, end)
    :near_crossing(a, b, at, missed) =>
      inks(piece, a, at) or inks(piece, b, at) or inks_near(piece, missed, at)
    :shallow(a, b, at) => inks(piece, a, at) or inks(piece, b, at)
    :too_small(sides, corners) | :near_square(sides, corners) => any at in 0..sides.size {
      inks_between(piece, sides[at], corners[(at - 1).floor_mod(sides.size)], corners[at])
    }
  }
}

fn inks(piece: Segment, line: Segment, point: Point) -> Bool {
  piece.joins(line) and piece.has(point)
}

fn inks_near(piece: Segment, line: Segment, point: Point) -> Bool {
  piece.joins(line) and piece.is_within(min_gap, point)
}

// A piece that only touches p or q from outside doesn't count.
fn inks_between(piece: Segment, line: Segment, p: Point, q: Point) -> Bool {
  (first, last) = if p.is_before(q) { (p, q) } else { (q, p) }
  piece.joins(line) and piece.start.point().is_before(last) and first.is_before(piece.end.point())
}

// As in "line 3" or "lines 1, 2 and 5".
fn listed(numbers: [Int]) -> Text {
  last = numbers.last() else panic("some stroke makes a fault")
  others = numbers[..numbers.size - 1].map(number => "{number}").join(", ")
  if others.is_empty() { "line {last}" } else { "lines {others} and {last}" }
}
