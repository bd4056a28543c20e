import ./board { Frame }
import ./figure { Figure }
import ./geometry { Peg }

fn marks(frame: Frame, symmetry: Symmetry) -> List<Mark> {
  maker = MarkMaker(Board { frame, divisions: each(frame.divisions()) }, each(Kind.all), symmetry)
  var rng = random.new(1)
  List.filled_by(40, _ => maker.mark(edit rng))
}

test "no mark has a loose end" {
  frame = each(Frame.all)
  for mark in marks(frame, each(Symmetry.all)) {
    lines = Figure.of(frame.sides() + mark.pieces).segments
    for line in lines {
      for end in [line.start, line.end] { expect lines.count(other => other.has(end.point())) >= 2 }
    }
  }
}

test "a mirrored mark is the same on the left as on the right" {
  for mark in marks(each(Frame.all), :mirror) {
    for piece in mark.pieces {
      start = Peg { x: 720 - piece.start.x, y: piece.start.y }
      end = Peg { x: 720 - piece.end.x, y: piece.end.y }
      expect Segment.between(start, end) is some(image) and mark.pieces.has(image)
    }
  }
}
