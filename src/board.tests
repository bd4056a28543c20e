fn any_board() -> Board {
  frame = each(Frame.all)
  Board { frame, divisions: each(frame.divisions()) }
}

fn pegs(board: Board, view: View) -> Set<Peg> {
  Set.of(board.spots().map(spot => board.peg(view, spot)))
}

test "a board has the same pegs from every view, so none of them was rounded" {
  board = any_board()
  for view in board.frame.views(:kaleidoscope) {
    expect pegs(board, view) == pegs(board, View { corner: 0 })
  }

  for side in board.frame.sides() {
    expect side.dx() % board.divisions == 0 and side.dy() % board.divisions == 0
  }
}

test "a spot is on just those sides that its peg is on" {
  board = any_board()
  for spot in board.spots() {
    point = board.peg(View { corner: 0 }, spot).point()
    expect board.sides_at(spot) == board.frame.sides().count(side => side.has(point))
  }
}

test "the mirror stands upright in the middle of the frame" {
  board = any_board()
  views = board.frame.views(:mirror)
  for spot in board.spots() {
    peg = board.peg(views[0], spot)
    expect board.peg(views[1], spot) == Peg { x: 720 - peg.x, y: peg.y }
  }
}

expect Board { frame: :triangle, divisions: 4 }.spots().size == 15
expect Board { frame: :square, divisions: 4 }.spots().size == 25
expect Board { frame: :hexagon, divisions: 2 }.spots().size == 19
