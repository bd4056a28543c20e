import ./sketch { line }

test "pieces that touch, overlap or repeat become one segment" {
  expect Figure.of([line(0, 0, 2, 1), line(2, 1, 6, 3)]).segments == [line(0, 0, 6, 3)]
  expect Figure.of([line(3, 4, 3, 9), line(3, 0, 3, 5)]).segments == [line(3, 0, 3, 9)]
  expect Figure.of([line(0, 9, 9, 0), line(4, 5, 5, 4)]).segments == [line(0, 9, 9, 0)]
  expect Figure.of([line(0, 0, 5, 0), line(5, 0, 0, 0)]).segments == [line(0, 0, 5, 0)]
}

test "a gap, a bend or a step keeps two pieces apart" {
  other = each(line(5, 0, 9, 0), line(4, 0, 720, 1), line(0, 1, 4, 1))
  expect Figure.of([line(0, 0, 4, 0), other]).segments == [line(0, 0, 4, 0), other]
}

test "a piece that fills a gap joins both sides of it" {
  pieces = [line(0, 0, 1, 1), line(5, 5, 6, 6), line(3, 3, 4, 4), line(1, 1, 5, 5)]
  expect Figure.of(pieces).segments == [line(0, 0, 6, 6)]
}
