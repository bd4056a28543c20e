import ./sketch { line }

test "segments are printed from their first end, and sorted as numbers and not as text" {
  segments = [line(10, 0, 10, 5), line(9, 10, 9, 2), line(100, 0, 9, 2), line(9, 2, 9, 3)]
  expect print(segments) == "9,2 9,3\n9,2 9,10\n9,2 100,0\n10,0 10,5\n"
}
