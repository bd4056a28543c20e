import ./sketch { line }

fn cross_at(a: Segment, b: Segment, x: Int, y: Int, scale: Int) -> Bool {
  a.crossing(b) is some(point) and point.is_at(Point { x, y, scale })
}

test "a crossing is an exact fraction" {
  expect cross_at(line(0, 0, 1, 1), line(0, 1, 2, 0), 2, 2, 3)
  expect cross_at(line(0, 0, 720, 719), line(0, 720, 720, 0), 720 * 720, 720 * 719, 1439)
}

test "segments that touch at an end cross there" {
  expect cross_at(line(0, 0, 4, 0), line(2, 0, 2, 5), 2, 0, 1)
  expect cross_at(line(0, 0, 4, 0), line(4, 0, 0, 5), 4, 0, 1)
}

test "segments that stop short, or are parallel, don't cross" {
  expect line(0, 0, 720, 1).crossing(line(719, 1, 719, 9)) is none
  expect line(0, 0, 4, 0).crossing(line(0, 1, 4, 1)) is none
  expect line(0, 0, 4, 0).crossing(line(2, 0, 6, 0)) is none
}

test "a segment has its ends and what's between them, and nothing else" {
  slope = line(1, 5, 3, 1)
  expect slope.has(Point { x: 1, y: 5, scale: 1 }) and slope.has(Point { x: 6, y: 2, scale: 2 })
  expect slope.has(Point { x: 3, y: 8, scale: 2 })
  expect not slope.has(Point { x: 0, y: 7, scale: 1 })
  expect not slope.has(Point { x: 2, y: 2, scale: 1 })
  expect not line(2, 1, 2, 4).has(Point { x: 2, y: 5, scale: 1 })
}

test "a crossing is the same from either segment" (a: Segment, b: Segment) {
  if a.crossing(b) is some(point) {
    expect b.crossing(a) is some(again) and again.is_at(point)
  } else {
    expect b.crossing(a) is none
  }
}
