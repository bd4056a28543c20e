import ./sketch { line }

test "segments are printed from their first end, and sorted as numbers and not as text" {
  segments = [line(10, 0, 10, 5), line(9, 10, 9, 2), line(100, 0, 9, 2), line(9, 2, 9, 3)]
  expect print(segments) == "9,2 9,3\n9,2 9,10\n9,2 100,0\n10,0 10,5\n"
}

test "a stroke has a piece from each point to the next, and knows its line" {
  end = each("\n", "\r\n")
  text =
    ["# A roof", " \t", "\t0,4  4,0\t8,4 0,4 ", "", "720,720 007,0# 1,1"].join(end) + each("", end)
  expect parse(text) == [
    Stroke { line_number: 3, pieces: [line(0, 4, 4, 0), line(4, 0, 8, 4), line(8, 4, 0, 4)] },
    Stroke { line_number: 5, pieces: [line(720, 720, 7, 0)] },
  ]
}

test "a comment needn't be UTF-8" {
  expect parse(concat(["0,0 1,1 # caf", [0xe9]])) == parse("0,0 1,1")
}

test "nothing but two whole numbers from 0 to 720 is a point" {
  word = each(
    "4",
    "4,",
    ",4",
    "4,4,4",
    "4, 4",
    "4;4",
    "4.5,4",
    "4.0,4",
    "1e1,4",
    "-1,4",
    "-0,4",
    "+4,4",
    "721,4",
    "4,721",
    "4,99999999999999999999",
    "1_0,4",
    "a,b",
    "4,4\u{c}5,5",
    "4,4\u{a0}",
    "\u{feff}\u{feff}4,4",
  )

  expect parse("{word} 0,0") fails BadLine { line_number: 1, mistake: :not_a_point }
}

test "the first bad line is the one that's named" {
  (bad, expected) = each(
    ("1,1 2,2 02,2", Mistake.repeated_point),
    ("1,1 # 2,2", Mistake.lone_point),
    ("1,1\r2,2", Mistake.lone_return),
    ("# A wall\r1,1 2,2", Mistake.lone_return),
  )

  expect parse("0,0 1,1 0,0\n\n{bad}\nworse\n") fails BadLine { line_number: 3, mistake }
    and mistake == expected
}

test "what's printed is read back as the same segments" (segments: List<Segment>) {
  expect parse(print(segments)).flat_map(stroke => stroke.pieces) == geometry.in_order(segments)
}

table Snippet     | text: Str {
  stroke          | "0,4 4,0"
  point           | " 8,4"
  comment         | "# A roof"
  blank           | " "
  line_feed       | "\n"
  carriage_return | "\r"
  mark            | "\u{feff}"
}

fn outcome(text: Str) -> (List<Stroke>, BadLine?) {
  found = parse(text) catch bad { return ([], bad) }
  (found, none)
}

test "one byte order mark at the start changes nothing in any file" (snippets: List<Snippet>) {
  text = snippets.map(snippet => snippet.text).join("")
  if snippets is [:mark, ..] {
    expect parse("\u{feff}{text}") fails BadLine { line_number: 1, .. }
  } else {
    expect outcome("\u{feff}{text}") == outcome(text)
  }
}

test "any other byte order mark, or a part of one, is only allowed in a comment" {
  expect parse(" \u{feff}# A roof") fails BadLine { line_number: 1, mistake: :not_a_point }
  expect parse("\n\u{feff}0,0 1,1") fails BadLine { line_number: 2, mistake: :not_a_point }
  expect parse(concat([[0xef, 0xbb], "0,0 1,1"])) fails BadLine { line_number: 1, .. }
  expect parse("0,0 1,1 # \u{feff}") == parse("0,0 1,1")
}
