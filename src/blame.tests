import ./model
import ./shapes { Kind }
import ./strokes

fn complaint(kind: Kind, rows: [Str]) -> Text {
  drawing = Drawing.of(strokes.parse(rows.join("\n")))
  _ = drawing.puzzle(kind) catch fault { return message(drawing, fault) }
  "accepted"
}

test "a loose end is blamed on the pieces beside it, and not on the rest of their segments" {
  rows = ["100,150 120,150", "120,150 200,150", "# A post", "150,100 150,140", "150,140 150,149"]
  expect complaint(:triangles, rows) == "lines 2 and 5: strokes almost meet at 150,149"
}

test "a crossing that's missed is given as a decimal, in the file's coordinates" {
  rows = ["10,10 110,110", "10,111 110,11", "200,10 200,110", "61,20 61,100"]
  expect complaint(:triangles, rows) == "lines 1, 2 and 4: strokes almost meet at 60.5,60.5"
}

test "a shallow bend isn't blamed on a line that passes through it" {
  expect complaint(:triangles, ["11,0 11,9", "1,5 11,5 21,6"])
    == "line 2: strokes make a shallow angle at 11,5"
}

test "a small shape is blamed on all the ink along its sides" {
  rows = ["1,1 2,1", "2,1 31,1", "2,1 2,2 1,2", "1,2 1,1", "1,1 1,9"]
  expect complaint(:squares, rows)
    == "lines 1, 3, 4 and 5: a shape is too small, with corners at 1,1 2,1 2,2 1,2"
  expect complaint(:triangles, ["0,9 36,9", "3,3 7,3 5,4 3,3"])
    == "line 2: a shape is too small, with corners at 3,3 7,3 5,4"
}

test "a near square isn't blamed on a line that cuts it" {
  expect complaint(:squares, ["0,0 10,0 10,10 0,10 0,0", "0,5 10,5", "9,0 9,10"])
    == "lines 1 and 3: there's a near square, with corners at 0,0 9,0 9,10 0,10"
}

test "the lines that are named make the fault by themselves" (pieces: [Segment; 5]) {
  drawing = Drawing.of(strokes.parse(strokes.print(pieces)))
  _ = drawing.puzzle(:triangles) catch fault {
    named = line_numbers(drawing, fault)
      .map(number => drawing.zoom.enlarged(drawing.strokes[number - 1].pieces[0]))
    expect match fault {
      :near_end(_, _, _) | :near_crossing(_, _, _, _) => model.closest_miss(named) < 18.0
      :shallow(_, _, _) => model.slightest_slope(named) < 1.0 / 6.0
      :too_small(_, _) => model.triangles(named).any(corners => model.width(corners) < 30.0)
      :near_square(_, _) => false
    }
  }
}
