// These tests run the real main on a simulated machine.
import server/scenarios { CommandResult, read_file, run_command }
import ./model
import ./reader

fn with_tool(scene: fn()) { scenarios.run(main, autostart: false, scene) }

// What a command prints, if it succeeds quietly.
fn printed(arguments: Str) -> Text {
  run = run_command(arguments)
  expect run.exit_code == 0 and run.stderr == ""
  run.stdout
}

fn saved(name: Str) -> Text { read_file(name) else panic("{name} wasn't saved") }

test "the printed puzzle has the requested total, and doesn't tell it" with scenarios {
  with_tool(() => {
    sheet = printed("puzzle --total 17 --seed 5")
    expect model.triangles(reader.segments(sheet)).size == 17
    expect reader.captions(sheet) == [
      "How many triangles?",
      "Count them at every size and tilt, including those made of smaller regions.",
      "Seed 5",
    ]

    squares = printed("puzzle --shape squares -n 11")
    expect model.squares(reader.segments(squares)).size == 11
    expect reader.captions(squares)[0] == "How many squares?"
  })
}

test "the figure is in the frame that was chosen" with scenarios {
  frame = each(Frame.all)
  with_tool(() => {
    lines = reader.segments(printed("puzzle --frame {frame.name}"))
    expect frame.sides().all(side => lines.has(side))
  })
}

test "a saved sheet is the one that's printed, and another seed's isn't" with scenarios {
  with_tool(() => {
    expect run_command("puzzle -s 7 -o sheet.svg") == CommandResult {}
    expect read_file("sheet.svg") == printed("puzzle -s 7")
    expect reader.segments(printed("puzzle -s 7")) != reader.segments(printed("puzzle -s 8"))
  })
}

test "a missed total is reported, and the nearest figure is still made" with scenarios {
  with_tool(() => {
    run = run_command("puzzle --total 0")
    expect run.exit_code == 1
    expect run.stderr == "how-many: this figure has 1 triangle, the nearest to 0 that was found\n"
    expect model.triangles(reader.segments(run.stdout)).size == 1
  })
}

test "a wrong option makes no sheet" with scenarios {
  (arguments, message) = each(
    ("", "a command is needed"),
    ("puzzle -n -1", "--total: can't be negative"),
    ("puzzle --shape circles", "--shape has to be one of triangles, squares"),
    ("puzzle --shape squares --frame hexagon", "squares need --frame square"),
  )

  with_tool(() => {
    expect run_command(arguments)
      == CommandResult { exit_code: 2, stderr: "how-many: {message} (see --help)\n" }
  })
}

test "a sheet that can't be saved is reported" with scenarios {
  with_tool(() => {
    message = "how-many: couldn't write the sheet: \"no/sheet.svg\": no such file or folder\n"
    expect run_command("puzzle -o no/sheet.svg") == CommandResult { exit_code: 3, stderr: message }
  })
}

test "a key is for the same figure as its puzzle" with scenarios {
  options = each("", "--shape squares -n 14 -s 9", "--frame hexagon -s -3")
  with_tool(() => {
    expect reader.segments(printed("key {options}")) == reader.segments(printed("puzzle {options}"))
  })
}

test "a key gives the true total when the requested one is missed" with scenarios {
  with_tool(() => {
    run = run_command("key --shape squares --total 0")
    expect run.exit_code == 1
    expect reader.captions(run.stdout)[1] == "1 square"
    expect reader.thumbnails(run.stdout).size == 1
  })
}

test "a figure with no triangles has a key with no thumbnails" with scenarios {
  with_tool(() => {
    sheet = printed("key --frame square --total 0")
    expect reader.captions(sheet)[1] == "0 triangles"
    expect reader.thumbnails(sheet).is_empty()
  })
}

// Each of these once had a near square. The second's and the third's were at exactly nine tenths.
test "a square puzzle and its key show no oblong that could pass for a square" with scenarios {
  (total, seed) = each((9, 2), (29, 1), (9, 3), (120, 3))
  with_tool(() => {
    options = "--shape squares -n {total} -s {seed}"
    expect run_command("puzzle {options} -o puzzle.svg") == CommandResult {}
    expect run_command("key {options} -o key.svg") == CommandResult {}
    lines = reader.segments(saved("key.svg"))
    expect reader.segments(saved("puzzle.svg")) == lines
    expect model.near_squares(lines) == []
    expect model.squares(lines).size == total
    expect reader.thumbnails(saved("key.svg")).size == total
  })
}

test "the key that's saved after a miss has no near square" with scenarios {
  with_tool(() => {
    message = "how-many: this figure has 1 square, the nearest to 0 that was found\n"
    expect run_command("key --shape squares -n 0 -o key.svg")
      == CommandResult { exit_code: 1, stderr: message }
    expect model.near_squares(reader.segments(saved("key.svg"))) == []
    expect reader.thumbnails(saved("key.svg")).size == 1
  })
}

test "`count` gives the total, and then the key's groups in order" with scenarios {
  (options, kind) = each(("-n 27 -s 8", Kind.triangles), ("--shape squares -n 27", Kind.squares))
  with_tool(() => {
    rows = printed("count {options}").lines().map(row => copy row)
    captions = reader.captions(printed("key {options}"))
    expect rows[0] == "27 {kind.name}"

    var total = 0
    for at, row in rows[1..] {
      (heading, digits) = row.cut_text(": ")
      count = digits?.to_int() else panic("no count")
      expect (captions[4 + 2 * at], captions[5 + 2 * at]) == (heading, kind.counted(count))
      total += count
    }

    expect total == 27
  })
}

test "`count` reports a miss and saves a file as `key` does" with scenarios {
  with_tool(() => {
    message = "how-many: this figure has 1 square, the nearest to 0 that was found\n"
    expect run_command("count --shape squares -n 0 -o count.txt")
      == CommandResult { exit_code: 1, stderr: message }
    expect saved("count.txt") == "1 square\nThe whole frame: 1\n"
    expect printed("count --frame square -n 0") == "0 triangles\n"
  })
}

test "`lines` gives the segments of the puzzle's figure" with scenarios {
  with_tool(() => {
    expect printed("lines -n 5")
      == "0,624 360,0\n0,624 720,624\n180,312 450,156\n270,156 540,312\n360,0 720,624\n"

    missed = run_command("lines -n 0")
    expect (missed.exit_code, missed.stdout) == (1, "0,624 360,0\n0,624 720,624\n360,0 720,624\n")
  })
}
