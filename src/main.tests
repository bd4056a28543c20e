// These tests run the real main on a simulated machine. They go by subject: seeded sheets, `count`
// and `lines`, a figure's file, a missed total, the pen, saving, and which failure is told.
import file_details
import server/scenarios { CommandResult, check_all_or_nothing, read_file, run_command, write_file }
import ./commands {
  check_widest_pen, each_tight_figure, names_for, printed, run_on, saved, shaded_shapes, thickened,
}
import ./model
import ./paper { Paper }
import ./reader
import ./samples { bold_key, bold_puzzle, forty_squares, narrow_gap, roof, star }
import ./seeded { Style }

const same_file = "how-many: --out and --figure are the same file, so the figure would be lost\n"

fn with_tool(scene: fn()) { scenarios.run(main, autostart: false, scene) }

// ---- Seeded sheets ----

test "the printed puzzle has the requested total, and doesn't tell it" with scenarios {
  with_tool(() => {
    sheet = printed("puzzle --total 17 --seed 5")
    expect model.triangles(reader.segments(sheet)).size == 17
    expect reader.captions(sheet) == [
      "How many triangles?",
      "Count them at every size and tilt, including those made of smaller regions.",
      "Seed 5",
    ]

    squares = printed("puzzle --shape squares -n 11")
    expect model.squares(reader.segments(squares)).size == 11
    expect reader.captions(squares)[0] == "How many squares?"
  })
}

test "the figure is in the frame that was chosen" with scenarios {
  frame = each(Frame.all)
  with_tool(() => {
    lines = reader.segments(printed("puzzle --frame {frame.name}"))
    expect frame.sides().all(side => lines.has(side))
  })
}

test "a key is for the same figure as its puzzle" with scenarios {
  options = each("", "--shape squares -n 14 -s 9", "--frame hexagon -s -3")
  with_tool(() => {
    expect reader.segments(printed("key {options}")) == reader.segments(printed("puzzle {options}"))
  })
}

test "the left one of a mirrored pair has the earlier thumbnail" with scenarios {
  (options, number) = each(("-n 39 -s 731", 13), ("-n 55 -s 760", 9))
  with_tool(() => {
    expect run_command("key {options} -o key.svg") == CommandResult {}
    shaded = reader.thumbnails(saved("key.svg")).map(picture => reader.shaded_corners(picture))
    (first, second) = (shaded[number - 1], shaded[number])
    expect first.map(corner => corner.1).sorted() == second.map(corner => corner.1).sorted()
    expect first.sum(corner => corner.0) < second.sum(corner => corner.0)
    if number == 13 { expect first.has((117.0, 577.2)) }
  })
}

test "a figure with no triangles has a key with no thumbnails" with scenarios {
  with_tool(() => {
    sheet = printed("key --frame square --total 0")
    expect reader.captions(sheet)[1] == "0 triangles"
    expect reader.thumbnails(sheet).is_empty()
  })
}

// Unless it rejects near squares, the search ends on one for each of these. The second's and the
// third's are at exactly nine tenths.
test "a square puzzle and its key show no oblong that could pass for a square" with scenarios {
  (total, seed) = each((9, 2), (29, 1), (9, 3), (120, 3))
  with_tool(() => {
    options = "--shape squares -n {total} -s {seed}"
    expect run_command("puzzle {options} -o puzzle.svg") == CommandResult {}
    expect run_command("key {options} -o key.svg") == CommandResult {}
    lines = reader.segments(saved("key.svg"))
    expect reader.segments(saved("puzzle.svg")) == lines
    expect model.near_squares(lines) == []
    expect model.squares(lines).size == total
    expect reader.thumbnails(saved("key.svg")).size == total
  })
}

test "a key that's pasted after another puzzle shows its own figure" with scenarios {
  with_tool(() => {
    (other, sheet) = (printed("puzzle -n 27 -s 8"), printed("key -n 5 -s 1"))
    page = paper.pasted([other, sheet])
    for picture in page[1].pictures() { picture.check_shows(reader.segments(sheet)) }
    expect page == [Paper.of(other), Paper.of(sheet)]
  })
}

// ---- `count` and `lines` ----

test "`count` gives the total, and then the key's groups in order" with scenarios {
  (options, kind) = each(("-n 27 -s 8", Kind.triangles), ("--shape squares -n 27", Kind.squares))
  with_tool(() => {
    rows = printed("count {options}").lines().map(row => copy row)
    captions = reader.captions(printed("key {options}"))
    expect rows[0] == "27 {kind.name}"

    var total = 0
    for at, row in rows[1..] {
      (heading, digits) = row.cut_text(": ")
      count = digits?.to_int() else panic("no count")
      expect (captions[4 + 2 * at], captions[5 + 2 * at]) == (heading, kind.counted(count))
      total += count
    }

    expect total == 27
  })
}

test "`count` gives a seeded square's area as a share of the frame" with scenarios {
  with_tool(() => {
    expect printed("count --shape squares -n 9")
      == "9 squares\n1/16 of the frame: 4\n1/4 of the frame: 4\nThe whole frame: 1\n"
  })
}

test "`lines` gives the segments of the puzzle's figure" with scenarios {
  with_tool(() => {
    expect printed("lines -n 5")
      == "0,624 360,0\n0,624 720,624\n180,312 450,156\n270,156 540,312\n360,0 720,624\n"

    missed = run_command("lines -n 0")
    expect (missed.exit_code, missed.stdout) == (1, "0,624 360,0\n0,624 720,624\n360,0 720,624\n")
  })
}

test "`lines` merges a file's pieces, and keeps its coordinates" with scenarios {
  pieces = "12,9 8,9\n8,5 4,9 6,9\n5,9 9,9\n12,9 10,7 8,5\n8,9 8,5\n8,5 8,9\n"
  with_tool(() => {
    expect run_on(pieces, "lines")
      == CommandResult { stdout: "4,9 8,5\n4,9 12,9\n8,5 8,9\n8,5 12,9\n" }
  })
}

test "a file's `lines` give the same output as the file" with scenarios {
  (figure, kind) = each((star, Kind.triangles), (forty_squares, Kind.squares))
  with_tool(() => {
    again = run_on(figure, "lines --shape {kind.name}").stdout
    command = "{each(Command.all).name} --shape {kind.name}"
    expect run_on(again, command) == CommandResult { stdout: run_on(figure, command).stdout }
  })
}

test "a seeded figure's `lines` are read back with the same lines and shapes" with scenarios {
  style = each(Style.all)
  with_tool(() => {
    seeded = "--frame {style.frame.name} --shape {style.kind.name} -n 19 -s 4"
    kept = "--figure kept.txt --shape {style.kind.name} -n 19"
    expect run_command("lines {seeded} -o kept.txt") == CommandResult {}
    expect printed("lines {kept}") == saved("kept.txt")
    expect shaded_shapes(printed("key {kept}")) == shaded_shapes(printed("key {seeded}"))
  })
}

// ---- A figure's file ----

test "a file's figure is counted, with no default total" with scenarios {
  with_tool(() => {
    expect run_on(star, each("count", "count -n 35")) == CommandResult {
      stdout: "35 triangles\n1 region: 10\n2 regions: 10\n3 regions: 10\n5 regions: 5\n",
    }

    expect run_on(forty_squares, "count --shape squares") == CommandResult {
      stdout: "40 squares\nArea 1: 8\nArea 4: 18\nArea 16: 9\nArea 36: 4\nArea 64: 1\n",
    }

    expect run_on("3,3 9,3", "count") == CommandResult { stdout: "0 triangles\n" }
    expect run_on("0,0 9,0 0,9 0,0\n1,1 3,1 1,3 1,1\n9,9 9,5 5,9 12,9", "count")
      == CommandResult { stdout: "3 triangles\n1 region: 2\n2 regions: 1\n" }
  })
}

test "a file may begin with a byte order mark" with scenarios {
  with_tool(() => {
    expect run_on("\u{feff}# A roof\n{roof}", "count")
      == CommandResult { stdout: "3 triangles\n1 region: 2\n2 regions: 1\n" }
  })
}

test "a file that can't be read is reported" with scenarios {
  with_tool(() => {
    message = "how-many: couldn't read the figure: \"none.txt\": no such file or folder\n"
    expect run_command("key --figure none.txt") == CommandResult { exit_code: 2, stderr: message }
  })
}

test "a file may have 5,000 pieces, and no more" with scenarios {
  most = each(
    "0,0 1,0 1,1 0,1 0,0\n".repeat(1250),
    "0,0 1,0\n1,0 1,1\n1,1 0,1\n0,1 0,0\n".repeat(1250),
    "0,0" + " 1,0 1,1 0,1 0,0".repeat(1250) + "\n",
  )

  with_tool(() => {
    expect run_on(most, "count --shape squares")
      == CommandResult { stdout: "1 square\nArea 1: 1\n" }
    expect run_on(most + "0,0 1,1\n", "count")
      == CommandResult { exit_code: 2, stderr: "how-many: the figure has over 5,000 pieces\n" }
  })
}

test "a refused file prints nothing, and leaves the file at --out alone" with scenarios {
  (figure, options, exit_code, message) = each(
    (
      "360,0 720,624 0,624 360,0\n360,0 360,620\n",
      "",
      4,
      "lines 1 and 2: strokes almost meet at 360,620",
    ),
    (
      "0,0 10,0 10,10 0,10 0,0\n9,0 9,10\n",
      "--shape squares",
      4,
      "lines 1 and 2: there's a near square, with corners at 0,0 9,0 9,10 0,10",
    ),
    (
      "0,0 30,0 30,30 0,30 0,0\n1,0 1,1 0,1\n",
      "--shape squares",
      4,
      "lines 1 and 2: a shape is too small, with corners at 0,0 1,0 1,1 0,1",
    ),
    (
      "# A roof\n0,4 4,0 8,4 0,4\n4,0 4.5,4\n",
      "",
      2,
      "line 3: a point is two whole numbers from 0 to 720, as in 4,0",
    ),
    ("", "", 2, "the figure has no stroke"),
    ("# 0,0 1,1\n\n", "", 2, "the figure has no stroke"),
    (star, "--seed 1", 2, "--figure can't go with --seed or --frame (see --help)"),
    (star, "--frame triangle", 2, "--figure can't go with --seed or --frame (see --help)"),
  )

  refusal = CommandResult { exit_code, stderr: "how-many: {message}\n" }
  with_tool(() => {
    write_file("kept", "as it was")
    for command in Command.all {
      expect run_on(figure, "{command.name} {options}") == refusal
      expect run_on(figure, "{command.name} {options} -o kept") == refusal
    }

    expect saved("kept") == "as it was"
  })
}

// ---- A missed total ----

test "a missed total is reported, and the nearest figure is still made" with scenarios {
  with_tool(() => {
    run = run_command("puzzle --total 0")
    expect run.exit_code == 1
    expect run.stderr == "how-many: this figure has 1 triangle, the nearest to 0 that was found\n"
    expect model.triangles(reader.segments(run.stdout)).size == 1
  })
}

test "a key gives the true total when the requested one is missed" with scenarios {
  with_tool(() => {
    run = run_command("key --shape squares --total 0")
    expect run.exit_code == 1
    expect reader.captions(run.stdout)[1] == "1 square"
    expect reader.thumbnails(run.stdout).size == 1
  })
}

test "the key that's saved after a miss has no near square" with scenarios {
  with_tool(() => {
    message = "how-many: this figure has 1 square, the nearest to 0 that was found\n"
    expect run_command("key --shape squares -n 0 -o key.svg")
      == CommandResult { exit_code: 1, stderr: message }
    expect model.near_squares(reader.segments(saved("key.svg"))) == []
    expect reader.thumbnails(saved("key.svg")).size == 1
  })
}

test "`count` reports a miss and saves a file as `key` does" with scenarios {
  with_tool(() => {
    message = "how-many: this figure has 1 square, the nearest to 0 that was found\n"
    expect run_command("count --shape squares -n 0 -o count.txt")
      == CommandResult { exit_code: 1, stderr: message }
    expect saved("count.txt") == "1 square\nThe whole frame: 1\n"
    expect printed("count --frame square -n 0") == "0 triangles\n"
  })
}

test "a file with another total is still counted, and both totals are told" with scenarios {
  pinwheel = "0,0 2,0 2,2 0,2 0,0\n0,0 2,1\n2,0 1,2\n2,2 0,1\n0,2 1,0\n"
  with_tool(() => {
    expect run_on(pinwheel, "count --shape squares -n 24") == CommandResult {
      exit_code: 1,
      stdout: "2 squares\nArea 4/5: 1\nArea 4: 1\n",
      stderr: "how-many: this figure has 2 squares, and not 24\n",
    }
  })
}

// ---- The pen ----

test "a file's figure is drawn with the pen that was chosen" with scenarios {
  with_tool(() => {
    expect run_on(roof, "puzzle --pen 24") == CommandResult { stdout: bold_puzzle }
    expect run_on(roof, "key --pen 10") == CommandResult { stdout: bold_key }
    expect run_on(roof, "puzzle --pen 24 -o puzzle.svg") == CommandResult {}
    expect run_on(roof, "key --pen 10 -o key.svg") == CommandResult {}
    expect (saved("puzzle.svg"), saved("key.svg")) == (bold_puzzle, bold_key)
  })
}

test "the pen changes the widths of lines, and nothing else" with scenarios {
  options = each("-n 7", "--shape squares -n 9 -s 2", "--figure star.txt")
  command = "{each(Command.all).name} {options}"
  with_tool(() => {
    write_file("star.txt", star)
    plain = printed(command)
    for pen in [4, 5, 13, 24] {
      expect printed("{command} --pen {pen}") == thickened(plain, pen)
    }
  })
}

test "`count` and `lines` take a pen, and ignore it" with scenarios {
  window = "0,0 2,0 2,2 0,2 0,0\n1,0 1,2\n0,1 2,1\n"
  with_tool(() => {
    expect run_on(window, "count --shape squares --pen 12")
      == CommandResult { stdout: "5 squares\nArea 1: 4\nArea 4: 1\n" }
    expect printed("lines -n 5 --pen 8")
      == "0,624 360,0\n0,624 720,624\n180,312 450,156\n270,156 540,312\n360,0 720,624\n"
  })
}

test "no pen is too wide for `count` or `lines`" with scenarios {
  with_tool(() => {
    command = "{each("count", "lines")} {each_tight_figure().0}"
    expect printed("{command} --pen 24") == printed(command)
  })
}

test "a pen that would run lines together is refused, for the widest that fits" with scenarios {
  with_tool(() => {
    (options, on_puzzle, on_key) = each_tight_figure()
    (sheet, widest) = each(("puzzle", on_puzzle), ("key", on_key))
    check_widest_pen(sheet, options, widest)
  })
}

test "a key refuses a pen whose outline would hide a shape's shading" with scenarios {
  (options, on_key, on_puzzle) = each(
    ("--frame hexagon --seed 19", 20, 24),
    ("--figure corner.txt", 17, 22),  // The small triangle's circle is exactly 26 across.
    ("--figure tile.txt --shape squares", 21, 24),  // The small square's side is 30.
  )

  with_tool(() => {
    write_file("corner.txt", "0,0 720,0 0,540 0,0\n52,0 0,39\n")
    write_file("tile.txt", "0,0 24,0 24,24 0,24 0,0\n1,0 1,1 0,1\n")
    check_widest_pen("key", options, on_key)
    expect run_command("key {options} --pen {on_key} -o key.svg") == CommandResult {}
    expect run_command("puzzle {options} --pen {on_puzzle} -o puzzle.svg") == CommandResult {}
  })
}

test "lines inside a counted shape don't count against its shading" with scenarios {
  with_tool(() => {
    cut_square = "0,0 50,0 50,50 0,50 0,0 50,50\n0,100 720,100\n"
    expect run_on(cut_square, "key --shape squares --pen 24 -o key.svg") == CommandResult {}
    expect reader.thumbnails(saved("key.svg")).size == 1
    expect saved("key.svg").count("stroke-width=\"29\"") == 1
  })
}

test "a bold sheet still reports a missed total, and a rejected figure" with scenarios {
  with_tool(() => {
    expect run_on(roof, "puzzle --pen 24 -n 4") == CommandResult {
      exit_code: 1,
      stdout: bold_puzzle,
      stderr: "how-many: this figure has 3 triangles, and not 4\n",
    }

    expect run_on("0,0 720,0\n360,17 360,720", "puzzle --pen 24").exit_code == 4
  })
}

// ---- Saving ----

test "a saved sheet is the one that's printed, and another seed's isn't" with scenarios {
  with_tool(() => {
    expect run_command("puzzle -s 7 -o sheet.svg") == CommandResult {}
    expect read_file("sheet.svg") == printed("puzzle -s 7")
    expect reader.segments(printed("puzzle -s 7")) != reader.segments(printed("puzzle -s 8"))
  })
}

test "a sheet that can't be saved is reported" with scenarios {
  with_tool(() => {
    message = "how-many: couldn't write the sheet: \"no/sheet.svg\": no such file or folder\n"
    expect run_command("puzzle -o no/sheet.svg") == CommandResult { exit_code: 3, stderr: message }
  })
}

test "a key isn't saved over its own figure" with scenarios {
  with_tool(() => {
    write_file("roof.txt", "# A roof\n{roof}")
    run = run_command("key --figure roof.txt -o {each("roof.txt", "./roof.txt")}")
    expect saved("roof.txt") == "# A roof\n{roof}"
    expect run == CommandResult { exit_code: 2, stderr: same_file }
    expect printed("count --figure roof.txt") == "3 triangles\n1 region: 2\n2 regions: 1\n"
  })
}

test "no command loses the figure that it reads, whatever the file is called" with scenarios {
  command = each(Command.all)
  with_tool(() => {
    names = names_for(roof)
    figure = each(names)
    lines = printed("lines --figure {figure}")
    for out in names {
      run = run_command("{command.name} --figure {figure} -o {out}")
      expect printed("lines --figure {figure}") == lines
      if command is :lines {
        expect run == CommandResult {} and printed("lines --figure {out}") == lines
      } else {
        expect run == CommandResult { exit_code: 2, stderr: same_file }
      }
    }

    expect saved("roof.txt") == if command is :lines { lines } else { roof }
  })
}

test "a copy of the figure's file may be replaced" with scenarios {
  with_tool(() => {
    write_file("copy.txt", roof)
    expect run_on(roof, "puzzle --pen 24 -o copy.txt") == CommandResult {}
    expect (saved("figure.txt"), saved("copy.txt")) == (roof, bold_puzzle)
  })
}

test "`lines` replaces its own file with the merged lines, which count the same" with scenarios {
  with_tool(() => {
    write_file("roof.txt", "# A roof\n{roof}")
    expect run_command("lines --figure roof.txt -o roof.txt") == CommandResult {}
    expect saved("roof.txt") == "0,4 4,0\n0,4 8,4\n4,0 4,4\n4,0 8,4\n"
    expect run_command("count --figure roof.txt -n 4") == CommandResult {
      exit_code: 1,
      stdout: "3 triangles\n1 region: 2\n2 regions: 1\n",
      stderr: "how-many: this figure has 3 triangles, and not 4\n",
    }
  })
}

test "`lines` rewrites its own file all or nothing, whatever fails" with scenarios {
  with_tool(() => {
    write_file("roof.txt", roof)
    check_all_or_nothing("lines --figure roof.txt -o roof.txt")
  })
}

// ---- Which failure is told ----

test "a wrong option makes no sheet" with scenarios {
  (arguments, message) = each(
    ("", "a command is needed"),
    ("puzzle -n -1", "--total: can't be negative"),
    ("puzzle --pen 25", "--pen: has to be from 4 to 24"),
    ("key --pen 3", "--pen: has to be from 4 to 24"),
    ("count --pen -4", "--pen: has to be from 4 to 24"),
    ("lines --pen 4.5", "--pen has to be an integer"),
    ("puzzle --shape circles", "--shape has to be one of triangles, squares"),
    ("puzzle --shape squares --frame hexagon", "squares need --frame square"),
  )

  with_tool(() => {
    expect run_command(arguments)
      == CommandResult { exit_code: 2, stderr: "how-many: {message} (see --help)\n" }
  })
}

test "one file for both is reported before any other fault" with scenarios {
  figure = each(roof, "not a figure", "0,0 720,0\n360,17 360,720", "0,0 720,0\n360,18 360,720")
  with_tool(() => {
    expect run_on(figure, "key -n 9 --pen 24 -o figure.txt")
      == CommandResult { exit_code: 2, stderr: same_file }
    expect saved("figure.txt") == figure
  })
}

test "a bad line is reported before the limit on pieces" with scenarios {
  with_tool(() => {
    expect run_on("0,0 1,0\n".repeat(5001) + "0,0", "lines").stderr.contains("line 5002:")
  })
}

// Every case misses its total, and has an --out that can't be compared with the figure's file.
test "a fault in the figure is told first, then the pen, then --out, then a miss" with scenarios {
  (figure, pen, exit_code, message) = each(
    ("# A slight bend\n0,0 10,0 20,1\n", 24, 4, "line 2: strokes make a shallow angle at 10,0"),
    (
      narrow_gap,
      15,
      2,
      "--pen 15 would make this figure's lines run together. At the widest, its puzzle takes 14",
    ),
    (roof, 24, 3, "couldn't write the sheet: \"figure.txt/out\": it isn't a folder"),
  )

  with_tool(() => {
    refusal = CommandResult { exit_code, stderr: "how-many: {message}\n" }
    expect run_on(figure, "puzzle -n 9 --pen {pen} -o figure.txt/out") == refusal
    if exit_code != 2 {
      expect run_on(figure, "count -n 4 -o figure.txt/out") == refusal
    }
  })
}

test "a pen that doesn't fit is told, and not the miss" with scenarios {
  with_tool(() => {
    run = run_on(narrow_gap, "puzzle --pen 15 -n 9")
    expect (run.exit_code, run.stdout) == (2, "") and run.stderr.ends_with("its puzzle takes 14\n")
  })
}

test "a path that can't be followed is blamed on the option that gave it" with scenarios {
  with_tool(() => {
    file_details.make_symlink("loop", "loop")
    reason = "\"loop\": the path or the operation is invalid\n"
    expect run_on(roof, "count -o loop")
      == CommandResult { exit_code: 3, stderr: "how-many: couldn't write the sheet: {reason}" }
    expect run_command("count --figure loop -o figure.txt")
      == CommandResult { exit_code: 2, stderr: "how-many: couldn't read the figure: {reason}" }
    expect run_on("", "count -o loop")
      == CommandResult { exit_code: 2, stderr: "how-many: the figure has no stroke\n" }
  })
}
