import ./board { Frame }
import ./geometry { Segment }
import ./model
import ./paper { Paper, Picture, Place }
import ./pen { widest_on_key }
import ./reader
import ./seeded { Style, each_puzzle }
import ./sketch { drawing_of, each_odd_figure, flag, line, polygon, square_at }

// Corners are printed to two places.
fn shades(corners: [(F64, F64)], shape: [model.Dot]) -> Bool {
  corners.size == shape.size and shape.all(dot => {
    (x, y) = dot.floats()
    corners.any(corner => (corner.0 - x).abs() < 0.0051 and (corner.1 - y).abs() < 0.0051)
  })
}

fn flag_key(kind: Kind) -> Text { draw(Puzzle.of(Figure.of(flag()), kind), :seeded(7)) }

test "the key says how many there are of each size" {
  expect reader.captions(flag_key(:triangles))[..10] == [
    "How many triangles? The key to seed 7",
    "16 triangles",
    "Each is shaded below in a thumbnail of its own.",
    "They're grouped by how many regions they're made of.",
    "1 region",
    "8 triangles",
    "2 regions",
    "4 triangles",
    "4 regions",
    "4 triangles",
  ]
  expect reader.captions(flag_key(:squares))[4..8]
    == ["1/4 of the frame", "4 squares", "The whole frame", "1 square"]
}

test "a square is shaded around its edge, and not as a bow tie" {
  expect reader.shaded_corners(reader.thumbnails(flag_key(:squares))[4])
    == [(720.0, 0.0), (720.0, 720.0), (0.0, 720.0), (0.0, 0.0)]
}

// The words that are painted across this place on the page.
fn words_at(sheet: Paper, x: F64, y: F64) -> List<Text> {
  sheet.parts(:words).filter_map(paint => {
    box = paint.bounds()
    if box.left <= x <= box.right and box.top <= y <= box.bottom { paint.words } else { none }
  })
}

fn Picture.shaded(self) -> List<Place> { @in_figure(@parts(:shading)[0].places) }

// The shading is under the lines and the outline is over them, and both can be seen.
fn check_stands_out(picture: Picture, shape: [model.Dot]) {
  (shading, outline) = (picture.paints[0], picture.paints[picture.paints.size - 1])
  expect (shading.form, outline.form) == (:shading, :outline)
  expect picture.paints.size == picture.parts(:line).size + 2
  expect outline.places == shading.places
  expect 0.7 <= shading.lightness <= 0.9 and outline.lightness <= 0.6

  width = model.width(shape) * picture.scale()
  expect width >= 6.0 - 1e-9
  expect picture.parts(:line)[0].pen < outline.pen <= width / 3.0
}

// Checks the key as it looks on the page, against the shapes that the model finds.
fn check_page(puzzle: Puzzle, source: Source) {
  lines = puzzle.figure.segments
  text = draw(puzzle, source)
  sheet = Paper.of(text)
  sheet.check_nothing_is_hidden()
  pictures = sheet.pictures()
  for picture in pictures { picture.check_shows(lines) }
  expect pictures[0].paints.all(paint => paint.form is :line)

  thumbnails = pictures[1..]
  shaded = thumbnails.map(picture => picture.shaded())
  expected = model.counted(lines, puzzle.kind)
  expect thumbnails.size == expected.size
  noun = if thumbnails.size == 1 { puzzle.kind.singular } else { puzzle.kind.name }
  expect sheet.parts(:words)[1].words == "{thumbnails.size} {noun}"
  for shape in expected {
    expect shaded.count(corners => shades(corners, shape)) == 1
    for at, corners in shaded {
      if shades(corners, shape) { check_stands_out(thumbnails[at], shape) }
    }
  }

  // A thumbnail's number is painted below it, and is in the same element.
  elements = reader.thumbnails(text)
  expect elements.size == thumbnails.size
  for at, picture in thumbnails {
    expect reader.captions(elements[at])[0] == "{at + 1}"
    box = picture.bounds()
    expect words_at(sheet, (box.left + box.right) / 2.0, box.bottom + 15.0) == ["{at + 1}"]
  }
}

test "each shape in the printed figure is shaded in just one thumbnail" {
  style = each(Style.all)
  seed = if style.kind is :squares { each(1..=4) } else { each(1, 2) }
  check_page(style.puzzle(each(9, 31, 64), seed), :seeded(seed))
}

test "the page shows each shape in a numbered thumbnail, with none hidden or cut off" {
  (total, seed) = each((0, 1), (6, 2), (7, Int.min_value()), (31, 3), (64, 4))
  check_page(each_puzzle(total, seed), :seeded(seed))
}

test "the smallest shapes that are allowed can be seen in their thumbnails" {
  sliver = polygon([(200, 400), (500, 400), (350, 430)])
  figure = Figure.of(square_at(0, 0, 720) + square_at(100, 100, 30) + sliver)
  check_page(Puzzle.of(figure, each(Kind.all)), :seeded(1))
}

fn area(corners: [Place]) -> F64 {
  var twice = 0.0
  for at, (x, y) in corners {
    (next_x, next_y) = corners[(at + 1) % corners.size]
    twice += x * next_y - next_x * y
  }

  twice.abs() / 2.0
}

fn is_true_of(
  label: Str,
  lines: [Segment],
  thumbnail: Picture,
  triangles: [List<model.Dot>],
) -> Bool {
  corners = thumbnail.shaded()
  if triangles.first_where(shape => shades(corners, shape)) is some(shape) {
    return label == model.regions(lines, shape).with_noun("region")
  }

  fraction = if label == "The whole frame" { "1/1" } else { label.trim_suffix(" of the frame") }
  [top, bottom] = fraction.split('/').filter_map(part => part.to_float()) else return false
  corners.size == 4 and (area(corners) / (720.0 * 720.0) - top / bottom).abs() < 1e-6
}

test "each thumbnail is under a heading that gives its size, and how many have that size" {
  puzzle = each_puzzle(each(9, 45), each(1, 2))
  lines = puzzle.figure.segments
  triangles = model.triangles(lines)
  sheet = Paper.of(draw(puzzle, :seeded(1)))

  // A heading is two lines of words below a rule. A thumbnail goes with the nearest rule above it.
  rules = sheet.parts(:block).map(paint => paint.bounds())
  labels = rules.map(rule => words_at(sheet, rule.left, rule.top + 22.0).join(""))
  var counts = Map<Text, Int>()
  for thumbnail in sheet.pictures()[1..] {
    box = thumbnail.bounds()
    middle = (box.left + box.right) / 2.0
    at = rules.find_max_by(
      rule => (rule.top < box.top and rule.left < middle < rule.right, rule.top)
    ) else panic("there's no heading")
    expect is_true_of(labels[at], lines, thumbnail, triangles)
    counts.increment(labels[at])
  }

  expect counts.keys() == labels
  for at, rule in rules {
    expect words_at(sheet, rule.left, rule.top + 42.0) == [puzzle.kind.counted(counts[labels[at]])]
  }
}

test "a long heading ends before the next one in DejaVu Sans" {
  tilted = polygon([(360, 0), (690, 330), (360, 660), (30, 330)])
  figure = Figure.of(square_at(0, 0, 720) + square_at(0, 0, 480) + tilted)
  puzzle = Puzzle.of(figure, :squares)
  texts = reader.elements(draw(puzzle, :seeded(2)), "text")
  long = texts.first_where(text => text.contains(">121/288 of the frame<")) else panic("no 121/288")
  next = texts.first_where(text => text.contains(">4/9 of the frame<")) else panic("no 4/9")
  width = 11.9 * F64(reader.number(long, "font-size"))  // As Chromium measures it.
  expect width < F64(reader.number(next, "x") - reader.number(long, "x"))
}

test "every size of square that a board can hold has a heading that fits in one column" {
  (divisions, is_tilted) = (each(Frame.square.divisions()), each(false, true))

  // These squares are nested, so each is alone in its group. Leaving out the smallest moves the
  // others along, which gives those at the end of a row a neighbor.
  var pieces = Frame.square.sides()
  for steps in each(1, 2)..=divisions {
    half = steps * 360 / divisions
    pieces.append(
      if is_tilted {
        polygon([(360, 0), (360 + half, half), (360, 2 * half), (360 - half, half)])
      } else {
        square_at(0, 0, 2 * half)
      }
    )
  }

  check_page(Puzzle.of(Figure.of(pieces), :squares), :seeded(1))
}

test "a flat or narrow figure is centered in each thumbnail, and clear of the words" {
  drawing = each_odd_figure()
  (puzzle, source) = (drawing.puzzle(each(Kind.all)), Source.drawn(drawing))
  check_page(puzzle, source)

  cells = layout.arrange(puzzle, source, 0).cells
  for at, picture in Paper.of(draw(puzzle, source)).pictures()[1..] {
    expect picture.scale() == 0.2
    expect (picture.bounds().middle() - F64(margin + cells[at].x + 72)).abs() < 1e-9
  }
}

// A square, and a line from each corner that ends `lean` along a far side. They enclose another.
fn pinwheel(x: Int, y: Int, side: Int, lean: Int) -> List<Segment> {
  (right, bottom) = (x + side, y + side)
  square_at(x, y, side) + [
    line(x, y, right, y + lean),
    line(right, y, right - lean, bottom),
    line(right, bottom, x, bottom - lean),
    line(x, bottom, x + lean, y),
  ]
}

test "a file's squares are grouped by area in its own units, with no seed or frame" {
  drawing = drawing_of(pinwheel(5, 7, 2, 1))
  expect reader.captions(draw(drawing.puzzle(:squares), :drawn(drawing))) == [
    "How many squares? The key",
    "2 squares",
    "Each is shaded below in a thumbnail of its own.",
    "They're grouped by area.",
    "Area 4/5",
    "1 square",
    "Area 4",
    "1 square",
    "1",
    "2",
  ]
}

test "a long area has room for its heading, whichever column it falls in" {
  var pieces = pinwheel(0, 0, 719, 200)
  for size in 0..each(0..=6) { pieces.append(square_at(300, 300, 30 + 20 * size)) }
  drawing = drawing_of(pieces)
  (puzzle, source) = (drawing.puzzle(:squares), Source.drawn(drawing))
  expect summary(puzzle, source).ends_with("Area 139249131921/556961: 1\nArea 516961: 1\n")
  check_page(puzzle, source)
}

test "the widest pen stays on the page, and clear of the words and the next thumbnail" {
  drawing = if each(false, true) { each_odd_figure() } else { drawing_of(flag()) }
  Paper.of(draw(drawing.puzzle(each(Kind.all)), :drawn(drawing), 24)).check_nothing_is_hidden()
}

test "with the widest pen that's taken, no outline touches a line that it misses" {
  gap = each(18..=30)
  figure = Figure.of(square_at(0, 0, 360) + [line(360 + gap, 0, 360 + gap, 720)])
  puzzle = Puzzle.of(figure, :squares)
  thumbnail = Paper.of(draw(puzzle, :seeded(1), widest_on_key(puzzle, 24))).pictures()[1]
  ink = (thumbnail.parts(:outline)[0].pen + thumbnail.parts(:line)[0].pen) / 2.0
  expect ink < F64(gap) * thumbnail.scale()
}

// Checks the widest pen against the model's measures, and then looks at the key that it draws.
fn check_boldest_key(puzzle: Puzzle) {
  lines = puzzle.figure.segments
  counted = model.counted(lines, puzzle.kind)
  var most = min(24.0, model.closest_miss(lines) - 1.0 - 4.0)
  for shape in model.triangles(lines) { most = min(most, model.circle_in(shape) - 1.0 - 4.0) }
  for shape in counted { most = min(most, model.circle_in(shape) - 5.0 - 4.0) }

  pen = widest_on_key(puzzle, 24)
  expect F64(pen) == (most + 1e-9).floor()
  expect widest_on_key(puzzle, pen) == pen and pen >= default_pen
  for thumbnail in Paper.of(draw(puzzle, :seeded(1), pen)).pictures()[1..] {
    expect thumbnail.shows_shading()
  }
}

type Length = Int where 30 <= it <= 70
type Lean = Int where 0 <= it <= 40

test "any small shape shows its shading with the widest pen" (a: Length, b: Length, lean: Lean) {
  square = polygon([(lean, 0), (lean + a, lean), (a, lean + a), (0, a)])
  (pieces, kind) = each(
    (polygon([(lean, 0), (a, b), (0, b)]), Kind.triangles),
    (square, Kind.squares),
    (square + [line(lean, 0, a, lean + a)], Kind.squares),
  )

  puzzle = Puzzle.of(Figure.of(pieces), kind) catch _ { return }
  check_boldest_key(puzzle)
}

test "a seeded key shows all its shading with the widest pen" {
  (total, seed) = each((24, 19), (50, 2))
  check_boldest_key(each_puzzle(total, seed))
}
