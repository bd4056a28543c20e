import ./model
import ./reader
import ./search { Request }
import ./sketch { flag }
import ./board { Frame }

// Corners are printed to two places.
fn shades(corners: [(F64, F64)], shape: [model.Dot]) -> Bool {
  corners.size == shape.size and shape.all(dot => {
    (x, y) = dot.floats()
    corners.any(corner => (corner.0 - x).abs() < 0.0051 and (corner.1 - y).abs() < 0.0051)
  })
}

fn check_thumbnails(request: Request) {
  sheet = draw(search.make(request), request.seed)
  lines = reader.segments(sheet)
  expected = if request.kind is :squares { model.squares(lines) } else { model.triangles(lines) }
  thumbnails = reader.thumbnails(sheet)
  shaded = thumbnails.map(picture => reader.shaded_corners(picture))

  expect reader.captions(sheet)[1] == "{thumbnails.size} {request.kind.name}"
  expect thumbnails.size == expected.size
  for shape in expected { expect shaded.count(corners => shades(corners, shape)) == 1 }
  for at, picture in thumbnails { expect reader.captions(picture)[0] == "{at + 1}" }
}

test "each triangle in the printed figure is shaded in just one thumbnail" {
  check_thumbnails(Request {
    kind: :triangles,
    frame: each(Frame.all),
    total: each(9, 31, 64),
    seed: each(1, 2),
  })
}

test "each square in the printed figure is shaded in just one thumbnail" {
  check_thumbnails(Request {
    kind: :squares,
    frame: :square,
    total: each(9, 31, 64),
    seed: each(1..=4),
  })
}

fn flag_key(kind: Kind) -> Text {
  draw(Puzzle.of(Figure.of(flag()), kind) else panic("it's legible"), 7)
}

test "the key says how many there are of each size" {
  expect reader.captions(flag_key(:triangles))[..10] == [
    "How many triangles? The key to seed 7",
    "16 triangles",
    "Each is shaded below in a thumbnail of its own.",
    "They're grouped by how many regions they're made of.",
    "1 region",
    "8 triangles",
    "2 regions",
    "4 triangles",
    "4 regions",
    "4 triangles",
  ]
  expect reader.captions(flag_key(:squares))[4..8]
    == ["1/4 of the frame", "4 squares", "The whole frame", "1 square"]
}

test "a square is shaded around its edge, and not as a bow tie" {
  expect reader.shaded_corners(reader.thumbnails(flag_key(:squares))[4])
    == [(720.0, 0.0), (720.0, 720.0), (0.0, 720.0), (0.0, 0.0)]
}
