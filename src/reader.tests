// Reads what a sheet's source says: its words, and its lines and corners in the figure's own exact
// coordinates. It ignores transforms, links and colors, so to test where anything is on the page or
// whether it can be seen, use paper.tests.
import ./geometry { Segment }
import ./sketch { line }

// The text that follows each start of a tag, up to the next tag of that name.
pub fn elements(sheet: Str, tag: Str) -> List<Text> {
  sheet.split_text("<{tag} ").list()[1..].map(part => copy part)
}

pub fn attribute(element: Str, name: Str) -> Text {
  (_, rest) = element.cut_text("{name}=\"")
  (rest else panic("no {name}")).cut('"').0
}

pub fn number(element: Str, name: Str) -> Int {
  attribute(element, name).to_int() else panic("{name} isn't whole")
}

pub fn segments(sheet: Str) -> List<Segment> {
  elements(sheet, "line")
    .map(it => line(number(it, "x1"), number(it, "y1"), number(it, "x2"), number(it, "y2")))
}

// All the words that a sheet shows.
pub fn captions(sheet: Str) -> List<Text> {
  elements(sheet, "text").map(element => {
    (_, content) = element.cut('>')
    (content else panic("an open tag")).cut('<').0.replace("&#39;", "'")
  })
}

// The corners of the shape that a thumbnail shades, in the order that they're joined up.
pub fn shaded_corners(thumbnail: Str) -> List<(F64, F64)> {
  attribute(thumbnail, "points").words().map(pair => {
    [x, y] = pair.split(',').filter_map(part => part.to_float()) else panic("not a point")
    (x, y)
  })
}

pub fn thumbnails(sheet: Str) -> List<Text> { elements(sheet, "g class=\"thumbnail\"><g") }
