// Works out what a sheet paints, and where on the page, as a viewer would. It knows only the SVG
// that the sheets use, and panics at anything else, which might hide a part or move it. To
// test just a sheet's words or its exact coordinates, use reader.tests, which is simpler.
import colors
import ./geometry { Segment }

pub type Place = (F64, F64)

pub data Bounds { left: F64, top: F64, right: F64, bottom: F64 }

fn Bounds.around(places: [Place], margin: F64 = 0.0) -> Bounds {
  (xs, ys) = (places.map(place => place.0), places.map(place => place.1))
  (some(left), some(top), some(right), some(bottom)) =
    (xs.min(), ys.min(), xs.max(), ys.max()) else panic("nothing is painted")
  Bounds { left: left - margin, top: top - margin, right: right + margin, bottom: bottom + margin }
}

fn Bounds.holds(self, other: Bounds) -> Bool {
  @left <= other.left and other.right <= @right and @top <= other.top and other.bottom <= @bottom
}

fn Bounds.overlaps(self, other: Bounds) -> Bool {
  @left < other.right and other.left < @right and @top < other.bottom and other.top < @bottom
}

pub type Form = line | shading | outline | block | words

// Lengths are in pixels on the page.
pub data Paint {
  form: Form,
  places: List<Place>,  // ends or corners, or for a block or words, two opposite corners
  lightness: F64,       // from 0 for black to 1 for white
  group: Int,           // tells apart the elements that paints are directly inside
  scale: F64,
  pen: F64 = 0.0,
  words: Text = "",
}

pub fn Paint.bounds(self) -> Bounds { Bounds.around(@places, @pen / 2.0) }

// One drawing of the figure, with any shading, from the bottom layer up.
pub data Picture { paints: List<Paint> }

pub fn Picture.parts(self, form: Form) -> List<Paint> {
  @paints.filter(paint => paint.form == form)
}

pub fn Picture.bounds(self) -> Bounds {
  pen = @paints.map(paint => paint.pen).max() else 0.0
  Bounds.around(@paints.flat_map(paint => paint.places), pen / 2.0)
}

fn Picture.frame(self) -> Bounds { Bounds.around(@parts(:line).flat_map(paint => paint.places)) }

// How many pixels there are to each of the figure's units.
pub fn Picture.scale(self) -> F64 { @parts(:line)[0].scale }

// How far across the page its middle is.
pub fn Bounds.middle(self) -> F64 { (@left + @right) / 2.0 }

// Measures places from the frame as it's painted, in the figure's units.
pub fn Picture.in_figure(self, places: [Place]) -> List<Place> {
  (frame, scale) = (@frame(), @scale())
  places.map(((x, y)) => ((x - frame.left) / scale, (y - frame.top) / scale))
}

// Checks that the picture shows just these lines, by a pen that can be seen, and that leaves open
// most of the narrowest gap that a figure may have.
pub fn Picture.check_shows(self, lines: [Segment]) {
  painted = @parts(:line)
  ends = @in_figure(painted.flat_map(paint => paint.places))
  pegs = lines.flat_map(line => [line.start, line.end])
  expect ends.size == pegs.size
  for at, (x, y) in ends {
    expect (x - F64(pegs[at].x)).hypot(y - F64(pegs[at].y)) < 1e-6
  }

  gap = 18.0 * @scale()
  for paint in painted {
    expect 0.5 <= paint.pen <= gap / 3.0
    expect paint.lightness <= 0.6
  }
}

// Whether a line or an outline, with its round ends and corners, is painted across this place.
fn Paint.covers(self, x: F64, y: F64) -> Bool {
  for at, (x0, y0) in @places {
    (x1, y1) = @places[(at + 1) % @places.size]
    (dx, dy) = (x1 - x0, y1 - y0)
    share = (((x - x0) * dx + (y - y0) * dy) / (dx * dx + dy * dy)).clamp(0.0, 1.0)
    if (x - x0 - share * dx).hypot(y - y0 - share * dy) <= @pen / 2.0 { return true }
  }

  false
}

// Whether any of the shading is clear of all the ink. It tries places on a fine grid, in each
// triangle of a fan that makes up the shape.
pub fn Picture.shows_shading(self) -> Bool {
  corners = @parts(:shading)[0].places
  ink = @parts(:outline) + @parts(:line)
  for at in 2..corners.size {
    ((x0, y0), (x1, y1), (x2, y2)) = (corners[0], corners[at - 1], corners[at])
    for i in 0..=100 {
      for j in 0..=100 - i {
        (a, b) = (F64(i) / 100.0, F64(j) / 100.0)
        (x, y) = (x0 + a * (x1 - x0) + b * (x2 - x0), y0 + a * (y1 - y0) + b * (y2 - y0))
        if not ink.any(paint => paint.covers(x, y)) { return true }
      }
    }
  }

  false
}

pub data Paper { page: Bounds, background: Paint, paints: List<Paint> }

pub fn Paper.parts(self, form: Form) -> List<Paint> { @paints.filter(paint => paint.form == form) }

pub fn Paper.pictures(self) -> List<Picture> {
  drawn = @paints.filter(paint => paint.form is :line | :shading | :outline)
  drawn.group_by(paint => paint.group).values().map(paints => Picture { paints })
}

// Checks that all is on a white page, that nothing covers anything else, and that words can be
// read.
pub fn Paper.check_nothing_is_hidden(self) {
  expect @background.form == :block and @background.lightness > 0.99
  expect @background.bounds() == @page

  boxes = @pictures().map(picture => picture.bounds())
    + (@parts(:block) + @parts(:words)).map(paint => paint.bounds())
  for at, box in boxes {
    expect @page.holds(box)
    expect boxes[..at].filter(earlier => earlier.overlaps(box)) == []
  }

  for words in @parts(:words) {
    expect words.bounds().bottom - words.bounds().top >= 12.0 and words.lightness <= 0.6
  }
}

// An element, with the attributes and the transforms of those that it's inside.
data Element {
  name: Text,
  attributes: Map<Text, Text> = Map(),
  origin: Place = (0.0, 0.0),
  scale: F64 = 1.0,
  group: Int = 0,
}

table known_attributes(name: Str) -> Str {
  "svg"     => "xmlns xmlns:xlink width height viewBox font-family"
  "g"       => "id class transform stroke-linecap"
  "use"     => "xlink:href stroke stroke-width"
  "line"    => "x1 y1 x2 y2"
  "polygon" => "points fill stroke stroke-width stroke-linejoin"
  "rect"    => "x y width height fill"
  "text"    => "x y font-size font-weight text-anchor fill"
  else      => ""
}

fn numbers(text: Str) -> List<F64> {
  spaced = text.replace(",", " ")
  spaced.words().map(word => word.to_float() else panic("{word} isn't a number"))
}

// `tag` is what's between the angle brackets.
fn Element.child(self, tag: Str) -> Element {
  (name, rest) = tag.cut(' ')
  var child = Element { ..self, name }
  pieces = (rest else "").split('"').list()
  for at in 0..pieces.size - 1 by 2 {
    (key, value) = (pieces[at].trim().trim_suffix("="), pieces[at + 1])
    if not known_attributes(name).words().has(key) { panic("{key} isn't known on {name}") }
    if key == "transform" { child.transform(value) } else { child.attributes[key] = value }
  }

  child
}

fn Element.transform(edit self, steps: Str) {
  for step in steps.trim_suffix(")").split(')') {
    (name, amounts) = step.trim().cut('(')
    match numbers(amounts else "") {
      [x, y] if name == "translate" => @origin = @on_page(x, y)
      [factor] if name == "scale" => @scale *= factor
      else => panic("{step} isn't a known transform")
    }
  }
}

fn Element.on_page(self, x: F64, y: F64) -> Place {
  (@origin.0 + x * @scale, @origin.1 + y * @scale)
}

fn Element.value(self, key: Str) -> Text { @attributes.get(key) else "none" }

// An attribute that's left out is 0.
fn Element.number(self, key: Str) -> F64 { numbers(@attributes.get(key) else "0")[0] }

fn Element.place(self, x: Str, y: Str) -> Place { @on_page(@number(x), @number(y)) }

// Returns nothing if the color is "none".
fn Element.paint(self, form: Form, places: [Place], words: Str = "") -> List<Paint> {
  uses_pen = form is :line | :outline
  name = @value(if uses_pen { "stroke" } else { "fill" })
  if name == "none" { return [] }
  color = colors.parse(name) else panic("{name} isn't a color")
  expect color.alpha() == 255
  pen = if uses_pen { @number("stroke-width") * @scale } else { 0.0 }
  [Paint { form, places, lightness: color.to_oklab().0, group: @group, scale: @scale, pen, words }]
}

// In ems, and on the generous side for DejaVu Sans. That's a common stand-in where Helvetica and
// Arial are missing, and it's wider than both.
fn letter_width(letter: u8, is_bold: Bool) -> F64 {
  regular = if " ,./'fijlrt".has(letter) {
    0.41
  } else if letter is 'm' | 'w' | 'A'..='Z' {
    0.98
  } else {
    0.64
  }

  if is_bold { regular * 1.13 } else { regular }
}

fn Element.paint_words(self, words: Str) -> List<Paint> {
  ((x, y), size) = (@place("x", "y"), @number("font-size") * @scale)
  is_bold = @value("font-weight") == "bold"
  width = words.bytes.sum(letter => letter_width(letter, is_bold)) * size
  left = match @value("text-anchor") {
    "start" => x
    "middle" => x - width / 2.0
    "end" => x - width
    else => panic("an unknown text-anchor")
  }

  @paint(:words, [(left, y - 0.75 * size), (left + width, y + 0.25 * size)], words)
}

fn Element.paints(self, content: Str) -> List<Paint> {
  match @name {
    "svg" | "title" | "defs" | "g" => []
    "text" => @paint_words(content.replace("&#39;", "'"))
    "line" => @paint(:line, [@place("x1", "y1"), @place("x2", "y2")])
    "rect" => {
      far = @on_page(@number("x") + @number("width"), @number("y") + @number("height"))
      @paint(:block, [@place("x", "y"), far])
    }
    "polygon" => {
      xy = numbers(@value("points"))
      corners = List.filled_by(xy.size / 2, at => @on_page(xy[2 * at], xy[2 * at + 1]))
      @paint(:shading, corners) + @paint(:outline, corners)
    }
    else => panic("{@name} isn't a known element")
  }
}

// The tags that each link, such as "#figure-1", leads to.
type Definitions = Map<Text, List<Text>>

pub fn Paper.of(sheet: Str) -> Paper { pasted([sheet])[0] }

// How each sheet looks when they're all pasted into one web page. There an id means the first
// element that has it, whichever sheet that's in.
pub fn pasted(sheets: [Text]) -> List<Paper> {
  var earlier: Definitions = Map()
  sheets.map(sheet => view(sheet, edit earlier))
}

fn view(sheet: Str, edit earlier: Definitions) -> Paper {
  tags = sheet.split('<').list()
  root = Element { name: "" }.child(tags[1].cut('>').0)
  page = Bounds.around([(0.0, 0.0), root.place("width", "height")])
  expect root.value("xmlns") == "http://www.w3.org/2000/svg"
  expect root.value("xmlns:xlink") == "http://www.w3.org/1999/xlink"
  expect numbers(root.value("viewBox")) == [0.0, 0.0, page.right, page.bottom]

  var open: List<Element> = [root], defined: Definitions = Map(), paints = List<Paint>()
  for at, piece in tags[2..] {
    (tag, some(content)) = piece.cut('>') else panic("a tag isn't closed")
    if tag.strip_prefix("/") is some(name) {
      closed = open.pop() else panic("{name} isn't open")
      expect closed.name == name
      continue
    }

    var element = open[open.size - 1].child(tag)
    if element.name == "g" { element.group = at }
    if open.any(outer => outer.name == "defs") {
      defined.get_or_insert("#" + element.value("id"), []).push(tag)
    } else if element.name == "use" {
      link = element.value("xlink:href")
      parts = earlier.get(link) else defined[link]
      group = element.child(parts[0])
      for part in parts[1..] {
        expect part.ends_with("/")  // Groups within a definition aren't followed.
        paints.append(group.child(part).paints(""))
      }
    } else {
      paints.append(element.paints(content))
    }

    if not tag.ends_with("/") { open.push(element) }
  }

  expect open.is_empty()
  for link, parts in defined {
    if not earlier.has(link) { earlier[link] = parts }
  }

  Paper { page, background: paints[0], paints: paints[1..] }
}
