// The parts that both sheets are made of. They use attributes and no style sheet, so that they
// survive being pasted into a page layout.
import markup
import xxh
import ./decimals { rounded }
import ./figure { Figure }
import ./geometry { Segment }

pub const ink = "#1f2933"
pub const faint_ink = "#66727f"

pub fn document(title: Str, width: Int, height: Int, body: [Html]) -> Text {
  page: Html = """
    <svg xmlns="http://www.w3.org/2000/svg" xmlns:xlink="http://www.w3.org/1999/xlink" width="{width}" height="{height}" viewBox="0 0 {width} {height}" font-family="Helvetica, Arial, sans-serif">
    <title>{title}</title>
    <rect width="{width}" height="{height}" fill="#ffffff"/>
    {lines(body)}</svg>

    """
  page.xml()
}

// Puts each part on a line of its own.
pub fn lines(parts: [Html]) -> Html { Html.join(parts.map(part => line_of(part))) }

fn line_of(part: Html) -> Html { "{part}\n" }

pub data Font { size: Int, color: Str = ink, weight: Str = "normal", anchor: Str = "start" }

pub fn text(x: Int, y: Int, font: Font, words: Str) -> Html {
  """
    <text x="{x}" y="{y}" font-size="{font.size}" font-weight="{font.weight}" text-anchor="{font.anchor}" fill="{font.color}">{words}</text>
    """
}

// A figure's lines, which a sheet defines once and then shows any number of times.
pub type Stencil { hash: u64, elements: Html }

// Sheets that are pasted into one page share their ids. So the id is a hash of what it stands for,
// and sheets that have the same one also have the same lines.
pub fn Stencil.of(figure: Figure) -> Stencil {
  elements = lines(figure.segments.map(line => line_element(line)))
  Stencil { hash: xxh.xxh64(elements.xml()), elements }
}

fn line_element(line: Segment) -> Html {
  """
    <line x1="{line.start.x}" y1="{line.start.y}" x2="{line.end.x}" y2="{line.end.y}"/>
    """
}

pub fn Stencil.define(self) -> Html {
  """
    <defs><g id="figure-{@hash}" stroke-linecap="round">
    {@elements}</g></defs>
    """
}

pub fn Stencil.show(self, color: Str, pen_width: Int) -> Html {
  link: Url = "#figure-{@hash}"  // markup lets a number into this link, but not text.
  """
    <use xlink:href="{link}" stroke="{color}" stroke-width="{pen_width}"/>
    """
}

// Draws `content`, which is in the figure's coordinates, at the scale that makes a frame `width`
// wide. A narrower figure is centered in that width. Every figure touches x = 0 and y = 0.
pub fn place(figure: Figure, x: Int, y: Int, width: Int, content: [Html]) -> Html {
  scale = F64(width) / F64(geometry.extent)
  (_, far) = geometry.bounds(figure.segments)
  left = F64(x) + F64(geometry.extent - far.x) * scale / 2.0
  """
    <g transform="translate({rounded(left, 2)} {y}) scale({rounded(scale, 4)})">{content}</g>
    """
}

// The figure's height when it's placed in this width.
pub fn height_at(figure: Figure, width: Int) -> Int {
  (_, far) = geometry.bounds(figure.segments)
  (far.y * width).ceil_div(geometry.extent)
}
