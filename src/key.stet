// The sheet that settles arguments: the total, and each shape shaded in a thumbnail of its own.
import markup
import ./decimals
import ./figure { Figure }
import ./layout { Cell, Heading, thumbnail_width }
import ./pen { PenWidth, default_pen, figure_extra, outline_extra }
import ./puzzle { Puzzle }
import ./shapes { Kind }
import ./sizes
import ./source { Source }
import ./svg { Font, Stencil }

const margin = 40
const figure_width = 312
const title_left = margin + figure_width + 40
const title_height = 160  // With the lines above and below it.

const shade = "#ffb627"
const edge = "#b93a06"

pub fn draw(puzzle: Puzzle, source: Source, pen: PenWidth = default_pen) -> Text {
  figure = puzzle.figure
  stencil = Stencil.of(figure)
  title = puzzle.kind.counted(puzzle.total())
  figure_height = svg.height_at(figure, figure_width)
  banner_height = max(figure_height, title_height)
  middle = margin + banner_height / 2
  faint = Font { size: 18, color: svg.faint_ink }
  banner = [
    stencil.define(),
    svg.place(figure, margin, middle - figure_height / 2, figure_width, [
      stencil.show(svg.ink, pen + figure_extra),
    ]),
    svg.text(title_left, middle - 64, faint, "How many {puzzle.kind.name}? {key_name(source)}"),
    svg.text(title_left, middle + 4, Font { size: 64, weight: "bold" }, title),
    svg.text(title_left, middle + 48, faint, "Each is shaded below in a thumbnail of its own."),
    svg.text(title_left, middle + 74, faint, grouping(puzzle.kind, source)),
  ]

  top = banner_height + 2 * margin
  page = layout.arrange(puzzle, source, svg.height_at(figure, thumbnail_width))
  headings = page.headings.map(each_heading => heading(puzzle.kind, each_heading))
  thumbnails =
    List.filled_by(page.cells.size, at => thumbnail(figure, stencil, page.cells[at], at + 1, pen))
  answers: Html = """
    <g transform="translate({margin} {top})">
    {svg.lines(headings + thumbnails)}</g>
    """
  svg.document(title, layout.width + 2 * margin, top + page.height + margin / 2, banner + [answers])
}

// The key's total and headings, for a newsletter's text.
pub fn summary(puzzle: Puzzle, source: Source) -> Text {
  rows = sizes.groups(puzzle, source).map(group => "{group.measure.label()}: {group.shapes.size}\n")
  puzzle.kind.counted(puzzle.total()) + "\n" + rows.join("")
}

fn key_name(source: Source) -> Text {
  if source is :seeded(seed) { "The key to seed {seed}" } else { "The key" }
}

table grouping(kind: Kind, source: Source) -> Str {
  :triangles | _          => "They're grouped by how many regions they're made of."
  :squares   | :seeded(_) => "They're grouped by how much of the frame they cover."
  :squares   | :drawn(_)  => "They're grouped by area."
}

fn heading(kind: Kind, at: Heading) -> Html {
  name = svg.text(at.x, at.y + 26, Font { size: 13, weight: "bold" }, at.measure.label())
  count = svg.text(at.x, at.y + 46, Font { size: 13, color: svg.faint_ink }, kind.counted(at.count))
  """
    <g class="heading"><rect x="{at.x}" y="{at.y}" width="{at.width}" height="2" fill="{svg.ink}"/>{name}{count}</g>
    """
}

// The shading goes under the figure, so that its regions show. The outline goes on top, so that the
// shape still stands out in a black and white print.
fn thumbnail(figure: Figure, stencil: Stencil, cell: Cell, number: Int, pen: PenWidth) -> Html {
  points = cell.shape.corners(figure).map(corner => decimals.coordinates(corner.floats())).join(" ")
  shading: Html = """
    <polygon points="{points}" fill="{shade}"/>
    """
  outline: Html = """
    <polygon points="{points}" fill="none" stroke="{edge}" stroke-width="{pen + outline_extra}" stroke-linejoin="round"/>
    """
  picture = svg.place(figure, cell.x, cell.y, thumbnail_width, [
    shading,
    stencil.show(svg.faint_ink, pen),
    outline,
  ])
  baseline = cell.y + svg.height_at(figure, thumbnail_width) + 19
  caption = svg.text(
    cell.x + thumbnail_width / 2,
    baseline,
    Font { size: 13, anchor: "middle" },
    "{number}",
  )
  """
    <g class="thumbnail">{picture}{caption}</g>
    """
}
