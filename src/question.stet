// The sheet that readers are given. It doesn't give the answer away, even in its source.
import markup
import ./pen { PenWidth, default_pen }
import ./puzzle { Puzzle }
import ./source { Source }
import ./svg { Font, Stencil }

const width = 800
const margin = 40
const figure_top = 140

pub fn draw(puzzle: Puzzle, source: Source, pen: PenWidth = default_pen) -> Text {
  title = "How many {puzzle.kind.name}?"
  rule = "Count them at every size and tilt, including those made of smaller regions."
  figure_width = width - 2 * margin
  bottom = figure_top + svg.height_at(puzzle.figure, figure_width)
  stencil = Stencil.of(puzzle.figure)
  var parts: List<Html> = [
    stencil.define(),
    svg.text(width / 2, 66, Font { size: 40, weight: "bold", anchor: "middle" }, title),
    svg.text(width / 2, 102, Font { size: 18, color: svg.faint_ink, anchor: "middle" }, rule),
    svg.place(puzzle.figure, margin, figure_top, figure_width, [stencil.show(svg.ink, pen)]),
  ]

  if source is :seeded(seed) {
    small = Font { size: 14, color: svg.faint_ink, anchor: "end" }
    parts.push(svg.text(width - margin, bottom + 38, small, "Seed {seed}"))
  }

  svg.document(title, width, bottom + 64, parts)
}
