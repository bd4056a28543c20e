// A figure with its answer. Only `Puzzle.of` can make one, so whatever gets drawn has passed it.
import ./fault { Fault }
import ./figure { Figure }
import ./legibility { has_no_near_miss, is_visible, near_miss, near_square, shows_near_square }
import ./ruler { is_wide }
import ./shapes { Kind, Shape }

pub type Puzzle {
  pub readonly figure: Figure,
  pub readonly kind: Kind,
  pub readonly answers: List<Shape>,
}
  claim every shape: Shape {
    @answers.count_of(shape) == if shapes.is_in(@figure, @kind, shape) { 1 } else { 0 }
  }
  claim has_no_near_miss(@figure.segments)
  claim every shape in @answers { is_wide(shape.corners(@figure), 30) }
  claim if @kind is :squares { not shows_near_square(@figure.segments) }

// Fails with a Fault if lines almost meet, a shape of this kind is too small to see, or squares are
// counted and an oblong could pass for one.
pub fn Puzzle.of(take figure: Figure, kind: Kind) -> Puzzle {
  claim if succeeds { result.figure == old figure and result.kind == kind }
  claim if fails Fault(found) { found.is_in(old figure, kind) }

  // Nothing else gets a figure rejected.
  claim if fails and has_no_near_miss((old figure).segments) {
    (kind is :squares and shows_near_square((old figure).segments))
      or any shape in shapes.find(old figure, kind) { not is_wide(shape.corners(old figure), 30) }
  }

  if kind is :squares and near_square(figure) is some((sides, corners)) {
    fail Fault.near_square(sides, corners)
  }

  if near_miss(figure) is some(found) { fail found }
  answers = shapes.find(figure, kind)
  if answers.first_where(shape => not is_visible(figure, shape)) is some(speck) {
    fail Fault.too_small(speck.sides(figure), speck.corners(figure))
  }

  Puzzle { figure, kind, answers }
}

pub fn Puzzle.total(self) -> Size { @answers.size }
