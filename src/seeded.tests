// Helpers for making seeded puzzles in tests.
import ./board { Frame }
import ./puzzle { Puzzle }
import ./search { Request, Total }
import ./shapes { Kind }

// Each kind of shape, in each frame that it can be counted in.
pub table Style | kind: Kind | frame: Frame {
  in_triangle   | :triangles | :triangle
  in_square     | :triangles | :square
  in_hexagon    | :triangles | :hexagon
  squares       | :squares   | :square
}

pub fn Style.puzzle(self, total: Total, seed: Int) -> Puzzle {
  search.make(Request { kind: @kind, frame: @frame, total, seed })
}

pub fn each_puzzle(total: Total, seed: Int) -> Puzzle { each(Style.all).puzzle(total, seed) }
