// A slow count that works as a reader with a ruler would: it tries sets of points as corners, and
// checks that each side is inked from end to end. It merges nothing, and calls none of the program.
import big { Integer }
import ./geometry { Segment }
import ./shapes { Kind }

// The point (x / w, y / w) in lowest terms, with w > 0.
pub data Dot { x: Int, y: Int, w: Int }

Dot is Ordered

pub fn dot(x: Int, y: Int, w: Int) -> Dot {
  common = x.gcd(y).gcd(w) * w.sign()
  Dot { x: x / common, y: y / common, w: w / common }
}

// The piece's line, as the a, b and c of ax + by + c = 0.
fn equation(piece: Segment) -> (Int, Int, Int) {
  (p, q) = (piece.start, piece.end)
  (p.y - q.y, q.x - p.x, p.x * q.y - q.x * p.y)
}

fn is_on(piece: Segment, at: Dot) -> Bool {
  (a, b, c) = equation(piece)
  (p, q) = (piece.start, piece.end)
  a * at.x + b * at.y + c * at.w == 0
    and min(p.x, q.x) * at.w <= at.x <= max(p.x, q.x) * at.w
    and min(p.y, q.y) * at.w <= at.y <= max(p.y, q.y) * at.w
}

// Every end and crossing, in order.
pub fn dots(pieces: [Segment]) -> List<Dot> {
  var found = Set<Dot>()
  for piece in pieces {
    found.extend([dot(piece.start.x, piece.start.y, 1), dot(piece.end.x, piece.end.y, 1)])
    for other in pieces {
      ((a, b, c), (d, e, f)) = (equation(piece), equation(other))
      if a * e == b * d { continue }
      at = dot(b * f - c * e, c * d - a * f, a * e - b * d)
      if is_on(piece, at) and is_on(other, at) { found.add(at) }
    }
  }

  found.keys().sorted()
}

// The step from p to q, times both of their w.
fn step(p: Dot, q: Dot) -> (i128, i128) {
  (i128(q.x) * p.w - i128(p.x) * q.w, i128(q.y) * p.w - i128(p.y) * q.w)
}

fn are_in_line(p: Dot, q: Dot, r: Dot) -> Bool {
  (u, v) = (step(p, q), step(p, r))
  u.0 * v.1 == u.1 * v.0
}

// For each dot, the others that a pen can reach from it by going straight along the ink.
fn straight_runs(pieces: [Segment], all: [Dot]) -> Map<Dot, Set<Dot>> {
  var neighbors = Map<Dot, Set<Dot>>()
  for piece in pieces {
    along = all.filter(at => is_on(piece, at))
    for at in along {
      neighbors.get_or_insert(at, Set()).extend(along.filter(to => to != at))
    }
  }

  var runs = Map<Dot, Set<Dot>>()
  for origin in all {
    var reached = Set<Dot>(), waiting = neighbors[origin].keys()
    while waiting.pop() is some(at) {
      if at == origin or reached.has(at) { continue }
      reached.add(at)
      waiting.extend(neighbors[at].keys().filter(to => are_in_line(origin, at, to)))
    }

    runs[origin] = reached
  }

  runs
}

// Each triangle's corners, with everything sorted.
pub fn triangles(pieces: [Segment]) -> List<List<Dot>> {
  runs = straight_runs(pieces, dots(pieces))
  var found = List<List<Dot>>()
  for p, from_p in runs {
    for q in from_p {
      for r in runs[q] {
        if p < q < r and from_p.has(r) and not are_in_line(p, q, r) { found.push([p, q, r]) }
      }
    }
  }

  found.sorted()
}

// Where you get to by walking from p to q, turning right, and walking as far again.
fn after_turn(p: Dot, q: Dot) -> Dot {
  (px, py, qx, qy) = (p.x * q.w, p.y * q.w, q.x * p.w, q.y * p.w)
  dot(qx - (qy - py), qy + (qx - px), p.w * q.w)
}

// Each square's corners, with everything sorted.
pub fn squares(pieces: [Segment]) -> List<List<Dot>> {
  runs = straight_runs(pieces, dots(pieces))
  var found = Set<List<Dot>>()
  for p, from_p in runs {
    for q in from_p {
      r = after_turn(p, q)
      if not runs[q].has(r) { continue }
      s = after_turn(q, r)
      if runs[r].has(s) and from_p.has(s) { found.add([p, q, r, s].sorted()) }
    }
  }

  found.keys().sorted()
}

pub fn counted(pieces: [Segment], kind: Kind) -> List<List<Dot>> {
  match kind {
    :triangles => triangles(pieces)
    :squares => squares(pieces)
  }
}

fn is_right_angle(p: Dot, corner: Dot, r: Dot) -> Bool {
  (u, v) = (step(corner, p), step(corner, r))
  u.0 * v.0 + u.1 * v.1 == 0
}

// Whether the two sides at this corner differ, and the shorter is at least 9/10 of the longer.
fn are_nearly_equal(p: Dot, corner: Dot, r: Dot) -> Bool {
  (u, v) = (step(corner, p), step(corner, r))
  first = (u.0 * u.0 + u.1 * u.1) * r.w * r.w
  second = (v.0 * v.0 + v.1 * v.1) * p.w * p.w
  first != second and 10 * 10 * first >= 9 * 9 * second and 10 * 10 * second >= 9 * 9 * first
}

// Each near square's corners, with everything sorted.
pub fn near_squares(pieces: [Segment]) -> List<List<Dot>> {
  runs = straight_runs(pieces, dots(pieces))
  var found = Set<List<Dot>>()
  for p, from_p in runs {
    for q in from_p {
      for r in runs[q] {
        if not (is_right_angle(p, q, r) and are_nearly_equal(p, q, r)) { continue }
        for s in runs[r] {
          if from_p.has(s) and is_right_angle(q, r, s) and is_right_angle(r, s, p) {
            found.add([p, q, r, s].sorted())
          }
        }
      }
    }
  }

  found.keys().sorted()
}

pub fn Dot.floats(self) -> (F64, F64) { (F64(@x) / F64(@w), F64(@y) / F64(@w)) }

fn distance(p: (F64, F64), q: (F64, F64)) -> F64 { (p.0 - q.0).hypot(p.1 - q.1) }

// The least distance by which a piece misses an end or a crossing of the others, in floating point.
pub fn closest_miss(pieces: [Segment]) -> F64 {
  var closest = F64.infinity()
  for at in dots(pieces) {
    for piece in pieces.filter(each_piece => not is_on(each_piece, at)) {
      (x, y) = at.floats()
      (x0, y0) = (F64(piece.start.x), F64(piece.start.y))
      (dx, dy) = (F64(piece.end.x) - x0, F64(piece.end.y) - y0)
      share = (((x - x0) * dx + (y - y0) * dy) / (dx * dx + dy * dy)).clamp(0.0, 1.0)
      closest = min(closest, distance((x, y), (x0 + share * dx, y0 + share * dy)))
    }
  }

  closest
}

// A square's side, or a triangle's least height, from its sorted corners.
pub fn width(corners: [Dot]) -> F64 {
  (p, q, r) = (corners[0].floats(), corners[1].floats(), corners[2].floats())
  if corners.size == 4 { return distance(p, q) }
  twice_area = ((q.0 - p.0) * (r.1 - p.1) - (q.1 - p.1) * (r.0 - p.0)).abs()
  twice_area / max(distance(p, q), max(distance(q, r), distance(r, p)))
}

// The diameter of the largest circle in a shape. One that touches all of a triangle's sides has a
// radius whose inverse is the sum of the heights'.
pub fn circle_in(corners: [Dot]) -> F64 {
  if corners.size == 4 { return width(corners) }
  var inverse = 0.0
  for at in 0..3 {
    ((x, y), (x0, y0), (x1, y1)) =
      (corners[at].floats(), corners[(at + 1) % 3].floats(), corners[(at + 2) % 3].floats())
    inverse += (x1 - x0).hypot(y1 - y0) / ((x1 - x0) * (y - y0) - (y1 - y0) * (x - x0)).abs()
  }

  2.0 / inverse
}

// The tangent of the smallest angle between two pieces that cross.
pub fn slightest_slope(pieces: [Segment]) -> F64 {
  var slightest = F64.infinity()
  for at in dots(pieces) {
    through = pieces.filter(piece => is_on(piece, at)).map(piece => equation(piece))
    for (a, b, _) in through {
      for (d, e, _) in through {
        if a * e != b * d {
          slightest = min(slightest, (F64(a * e - b * d) / F64(a * d + b * e)).abs())
        }
      }
    }
  }

  slightest
}

// Which way you turn in going from p by q to r, or 0 if they're in line.
fn turn(p: Dot, q: Dot, r: Dot) -> Int {
  (u, v) = (step(p, q), step(p, r))
  if are_in_line(p, q, r) { 0 } else if u.0 * v.1 > u.1 * v.0 { 1 } else { -1 }
}

// The number of regions in a triangle, by Euler's formula: edges - dots + connected parts.
pub fn regions(pieces: [Segment], corners: [Dot]) -> Int {
  (p, q, r) = (corners[0], corners[1], corners[2])
  outward = -turn(p, q, r)
  inside =
    dots(pieces).filter(at => not [turn(p, q, at), turn(q, r, at), turn(r, p, at)].has(outward))

  var edges = Set<(Dot, Dot)>(), part_of = Map.of(inside, at => (at, at))
  for piece in pieces {
    along = inside.filter(at => is_on(piece, at)).sorted_by(at => at.floats())
    for next in 1..along.size {
      edges.add((along[next - 1], along[next]))
      (kept, merged) = (part_of[along[next - 1]], part_of[along[next]])
      for at in inside {
        if part_of[at] == merged { part_of[at] = kept }
      }
    }
  }

  edges.size - inside.size + Set.of(part_of.values()).size
}

// A shape's area, how far down its middle is and how far across, each times some factor. The
// figure is enlarged by the w of each dot in `all`, which makes the corners whole.
fn page_measures(corners: [Dot], all: [Dot]) -> List<Integer> {
  var xs = List<Integer>(), ys = List<Integer>()
  var down = Integer.from_int(0), across = Integer.from_int(0)
  for corner in corners {
    var factor = Integer.from_int(1)
    for other in Set.of(all) {
      if other != corner { factor = factor.mul_int(other.w) }
    }

    (x, y) = (factor.mul_int(corner.x), factor.mul_int(corner.y))
    (across, down) = (across.add(x), down.add(y))
    xs.push(x)
    ys.push(y)
  }

  // Any three of a square's corners enclose half of it.
  area = xs[1].sub(xs[0]).mul(ys[2].sub(ys[0])).sub(ys[1].sub(ys[0]).mul(xs[2].sub(xs[0])))
  [area.abs(), down, across]
}

// Whether one shape has to come before another of its kind, if they're in the same group.
pub fn goes_before(first: [Dot], second: [Dot]) -> Bool {
  (mine, theirs) = (page_measures(first, first + second), page_measures(second, first + second))
  (mine[0].compare(theirs[0]), mine[1].compare(theirs[1]), mine[2].compare(theirs[2])) < (0, 0, 0)
}
