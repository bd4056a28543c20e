// Shows that looking from each segment at just the later ones finds a near square exactly when a
// reader can trace one.
part of legibility

spec fn is_side_of_near_square(rail: Segment, others: [Segment]) -> Bool {
  any other_rail in others { are_opposite_sides(rail, other_rail, others) }
}

// Whether a and b are opposite sides of a near square whose other two are among `others`.
spec fn are_opposite_sides(a: Segment, b: Segment, others: [Segment]) -> Bool {
  any c in others {
    any d in others { make_near_square(a, b, c, d) }
  }
}

spec fn starts_near_square(lines: [Segment], at: Int) -> Bool {
  0 <= at < lines.size and is_side_of_near_square(lines[at], lines[at + 1..])
}

spec fn some_side_starts_one(lines: [Segment]) -> Bool {
  any at in 0..lines.size { starts_near_square(lines, at) }
}

proof fn first_sides_decide(lines: [Segment]) {
  claim shows_near_square(lines) == some_side_starts_one(lines)

  prove every p: Point {
    every q: Point {
      every r: Point {
        every s: Point {
          if trace_near_square(lines, p, q, r, s) { some_side_starts_one(lines) }
        }
      }
    }
  } by {
    no_near_square_is_missed(lines, p, q, r, s)
  }

  prove every a in lines {
    every b in lines {
      every c in lines {
        every d in lines {
          if make_near_square(a, b, c, d) { shows_near_square(lines) }
        }
      }
    }
  } by {
    no_near_square_is_invented(lines, a, b, c, d)
  }
}

proof fn no_near_square_is_missed(lines: [Segment], p: Point, q: Point, r: Point, s: Point) {
  require trace_near_square(lines, p, q, r, s)
  claim some_side_starts_one(lines)

  spec a = side_between(lines, s, p)
  spec b = side_between(lines, q, r)
  spec c = side_between(lines, p, q)
  spec d = side_between(lines, r, s)
  near_square_test_is_right(lines[a], lines[b], lines[c], lines[d], p, q, r, s)
  near_square_turns(lines[a], lines[b], lines[c], lines[d])
  near_square_turns(lines[c], lines[d], lines[b], lines[a])
  near_square_turns(lines[b], lines[a], lines[d], lines[c])

  // One of the four sides comes before the other three.
  starts_if_first(lines, a, b, c, d)
  starts_if_first(lines, c, d, b, a)  // After a quarter turn.
  starts_if_first(lines, b, a, d, c)  // After a half turn.
  starts_if_first(lines, d, c, a, b)  // After three quarters.
}

proof fn starts_if_first(lines: [Segment], a: Int, b: Int, c: Int, d: Int) {
  require 0 <= a < lines.size, 0 <= b < lines.size, 0 <= c < lines.size, 0 <= d < lines.size
  require make_near_square(lines[a], lines[b], lines[c], lines[d])
  claim if a < b and a < c and a < d { starts_near_square(lines, a) }
}

proof fn no_near_square_is_invented(
  lines: [Segment],
  a: Segment,
  b: Segment,
  c: Segment,
  d: Segment,
) {
  require make_near_square(a, b, c, d), lines.has(a), lines.has(b), lines.has(c), lines.has(d)
  claim shows_near_square(lines)

  if a.crossing(c) is some(p)
      and b.crossing(c) is some(q)
      and b.crossing(d) is some(r)
      and a.crossing(d) is some(s) {
    near_square_test_is_right(a, b, c, d, p, q, r, s)
    prove trace_near_square(lines, p, q, r, s)
  }
}

proof fn only_rungs_matter(a: Segment, b: Segment, lines: [Segment], rungs: [Segment]) {
  require every rung in rungs { lines.has(rung) }
  require every line in lines {
    if is_rung(a, b, line) { rungs.has(line) }
  }

  claim are_opposite_sides(a, b, rungs) == are_opposite_sides(a, b, lines)
}

proof fn each_pair_once_is_enough(a: Segment, b: Segment, rungs: [Segment]) {
  claim every c in 0..rungs.size {
    every d in 0..rungs.size {
      if make_near_square(a, b, rungs[c], rungs[d]) {
        c != d and make_near_square(a, b, rungs[d], rungs[c])
      }
    }
  } by {
    near_square_turns(a, b, rungs[c], rungs[d])
  }
}

proof fn has_four_corners(a: Segment, b: Segment, c: Segment, d: Segment) {
  require make_near_square(a, b, c, d)
  claim is_rung(a, b, c) and is_rung(a, b, d)
}

proof fn crossings_form_near_square(a: Segment, b: Segment, c: Segment, d: Segment, at: [Point]) {
  require make_near_square(a, b, c, d), at.size == 4
  require a.crossing(c) == at[0], c.crossing(b) == at[1]
  require b.crossing(d) == at[2], d.crossing(a) == at[3]

  claim meet_at(a, b, c, d, at[0], at[1], at[2], at[3])
  claim form_near_square(at[0], at[1], at[2], at[3])

  near_square_test_is_right(a, b, c, d, at[0], at[1], at[2], at[3])
}

// A near square passes the test from its next side too, and going the other way round.
proof fn near_square_turns(a: Segment, b: Segment, c: Segment, d: Segment) {
  require make_near_square(a, b, c, d)
  claim make_near_square(c, d, b, a) and make_near_square(a, b, d, c)
  claim a != c and a != d and c != d

  has_four_corners(a, b, c, d)
  if a.crossing(c) is some(p)
      and b.crossing(c) is some(q)
      and b.crossing(d) is some(r)
      and a.crossing(d) is some(s) {
    near_square_test_is_right(a, b, c, d, p, q, r, s)
    ruler.near_square_is_symmetric(p, q, r, s)
    near_square_test_is_right(c, d, b, a, q, r, s, p)
    near_square_test_is_right(a, b, d, c, s, r, q, p)
    if c == d { geometry.two_points_fix_a_line(a, c, p, s) }
  }
}

// Four segments that meet at four corners pass the test just when those form a near square.
proof fn near_square_test_is_right(
  a: Segment,
  b: Segment,
  c: Segment,
  d: Segment,
  p: Point,
  q: Point,
  r: Point,
  s: Point,
) {
  require meet_at(a, b, c, d, p, q, r, s)
  claim make_near_square(a, b, c, d) == form_near_square(p, q, r, s)

  spec zoom = p.scale * q.scale * r.scale * s.scale
  spec big_p = enlarged(p, q.scale * r.scale * s.scale)
  spec big_q = enlarged(q, p.scale * r.scale * s.scale)
  spec big_s = enlarged(s, p.scale * q.scale * r.scale)
  shapes.rungs_make_rectangle(a, b, c, d, p, q, r, s)
  if a.is_parallel_to(b) and is_rung(a, b, c) and is_rung(a, b, d) {
    spec across = big_q.minus(big_p).length_squared()
    spec down = big_s.minus(big_p).length_squared()
    nearly_equal_gaps(a, b, c, d, across, down, zoom)
  }
}

proof fn nearly_equal_gaps(
  a: Segment,
  b: Segment,
  c: Segment,
  d: Segment,
  across: Int,
  down: Int,
  zoom: Int,
) {
  require zoom > 0, are_apart(a, b, across, zoom), are_apart(c, d, down, zoom)
  claim are_almost_equally_apart(a, b, c, d) == are_nearly_equal(across, down)
  claim if are_nearly_equal(across, down) { across > 0 and down > 0 }

  spec width = a.offset(b.start.point())
  spec height = c.offset(d.start.point())
  compare_near_gaps(width, a.length_squared(), across, height, c.length_squared(), down, zoom)
}

// It's opaque, since the prover gets lost if it multiplies out the segments' coordinates.
spec fn are_nearly_equal_ratios(m: Int, m_scale: Int, n: Int, n_scale: Int) -> Bool {
  opaque
  are_nearly_equal(m * n_scale, n * m_scale)
}

proof fn compare_near_gaps(
  width: Int,
  rail: Int,
  across: Int,
  height: Int,
  rung: Int,
  down: Int,
  zoom: Int,
) {
  require rail > 0, rung > 0, zoom > 0
  require (width * zoom) * (width * zoom) == rail * across,
    (height * zoom) * (height * zoom) == rung * down
  claim are_nearly_equal_ratios(width * width, rail, height * height, rung)
    == are_nearly_equal(across, down)

  stay_nearly_equal(width * width * rung, height * height * rail, zoom * zoom)
  stay_nearly_equal(across, down, rail * rung)
}

proof fn stay_nearly_equal(m: Int, n: Int, factor: Int) {
  require factor > 0
  claim are_nearly_equal(m * factor, n * factor) == are_nearly_equal(m, n)
}
