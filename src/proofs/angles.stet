// Shows that the test for a shallow crossing goes by its angle.
part of legibility

proof fn slope_gives_angle(a: Segment, b: Segment) {
  claim (a.cross(b).abs() * 6 < a.dot(b).abs()) == are_nearly_parallel(a, b, 6)

  spec u = direction(a)
  spec v = direction(b)
  squaring_keeps_order(u.cross(v) * 6, u.dot(v))
}

proof fn squaring_keeps_order(m: Int, n: Int) { claim (m.abs() < n.abs()) == (m * m < n * n) }
