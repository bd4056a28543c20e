// School geometry, for claims to be stated in. The program never runs any of it, so a slip in the
// program's own formulas can't change what these mean. The numbers have no limit.

pub spec data Vector { x: Int, y: Int }

pub spec fn Vector.minus(self, other: Vector) -> Vector {
  Vector { x: @x - other.x, y: @y - other.y }
}

pub spec fn Vector.times(self, factor: Int) -> Vector { Vector { x: @x * factor, y: @y * factor } }
pub spec fn Vector.dot(self, other: Vector) -> Int { @x * other.x + @y * other.y }
pub spec fn Vector.cross(self, other: Vector) -> Int { @x * other.y - @y * other.x }
pub spec fn Vector.length_squared(self) -> Int { @x * @x + @y * @y }
pub spec fn Vector.is_zero(self) -> Bool { @x == 0 and @y == 0 }

pub proof fn has_length(u: Vector) {
  claim u.length_squared() >= 0
  claim (u.length_squared() == 0) == u.is_zero()
}

// Lagrange's identity.
pub proof fn splits_lengths(u: Vector, v: Vector) {
  claim u.cross(v) * u.cross(v) + u.dot(v) * u.dot(v) == u.length_squared() * v.length_squared()
}

// Two parallel directions have the same parallels and the same perpendiculars.
pub proof fn parallel(u: Vector, v: Vector, other: Vector) {
  require not u.is_zero(), not v.is_zero(), u.cross(v) == 0
  claim (u.cross(other) == 0) == (v.cross(other) == 0)
  claim (u.dot(other) == 0) == (v.dot(other) == 0)

  measured_against(u, v, other)
  not_both_ways(u, v)
  zero_together(v.cross(other), u.length_squared(), u.cross(other), u.dot(v))
  zero_together(v.dot(other), u.length_squared(), u.dot(other), u.dot(v))
}

pub proof fn both_parallel(u: Vector, v: Vector, common: Vector) {
  require not common.is_zero(), u.cross(common) == 0, v.cross(common) == 0
  claim u.cross(v) == 0

  measured_against(common, u, v)
  has_length(common)
}

// Of two perpendicular directions, each one's parallels are the other's perpendiculars.
pub proof fn perpendicular(u: Vector, v: Vector, other: Vector) {
  require not u.is_zero(), not v.is_zero(), u.dot(v) == 0
  claim (u.cross(other) == 0) == (v.dot(other) == 0)
  claim (u.dot(other) == 0) == (v.cross(other) == 0)

  parallel(u, Vector { x: -v.y, y: v.x }, other)
}

pub proof fn not_both_ways(u: Vector, v: Vector) {
  require not u.is_zero()
  claim (u.cross(v) == 0 and u.dot(v) == 0) == v.is_zero()
}

// Gives the products of v and w from how far each goes along u and across it.
pub proof fn measured_against(u: Vector, v: Vector, w: Vector) {
  claim v.cross(w) * u.length_squared() == u.dot(v) * u.cross(w) - u.cross(v) * u.dot(w)
  claim v.dot(w) * u.length_squared() == u.dot(v) * u.dot(w) + u.cross(v) * u.cross(w)
}

pub proof fn zero_together(m: Int, m_factor: Int, n: Int, n_factor: Int) {
  require m_factor != 0, n_factor != 0, m * m_factor == n * n_factor
  claim (m == 0) == (n == 0)
}
