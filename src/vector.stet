// School geometry, for claims to be stated in. The program never runs any of it, so a slip in the
// program's own formulas can't change what these mean. The numbers have no limit.

pub spec data Vector { x: Int, y: Int }

pub spec fn Vector.plus(self, other: Vector) -> Vector {
  Vector { x: @x + other.x, y: @y + other.y }
}

pub spec fn Vector.minus(self, other: Vector) -> Vector {
  Vector { x: @x - other.x, y: @y - other.y }
}

pub spec fn Vector.times(self, factor: Int) -> Vector { Vector { x: @x * factor, y: @y * factor } }
pub spec fn Vector.dot(self, other: Vector) -> Int { @x * other.x + @y * other.y }
pub spec fn Vector.cross(self, other: Vector) -> Int { @x * other.y - @y * other.x }
pub spec fn Vector.length_squared(self) -> Int { @x * @x + @y * @y }
pub spec fn Vector.is_zero(self) -> Bool { @x == 0 and @y == 0 }

pub spec fn Vector.is_shorter_than(self, length: Int) -> Bool {
  opaque
  @length_squared() < length * length
}

// Whether this step goes less than `width` across a strip that runs along `way`.
pub spec fn Vector.fits_strip(self, way: Vector, width: Int) -> Bool {
  opaque
  is_below(way.cross(self), width, way.length_squared())
}

// Whether |n| is less than `limit` times the square root of `squared`.
pub spec fn is_below(n: Int, limit: Int, squared: Int) -> Bool {
  opaque
  n * n < limit * limit * squared
}

pub proof fn has_length(u: Vector) {
  claim u.length_squared() >= 0
  claim (u.length_squared() == 0) == u.is_zero()
}

// Lagrange's identity.
pub proof fn splits_lengths(u: Vector, v: Vector) {
  claim u.cross(v) * u.cross(v) + u.dot(v) * u.dot(v) == u.length_squared() * v.length_squared()
}

// Two parallel directions have the same parallels and the same perpendiculars.
pub proof fn parallel(u: Vector, v: Vector, other: Vector) {
  require not u.is_zero(), not v.is_zero(), u.cross(v) == 0
  claim (u.cross(other) == 0) == (v.cross(other) == 0)
  claim (u.dot(other) == 0) == (v.dot(other) == 0)

  measured_against(u, v, other)
  not_both_ways(u, v)
}

pub proof fn both_parallel(u: Vector, v: Vector, common: Vector) {
  require not common.is_zero(), u.cross(common) == 0, v.cross(common) == 0
  claim u.cross(v) == 0
}

// Of two perpendicular directions, each one's parallels are the other's perpendiculars.
pub proof fn perpendicular(u: Vector, v: Vector, other: Vector) {
  require not u.is_zero(), not v.is_zero(), u.dot(v) == 0
  claim (u.cross(other) == 0) == (v.dot(other) == 0)
  claim (u.dot(other) == 0) == (v.cross(other) == 0)

  parallel(u, Vector { x: -v.y, y: v.x }, other)
}

pub proof fn not_both_ways(u: Vector, v: Vector) {
  require not u.is_zero()
  claim (u.cross(v) == 0 and u.dot(v) == 0) == v.is_zero()
}

// A step that gets `offset * zoom / |line|` across a line is at least that long, and just that long
// if it's at a right angle to the line.
pub proof fn straight_across(line: Vector, step: Vector, offset: Int, reach: Int, zoom: Int) {
  require not line.is_zero(), zoom > 0, line.cross(step) == offset * zoom

  spec is_in_reach = offset * offset < reach * reach * line.length_squared()
  claim if step.is_shorter_than(reach * zoom) { is_in_reach }
  claim if is_in_reach and line.dot(step) == 0 { step.is_shorter_than(reach * zoom) }

  compare_squares(
    line.cross(step),
    line.dot(step),
    line.length_squared(),
    step.length_squared(),
    offset,
    reach,
    zoom,
  )
}

proof fn compare_squares(
  across: Int,
  along: Int,
  line: Int,
  step: Int,
  offset: Int,
  reach: Int,
  zoom: Int,
) {
  require line > 0,
    zoom > 0,
    across == offset * zoom,
    across * across + along * along == line * step
  claim if step < (reach * zoom) * (reach * zoom) { offset * offset < reach * reach * line }
  claim if offset * offset < reach * reach * line and along == 0 {
    step < (reach * zoom) * (reach * zoom)
  }

  prove across * across == offset * offset * zoom * zoom
}

// Going any way that leads away from a target leaves it no nearer.
pub proof fn moves_away(
  target: Vector,
  way: Vector,
  amount: Int,
  zoom: Int,
  reach: Int,
  left: Vector,
) {
  require way.dot(target) < 0, amount >= 0, zoom > 0
  require left == target.times(zoom).minus(way.times(amount)), left.is_shorter_than(reach * zoom)
  claim target.length_squared() < reach * reach

  mul_nonnegative(-way.dot(target), amount * zoom)
}

// Gives the products of v and w from how far each goes along u and across it.
pub proof fn measured_against(u: Vector, v: Vector, w: Vector) {
  claim v.cross(w) * u.length_squared() == u.dot(v) * u.cross(w) - u.cross(v) * u.dot(w)
  claim v.dot(w) * u.length_squared() == u.dot(v) * u.dot(w) + u.cross(v) * u.cross(w)
}

pub proof fn zero_together(m: Int, m_factor: Int, n: Int, n_factor: Int) {
  require m_factor != 0, n_factor != 0, m * m_factor == n * n_factor
  claim (m == 0) == (n == 0)
}
