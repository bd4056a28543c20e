// Facts about the terms in ruler.stet.
part of ruler

pub proof fn square_is_symmetric(p: Point, q: Point, r: Point, s: Point) {
  require form_square(p, q, r, s)
  claim form_square(q, r, s, p) and form_square(s, r, q, p) and not p.is_at(q)

  turns_and_flips(
    enlarged(p, q.scale * r.scale * s.scale),
    enlarged(q, p.scale * r.scale * s.scale),
    enlarged(r, p.scale * q.scale * s.scale),
    enlarged(s, p.scale * q.scale * r.scale),
  )
}

pub proof fn turns_and_flips(p: Vector, q: Vector, r: Vector, s: Vector) {
  require is_square(p, q, r, s)
  claim is_square(q, r, s, p) and is_square(s, r, q, p) and p != q
}

pub proof fn square_is_rectangle(p: Vector, q: Vector, r: Vector, s: Vector) {
  require is_square(p, q, r, s)
  claim is_rectangle(p, q, r, s)
}

pub proof fn near_square_is_symmetric(p: Point, q: Point, r: Point, s: Point) {
  require form_near_square(p, q, r, s)
  claim form_near_square(q, r, s, p) and form_near_square(s, r, q, p) and not p.is_at(s)

  near_square_turns_and_flips(
    enlarged(p, q.scale * r.scale * s.scale),
    enlarged(q, p.scale * r.scale * s.scale),
    enlarged(r, p.scale * q.scale * s.scale),
    enlarged(s, p.scale * q.scale * r.scale),
  )
}

proof fn near_square_turns_and_flips(p: Vector, q: Vector, r: Vector, s: Vector) {
  require is_near_square(p, q, r, s)
  claim is_near_square(q, r, s, p) and is_near_square(s, r, q, p) and p != s
}
