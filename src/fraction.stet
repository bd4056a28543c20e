// Exact fractions, for the sizes and places that shapes are ordered by.
import big { Integer }

// It needn't be in lowest terms, so two that have the same value are only `==` if both are.
pub data Fraction { top: i128, bottom: i128 } where bottom > 0

pub fn Fraction.in_lowest_terms(top: Int, bottom: Int) -> Fraction {
  common = top.gcd(bottom)
  Fraction { top: top / common, bottom: bottom / common }
}

// Returns a number with the sign of their difference. Integers of any size are slow, so they're
// only used where a product is too large for an i128.
pub fn Fraction.compare(self, other: Fraction) -> Int {
  if @top.checked_mul(other.bottom) is some(mine)
      and other.top.checked_mul(@bottom) is some(theirs) {
    return if mine < theirs { -1 } else if mine > theirs { 1 } else { 0 }
  }

  product(@top, other.bottom).compare(product(other.top, @bottom))
}

fn product(a: i128, b: i128) -> Integer { Integer.from_i128(a).mul(Integer.from_i128(b)) }
