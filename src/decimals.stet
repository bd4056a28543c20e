// Writes numbers as the sheets and the messages show them.

pub fn coordinates(point: (F64, F64)) -> Text { "{rounded(point.0, 2)},{rounded(point.1, 2)}" }

pub fn rounded(number: F64, places: Int) -> Text {
  number.to_fixed(places).without_trailing_zeros()
}
