import ./drawing { Drawing }

// Where a puzzle's figure came from.
pub type Source = seeded(Int) | drawn(Drawing)
