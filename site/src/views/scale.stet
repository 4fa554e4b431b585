// Placing figures in a drawing.

// How far `value` is from `low` to `high`, as a percentage with two places at most. On a scale that
// has no length, everything is in the middle.
pub fn percent_along(value: F64, low: F64, high: F64) -> F64 {
  if high == low { return 50.0 }
  ((value - low) / (high - low) * 10_000.0).round() / 100.0
}

// An empty whole has no parts to draw.
pub fn percent_of(part: Int, whole: Int) -> F64 {
  if whole == 0 { 0.0 } else { percent_along(F64(part), 0.0, F64(whole)) }
}

expect percent_along(3.0, 2.0, 5.0) == 33.33
expect percent_along(2.0, 2.0, 2.0) == 50.0
expect percent_of(0, 0) == 0.0
