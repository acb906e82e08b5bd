// Returns the smallest float above zero at which `holds` is true, or infinity if there's none.
// `holds` should be false up to some point and true from there on.
//
// Positive floats are ordered as their bits are, so halving the range of bits finds the point
// exactly in 63 steps, at any scale. A `tolerance` saves steps, and lets the result be too high by
// up to that share.
pub fn first_where(holds: fn(F64) -> Bool, tolerance: F64 = 0.0) -> F64 {
  close_enough = max((1.0 + tolerance).bits() - (1.0).bits(), 1)
  var low: u64 = 0, high = F64.infinity().bits()
  while high - low > close_enough {
    middle = low + (high - low) / 2
    if holds(F64.from_bits(middle)) { high = middle } else { low = middle }
  }

  F64.from_bits(high)
}

expect first_where(x => x >= 1e-300) == 1e-300
expect first_where(x => x * x >= 9.0) == 3.0
expect 3.0 <= first_where(x => x * x >= 9.0, tolerance: 0.001) <= 3.003
expect first_where(_ => false) == F64.infinity()
