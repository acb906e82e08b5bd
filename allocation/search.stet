import ../stratum { Count }

// Returns the smallest float above zero at which `holds` is true, or infinity if there's none.
// `holds` should be false up to some point and true from there on.
//
// Positive floats are ordered as their bits are, so halving the range of bits finds the point
// exactly in 63 steps, at any scale. A `tolerance` saves steps, and lets the result be too high by
// up to that share.
pub fn first_where(holds: fn(F64) -> Bool, tolerance: F64 = 0.0) -> F64 {
  bracket(holds, tolerance).1
}

// The same point, after one that's within the tolerance of it, and at which `holds` is false.
pub fn bracket(holds: fn(F64) -> Bool, tolerance: F64) -> (F64, F64) {
  close_enough = max((1.0 + tolerance).bits() - (1.0).bits(), 1)
  var low: u64 = 0, high = F64.infinity().bits()
  while high - low > close_enough {
    middle = low + (high - low) / 2
    if holds(F64.from_bits(middle)) { high = middle } else { low = middle }
  }

  (F64.from_bits(low), F64.from_bits(high))
}

// The float that's halfway between two in that order, if there's any between them.
pub fn halfway(low: F64, high: F64) -> F64? {
  gap = high.bits() - low.bits()
  if gap > 1 { F64.from_bits(low.bits() + gap / 2) } else { none }
}

// Returns the largest count above `least` and up to `most` at which `holds` is true, or `least` if
// there's none. `holds` should be true up to some count and false from there on.
pub fn last_count_where(least: Count, most: Count, holds: fn(Count) -> Bool) -> Count {
  require least <= most

  claim least <= result <= most

  if least == most or holds(most) { return most }
  var low = least, high = most
  while high - low > 1 {
    middle = low + (high - low) / 2
    if holds(middle) { low = middle } else { high = middle }
  }

  low
}

expect first_where(x => x >= 1e-300) == 1e-300
expect first_where(x => x * x >= 9.0) == 3.0
expect 3.0 <= first_where(x => x * x >= 9.0, tolerance: 0.001) <= 3.003
expect first_where(_ => false) == F64.infinity()
expect 2.997 <= bracket(x => x >= 3.0, 0.001).0 < 3.0

expect [-1, 0, 7, 10, 11].map(limit => last_count_where(0, 10, n => n <= limit))
  == [0, 0, 7, 10, 10]
