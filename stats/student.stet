// How many standard errors an error bar reaches on each side, for a given confidence.
import math { pi }

// Newton's method needs under 60 steps for any confidence that an F64 can tell from 1.
const newton_steps = 100

// Beyond this many degrees of freedom, a short series is as exact as solving for the tail.
const many_degrees = 2000.0

pub fn normal_multiplier(confidence: F64) -> F64 {
  solve_tail(
    1.0 - confidence,
    0.0,
    z => (z / (2.0).sqrt()).erfc(),
    z => (-z * z / 2.0).exp() / (2.0 * pi).sqrt(),
  )
}

// The same for Student's t distribution. The degrees of freedom needn't be whole.
pub fn multiplier(confidence: F64, degrees: F64) -> F64 {
  z = normal_multiplier(confidence)
  if degrees > many_degrees { return widened(z, degrees) }

  half = degrees / 2.0
  ln_beta = half.ln_gamma() + (0.5).ln_gamma() - (half + 0.5).ln_gamma()
  solve_tail(
    1.0 - confidence,
    z,
    t => both_tails(t, degrees, ln_beta),
    t => (-(half + 0.5) * (t * t / degrees).log1p() - ln_beta).exp() / degrees.sqrt(),
  )
}

// Finds the point beyond which a symmetric distribution's two tails hold `chance`. The tails are
// convex, so from a start below that point, Newton's method climbs to it without overshooting.
fn solve_tail(chance: F64, start: F64, tails: fn(F64) -> F64, density: fn(F64) -> F64) -> F64 {
  var point = start
  for _ in 0..newton_steps {
    step = (tails(point) - chance) / (2.0 * density(point))
    if step <= 1e-12 * point { break }
    point += step
  }

  point
}

// The Cornish-Fisher expansion of t around z (Abramowitz and Stegun, 26.7.5).
fn widened(z: F64, degrees: F64) -> F64 {
  square = z * z
  first = (square + 1.0) / 4.0
  second = ((5.0 * square + 16.0) * square + 3.0) / 96.0
  third = (((3.0 * square + 19.0) * square + 17.0) * square - 15.0) / 384.0
  z * (1.0 + (first + (second + third / degrees) / degrees) / degrees)
}

// The chance of being further than t from zero, which is a regularized incomplete beta function.
fn both_tails(t: F64, degrees: F64, ln_beta: F64) -> F64 {
  half = degrees / 2.0
  x = degrees / (degrees + t * t)
  rest = t * t / (degrees + t * t)
  scale = (half * x.ln() + 0.5 * rest.ln() - ln_beta).exp()

  // The fraction only converges quickly on one side of this point, so the other side is mirrored.
  if x < (half + 1.0) / (half + 2.5) {
    scale * beta_fraction(half, 0.5, x) / half
  } else {
    1.0 - scale * beta_fraction(0.5, half, rest) / 0.5
  }
}

// The incomplete beta function's continued fraction (Abramowitz and Stegun, 26.5.8), worked out
// from its far end. With at most `many_degrees`, deeper terms make no difference.
fn beta_fraction(a: F64, b: F64, x: F64) -> F64 {
  var denominator = 1.0
  for depth in reverse 0..80 {
    m = F64(depth)
    even = (m + 1.0) * (b - m - 1.0) * x / ((a + 2.0 * m + 1.0) * (a + 2.0 * m + 2.0))
    odd = -(a + m) * (a + b + m) * x / ((a + 2.0 * m) * (a + 2.0 * m + 1.0))
    denominator = 1.0 + odd / (1.0 + even / denominator)
  }

  1.0 / denominator
}
