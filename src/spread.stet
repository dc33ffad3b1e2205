// How fast a puff grows, and how much of it is at the ground. Lengths are in meters, and a puff's
// width and depth are its standard deviations across the ground and upward.
import math { pi, tau }
import ./forecast { Stability }

// The flames stir a new puff to this depth.
pub const first_depth = 5.0

// Briggs's (1973) curves for open country, after smoke has traveled `x` meters.
pub fn width(stability: Stability, x: F64) -> F64 {
  widening(stability) * x / (1.0 + 0.0001 * x).sqrt()
}

// Returns how much a new puff widens in each meter.
pub fn widening(stability: Stability) -> F64 {
  match stability {
    :a => 0.22
    :b => 0.16
    :c => 0.11
    :d => 0.08
    :e => 0.06
    :f => 0.04
  }
}

pub fn depth(stability: Stability, x: F64) -> F64 {
  match stability {
    :a => 0.2 * x
    :b => 0.12 * x
    :c => 0.08 * x / (1.0 + 0.0002 * x).sqrt()
    :d => 0.06 * x / (1.0 + 0.0015 * x).sqrt()
    :e => 0.03 * x / (1.0 + 0.0003 * x)
    :f => 0.016 * x / (1.0 + 0.0003 * x)
  }
}

// Returns the share of a puff that's in the lowest meter of air. Its center is at `height`, and it
// reflects off the ground and off the top of the mixed layer, at `lid`.
pub fn ground_share(height: F64, puff_depth: F64, lid: F64) -> F64 {
  require 0.0 <= height <= lid, puff_depth > 0.0

  // The sum of all reflections has two series, and each needs few terms on its side of this test.
  if puff_depth >= 0.8 * lid {
    ripple = bell(pi * puff_depth / lid) * (pi * height / lid).cos()
    return (1.0 + 2.0 * ripple) / lid
  }

  var total = 0.0
  for bounce in -2..=2 {
    total += bell((height + 2.0 * F64(bounce) * lid) / puff_depth)
  }

  2.0 * total / (tau.sqrt() * puff_depth)
}

// Beyond 9 standard deviations it's under 3e-18, which isn't worth an `exp`.
fn bell(deviations: F64) -> F64 {
  if deviations.abs() > 9.0 { 0.0 } else { (-0.5 * deviations * deviations).exp() }
}
