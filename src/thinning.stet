// How a puff's smoke thins out away from its center, and how far from there it counts.

// A puff counts as nothing where it has halved this often, to a trillionth of its center's smoke.
pub const max_halvings = 40.0

// This many widths is a little past that point, so no rounding can let a skipped puff count.
pub const reach_in_widths = 7.5

// A puff has passed a place when it's this many widths beyond it.
pub const passing_widths = 4.0

// Returns 2^-times, to 4 parts in a million. With `exp2` in its place, a sum takes 4 times as long.
pub inline fn halved(times: F32) -> F32 {
  // Floats near 1.5 * 2^23 are whole, so this rounds `times`. The 127 is an F32's exponent bias,
  // which leaves the exponent of the answer in the low bits.
  rounder = F32(12_582_912.0 + 127.0)
  rounded = rounder - times
  whole_part = F32.from_bits(rounded.bits() <<% 23)

  // This is Chebyshev's fit to 2^x, from -0.5 to 0.5.
  x = (rounder - rounded) - times
  high_terms = F32(0.009_666_368).mul_add(x, 0.055_921_976).mul_add(x, 0.240_223_49)
  fraction = high_terms.mul_add(x, 0.693_121_05).mul_add(x, 1.0)
  if times < F32(max_halvings) { whole_part * fraction } else { 0.0 }
}

test "halved is close to the library's exp2, and is 0 past the cutoff" {
  for step in 0..4000 {
    times = F32(step) / 100.0
    expect (F64(halved(times)) / (-F64(times)).exp2()).is_near(1.0, 4e-6)
  }

  expect halved(each(F32(40.0), F32(127.0), F32(300.0), F32(1e20), F32.infinity())) == 0.0
}
