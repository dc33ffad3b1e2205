// Math for loops over a row of lanes. The library's functions are calls or slow instructions, while
// these are a few multiplications each. They're as accurate as the library's, to a few roundings.

pub const lanes = 16
pub type Row = [F32; lanes]

// Returns 1 / sqrt(x), for any x from 1e-30 to 1e30.
pub inline fn inverse_root(x: F64) -> F64 {
  guess = F64(rough_inverse_root(F32(x)))
  miss = (-x * guess).mul_add(guess, 1.0)
  (guess * miss).mul_add(miss.mul_add(0.375, 0.5), guess)
}

// This is within 2 parts in a million. Halving a float's bits roughly halves its logarithm, and
// each step after that multiplies the number of good digits.
pub inline fn rough_inverse_root(x: F32) -> F32 {
  first = F32.from_bits(0x5f1f_fff9 -% (x.bits() >> 1))
  second = (first * 0.703_952_25) * (-x * first).mul_add(first, 2.389_244_6)
  miss = (-x * second).mul_add(second, 1.0)
  (second * miss).mul_add(0.5, second)
}

test "the inverse roots match the library's" {
  for step in -3000..=3000 {
    x = F64(10.0).pow(F64(step) / 100.0)
    expect (inverse_root(x) * x.sqrt()).is_near(1.0, 1e-15)
    expect (F64(rough_inverse_root(F32(x))) * x.sqrt()).is_near(1.0, 2e-6)
  }
}
