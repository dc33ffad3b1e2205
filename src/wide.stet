// Math for loops over a row of lanes. The library's functions are calls or slow instructions, while
// these are a few multiplications each. They're as accurate as the library's, to a few roundings.
import masks
import math { pi }

pub const lanes = 16
pub type Row = [F32; lanes]
pub type Wide = [F64; lanes]
pub const zeros: Row = [0.0; lanes]

pub inline fn any_lane(holds: fn(masks.Lane16) -> Bool) -> Bool { masks.bitmask_x16(holds) != 0 }

// Visits the lanes whose bits are set, in order.
pub inline fn each_lane(mask: u16, visit: fn(masks.Lane16)) {
  var left = u64(mask)
  while left != 0 {
    visit(masks.first_set_bit(left) % lanes)
    left = masks.clear_first_set_bit(left)
  }
}

// Each of these is one instruction, where `min` and `max` take more to handle NaNs and signed
// zeros.
pub inline fn least<T: Ordered + Plain>(a: T, b: T) -> T {
  if a < b { a } else { b }
}

pub inline fn most<T: Ordered + Plain>(a: T, b: T) -> T {
  if a > b { a } else { b }
}

pub spec fn are_numbers(row: Row) -> Bool {
  every k in 0..lanes { not row[k].is_nan() }
}

pub inline fn lowest(row: Row) -> F32 {
  claim if are_numbers(row) {
    every k in 0..lanes { result <= row[k] }
  }

  across(row, (a, b) => least(a, b))
}

pub inline fn highest(row: Row) -> F32 {
  claim if are_numbers(row) {
    every k in 0..lanes { result >= row[k] }
  }

  across(row, (a, b) => most(a, b))
}

pub inline fn total(row: Row) -> F32 { across(row, (a, b) => a + b) }

// Combines a row's lanes, by folding it in half four times.
inline fn across(row: Row, join: fn(F32, F32) -> F32) -> F32 {
  var half = [F32(0); 8], quarter = [F32(0); 4]
  for k in 0..8 { half[k] = join(row[k], row[k + 8]) }
  for k in 0..4 { quarter[k] = join(half[k], half[k + 4]) }
  join(join(quarter[0], quarter[2]), join(quarter[1], quarter[3]))
}

// Returns 1 / sqrt(x). Halving a float's bits roughly halves its logarithm, the next step is within
// 0.07%, and the last is the binomial series for what's left.
pub inline fn inverse_root(x: F64) -> F64 {
  first = F64.from_bits(0x5fe3_ffff_2000_0000 -% (x.bits() >> 1))
  second = (first * 0.703_952_25) * (x * first).mul_add(-first, 2.389_244_6)
  miss = (x * second).mul_add(-second, 1.0)
  (second * miss).mul_add(series([0.5, 0.375, 0.3125, 0.273_437_5, 0.246_093_75], miss), second)
}

// This is within 2 parts in a million, for any x from 1e-30 to 1e30.
pub inline fn rough_inverse_root(x: F32) -> F32 {
  first = F32.from_bits(0x5f1f_fff9 -% (x.bits() >> 1))
  second = (first * 0.703_952_25) * (-x * first).mul_add(first, 2.389_244_6)
  miss = (-x * second).mul_add(second, 1.0)
  (second * miss).mul_add(0.5, second)
}

// Returns e^(-z * z / 2), or 0 beyond `bell_reach` deviations.
pub inline fn bell(z: F64) -> F64 {
  // Floats near 1.5 * 2^52 are whole, and the 1023 leaves an F64's exponent in the low bits.
  rounder = 6_755_399_441_055_744.0 + 1023.0
  power = -0.5 * z * z
  rounded = power.mul_add(log2_e, rounder)
  rest = (rounder - rounded).mul_add(ln_2, power)
  value = F64.from_bits(rounded.bits() <<% 52) * series(exp_terms, rest)
  if z.abs() > bell_reach { 0.0 } else { value }
}

pub const bell_reach = 9.0
pub const ln_2 = F64(2.0).ln()
const log2_e = 1.0 / ln_2

// Returns cos(pi * turn), for a turn from 0 to 1.
pub inline fn half_wave(turn: F64) -> F64 {
  angle = pi * (0.5 - turn)
  angle * series(sine_terms, -angle * angle)
}

// These are Taylor's series, for e^x and for sin(x) / x.
const exp_terms = inverse_factorials<12>(1)
const sine_terms = inverse_factorials<10>(2)

// Returns 1 / n! for every `stride`th n, from `stride - 1` on.
fn inverse_factorials<count>(stride: Int) -> [F64; count] {
  var terms = [1.0; count]
  for i in 0..count {
    for n in 1..stride * (i + 1) { terms[i] /= F64(n) }
  }

  terms
}

inline fn series<count>(terms: [F64; count], x: F64) -> F64 {
  var sum = terms[count - 1]
  for i in reverse 0..count - 1 { sum = sum.mul_add(x, terms[i]) }
  sum
}

test "the bell and the wave match the library's" {
  for step in -900..=900 {
    z = F64(step) / 100.0
    expect (bell(z) / (-0.5 * z * z).exp()).is_near(1.0, 2e-14)
    expect half_wave(z.abs() / 9.0).is_near((pi * z / 9.0).cos(), 1e-15)
  }

  expect bell(each(9.001, -9.001, 1e9)) == 0.0
}

test "the inverse roots match the library's" {
  for step in -3000..=3000 {
    x = F64(10.0).pow(F64(step) / 100.0)
    expect (inverse_root(x) * x.sqrt()).is_near(1.0, 1e-15)
    expect (F64(rough_inverse_root(F32(x))) * x.sqrt()).is_near(1.0, 2e-6)
  }
}
