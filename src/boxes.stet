// Boxes on the map, and the most smoke that something in one box adds in another.
import ./thinning
import ./wide { Row, lanes, least, most }

// This is in meters from a unit.
pub data Box { west: F32, east: F32, south: F32, north: F32 }

pub inline fn Box.at(east: F32, north: F32) -> Box { Box { west: east, east, south: north, north } }

pub spec fn Box.has(self, other: Box) -> Bool {
  @west <= other.west and other.east <= @east and @south <= other.south and other.north <= @north
}

pub spec fn Box.is_numbers(self) -> Bool {
  not (@west.is_nan() or @east.is_nan() or @south.is_nan() or @north.is_nan())
}

pub inline fn Box.squared_gap(self, other: Box) -> F32 {
  across = most(most(@west - other.east, other.west - @east), 0.0)
  up = most(most(@south - other.north, other.south - @north), 0.0)
  across.mul_add(across, up * up)
}

pub inline fn Box.squared_gap_to(self, east: F32, north: F32) -> F32 {
  across = east - least(most(@west, east), @east)
  up = north - least(most(@south, north), @north)
  across.mul_add(across, up * up)
}

// A box for each lane.
pub data Boxes { west: Row, east: Row, south: Row, north: Row }

pub spec fn Boxes.are_numbers(self) -> Bool {
  every k in 0..lanes { @lane(k).is_numbers() }
}

pub inline fn Boxes.empty() -> Boxes {
  (low, high) = ([F32.infinity(); lanes], [-F32.infinity(); lanes])
  Boxes { west: low, east: high, south: low, north: high }
}

pub inline fn Boxes.lane(self, k: Int) -> Box {
  Box { west: @west[k], east: @east[k], south: @south[k], north: @north[k] }
}

pub inline fn Boxes.set(edit self, k: Int, box: Box) {
  (@west[k], @east[k], @south[k], @north[k]) = (box.west, box.east, box.south, box.north)
}

pub inline fn Boxes.around(self) -> Box {
  claim if @are_numbers() {
    every k in 0..lanes { result.has(@lane(k)) }
  }

  Box {
    west: wide.lowest(@west),
    east: wide.highest(@east),
    south: wide.lowest(@south),
    north: wide.highest(@north),
  }
}

// This is safely past the cutoff, beyond which a sample adds nothing.
pub const reach_in_halvings = F32(thinning.max_halvings + 1.0)

// An F32's exponent begins at bit 23, and has a bias of 127. The 256 outweighs any rounding.
const halving = 1 << 23
const unhalved = 127 * halving + 256
const out_of_reach = unhalved - 41 * halving

// A sample's falloff, as what each square meter of distance adds to the bits of a float.
pub inline fn steepness(falloff: F32) -> F32 { falloff * F32(-halving) }

// Returns from 100% to 106.2% of the fraction of a sample's peak that's left at this distance, or
// at the end of its reach. Between two powers of 2, a float's bits go in a straight line, which
// stays above the curve.
pub inline fn most_left(steep: F32, squared_gap: F32) -> F32 {
  bits = squared_gap.mul_add(steep, F32(unhalved))
  F32.from_bits(u32(bits.to_int_clamped(out_of_reach, unhalved)))
}

// No bound's peak is lower than this, so that it never rounds to nothing while it's in reach.
pub const faintest = F32(1e-24)

// Returns at least what a sample adds at this squared distance, and 0 well beyond its reach.
pub inline fn most_added(peak: F32, steep: F32, squared_gap: F32) -> F32 {
  left = most_left(steep, squared_gap)
  if left > F32.from_bits(out_of_reach) { peak * left } else { 0.0 }
}

test "a bound on halving is never low, and is at most 6.2% high" {
  for step in 0..=41_000 {
    times = F32(step) / 1000.0
    expect 1.0 <= F64(most_left(steepness(1.0), times)) / (-F64(times)).exp2() <= 1.062
  }

  expect most_left(steepness(1.0), F32.infinity()) == most_left(steepness(1.0), reach_in_halvings)
  expect most_added(faintest, steepness(1.0), 40.9) > 0.0
  expect most_added(1e9, steepness(1.0), reach_in_halvings) == 0.0
}
