// Boxes on the map, and the most smoke that something in one box adds in another.
import ./doses
import ./wide { Row, lanes, least, most }

// This is in meters from a unit.
pub data Box { west: F32, east: F32, south: F32, north: F32 }

pub inline fn Box.at(east: F32, north: F32) -> Box { Box { west: east, east, south: north, north } }

pub inline fn Box.squared_gap(self, other: Box) -> F32 {
  across = most(most(@west - other.east, other.west - @east), 0.0)
  up = most(most(@south - other.north, other.south - @north), 0.0)
  across.mul_add(across, up * up)
}

pub inline fn Box.squared_gap_to(self, east: F32, north: F32) -> F32 {
  across = east - least(most(@west, east), @east)
  up = north - least(most(@south, north), @north)
  across.mul_add(across, up * up)
}

// A box for each lane.
pub data Boxes { west: Row, east: Row, south: Row, north: Row }

pub inline fn Boxes.empty() -> Boxes {
  (low, high) = ([F32.infinity(); lanes], [-F32.infinity(); lanes])
  Boxes { west: low, east: high, south: low, north: high }
}

pub inline fn Boxes.lane(self, k: Int) -> Box {
  Box { west: @west[k], east: @east[k], south: @south[k], north: @north[k] }
}

pub inline fn Boxes.set(edit self, k: Int, box: Box) {
  (@west[k], @east[k], @south[k], @north[k]) = (box.west, box.east, box.south, box.north)
}

pub inline fn Boxes.around(self) -> Box {
  Box {
    west: wide.lowest(@west),
    east: wide.highest(@east),
    south: wide.lowest(@south),
    north: wide.highest(@north),
  }
}

// This is safely past the cutoff, beyond which a sample adds nothing.
pub const reach_in_halvings = F32(doses.max_halvings + 1.0)

// Returns from 100% to 106.2% of 2^-times, or of its value at the end of a sample's reach. Between
// two powers of 2, a float's bits go up in a straight line, which stays above the curve.
pub inline fn at_least_halved(times: F32) -> F32 {
  // An F32's exponent has a bias of 127, and begins at bit 23. The 256 outweighs any rounding.
  one = F32(1 << 23)
  bits = times.mul_add(-one, 127.0 * one + 256.0)
  F32.from_bits(u32(bits.to_int_clamped(((127 - 41) << 23) + 256, 128 << 23)))
}

// No bound's peak is lower than this, so that it never rounds to nothing while it's in reach.
pub const faintest = F32(1e-24)

// Returns at least what a sample adds at this squared distance, and 0 well beyond its reach.
pub inline fn most_added(peak: F32, falloff: F32, squared_gap: F32) -> F32 {
  halvings = squared_gap * falloff
  if halvings < reach_in_halvings { peak * at_least_halved(halvings) } else { 0.0 }
}

test "a bound on halving is never low, and is at most 6.2% high" {
  for step in 0..=41_000 {
    times = F32(step) / 1000.0
    expect 1.0 <= F64(at_least_halved(times)) / (-F64(times)).exp2() <= 1.062
  }

  expect at_least_halved(F32.infinity()) == at_least_halved(41.0)
}
