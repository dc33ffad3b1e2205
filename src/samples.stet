// Samples puffs for a quarter of an hour at a time, with a lane for each minute.
//
// The lanes of a row hold puffs of one age: the next lane is a minute later, and has the puff that
// was released a minute later. Those stay close together, so a point is near all of them or none.
// The numbers are those of `Plume.advance`, and adding rows from the oldest down keeps its order.
import math { pi, tau }
import ./clock { Minute }
import ./doses
import ./geo
import ./plume { first_depth }
import ./trail { Trail }
import ./units { Unit }
import ./wide { Row, any_lane, bell, inverse_root, lanes }

// A quarter never crosses into another hour's weather. It leaves the last lane unused.
pub const quarter_minutes = 15

// A row can begin this many minutes before a unit is lit, and still end with its first puff.
pub const lead = quarter_minutes - 1

// What all of a unit's puffs have in common.
pub data Source {
  first_width: F64,
  lofted: F64,
  rise: F64,
  lit_after: Size,
  burn_minutes: Size,
  micrograms: List<F64>,  // This has each puff's, after `lead` zeros and before a row of them.
}

pub fn Source.of(unit: Unit) -> Source {
  var micrograms = List.filled(lead, 0.0)
  for grams in unit.puff_grams() { micrograms.push(F64(grams) * 1e6) }
  micrograms.grow_by(lanes, 0.0)
  Source {
    first_width: unit.first_width(),
    lofted: F64(unit.percent_lofted) / 100.0,
    rise: F64(unit.plume_rise_feet) * geo.meters_per_foot,
    lit_after: unit.lit_after_minutes,
    burn_minutes: unit.burn_minutes,
    micrograms,
  }
}

// At a distance d from its center, a lane adds peak / 2^(falloff * d * d).
pub data Samples { east: Row, north: Row, falloff: Row, peak: Row }

pub inline fn Samples.add_at(self, east: F32, north: F32, edit smoke: Row) {
  for k in 0..lanes {
    across = east - @east[k]
    up = north - @north[k]
    halvings = across.mul_add(across, up * up) * @falloff[k]
    smoke[k] = @peak[k].mul_add(doses.halved(halvings), smoke[k])
  }
}

type Wide = [F64; lanes]

// Adds a row for each step through the minute. The first lane is the minute `quarter`, and has the
// puff that's released at `released` by a burn that begins at `start`.
pub simd fn Source.sample(
  self,
  puffs: Trail,
  start: Minute,
  quarter: Minute,
  released: Minute,
  edit rows: List<Samples>,
) {
  at = released - puffs.first
  nth = released - (start + @lit_after) + lead
  (air, curves) = (puffs.air, trail.curves(puffs.air.stability))
  (extra_width, extra_depth) = (load(puffs.extra_width, at), load(puffs.extra_depth, at))
  (lid, micrograms) = (load(puffs.lid, at), load(@micrograms, nth))
  var east = load(puffs.east, at), north = load(puffs.north, at)
  var traveled = load(puffs.traveled, at)
  (into_hour, age) = (F64(quarter - puffs.hour), F64(quarter - released))
  for k in 0..lanes {
    minutes = wide.least(into_hour + F64(k), age)
    east[k] = air.drift.east.mul_add(minutes, east[k])
    north[k] = air.drift.north.mul_add(minutes, north[k])
    traveled[k] = air.stirring.mul_add(minutes, traveled[k])
  }

  // A new puff's width can go exactly into the wind's stretch, so that takes a real division.
  first_variance = @first_width * @first_width
  var steps = [(air.stirring / @first_width).ceil(); lanes]
  if released < quarter and steps[0] > 1.0 {
    for k in 0..lanes {
      growth = extra_width[k] + curves.width(traveled[k])
      steps[k] = (air.stirring * inverse_root(growth.mul_add(growth, first_variance))).ceil()
    }
  }

  var stride = [1.0; lanes], step = 0.0
  if any_lane(k => steps[k] > 1.0) {
    for k in 0..lanes { stride[k] = 1.0 / steps[k] }
  }

  while any_lane(k => steps[k] > step) {
    var row = Samples {
      east: [0.0; lanes],
      north: [0.0; lanes],
      falloff: [0.0; lanes],
      peak: [0.0; lanes],
    }

    var peak = [0.0; lanes], deepening = [0.0; lanes]
    for k in 0..lanes {
      share = (step + 0.5) * stride[k]
      x = air.stirring.mul_add(share, traveled[k])
      growth = extra_width[k] + curves.width(x)
      narrowness = inverse_root(growth.mul_add(growth, first_variance))
      row.east[k] = F32(air.drift.east.mul_add(share, east[k]))
      row.north[k] = F32(air.drift.north.mul_add(share, north[k]))
      row.falloff[k] = F32(narrowness * narrowness * (0.5 / wide.ln_2))
      amount = if steps[k] > step { micrograms[k] * stride[k] } else { 0.0 }
      peak[k] = amount * narrowness * narrowness * (1.0 / tau)
      deepening[k] = extra_depth[k] + curves.depth(x)
    }

    shares = @ground_shares(deepening, lid)
    for k in 0..lanes { row.peak[k] = F32(peak[k] * shares[k]) }
    rows.push(row)
    step += 1.0
  }
}

// This is `spread.ground_share`, for the smoke that stays low and the smoke that rises together.
inline fn Source.ground_shares(self, deepening: Wide, lid: Wide) -> Wide {
  var depth = [0.0; lanes], thinness = [0.0; lanes], height = [0.0; lanes], shares = [0.0; lanes]
  for k in 0..lanes {
    variance = deepening[k].mul_add(deepening[k], first_depth * first_depth)
    thinness[k] = inverse_root(variance)
    depth[k] = variance * thinness[k]
    height[k] = wide.least(@rise, lid[k])
  }

  if any_lane(k => depth[k] < 0.8 * lid[k]) {
    var total = [1.0 - @lofted; lanes]
    if any_lane(k => 2.0 * lid[k] * thinness[k] <= wide.bell_reach) {
      for k in 0..lanes {
        once = bell(2.0 * lid[k] * thinness[k])
        twice = (once * once) * (once * once)
        total[k] *= (once + twice).mul_add(2.0, 1.0)
      }
    }

    // Each reflection is further away than the last.
    for (lids, side) in reflections {
      var deviations = [0.0; lanes]
      for k in 0..lanes {
        deviations[k] = lid[k].mul_add(lids, side * height[k]) * thinness[k]
      }

      if not any_lane(k => deviations[k] <= wide.bell_reach) { break }
      for k in 0..lanes { total[k] = @lofted.mul_add(bell(deviations[k]), total[k]) }
    }

    for k in 0..lanes { shares[k] = total[k] * thinness[k] * (2.0 / tau.sqrt()) }
  }

  if any_lane(k => depth[k] >= 0.8 * lid[k]) {
    for k in 0..lanes {
      per_meter = 1.0 / lid[k]
      wave = @lofted.mul_add(wide.half_wave(height[k] * per_meter), 1.0 - @lofted)
      mixed = (2.0 * bell(pi * depth[k] * per_meter)).mul_add(wave, 1.0) * per_meter
      shares[k] = if depth[k] >= 0.8 * lid[k] { mixed } else { shares[k] }
    }
  }

  shares
}

const reflections = [(0.0, 1.0), (2.0, -1.0), (2.0, 1.0), (4.0, -1.0), (4.0, 1.0)]

inline fn load(values: [F64], at: Int) -> Wide {
  part = values[at..at + lanes]
  var row = [0.0; lanes]
  for k in 0..lanes { row[k] = part[k] }
  row
}
