// Samples a puff in 16 consecutive minutes at once. The numbers are those of `Plume.advance`.
import math { pi, tau }
import ./air { Air }
import ./geo
import ./spread { first_depth }
import ./thinning
import ./trail { Puff }
import ./units { Unit }
import ./wide { Row, Wide, any_lane, bell, inverse_root, lanes, zeros }

// Smoke is worked out a quarter of an hour at a time, which never crosses into another hour's
// weather. That leaves a row's last lane unused.
pub const quarter_minutes = 15

// What all of a unit's puffs have in common.
pub data Source {
  first_width: F64,
  lofted: F64,
  rise: F64,
  lit_after: Size,
  out_after: Size,

  // These are in micrograms. The puffs before `light_after` are heavy, and the rest are light.
  heavy: F64,
  light: F64,
  light_after: Size,
}

// The puff that's released this many minutes after the start has this much smoke.
pub spec fn Source.micrograms(self, after: Int) -> F64 {
  if after < @light_after { @heavy } else { @light }
}

// Does it release each of the unit's puffs in its own minute, and no others?
pub spec fn Source.is_of(self, unit: Unit) -> Bool {
  @lit_after == unit.lit_after_minutes
    and @out_after == @lit_after + unit.burn_minutes
    and (unit.puff_grams() returns _)
    and every i, grams in unit.puff_grams() {
      identical(@micrograms(@lit_after + i), F64(grams) * 1e6)
    }
}

pub fn Source.of(unit: Unit) -> Source {
  claim result.is_of(unit)

  grams = unit.puff_grams()
  Source {
    first_width: unit.first_width(),
    lofted: F64(unit.percent_lofted) / 100.0,
    rise: F64(unit.plume_rise_feet) * geo.meters_per_foot,
    lit_after: unit.lit_after_minutes,
    out_after: unit.out_after_minutes(),
    heavy: F64(grams[0]) * 1e6,
    light: F64(grams[grams.size - 1]) * 1e6,
    light_after: unit.lit_after_minutes
      + (grams.find_where(amount => amount != grams[0]) else grams.size),
  }
}

// At a distance d from its center, a lane adds peak / 2^(falloff * d * d).
pub data Samples { east: Row, north: Row, falloff: Row, peak: Row }

pub inline fn Samples.zeros() -> Samples {
  Samples { east: zeros, north: zeros, falloff: zeros, peak: zeros }
}

pub inline fn Samples.squared_distance(self, k: Int, east: F32, north: F32) -> F32 {
  (across, up) = (east - @east[k], north - @north[k])
  across.mul_add(across, up * up)
}

// Returns how much of a lane's peak is at a point.
pub inline fn Samples.fraction_at(self, k: Int, east: F32, north: F32) -> F32 {
  thinning.halved(@squared_distance(k, east, north) * @falloff[k])
}

// Adds a row for each step that the puff takes through a minute. A lane whose minute takes fewer
// steps has no peak in the last rows. `micrograms` has its smoke in each minute.
pub simd fn Source.sample(self, air: Air, puff: Puff, micrograms: Wide, edit rows: List<Samples>) {
  (curves, first_variance) = (trail.curves(air.stability), @first_width * @first_width)
  var minutes = [0.0; lanes], traveled = [0.0; lanes]
  for k in 0..lanes {
    minutes[k] = puff.minutes + F64(k)
    traveled[k] = air.stirring.mul_add(minutes[k], puff.traveled)
  }

  // A puff only widens, so its first minute takes the most steps. That one takes a real division,
  // since a new puff's width can go into the wind's stretch exactly.
  first_growth = puff.extra_width + spread.width(air.stability, traveled[0])
  start_variance = first_variance + first_growth * first_growth
  var most_steps = 1.0, steps = [1.0; lanes], stride = [1.0; lanes]
  if start_variance < 1.0001 * air.stirring * air.stirring {
    most_steps = (air.stirring / start_variance.sqrt()).ceil()
    for k in 0..lanes {
      growth = puff.extra_width + curves.width(traveled[k])
      later = (air.stirring * inverse_root(growth.mul_add(growth, first_variance))).ceil()
      steps[k] = if k == 0 { most_steps } else { later }
      stride[k] = 1.0 / steps[k]
    }
  }

  for whole_step in 0..most_steps.to_int_clamped() {
    step = F64(whole_step)
    var row = Samples.zeros(), x = [0.0; lanes], peak = [0.0; lanes], deepening = [0.0; lanes]
    for k in 0..lanes {
      share = (step + 0.5) * stride[k]
      x[k] = air.stirring.mul_add(share, traveled[k])
      row.east[k] = F32(air.drift.east.mul_add(minutes[k] + share, puff.east))
      row.north[k] = F32(air.drift.north.mul_add(minutes[k] + share, puff.north))
    }

    for k in 0..lanes { deepening[k] = puff.extra_depth + curves.depth(x[k]) }
    for k in 0..lanes {
      growth = puff.extra_width + curves.width(x[k])
      sharpness = 1.0 / growth.mul_add(growth, first_variance)
      row.falloff[k] = F32(sharpness * (0.5 / wide.ln_2))
      amount = if steps[k] > step { micrograms[k] * (1.0 / tau) * stride[k] } else { 0.0 }
      peak[k] = amount * sharpness
    }

    shares = @ground_shares(deepening, puff.lid)
    for k in 0..lanes { row.peak[k] = F32(peak[k] * shares[k]) }
    rows.push(row)
  }
}

// This is `spread.ground_share`, for the smoke that stays low and the smoke that rises together.
inline fn Source.ground_shares(self, deepening: Wide, lid: F64) -> Wide {
  height = wide.least(@rise, lid)
  var depth = [0.0; lanes], thinness = [0.0; lanes], shares = [0.0; lanes]
  for k in 0..lanes {
    variance = deepening[k].mul_add(deepening[k], first_depth * first_depth)
    thinness[k] = inverse_root(variance)
    depth[k] = variance * thinness[k]
  }

  if height == lid and any_lane(k => depth[k] < 0.8 * lid) {
    // Every reflection is a whole number of lids away, as on most nights, so one bell gives them
    // all.
    for k in 0..lanes {
      one = bell(lid * thinness[k])
      two = (one * one) * (one * one)
      (three, four) = (two * two * one, (two * two) * (two * two))
      (low, high) = ((two + four).mul_add(2.0, 1.0), (one + three).mul_add(2.0, three * four))
      shares[k] = (1.0 - @lofted).mul_add(low, @lofted * high) * thinness[k] * (2.0 / tau.sqrt())
    }
  } else if any_lane(k => depth[k] < 0.8 * lid) {
    var total = [1.0 - @lofted; lanes]
    if any_lane(k => 2.0 * lid * thinness[k] <= wide.bell_reach) {
      for k in 0..lanes {
        once = bell(2.0 * lid * thinness[k])
        twice = (once * once) * (once * once)
        total[k] *= (once + twice).mul_add(2.0, 1.0)
      }
    }

    // Each reflection is further away than the last.
    for (lids, side) in reflections {
      away = lid.mul_add(lids, side * height)
      if not any_lane(k => away * thinness[k] <= wide.bell_reach) { break }
      for k in 0..lanes {
        total[k] = @lofted.mul_add(bell(away * thinness[k]), total[k])
      }
    }

    for k in 0..lanes { shares[k] = total[k] * thinness[k] * (2.0 / tau.sqrt()) }
  }

  if any_lane(k => depth[k] >= 0.8 * lid) {
    per_meter = 1.0 / lid
    wave = 2.0 * @lofted.mul_add(wide.half_wave(height * per_meter), 1.0 - @lofted)
    for k in 0..lanes {
      mixed = bell(pi * per_meter * depth[k]).mul_add(wave, 1.0) * per_meter
      shares[k] = if depth[k] >= 0.8 * lid { mixed } else { shares[k] }
    }
  }

  shares
}

const reflections = [(0.0, 1.0), (2.0, -1.0), (2.0, 1.0), (4.0, -1.0), (4.0, 1.0)]
