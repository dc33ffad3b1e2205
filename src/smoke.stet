// One start's share of the sky, a quarter of an hour at a time. Quarters are counted as in the sky,
// which has to cover the start.
//
// Whoever asks about its smoke gives a box for each unit, and a `negligible` amount. Whatever adds
// no more than that in the box is left out, and what it could have added is counted as slack.
import masks
import ./blurs { Streaks, Sweeps }
import ./boxes { Box, most_added }
import ./clock { Minute }
import ./fresh { Fresh }
import ./samples { quarter_minutes }
import ./sky { Hour, Quarter, Sky }
import ./wide { Row, lanes, least, most, zeros }

// Some items of a list.
pub data Run { from: u32 = 0, to: u32 = 0 }

// A unit's share of a group of clumps. `streaks` are for the puffs that this start has in each
// clump. Those begin the quarter around `east` and `north`, and are covered by `amount` times its
// blur.
pub data Band { unit: u32, group: u32, streaks: Streaks, east: Row, north: Row, amount: Row }

// Returns the most that each of its streaks adds in the box.
pub inline fn Band.added_in(self, sweeps: Sweeps, box: Box) -> Row {
  var added = zeros
  for k in 0..lanes {
    added[k] =
      most_added(@streaks.peak[k], @streaks.steepness[k], sweeps.boxes.lane(k).squared_gap(box))
  }

  added
}

// A row of a unit's fresh table. The start has each lane's sample in the minutes `from..to`, and
// `streaks` has no peak where it never does.
pub data Flame { unit: u32, row: u32, streaks: Streaks, from: [i32; lanes], to: [i32; lanes] }

// Does each lane count in just those minutes when one of the puffs of `lit..out` has its age?
spec fn Flame.is_timed(self, row: Fresh, lit: Int, out: Int, minutes: Int) -> Bool {
  every k, age in row.age {
    every minute in 0..minutes { (@from[k] <= minute < @to[k]) == (lit <= minute - age < out) }
  }
}

pub inline fn Flame.added_in(self, row: Fresh, box: Box) -> Row {
  var added = zeros
  for k in 0..lanes {
    gap = box.squared_gap_to(row.samples.east[k], row.samples.north[k])
    added[k] = most_added(@streaks.peak[k], @streaks.steepness[k], gap)
  }

  added
}

// Returns the lanes that aren't negligible, and adds the rest to `slack`.
pub inline fn sift(added: Row, negligible: F32, edit slack: Row) -> u16 {
  for k in 0..lanes {
    slack[k] += if added[k] > negligible { 0.0 } else { added[k] }
  }

  masks.bitmask_x16(k => added[k] > negligible)
}

// A quarter, in whose first `minutes` the smoke is followed. Its bands are by unit and then oldest
// first, and so are its flames. They have `count` streaks, whose peaks add up to `peaks`.
pub data Part { bands: Run, flames: Run, minutes: i32, count: Size, peaks: F32 }

pub type Smoke {
  pub readonly start: Minute = 0,
  pub readonly parts: List<Part> = [],
  pub readonly bands: List<Band> = [],
  pub readonly flames: List<Flame> = [],
}

pub fn Smoke.new() -> Smoke { Smoke {} }

// Turns to the smoke that's followed from `start` until `end`, and keeps the lists' memory.
pub simd fn Smoke.begin(edit self, sky: Sky, start: Minute, end: Minute) {
  @start = start
  @parts.clear()
  @bands.clear()
  @flames.clear()
  for quarter in sky.quarters {
    if quarter.begins >= end { break }
    (first_band, first_flame) = (u32(@bands.size), u32(@flames.size))
    (hour, minutes) = (sky.hour_of(quarter.begins), i32(min(end - quarter.begins, quarter_minutes)))
    for unit, source in sky.sources {
      (lit, out) =
        (start + source.lit_after - quarter.begins, start + source.out_after - quarter.begins)
      @add_bands(quarter, unit, F32(lit), F32(out))
      fresh_lit = max(lit, hour.puffs.hour - quarter.begins)
      if fresh_lit < min(out, minutes) {
        @add_flames(hour, unit, i16(fresh_lit), i16(out), minutes)
      }
    }

    var count = 0, peaks = zeros
    for band in @bands[first_band..] { count += add_peaks(band.streaks, edit peaks) }
    for flame in @flames[first_flame..] { count += add_peaks(flame.streaks, edit peaks) }
    @parts.push(Part {
      bands: Run { from: first_band, to: u32(@bands.size) },
      flames: Run { from: first_flame, to: u32(@flames.size) },
      minutes,
      count,
      peaks: wide.total(peaks),
    })
  }
}

// Returns how many there were.
inline fn add_peaks(streaks: Streaks, edit peaks: Row) -> Int {
  for k in 0..lanes { peaks[k] += streaks.peak[k] }
  masks.bitmask_x16(k => streaks.peak[k] > 0.0).count_ones()
}

// The unit's puffs are released in the minutes `lit..out`, counted from the quarter's beginning.
inline fn Smoke.add_bands(edit self, quarter: Quarter, unit: Int, lit: F32, out: F32) {
  for index, group in quarter.groups {
    sweeps = group.sweeps
    if not wide.any_lane(k => least(sweeps.end[k], out) > most(sweeps.first[k], lit)) { continue }
    var streaks = group.streaks[unit]
    var east = sweeps.east, north = sweeps.north, amount = zeros
    for k in 0..lanes {
      (first, end) = (most(sweeps.first[k], lit), least(sweeps.end[k], out))
      (puffs, steps) = (most(end - first, 0.0), 0.5 * (first + end - 1.0) - sweeps.first[k])
      streaks.peak[k] *= puffs
      east[k] = sweeps.step_east[k].mul_add(steps, east[k])
      north[k] = sweeps.step_north[k].mul_add(steps, north[k])
      amount[k] =
        puffs * (if puffs < sweeps.end[k] - sweeps.first[k] { sweeps.part_gain[k] } else { 1.0 })
    }

    @bands.push(Band { unit: u32(unit), group: u32(index), streaks, east, north, amount })
  }
}

// The same goes for these minutes, which are all in this hour.
inline fn Smoke.add_flames(edit self, hour: Hour, unit: Int, lit: i16, out: i16, minutes: i32) {
  claim every flame in @flames[(old @flames).size..] {
    flame.row < hour.fresh.size and flame.is_timed(hour.fresh[flame.row], lit, out, minutes)
  }

  for index in hour.fresh_bounds[unit]..hour.fresh_bounds[unit + 1] {
    row = hour.fresh[index]
    var from = [i32(0); lanes]
    var to = [i32(0); lanes]
    var streaks = Streaks { steepness: zeros, peak: zeros }
    for k in 0..lanes {
      (from[k], to[k]) = (max(i32(lit) + row.age[k], 0), min(i32(out) + row.age[k], minutes))
      is_released = (from[k] < to[k]) & (row.samples.peak[k] > 0.0)
      streaks.peak[k] = if is_released { most(row.samples.peak[k], boxes.faintest) } else { 0.0 }
      streaks.steepness[k] = boxes.steepness(row.samples.falloff[k])
    }

    if wide.any_lane(k => streaks.peak[k] > 0.0) {
      @flames.push(Flame { unit: u32(unit), row: u32(index), streaks, from, to })
    }
  }
}
