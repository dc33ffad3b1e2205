// One start's smoke, a quarter of an hour at a time: as a bound for each of 16 nodes, or as each
// minute's sum at one point. Quarters are counted as in the sky, which has to cover the start.
//
// Both take a `negligible` amount. A streak that adds no more than that is left out, and what it
// could have added is counted as slack.
import hint
import masks
import ./clock { Minute }
import ./samples { Samples, lead, quarter_minutes }
import ./sky { Sky }
import ./boxes { Box, at_least_halved }
import ./streaks { Streaks }
import ./tree { Family }
import ./wide { Row, lanes }

// Some rows of a list.
data Run { from: u32, to: u32 }

// A group of 16 ages from one unit, in one quarter.
data Band {
  unit: u32,
  released: Minute,
  streaks: Run,
  is_lit: u16,  // This has a bit for each age that has any of this start's puffs.
  is_sampled: u16 = 0,
  runs_at: u32 = 0,  // Once any age is sampled, this is where `runs` has each one's samples.
}

pub type Smoke {
  start: Minute = 0,
  end: Minute = 0,
  bands: List<Band> = [],
  quarters: List<Run> = [],  // This has each quarter's bands, by unit and then oldest first.
  runs: List<[Run; lanes]> = [],
  samples: List<Samples> = [],
}

pub fn Smoke.new() -> Smoke { Smoke {} }

// Turns to the smoke that's followed from `start` until `end`, and keeps the lists' memory.
pub fn Smoke.begin(edit self, sky: Sky, start: Minute, end: Minute) {
  (@start, @end) = (start, end)
  @bands.clear()
  @quarters.clear()
  @runs.clear()
  @samples.clear()
  for quarter in sky.quarters {
    if quarter.begins >= end { break }
    from = u32(@bands.size)
    for unit, source in sky.sources {
      lit = start + source.lit_after - quarter.first
      (oldest, after) = (lit - lead, lit + source.burn_minutes)
      for group in oldest / lanes..min(after.ceil_div(lanes), quarter.groups) {
        at = group * sky.sources.size + unit
        streaks = Run { from: quarter.bounds[at], to: quarter.bounds[at + 1] }
        if streaks.from == streaks.to { continue }
        is_lit = lanes_below(after - group * lanes) & ~lanes_below(oldest - group * lanes)
        @bands.push(Band {
          unit: u32(unit),
          released: quarter.first + group * lanes,
          streaks,
          is_lit,
        })
      }
    }

    @quarters.push(Run { from, to: u32(@bands.size) })
  }
}

fn lanes_below(count: Int) -> u16 { u16((1 << count.clamp(0, lanes)) - 1) }

pub fn Smoke.quarter_count(self) -> Size { @quarters.size }

// Returns how many streaks a quarter has, and what their peaks add up to.
pub simd fn Smoke.count_peaks(self, sky: Sky, quarter: Int) -> (Size, F32) {
  rows = sky.quarters[quarter].rows
  var count = 0, peaks = [F32(0); lanes]
  for band in @bands[@quarters[quarter].from..@quarters[quarter].to] {
    for row in rows[band.streaks.from..band.streaks.to] {
      count += band.is_lit.count_ones()
      for k in 0..lanes {
        peaks[k] += if has_lane(band.is_lit, k) { row.peak[k] } else { 0.0 }
      }
    }
  }

  (count, wide.total(peaks))
}

inline fn has_lane(mask: u16, k: masks.Lane16) -> Bool { u32(mask) & (u32(1) << k) != 0 }

// Returns the lit lanes that can add more than is negligible in the box, and adds the rest to
// `slack`.
inline fn sift(row: Streaks, is_lit: u16, box: Box, negligible: F32, edit slack: Row) -> u16 {
  var added = [F32(0); lanes]
  for k in 0..lanes {
    added[k] = if has_lane(is_lit, k) { row.most_in(k, box) } else { 0.0 }
  }

  for k in 0..lanes {
    slack[k] += if added[k] > negligible { 0.0 } else { added[k] }
  }

  masks.bitmask_x16(k => added[k] > negligible)
}

// Returns the most smoke in any minute of the quarter, in each of the family's nodes. They're all
// within `parent`, which has a box for each unit.
pub simd fn Smoke.most_in(
  self,
  sky: Sky,
  quarter: Int,
  parent: [Box],
  family: Family,
  negligible: F32,
) -> Row {
  rows = sky.quarters[quarter].rows
  var most = [F32(0); lanes], slack = [F32(0); lanes]
  for band in @bands[@quarters[quarter].from..@quarters[quarter].to] {
    boxes = family.boxes[band.unit]
    for row in rows[band.streaks.from..band.streaks.to] {
      var left = u64(sift(row, band.is_lit, parent[band.unit], negligible, edit slack))
      while left != 0 {
        age = masks.first_set_bit(left)
        left = masks.clear_first_set_bit(left)
        (box, falloff, peak) = (row.boxes.lane(age), row.falloff[age], row.peak[age])
        for k in 0..lanes {
          most[k] = peak.mul_add(at_least_halved(boxes.lane(k).squared_gap(box) * falloff), most[k])
        }
      }
    }
  }

  all_slack = wide.total(slack)
  for k in 0..lanes { most[k] += all_slack }
  most
}

// `left_out` is the most that the negligible streaks could add to any minute.
pub data Sum { minutes: Row, left_out: F32 }

// Adds up the samples at a point, which has a box with no size for each unit. If nothing is
// negligible, each minute's sum is the plain simulation's.
pub simd fn Smoke.sum_at(edit self, sky: Sky, quarter: Int, point: [Box], negligible: F32) -> Sum {
  (begins, rows) = (sky.quarters[quarter].begins, sky.quarters[quarter].rows)
  var minutes = [F32(0); lanes], slack = [F32(0); lanes]
  for index in @quarters[quarter].from..@quarters[quarter].to {
    band = @bands[index]
    at = point[band.unit]
    var needed: u16 = 0
    for row in rows[band.streaks.from..band.streaks.to] {
      needed |= sift(row, band.is_lit, at, negligible, edit slack)
    }

    if needed == 0 { continue }
    if needed & ~band.is_sampled != 0 { @sample(sky, begins, index, needed) }
    runs = @runs[@bands[index].runs_at]
    var left = u64(needed)
    while left != 0 {
      run = runs[masks.first_set_bit(left)]
      left = masks.clear_first_set_bit(left)
      for row in @samples[run.from..run.to] { row.add_at(at.east, at.north, edit minutes) }
    }
  }

  followed = i32(min(@end - begins, quarter_minutes))
  for k in 0..lanes {
    minutes[k] = if i32(k) < followed { minutes[k] } else { 0.0 }
  }

  Sum { minutes, left_out: wide.total(slack) }
}

// Samples those of a band's `needed` ages that haven't been yet.
fn Smoke.sample(edit self, sky: Sky, begins: Minute, index: Int, needed: u16) {
  hint.no_inline()

  edit band = @bands[index]
  if band.is_sampled == 0 {
    band.runs_at = u32(@runs.size)
    @runs.push([Run { from: 0, to: 0 }; lanes])
  }

  (source, puffs) = (sky.sources[band.unit], sky.trail_at(begins))
  var left = u64(needed & ~band.is_sampled)
  while left != 0 {
    age = masks.first_set_bit(left)
    left = masks.clear_first_set_bit(left)
    from = u32(@samples.size)
    source.sample(puffs, @start, begins, band.released + age, edit @samples)
    @runs[band.runs_at][age] = Run { from, to: u32(@samples.size) }
  }

  band.is_sampled |= needed
}
