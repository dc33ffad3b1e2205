// One start's smoke, a quarter of an hour at a time: as a rough bound from streaks, a close one
// from blurs, or the sum of its samples. Quarters are counted as in the sky, which has to cover the
// start.
//
// Each of those takes a box for each unit, and a `negligible` amount. Whatever adds no more than
// that in the box is left out, and what it could have added is counted as slack.
import hint
import masks
import ./boxes { Box, Boxes, at_least_halved, most_added }
import ./clock { Minute }
import ./fresh { Fresh }
import ./samples { Samples, quarter_minutes }
import ./sky { Quarter, Sky }
import ./wide { Row, each_lane, lanes, least, most }

// Some items of a list.
data Run { from: u32 = 0, to: u32 = 0 }

// The rows that have been made for each of a band's clumps. `runs_at` is a position in `runs`.
data Made { is_made: u16 = 0, runs_at: u32 = 0 }

// A unit's share of 16 clumps. Each peak is for the puffs that this start has in that clump.
data Band {
  unit: u32,
  row: u32,
  falloff: Row,
  peak: Row,
  blurs: Made = Made {},
  samples: Made = Made {},
}

// The part of a unit's fresh table that this start has any of. The puffs are released in the
// minutes `lit..out`, counted from the quarter's beginning.
data Fire { unit: u32, rows: Run, lit: i32, light: i32, out: i32 }

// Returns the minutes of `from..to` in which a puff of this age is one of the fire's.
inline fn Fire.minutes_at(self, age: i32, from: i32, to: i32) -> (i32, i32) {
  (max(@lit +% age, from), min(@out +% age, to))
}

// A quarter's bands are by unit and then oldest first, and so are its fires. They have `count`
// streaks and fresh samples, whose peaks add up to `peaks`.
pub type Part {
  bands: Run,
  fires: Run,
  minutes: i32,
  pub readonly count: Size,
  pub readonly peaks: F32,
}

// A row that isn't negligible in these lanes. `owner` is a blur's unit, or a fresh row's fire.
data Near { owner: u32, row: u32, lanes: u16 }

pub type Smoke {
  start: Minute = 0,
  pub readonly parts: List<Part> = [],
  bands: List<Band> = [],
  fires: List<Fire> = [],
  runs: List<[Run; lanes]> = [],
  rows: List<Samples> = [],

  // This is what `by_minute` last found.
  near_blurs: List<Near> = [],
  near_fresh: List<Near> = [],
  slack: Row = [0.0; lanes],
}

pub fn Smoke.new() -> Smoke { Smoke {} }

// Turns to the smoke that's followed from `start` until `end`, and keeps the lists' memory.
pub simd fn Smoke.begin(edit self, sky: Sky, start: Minute, end: Minute) {
  @start = start
  @parts.clear()
  @bands.clear()
  @fires.clear()
  @runs.clear()
  @rows.clear()
  for quarter in sky.quarters {
    if quarter.begins >= end { break }
    (first_band, first_fire) = (u32(@bands.size), u32(@fires.size))
    (hour, minutes) = (sky.hour_of(quarter.begins), i32(min(end - quarter.begins, quarter_minutes)))
    var count = 0, peaks = [F32(0); lanes]
    for unit, source in sky.sources {
      (lit, out) =
        (start + source.lit_after - quarter.begins, start + source.out_after - quarter.begins)
      for row, sweeps in quarter.sweeps {
        var puffs = [F32(0); lanes]
        for k in 0..lanes {
          puffs[k] = least(sweeps.end[k], F32(out)) - most(sweeps.first[k], F32(lit))
        }

        has_puffs = masks.bitmask_x16(k => puffs[k] > 0.0)
        if has_puffs == 0 { continue }
        strength = quarter.strengths[row * sky.sources.size + unit]
        var peak = [F32(0); lanes]
        for k in 0..lanes {
          peak[k] = strength.peak[k] * most(puffs[k], 0.0)
          peaks[k] += peak[k]
        }

        count += has_puffs.count_ones()
        @bands.push(Band { unit: u32(unit), row: u32(row), falloff: strength.falloff, peak })
      }

      fresh_lit = max(lit, hour.puffs.hour - quarter.begins)
      if fresh_lit >= min(out, minutes) { continue }
      var rows = Run {
        from: if unit == 0 { 0 } else { u32(hour.fresh_ends[unit - 1]) },
        to: u32(hour.fresh_ends[unit]),
      }

      while rows.from < rows.to and fresh_lit + hour.fresh[rows.from].age[lanes - 1] >= minutes {
        rows.from += 1
      }

      while rows.from < rows.to and out + hour.fresh[rows.to - 1].age[0] <= 0 { rows.to -= 1 }
      light = i32(start + source.light_after - quarter.begins)
      @fires.push(Fire { unit: u32(unit), rows, lit: i32(fresh_lit), light, out: i32(out) })
      for row in hour.fresh[rows.from..rows.to] {
        count += lanes
        for k in 0..lanes { peaks[k] += row.samples.peak[k] }
      }
    }

    (bands, fires) = (
      Run { from: first_band, to: u32(@bands.size) },
      Run { from: first_fire, to: u32(@fires.size) },
    )
    @parts.push(Part { bands, fires, minutes, count, peaks: wide.total(peaks) })
  }
}

// Returns the lanes that aren't negligible, and adds the rest to `slack`.
inline fn sift(added: Row, negligible: F32, edit slack: Row) -> u16 {
  for k in 0..lanes {
    slack[k] += if added[k] > negligible { 0.0 } else { added[k] }
  }

  masks.bitmask_x16(k => added[k] > negligible)
}

inline fn Band.added_in(self, quarter: Quarter, box: Box) -> Row {
  sweeps = quarter.sweeps[@row].boxes
  var added = [F32(0); lanes]
  for k in 0..lanes {
    added[k] = most_added(@peak[k], @falloff[k], sweeps.lane(k).squared_gap(box))
  }

  added
}

inline fn Fire.added_in(self, row: Fresh, minutes: i32, box: Box) -> Row {
  var added = [F32(0); lanes]
  for k in 0..lanes {
    (from, to) = @minutes_at(row.age[k], 0, minutes)
    peak = if (from < to) & (row.samples.peak[k] > 0.0) {
      most(row.samples.peak[k], boxes.faintest)
    } else {
      0.0
    }

    added[k] = most_added(
      peak,
      row.samples.falloff[k],
      box.squared_gap_to(row.samples.east[k], row.samples.north[k]),
    )
  }

  added
}

// Returns a bound on any minute's smoke in each of the children, which are all within `parent`.
pub simd fn Smoke.roughly(
  self,
  sky: Sky,
  index: Int,
  parent: [Box],
  children: [Boxes],
  negligible: F32,
) -> Row {
  (part, quarter) = (@parts[index], sky.quarters[index])
  var smoke = [F32(0); lanes], slack = [F32(0); lanes]
  for band in @bands[part.bands.from..part.bands.to] {
    (sweeps, boxes) = (quarter.sweeps[band.row].boxes, children[band.unit])
    each_lane(sift(band.added_in(quarter, parent[band.unit]), negligible, edit slack), i => {
      for k in 0..lanes {
        fraction = at_least_halved(boxes.lane(k).squared_gap(sweeps.lane(i)) * band.falloff[i])
        smoke[k] = band.peak[i].mul_add(fraction, smoke[k])
      }
    })
  }

  hour = sky.hour_of(quarter.begins)
  for fire in @fires[part.fires.from..part.fires.to] {
    boxes = children[fire.unit]
    for row in hour.fresh[fire.rows.from..fire.rows.to] {
      each_lane(
        sift(fire.added_in(row, part.minutes, parent[fire.unit]), negligible, edit slack),
        i => { add_bound(row.samples, i, boxes, false, edit smoke) },
      )
    }
  }

  all_slack = wide.total(slack)
  for k in 0..lanes { smoke[k] += all_slack }
  smoke
}

// Adds at least what one lane of the row adds in each box. Points need fewer instructions.
inline fn add_bound(row: Samples, i: Int, boxes: Boxes, are_points: Bool, edit smoke: Row) {
  for k in 0..lanes {
    gap = if are_points {
      row.squared_distance(i, boxes.west[k], boxes.south[k])
    } else {
      boxes.lane(k).squared_gap_to(row.east[i], row.north[i])
    }

    smoke[k] = row.peak[i].mul_add(at_least_halved(gap * row.falloff[i]), smoke[k])
  }
}

// Returns a bound on each minute's smoke in the box.
pub simd fn Smoke.by_minute(edit self, sky: Sky, index: Int, box: [Box], negligible: F32) -> Row {
  (part, quarter) = (@parts[index], sky.quarters[index])
  var smoke = [F32(0); lanes], slack = [F32(0); lanes], any_time = [F32(0); lanes]
  @near_blurs.clear()
  for b in part.bands.from..part.bands.to {
    (unit, inside) = (@bands[b].unit, box[@bands[b].unit])
    needed = sift(@bands[b].added_in(quarter, inside), negligible, edit any_time)
    if needed == 0 { continue }
    if needed & ~@bands[b].blurs.is_made != 0 { @make_blurs(sky, index, b, needed) }
    runs = @runs[@bands[b].blurs.runs_at]
    each_lane(needed, i => {
      for r in runs[i].from..runs[i].to {
        row = @rows[r]
        var added = [F32(0); lanes]
        for k in 0..lanes {
          added[k] = row.peak[k]
            * at_least_halved(inside.squared_gap_to(row.east[k], row.north[k]) * row.falloff[k])
          smoke[k] += added[k]
        }

        @near_blurs.push(Near {
          owner: unit,
          row: u32(r),
          lanes: sift(added, negligible, edit slack),
        })
      }
    })
  }

  @near_fresh.clear()
  hour = sky.hour_of(quarter.begins)
  for f in part.fires.from..part.fires.to {
    fire = @fires[f]
    for r in fire.rows.from..fire.rows.to {
      row = hour.fresh[r]
      added = fire.added_in(row, part.minutes, box[fire.unit])
      needed = sift(added, negligible, edit any_time)
      if needed == 0 { continue }
      @near_fresh.push(Near { owner: u32(f), row: u32(r), lanes: needed })
      each_lane(needed, i => {
        (from, to) = fire.minutes_at(row.age[i], 0, part.minutes)
        for k in 0..lanes {
          smoke[k] += if (from <= i32(k)) & (i32(k) < to) { added[i] } else { 0.0 }
        }
      })
    }
  }

  all_slack = wide.total(any_time)
  for k in 0..lanes {
    @slack[k] = slack[k] + all_slack
    smoke[k] = if i32(k) < part.minutes { smoke[k] + all_slack } else { 0.0 }
  }

  smoke
}

// Returns a bound on the smoke in each of the children, in any of the `wanted` minutes. They're all
// within the box that `by_minute` was last given, for this quarter.
pub simd fn Smoke.closely(
  self,
  sky: Sky,
  index: Int,
  wanted: u16,
  children: [Boxes],
  are_points: Bool,
) -> Row {
  require wanted != 0

  if are_points {
    @bound_closely(sky, index, wanted, children, true)
  } else {
    @bound_closely(sky, index, wanted, children, false)
  }
}

inline fn Smoke.bound_closely(
  self,
  sky: Sky,
  index: Int,
  wanted: u16,
  children: [Boxes],
  are_points: Bool,
) -> Row {
  (first, end) = (wanted.trailing_zeros(), wanted.bit_width())
  var minutes = [[F32(0); lanes]; lanes]
  for near in @near_blurs {
    (row, boxes) = (@rows[near.row], children[near.owner])
    each_lane(
      near.lanes & wanted,
      minute => add_bound(row, minute, boxes, are_points, edit minutes[minute]),
    )
  }

  // A fresh sample adds the same in each of its minutes, so it's noted where they begin and end.
  var rises = [[F32(0); lanes]; lanes], falls = [[F32(0); lanes]; lanes]
  hour = sky.hour_of(sky.quarters[index].begins)
  for near in @near_fresh {
    (row, fire) = (hour.fresh[near.row], @fires[near.owner])
    boxes = children[fire.unit]
    each_lane(near.lanes, i => {
      (from, to) = fire.minutes_at(row.age[i], i32(first), i32(end))
      if from >= to { return }
      var added = [F32(0); lanes]
      add_bound(row.samples, i, boxes, are_points, edit added)
      add_row(edit rises[from], added)
      add_row(edit falls[to], added)
    })
  }

  var highest = [F32(0); lanes], steady = [F32(0); lanes]
  for minute in first..end {
    for k in 0..lanes {
      steady[k] += rises[minute][k] - falls[minute][k]
      highest[k] = most(highest[k], minutes[minute][k] + steady[k] + @slack[minute])
    }
  }

  highest
}

inline fn add_row(edit total: Row, more: Row) {
  var sum = total
  for k in 0..lanes { sum[k] += more[k] }
  total = sum
}

// `left_out` is the most that the negligible samples could add to any minute.
pub data Sum { minutes: Row, left_out: F32 }

// Adds up the samples at a point. If nothing is negligible, each minute's sum is the plain
// simulation's, since it adds the same numbers in the same order.
pub simd fn Smoke.sum_at(edit self, sky: Sky, index: Int, point: [Box], negligible: F32) -> Sum {
  (part, quarter) = (@parts[index], sky.quarters[index])
  hour = sky.hour_of(quarter.begins)
  var smoke = [F32(0); lanes], slack = [F32(0); lanes], b = part.bands.from, f = part.fires.from
  for unit, at in point {
    while b < part.bands.to and @bands[b].unit == unit {
      needed = sift(@bands[b].added_in(quarter, at), negligible, edit slack)
      if needed & ~@bands[b].samples.is_made != 0 { @make_samples(sky, index, b, needed) }
      each_lane(needed, i => {
        run = @runs[@bands[b].samples.runs_at][i]
        for row in @rows[run.from..run.to] {
          for k in 0..lanes {
            smoke[k] = row.peak[k].mul_add(row.fraction_at(k, at.east, at.north), smoke[k])
          }
        }
      })

      b += 1
    }

    if f == part.fires.to or @fires[f].unit != unit { continue }
    fire = @fires[f]
    f += 1
    for row in hour.fresh[fire.rows.from..fire.rows.to] {
      var fractions = [F32(0); lanes]
      for k in 0..lanes { fractions[k] = row.samples.fraction_at(k, at.east, at.north) }
      each_lane(sift(fire.added_in(row, part.minutes, at), negligible, edit slack), i => {
        for k in 0..lanes {
          released = i32(k) -% row.age[i]
          peak = if released < fire.light { row.samples.peak[i] } else { row.light_peak[i] }
          is_released = (fire.lit <= released) & (released < fire.out)
          smoke[k] = (if is_released { peak } else { 0.0 }).mul_add(fractions[i], smoke[k])
        }
      })
    }
  }

  for k in 0..lanes {
    smoke[k] = if i32(k) < part.minutes { smoke[k] } else { 0.0 }
  }

  Sum { minutes: smoke, left_out: wide.total(slack) }
}

fn Smoke.make_blurs(edit self, sky: Sky, index: Int, b: Int, needed: u16) {
  hint.no_inline()

  (source, breeze) = (sky.sources[@bands[b].unit], sky.hour_of(sky.quarters[index].begins).breeze)
  (lit, out) = (@start + source.lit_after, @start + source.out_after)
  clumps = sky.quarters[index].clumps[@bands[b].row * lanes..]
  @bands[b].blurs.add(needed, edit @runs, edit @rows, (i, edit rows) => {
    clumps[i].blur(breeze, source, max(clumps[i].first, lit), min(clumps[i].end, out), edit rows)
  })
}

fn Smoke.make_samples(edit self, sky: Sky, index: Int, b: Int, needed: u16) {
  hint.no_inline()

  (start, source, begins) = (@start, sky.sources[@bands[b].unit], sky.quarters[index].begins)
  puffs = sky.hour_of(begins).puffs
  clumps = sky.quarters[index].clumps[@bands[b].row * lanes..]
  @bands[b].samples.add(needed, edit @runs, edit @rows, (i, edit rows) => {
    for released in max(clumps[i].first, start + source.lit_after)..min(
      clumps[i].end,
      start + source.out_after,
    ) {
      micrograms = if released < start + source.light_after { source.heavy } else { source.light }
      source.sample(puffs.air, puffs.puff(released, begins), micrograms, edit rows)
    }
  })
}

// Has `make` add the rows for each of the needed lanes that hasn't got them.
inline fn Made.add(
  edit self,
  needed: u16,
  edit runs: List<[Run; lanes]>,
  edit rows: List<Samples>,
  make: fn(Int, edit List<Samples>),
) {
  if @is_made == 0 {
    @runs_at = u32(runs.size)
    runs.push([Run {}; lanes])
  }

  runs_at = @runs_at
  each_lane(needed & ~@is_made, i => {
    from = u32(rows.size)
    make(i, edit rows)
    runs[runs_at][i] = Run { from, to: u32(rows.size) }
  })

  @is_made |= needed
}
