// Upper bounds on a start's smoke in one quarter: rough ones from streaks, and close ones from
// blurs.
import masks
import ./boxes { Box, Boxes, most_left }
import ./samples { Samples }
import ./site { Site }
import ./sky { Sky }
import ./smoke { Flame, Smoke, sift }
import ./wide { Row, each_lane, lanes, most, zeros }

// Rounding can't take a sum above this many times its bound or its estimate.
pub fn doubt(site: Site) -> F32 {
  1.0005 + 1e-7 * F32(site.views.sum(view => view.unit.burn_minutes))
}

// A band or a flame that isn't negligible in `lanes`.
data Near { index: u32 = 0, lanes: u16 = 0 }

// A list whose items are noted without a branch, which would be hard to predict.
type Shortlist { items: List<Near> = [], size: Size = 0 }

inline fn Shortlist.begin(edit self, most: Size) {
  @items.grow_to(most, Near {})
  @size = 0
}

inline fn Shortlist.note(edit self, index: u32, needed: u16) {
  @items[@size] = Near { index, lanes: needed }
  @size += Int(needed != 0)
}

inline fn Shortlist.all(self) -> [Near] { @items[..@size] }

// A blur, with a lane for each minute. It isn't negligible in `minutes`.
data NearBlur { east: Row, north: Row, steepness: Row, peak: Row, unit: u32, minutes: u16 }

// The smoke that's near one box in one quarter.
pub type Nearby {
  quarter: Int = 0,
  negligible: F32 = 0.0,
  bands: Shortlist = Shortlist {},
  flames: Shortlist = Shortlist {},
  flames_add: List<Row> = [],  // This has what each of those adds in the box.
  slack: F32 = 0.0,

  // These are from `by_minute`.
  blurs: List<NearBlur> = [],
  minutes_slack: Row = zeros,
}

pub fn Nearby.new() -> Nearby { Nearby {} }

// Turns to a box, which the other methods' boxes have to be within.
pub simd fn Nearby.find(
  edit self,
  sky: Sky,
  smoke: Smoke,
  quarter: Int,
  box: [Box],
  negligible: F32,
) {
  (part, groups) = (smoke.parts[quarter], sky.quarters[quarter].groups)
  (@quarter, @negligible) = (quarter, negligible)
  var slack = zeros
  @bands.begin(part.bands.to - part.bands.from)
  for i, band in smoke.bands[part.bands.from..part.bands.to] {
    added = band.added_in(groups[band.group].sweeps, box[band.unit])
    @bands.note(part.bands.from + u32(i), sift(added, negligible, edit slack))
  }

  fresh = sky.hour_of(sky.quarters[quarter].begins).fresh
  @flames.begin(part.flames.to - part.flames.from)
  @flames_add.grow_to(part.flames.to - part.flames.from, zeros)
  for i, flame in smoke.flames[part.flames.from..part.flames.to] {
    added = flame.added_in(fresh[flame.row], box[flame.unit])
    @flames_add[@flames.size] = added
    @flames.note(part.flames.from + u32(i), sift(added, negligible, edit slack))
  }

  @slack = wide.total(slack)
}

// Returns a bound on any minute's smoke in each of the children.
pub simd fn Nearby.roughly(self, sky: Sky, smoke: Smoke, children: [Boxes]) -> Row {
  quarter = sky.quarters[@quarter]
  var total = [@slack; lanes]
  for near in @bands.all() {
    band = smoke.bands[near.index]
    (sweeps, inside) = (quarter.groups[band.group].sweeps.boxes, children[band.unit])
    each_lane(near.lanes, i => {
      for k in 0..lanes {
        left = most_left(band.streaks.steepness[i], inside.lane(k).squared_gap(sweeps.lane(i)))
        total[k] = band.streaks.peak[i].mul_add(left, total[k])
      }
    })
  }

  fresh = sky.hour_of(quarter.begins).fresh
  for near in @flames.all() {
    flame = smoke.flames[near.index]
    (row, inside) = (fresh[flame.row].samples, children[flame.unit])
    each_lane(near.lanes, i => PlacedBell.of(row, flame, i).add_in(inside, false, edit total))
  }

  total
}

// A bell curve on the map.
data PlacedBell { east: F32, north: F32, steepness: F32, peak: F32 }

inline fn PlacedBell.of(row: Samples, flame: Flame, i: Int) -> PlacedBell {
  PlacedBell {
    east: row.east[i],
    north: row.north[i],
    steepness: flame.streaks.steepness[i],
    peak: flame.streaks.peak[i],
  }
}

inline fn NearBlur.bell(self, i: Int) -> PlacedBell {
  PlacedBell { east: @east[i], north: @north[i], steepness: @steepness[i], peak: @peak[i] }
}

// Adds at least what it adds in each box. Points need fewer instructions.
inline fn PlacedBell.add_in(self, inside: Boxes, are_points: Bool, edit total: Row) {
  for k in 0..lanes {
    (across, up) = (inside.west[k] - @east, inside.south[k] - @north)
    gap = if are_points {
      across.mul_add(across, up * up)
    } else {
      inside.lane(k).squared_gap_to(@east, @north)
    }

    total[k] = @peak.mul_add(most_left(@steepness, gap), total[k])
  }
}

// Returns a bound on each minute's smoke in the box that `find` was given.
pub simd fn Nearby.by_minute(edit self, edit sky: Sky, smoke: Smoke, box: [Box]) -> Row {
  for near in @bands.all() { sky.need_blurs(@quarter, smoke.bands[near.index].group) }
  quarter = sky.quarters[@quarter]
  (breeze, negligible) = (sky.hour_of(quarter.begins).breeze, @negligible)
  var total = zeros, slack = zeros, drift_east = zeros, drift_north = zeros
  for k in 0..lanes {
    (drift_east[k], drift_north[k]) = (breeze.east * (F32(k) + 0.5), breeze.north * (F32(k) + 0.5))
  }

  @blurs.clear()
  for near in @bands.all() {
    band = smoke.bands[near.index]
    (inside, blurs) = (box[band.unit], quarter.groups[band.group].blurs[band.unit..])
    each_lane(near.lanes, i => {
      blur = blurs[i * box.size]
      for index in 0..blur.copies {
        var center_east = band.east[i], center_north = band.north[i]
        if blur.copies > 1 {
          ahead = (F32(index) + 0.5) / F32(blur.copies) - 0.5  // This is from mid-minute.
          (center_east, center_north) =
            (breeze.east.mul_add(ahead, center_east), breeze.north.mul_add(ahead, center_north))
        }

        var east = zeros, north = zeros, steepness = zeros, peak = zeros, added = zeros
        for k in 0..lanes {
          (east[k], north[k]) = (center_east + drift_east[k], center_north + drift_north[k])
          (steepness[k], peak[k]) = (blur.steepness(k), blur.peak(k) * band.amount[i])
          added[k] = peak[k] * most_left(steepness[k], inside.squared_gap_to(east[k], north[k]))
          total[k] += added[k]
        }

        minutes = sift(added, negligible, edit slack)
        @blurs.push(NearBlur { east, north, steepness, peak, unit: band.unit, minutes })
      }
    })
  }

  for n, near in @flames.all() {
    (flame, added) = (smoke.flames[near.index], @flames_add[n])
    each_lane(near.lanes, i => {
      for k in 0..lanes {
        total[k] += if (flame.from[i] <= i32(k)) & (i32(k) < flame.to[i]) { added[i] } else { 0.0 }
      }
    })
  }

  followed = smoke.parts[@quarter].minutes
  for k in 0..lanes {
    @minutes_slack[k] = slack[k] + @slack
    total[k] = if i32(k) < followed { total[k] + @slack } else { 0.0 }
  }

  total
}

// Returns a bound on the smoke in each of the children, in any of the `wanted` minutes. This has to
// follow `by_minute`.
pub simd fn Nearby.closely(
  self,
  sky: Sky,
  smoke: Smoke,
  wanted: u16,
  children: [Boxes],
  are_points: Bool,
) -> Row {
  require wanted != 0

  if are_points {
    @bound(sky, smoke, wanted, children, true)
  } else {
    @bound(sky, smoke, wanted, children, false)
  }
}

inline fn Nearby.bound(
  self,
  sky: Sky,
  smoke: Smoke,
  wanted: u16,
  children: [Boxes],
  are_points: Bool,
) -> Row {
  var minutes = [zeros; lanes]
  for blur in @blurs {
    inside = children[blur.unit]
    each_lane(blur.minutes & wanted, i => blur.bell(i).add_in(inside, are_points, edit minutes[i]))
  }

  // A fresh sample adds the same in each of its minutes, so it's noted where they begin and end.
  (first, end) = (i32(wanted.trailing_zeros()), i32(wanted.bit_width()))
  var changes = [zeros; lanes]
  fresh = sky.hour_of(sky.quarters[@quarter].begins).fresh
  for near in @flames.all() {
    flame = smoke.flames[near.index]
    (row, inside) = (fresh[flame.row].samples, children[flame.unit])
    is_wanted = masks.bitmask_x16(k => (flame.from[k] < end) & (flame.to[k] > first))
    each_lane(near.lanes & is_wanted, i => {
      var added = zeros
      PlacedBell.of(row, flame, i).add_in(inside, are_points, edit added)
      add_row(edit changes[max(flame.from[i], first)], added, 1.0)
      add_row(edit changes[flame.to[i]], added, -1.0)
    })
  }

  var highest = zeros, steady = zeros
  for minute in first..end {
    for k in 0..lanes {
      steady[k] += changes[minute][k]
      highest[k] = most(highest[k], minutes[minute][k] + steady[k] + @minutes_slack[minute])
    }
  }

  highest
}

inline fn add_row(edit total: Row, more: Row, sign: F32) {
  var sum = total
  for k in 0..lanes { sum[k] = sign.mul_add(more[k], sum[k]) }
  total = sum
}
