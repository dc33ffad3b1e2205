// Upper bounds on a start's smoke in one quarter: rough ones from streaks, and close ones from
// blurs.
import masks
import ./boxes { Box, Boxes, most_left }
import ./sky { Sky }
import ./smoke { Smoke, sift }
import ./wide { Row, each_lane, lanes, most, zeros }

// Returns a bound on any minute's smoke in each of the children, which are all within `parent`.
pub simd fn roughly(
  sky: Sky,
  smoke: Smoke,
  index: Int,
  parent: [Box],
  children: [Boxes],
  negligible: F32,
) -> Row {
  (part, quarter) = (smoke.parts[index], sky.quarters[index])
  var total = zeros, slack = zeros
  for band in smoke.bands[part.bands.from..part.bands.to] {
    (sweeps, inside) = (quarter.sweeps[band.row], children[band.unit])
    each_lane(sift(band.added_in(sweeps, parent[band.unit]), negligible, edit slack), i => {
      for k in 0..lanes {
        left =
          most_left(band.streaks.steepness[i], inside.lane(k).squared_gap(sweeps.boxes.lane(i)))
        total[k] = band.streaks.peak[i].mul_add(left, total[k])
      }
    })
  }

  hour = sky.hour_of(quarter.begins)
  for flame in smoke.flames[part.flames.from..part.flames.to] {
    (row, inside) = (hour.fresh[flame.row], children[flame.unit])
    each_lane(sift(flame.added_in(row, parent[flame.unit]), negligible, edit slack), i => {
      (east, north) = (row.samples.east[i], row.samples.north[i])
      add_curve(
        east,
        north,
        flame.streaks.steepness[i],
        flame.streaks.peak[i],
        inside,
        false,
        edit total,
      )
    })
  }

  all_slack = wide.total(slack)
  for k in 0..lanes { total[k] += all_slack }
  total
}

// Adds at least what one bell curve adds in each box. Points need fewer instructions.
inline fn add_curve(
  east: F32,
  north: F32,
  steepness: F32,
  peak: F32,
  inside: Boxes,
  are_points: Bool,
  edit total: Row,
) {
  for k in 0..lanes {
    (across, up) = (inside.west[k] - east, inside.south[k] - north)
    gap = if are_points {
      across.mul_add(across, up * up)
    } else {
      inside.lane(k).squared_gap_to(east, north)
    }

    total[k] = peak.mul_add(most_left(steepness, gap), total[k])
  }
}

// A blur, with a lane for each minute. It isn't negligible in `minutes`.
data NearBlur { east: Row, north: Row, steepness: Row, peak: Row, unit: u32, minutes: u16 }

// A flame that isn't negligible in `lanes`.
data NearFlame { index: u32, lanes: u16 }

// The smoke that's near the box that `by_minute` was last given.
pub type Nearby {
  index: Int = 0,
  blurs: List<NearBlur> = [],
  flames: List<NearFlame> = [],
  slack: Row = [0.0; lanes],
}

pub fn Nearby.new() -> Nearby { Nearby {} }

// Returns a bound on each minute's smoke in the box.
pub simd fn Nearby.by_minute(
  edit self,
  sky: Sky,
  smoke: Smoke,
  index: Int,
  box: [Box],
  negligible: F32,
) -> Row {
  (part, quarter) = (smoke.parts[index], sky.quarters[index])
  hour = sky.hour_of(quarter.begins)
  var total = zeros, slack = zeros, any_time = zeros
  @index = index
  @blurs.clear()
  for band in smoke.bands[part.bands.from..part.bands.to] {
    (inside, blurs) = (box[band.unit], quarter.blurs[band.row * lanes * box.size + band.unit..])
    each_lane(
      sift(band.added_in(quarter.sweeps[band.row], inside), negligible, edit any_time),
      i => {
        blur = blurs[i * box.size]
        stride = if blur.parts == 1 { F32(1) } else { 1.0 / F32(blur.parts) }
        for piece in 0..blur.parts {
          var east = zeros, north = zeros, steepness = zeros, peak = zeros, added = zeros
          share = (F32(piece) + 0.5) * stride
          for k in 0..lanes {
            east[k] = hour.breeze.east.mul_add(F32(k) + share, band.east[i])
            north[k] = hour.breeze.north.mul_add(F32(k) + share, band.north[i])
            (steepness[k], peak[k]) = (blur.steepness(k), blur.peak(k) * band.amount[i])
            added[k] = peak[k] * most_left(steepness[k], inside.squared_gap_to(east[k], north[k]))
            total[k] += added[k]
          }

          minutes = sift(added, negligible, edit slack)
          @blurs.push(NearBlur { east, north, steepness, peak, unit: band.unit, minutes })
        }
      },
    )
  }

  @flames.clear()
  for f in part.flames.from..part.flames.to {
    flame = smoke.flames[f]
    added = flame.added_in(hour.fresh[flame.row], box[flame.unit])
    needed = sift(added, negligible, edit any_time)
    if needed == 0 { continue }
    @flames.push(NearFlame { index: u32(f), lanes: needed })
    each_lane(needed, i => {
      for k in 0..lanes {
        total[k] += if (flame.from[i] <= i32(k)) & (i32(k) < flame.to[i]) { added[i] } else { 0.0 }
      }
    })
  }

  all_slack = wide.total(any_time)
  for k in 0..lanes {
    @slack[k] = slack[k] + all_slack
    total[k] = if i32(k) < part.minutes { total[k] + all_slack } else { 0.0 }
  }

  total
}

// Returns a bound on the smoke in each of the children, in any of the `wanted` minutes. They have
// to be within the last box.
pub simd fn Nearby.closely(
  self,
  sky: Sky,
  smoke: Smoke,
  wanted: u16,
  children: [Boxes],
  are_points: Bool,
) -> Row {
  require wanted != 0

  if are_points {
    @bound(sky, smoke, wanted, children, true)
  } else {
    @bound(sky, smoke, wanted, children, false)
  }
}

inline fn Nearby.bound(
  self,
  sky: Sky,
  smoke: Smoke,
  wanted: u16,
  children: [Boxes],
  are_points: Bool,
) -> Row {
  var minutes = [zeros; lanes]
  for blur in @blurs {
    inside = children[blur.unit]
    each_lane(blur.minutes & wanted, i => {
      add_curve(
        blur.east[i],
        blur.north[i],
        blur.steepness[i],
        blur.peak[i],
        inside,
        are_points,
        edit minutes[i],
      )
    })
  }

  // A fresh sample adds the same in each of its minutes, so it's noted where they begin and end.
  (first, end) = (i32(wanted.trailing_zeros()), i32(wanted.bit_width()))
  var changes = [zeros; lanes]
  hour = sky.hour_of(sky.quarters[@index].begins)
  for near in @flames {
    flame = smoke.flames[near.index]
    (row, inside) = (hour.fresh[flame.row].samples, children[flame.unit])
    each_lane(
      near.lanes & masks.bitmask_x16(k => (flame.from[k] < end) & (flame.to[k] > first)),
      i => {
        var added = zeros
        add_curve(
          row.east[i],
          row.north[i],
          flame.streaks.steepness[i],
          flame.streaks.peak[i],
          inside,
          are_points,
          edit added,
        )
        add_row(edit changes[max(flame.from[i], first)], added, 1.0)
        add_row(edit changes[flame.to[i]], added, -1.0)
      },
    )
  }

  var highest = zeros, steady = zeros
  for minute in first..end {
    for k in 0..lanes {
      steady[k] += changes[minute][k]
      highest[k] = most(highest[k], minutes[minute][k] + steady[k] + @slack[minute])
    }
  }

  highest
}

inline fn add_row(edit total: Row, more: Row, sign: F32) {
  var sum = total
  for k in 0..lanes { sum[k] = sign.mul_add(more[k], sum[k]) }
  total = sum
}
