// Upper bounds on a quarter of an hour's smoke, which are far cheaper than its samples.
//
// A streak stands for one row of samples: the puffs of one age, at one step through each minute. It
// has a box around their centers, their highest peak and their slowest falloff. So anywhere, and in
// any of those minutes, it adds at least as much smoke as they do.
import math { pi, tau }
import ./boxes { Box, Boxes, faintest }
import ./clock { Minute }
import ./doses
import ./plume { Air, first_depth }
import ./samples { Source, quarter_minutes }
import ./trail { Curves, Trail, width_leveling }
import ./wide { Row, any_lane, lanes, least, most, rough_inverse_root }

// The lanes are streaks of consecutive ages, oldest first. A lane with no peak isn't a streak.
pub data Streaks { boxes: Boxes, falloff: Row, peak: Row }

// The lowest and highest that something is in each lane, over the quarter's minutes.
data Range { low: Row = [F32.infinity(); lanes], high: Row = [-F32.infinity(); lanes] }

inline fn Range.include(edit self, k: Int, value: F32) {
  @low[k] = least(@low[k], value)
  @high[k] = most(@high[k], value)
}

// A puff's growth in the middle of a minute, and how much it gains over a whole one.
data Growth { middle: Range = Range {}, gain: Range = Range {} }

// Returns the least and the most growth, between two shares of the way through a minute.
inline fn Growth.between(self, k: Int, from: F32, to: F32) -> (F32, F32) {
  (early, late) = (from - 0.5, to - 0.5)
  low = @middle.low[k] + least(early * @gain.low[k], early * @gain.high[k])
  high = @middle.high[k] + most(late * @gain.low[k], late * @gain.high[k])
  (most(low, 0.0), high)
}

// What puffs of 16 consecutive ages do in a quarter, whichever unit they're from. `east`, `north`
// and `traveled` are as a minute begins.
pub type Ages {
  east: Range = Range {},
  north: Range = Range {},
  traveled: Range = Range {},
  lid: Range = Range {},
  width: Growth = Growth {},
  depth: Growth = Growth {},
}

// The first lane's puffs begin with the one that's released at `released`.
pub simd fn Ages.of(puffs: Trail, quarter: Minute, released: Minute) -> Ages {
  require released + lanes <= quarter + 1

  var ages = Ages {}
  (air, curves) = (puffs.air, trail.curves(puffs.air.stability))
  (drift_east, drift_north, stirring) =
    (F32(air.drift.east), F32(air.drift.north), F32(air.stirring))
  oldest = F32(quarter - released)

  // Puffs that were released in this hour are alike at each age, so one minute shows them all.
  for minute in 0..(if released >= puffs.hour { 1 } else { quarter_minutes }) {
    at = released + minute - puffs.first
    (east, north) = (narrow(puffs.east, at), narrow(puffs.north, at))
    (traveled, lid) = (narrow(puffs.traveled, at), narrow(puffs.lid, at))
    (extra_width, extra_depth) = (narrow(puffs.extra_width, at), narrow(puffs.extra_depth, at))
    into_hour = F32(quarter + minute - puffs.hour)
    for k in 0..lanes {
      minutes = least(into_hour, oldest - F32(k))
      ages.east.include(k, drift_east.mul_add(minutes, east[k]))
      ages.north.include(k, drift_north.mul_add(minutes, north[k]))
      ages.lid.include(k, lid[k])
      x = stirring.mul_add(minutes, traveled[k])
      ages.traveled.include(k, x)
      ages.width.middle.include(k, extra_width[k] + widening(curves).at(x + 0.5 * stirring))
      ages.depth.middle.include(k, extra_depth[k] + deepening(curves).at(x + 0.5 * stirring))
    }
  }

  for k in 0..lanes {
    (nearest, farthest) = (ages.traveled.low[k], ages.traveled.high[k] + stirring)
    ages.width.finish(k, widening(curves), nearest, farthest, stirring)
    ages.depth.finish(k, deepening(curves), nearest, farthest, stirring)
    ages.east.widen(k, 1e-6 * farthest)
    ages.north.widen(k, 1e-6 * farthest)
  }

  ages
}

// Allows for an F32's rounding.
inline fn Range.widen(edit self, k: Int, margin: F32) {
  @low[k] -= margin
  @high[k] += margin
}

// Every curve gets flatter as it goes, so its ends have the least and the most gain.
inline fn Growth.finish(
  edit self,
  k: Int,
  curve: Curve,
  nearest: F32,
  farthest: F32,
  stirring: F32,
) {
  @gain.low[k] = stirring * curve.slope_at(farthest)
  @gain.high[k] = stirring * curve.slope_at(nearest)
  @middle.widen(k, 1e-5 * curve.slope.mul_add(farthest, @middle.high[k]))
}

// One of `Curves`, to an F32's precision.
data Curve { slope: F32, leveling: F32, takes_root: Bool }

inline fn widening(curves: Curves) -> Curve {
  Curve { slope: F32(curves.widening), leveling: F32(width_leveling), takes_root: true }
}

inline fn deepening(curves: Curves) -> Curve {
  Curve {
    slope: F32(curves.deepening),
    leveling: F32(curves.leveling),
    takes_root: curves.takes_root,
  }
}

inline fn Curve.at(self, x: F32) -> F32 {
  root = rough_inverse_root(x.mul_add(@leveling, 1.0))
  @slope * x * root * (if @takes_root { 1.0 } else { root })
}

inline fn Curve.slope_at(self, x: F32) -> F32 {
  root = rough_inverse_root(x.mul_add(@leveling, 1.0))
  square = root * root
  @slope * (if @takes_root { 0.5 * root * (1.0 + square) } else { square * square })
}

inline fn narrow(values: [F64], at: Int) -> Row {
  part = values[at..at + lanes]
  var row = [F32(0); lanes]
  for k in 0..lanes { row[k] = F32(part[k]) }
  row
}

// Could any of these puffs add smoke within `radius` of its unit?
pub simd fn Ages.can_reach(self, air: Air, radius: F64, first_width: F64) -> Bool {
  unit = Box { west: 0.0, east: 0.0, south: 0.0, north: 0.0 }
  centers = Boxes { west: @east.low, east: @east.high, south: @north.low, north: @north.high }
  any_lane(k => {
    growth = @width.between(k, 1.0, 1.0).1
    width = growth.mul_add(growth, F32(first_width * first_width)).sqrt()
    reach = F32(radius + air.stirring) + F32(doses.reach_in_widths) * width
    centers.lane(k).squared_gap(unit) <= reach * reach
  })
}

// Adds a row for each step that any of these puffs takes through a minute.
pub simd fn Ages.add_streaks(self, air: Air, source: Source, edit rows: List<Streaks>) {
  (drift_east, drift_north, stirring) =
    (F32(air.drift.east), F32(air.drift.north), F32(air.stirring))
  first_variance = F32(source.first_width * source.first_width)
  heaviest = F32(source.micrograms[samples.lead] / tau)
  var steps = Range {}
  for k in 0..lanes {
    (low, high) = @width.between(k, 0.0, 0.0)
    steps.low[k] =
      (0.9999 * stirring * rough_inverse_root(high.mul_add(high, first_variance))).ceil()
    steps.high[k] =
      (1.0001 * stirring * rough_inverse_root(low.mul_add(low, first_variance))).ceil()
  }

  var step = F32(0)
  while any_lane(k => steps.high[k] > step) {
    var row = Streaks { boxes: Boxes.empty(), falloff: [0.0; lanes], peak: [0.0; lanes] }
    for k in 0..lanes {
      stride = 1.0 / most(steps.low[k], step + 1.0)
      (from, to) = ((step + 0.5) / steps.high[k], (step + 0.5) * stride)
      row.boxes.west[k] = @east.low[k] + least(drift_east * from, drift_east * to)
      row.boxes.east[k] = @east.high[k] + most(drift_east * from, drift_east * to)
      row.boxes.south[k] = @north.low[k] + least(drift_north * from, drift_north * to)
      row.boxes.north[k] = @north.high[k] + most(drift_north * from, drift_north * to)

      (narrowest, widest) = @width.between(k, from, to)
      row.falloff[k] = F32(0.5 / wide.ln_2) / widest.mul_add(widest, first_variance)
      share = ground_share(source, @depth.between(k, from, to), @lid.low[k])
      peak = heaviest * stride * share / narrowest.mul_add(narrowest, first_variance)
      row.peak[k] = if steps.high[k] > step { most(peak, faintest) } else { 0.0 }
    }

    rows.push(row)
    step += 1.0
  }
}

// Returns at least the share of a puff that's at the ground, for any growth in this range and any
// lid from this one up.
inline fn ground_share(source: Source, growth: (F32, F32), lid: F32) -> F32 {
  (first_variance, (least_growth, most_growth)) = (F32(first_depth * first_depth), growth)
  thinnest = rough_inverse_root(least_growth.mul_add(least_growth, first_variance))
  deepest = rough_inverse_root(most_growth.mul_add(most_growth, first_variance))
  unbounded = F32(2.0 / tau.sqrt()) * thinnest

  // Smoke that stays low is thickest when it's shallow, under a low lid.
  depths = lid * thinnest
  is_mixed = depths <= 1.25
  echo = bell(if is_mixed { F32(pi) / depths } else { 2.0 * depths })
  echoes = (echo * echo).mul_add(echo * echo, echo).mul_add(2.0, 1.0)
  low = echoes * (if is_mixed { 1.0 / lid } else { unbounded })

  // Smoke that rises is never thicker than that. The last reflection here also stands for a fifth.
  height = least(F32(source.rise), lid)
  reflections = bell(height * deepest)
    + bell((2.0 * lid - height) * deepest)
    + bell((2.0 * lid + height) * deepest)
    + 2.0 * bell((4.0 * lid - height) * deepest)
  high = if lid * deepest > 1.25 { least(low, unbounded * reflections) } else { low }
  F32(1.0 - source.lofted).mul_add(low, F32(source.lofted) * high)
}

// Returns e^(-z * z / 2), but never less than `doses.halved` can give.
inline fn bell(z: F32) -> F32 { doses.halved(least(z * z * F32(0.5 / wide.ln_2), 39.0)) }

// Returns the most smoke that a lane's streak adds anywhere in the box.
pub inline fn Streaks.most_in(self, k: Int, box: Box) -> F32 {
  boxes.most_added(@peak[k], @falloff[k], @boxes.lane(k).squared_gap(box))
}
