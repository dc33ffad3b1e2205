// Divides the puffs that were released before this hour into clumps.
//
// Puffs that follow each other out of a unit lie in an even, straight line, and on a still night
// they overlap by dozens. A clump is a stretch of them that's short beside their width, and whose
// puffs have all grown about as much. A puff that's in pieces has a clump for each.
import ./air { Air }
import ./boxes { Box }
import ./clock { Minute }
import ./portions { Portion }
import ./samples { quarter_minutes }
import ./spread { first_depth }
import ./thinning
import ./trail { Curves, Trail, width_leveling }
import ./wide { least, most, rough_inverse_root }

// These only trade the number of clumps against how close their bounds are. The first has to stay
// well under the square root of 12, where a line gets too long for any bell curve to cover.
pub const longest_in_widths = 2.5
const widest_variance = 1.15
const deepest_variance = 1.2

pub data Range { low: F32, high: F32 }

// Puffs that were released in `first..end`, as a quarter begins.
pub data Clump {
  first: Minute,
  end: Minute,
  east: F32,  // This is the first puff's center, and each next one is a step further.
  north: F32,
  step_east: F32,
  step_north: F32,
  shape: Shape,
  portion: Portion = :whole,      // It has this much of each puff,
  minutes: u8 = quarter_minutes,  // and no smoke after this many minutes.
}

// `width` and `depth` are what the puffs have grown by, beyond what this hour's curves give.
pub data Shape { traveled: Range, width: Range, depth: Range, lid: F32 }

// Is each puff of `first..end` in just one clump? Each clump begins where the last one ends.
spec fn are_all_of(clumps: [Clump], first: Int, end: Int) -> Bool {
  (if clumps.last() is some(last) { last.end } else { first }) == end and every i, clump in clumps {
    clump.first < clump.end and clump.first == if i == 0 { first } else { clumps[i - 1].end }
  }
}

// Divides the puffs that were released in `first..end` into clumps, oldest first. No unit's puffs
// may begin narrower than `first_width`.
pub fn divide(
  puffs: Trail,
  begins: Minute,
  first: Minute,
  end: Minute,
  first_width: F64,
) -> List<Clump> {
  require puffs.first <= first <= end <= puffs.hour
  claim are_all_of(result, first, end)

  (air, curves) = (puffs.air, trail.curves(puffs.air.stability))
  (widths, depths) = puffs.growth_at(begins)
  var clumps = List<Clump>(), from = first
  while from < end {
    (center, farthest) = puffs.position(from, begins)
    last = min(clock.start_of_hour(from) + 60, end) - 1
    step = puffs.position(min(from + 1, last), begins).0.plus(center, -1.0)
    (oldest, skipped) = (puffs.puff(from, begins), puffs.first)
    var width = Spread.of(widths[from - skipped])
    var depth = Spread.of(depths[from - skipped])
    var to = from
    while to < last {
      (wider, deeper) =
        (width.including(widths[to + 1 - skipped]), depth.including(depths[to + 1 - skipped]))
      length = F64(to + 2 - from) / longest_in_widths
      is_short =
        length * length * step.dot(step) <= wider.low * wider.low + first_width * first_width
      is_alike = wider.is_within(first_width, widest_variance)
        & (deeper.is_within(first_depth, deepest_variance) | (deeper.low > oldest.lid))
      if not (is_short & is_alike) { break }
      (width, depth, to) = (wider, deeper, to + 1)
    }

    // Every curve gets flatter as it goes, so the oldest puff grows least from here, and the
    // youngest most.
    youngest = puffs.puff(to, begins)
    margin = margin_at(farthest, air)
    shape = Shape {
      traveled: Range { low: F32(puffs.position(to, begins).1), high: F32(farthest) },
      width: width.beyond(
        widths[from - skipped] - oldest.extra_width,
        widths[to - skipped] - youngest.extra_width,
        margin * curves.widening,
      ),
      depth: depth.beyond(
        depths[from - skipped] - oldest.extra_depth,
        depths[to - skipped] - youngest.extra_depth,
        margin * curves.deepening,
      ),
      lid: F32(oldest.lid),
    }

    clumps.push(Clump {
      first: from,
      end: to + 1,
      east: F32(center.east),
      north: F32(center.north),
      step_east: F32(step.east),
      step_north: F32(step.north),
      shape,
    })

    from = to + 1
  }

  clumps
}

// This many meters of travel allow for an F32's rounding, all through the quarter.
fn margin_at(traveled: F64, air: Air) -> F64 {
  2e-5 * (traveled + F64(quarter_minutes) * air.stirring)
}

// Adds the clump as it is, or its puffs' pieces if any is cut. They're cut as finely as they are
// for puffs that begin `first_width` wide, which has to be the narrowest of any unit's.
pub fn Clump.add_to(self, edit all: List<Clump>, puffs: Trail, begins: Minute, first_width: F64) {
  var released = @first
  while released < @end and not portions.is_cut(puffs, released, begins, first_width) {
    released += 1
  }

  if released == @end { return all.push(self) }

  for one in @first..@end {
    portions.each_piece(puffs, one, begins, first_width, (portion, minutes) => {
      all.push(Clump { ..Clump.of_portion(puffs, one, portion, begins), minutes: u8(minutes) })
    })
  }
}

fn Clump.of_portion(puffs: Trail, released: Minute, portion: Portion, begins: Minute) -> Clump {
  claim result.first == released and result.end == released + 1 and result.portion == portion

  (puff, curves) = (portion.puff(puffs, released, begins), trail.curves(puffs.air.stability))
  traveled = puff.traveled + puffs.air.stirring * puff.minutes
  margin = margin_at(traveled, puffs.air)
  Clump {
    first: released,
    end: released + 1,
    east: F32(puff.east + puffs.air.drift.east * puff.minutes),
    north: F32(puff.north + puffs.air.drift.north * puff.minutes),
    step_east: 0.0,
    step_north: 0.0,
    shape: Shape {
      traveled: Range { low: F32(traveled), high: F32(traveled) },
      width: Spread.of(puff.extra_width).beyond(0.0, 0.0, margin * curves.widening),
      depth: Spread.of(puff.extra_depth).beyond(0.0, 0.0, margin * curves.deepening),
      lid: F32(puff.lid),
    },
    portion,
  }
}

// The least and the most that a clump's puffs have grown.
data Spread { low: F64, high: F64 }

fn Spread.of(growth: F64) -> Spread { Spread { low: growth, high: growth } }

fn Spread.including(self, growth: F64) -> Spread {
  Spread { low: least(@low, growth), high: most(@high, growth) }
}

fn Spread.is_within(self, first: F64, ratio: F64) -> Bool {
  @high * @high + first * first <= ratio * (@low * @low + first * first)
}

fn Spread.beyond(self, oldest_curve: F64, youngest_curve: F64, margin: F64) -> Range {
  Range { low: F32(@low - oldest_curve - margin), high: F32(@high - youngest_curve + margin) }
}

// An hour's weather, to an F32's precision.
pub data Breeze {
  east: F32,
  north: F32,
  stirring: F32,
  widening: GrowthCurve,
  deepening: GrowthCurve,
}

pub data GrowthCurve { slope: F32, leveling: F32, squaring: F32 }

pub fn Breeze.of(air: Air) -> Breeze {
  Curves { widening, deepening, leveling, squaring } = trail.curves(air.stability)
  Breeze {
    east: F32(air.drift.east),
    north: F32(air.drift.north),
    stirring: F32(air.stirring),
    widening: GrowthCurve { slope: F32(widening), leveling: F32(width_leveling), squaring: 0.0 },
    deepening: GrowthCurve {
      slope: F32(deepening),
      leveling: F32(leveling),
      squaring: F32(squaring),
    },
  }
}

// Returns the least growth after `from` more meters, and the most after `to`.
pub inline fn GrowthCurve.growth(self, extra: Range, traveled: Range, from: F32, to: F32) -> Range {
  Range {
    low: most(@at(traveled.high + from, extra.low), 0.0),
    high: @at(traveled.low + to, extra.high),
  }
}

inline fn GrowthCurve.at(self, x: F32, extra: F32) -> F32 {
  root = rough_inverse_root(x.mul_add(@leveling, 1.0))
  (@slope * x * root).mul_add(@squaring.mul_add(root, 1.0 - @squaring), extra)
}

// Returns a box around its puffs' centers, in all of its minutes.
pub fn Clump.sweep(self, breeze: Breeze) -> Box {
  (steps, minutes) = (F32(@end - 1 - @first), F32(@minutes))
  (along_east, along_north) = (@step_east * steps, @step_north * steps)
  (drift_east, drift_north) = (breeze.east * minutes, breeze.north * minutes)
  Box {
    west: @east + least(along_east, 0.0) + least(drift_east, 0.0),
    east: @east + most(along_east, 0.0) + most(drift_east, 0.0),
    south: @north + least(along_north, 0.0) + least(drift_north, 0.0),
    north: @north + most(along_north, 0.0) + most(drift_north, 0.0),
  }
}

// Could it add any smoke within `radius` of a unit whose puffs begin this wide?
pub fn Clump.can_reach(self, breeze: Breeze, radius: F32, first_width: F32) -> Bool {
  squared_gap = @sweep(breeze).squared_gap(Box.at(0.0, 0.0))
  if squared_gap <= radius * radius { return true }
  way = F32(quarter_minutes) * breeze.stirring
  growth = breeze.widening.growth(@shape.width, @shape.traveled, way, way).high
  width = growth.mul_add(growth, first_width * first_width).sqrt()
  squared_gap.sqrt() <= radius + F32(thinning.reach_in_widths) * width
}
