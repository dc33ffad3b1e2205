// Where puffs are during one hour, and how much they've grown. Lengths are in meters.
//
// A puff's path and growth depend only on the minute of its release, so one trail serves every unit
// and every start. The weather is steady for the hour, so any minute follows from the first.
import ./air { Air }
import ./clock { Minute }
import ./forecast { Stability }
import ./geo { Offset }
import ./pieces { Gap }
import ./spread
import ./wide { Wide, inverse_root, lanes, least, most }

// Briggs's curves, all in one shape so that a vector loop needs no branch. After x meters, the
// depth is `deepening * x`, divided by the square root of `1 + leveling * x`, and again if
// `squaring` is 1.
pub data Curves { widening: F64, deepening: F64, leveling: F64, squaring: F64 }

pub const width_leveling = 0.0001

pub table curves(stability: Stability) -> Curves {
  :a => Curves { widening: 0.22, deepening: 0.2, leveling: 0.0, squaring: 0.0 }
  :b => Curves { widening: 0.16, deepening: 0.12, leveling: 0.0, squaring: 0.0 }
  :c => Curves { widening: 0.11, deepening: 0.08, leveling: 0.0002, squaring: 0.0 }
  :d => Curves { widening: 0.08, deepening: 0.06, leveling: 0.0015, squaring: 0.0 }
  :e => Curves { widening: 0.06, deepening: 0.03, leveling: 0.0003, squaring: 1.0 }
  :f => Curves { widening: 0.04, deepening: 0.016, leveling: 0.0003, squaring: 1.0 }
}

pub inline fn Curves.width(self, x: F64) -> F64 {
  @widening * x * inverse_root(x.mul_add(width_leveling, 1.0))
}

pub inline fn Curves.depth(self, x: F64) -> F64 {
  root = inverse_root(x.mul_add(@leveling, 1.0))
  @deepening * x * root * @squaring.mul_add(root, 1.0 - @squaring)
}

// Puffs that were released in 16 consecutive minutes, as they are when the hour begins. One that's
// released later has zeros.
pub data PuffRow {
  east: Wide = [0.0; lanes],
  north: Wide = [0.0; lanes],
  traveled: Wide = [0.0; lanes],

  // A puff has grown by this much more than this hour's curves give for its travel.
  extra_width: Wide = [0.0; lanes],
  extra_depth: Wide = [0.0; lanes],
  lid: Wide,
}

// An earlier hour's air, and the gap that's now behind each of its puffs.
pub data Past { air: Air, gap: Gap = Gap {} }

// The first row begins with the puff that's released at `first`. `past` has the hours from that
// puff's up to this one.
pub data Trail { hour: Minute, air: Air, first: Minute, rows: List<PuffRow>, past: List<Past> = [] }

// Begins with the puffs that are released in the minutes `first..end`, none of them yet moved.
pub fn Trail.new(hour: Minute, air: Air, first: Minute, end: Minute) -> Trail {
  Trail {
    hour,
    air,
    first,
    rows: List.filled((end - first).ceil_div(lanes), PuffRow { lid: [air.lid; lanes] }),
  }
}

// Returns the next hour's trail, for the puffs that are released in `first..end`. It has to have
// all of those that were released before that hour.
pub fn Trail.next(self, air: Air, first: Minute, end: Minute) -> Trail {
  dropped = (first - @first) / lanes
  var next = Trail { hour: @hour, air: @air, first: @first + dropped * lanes, rows: [] }
  next.past = @past.last_items((@hour - clock.start_of_hour(min(next.first, @hour))) / 60)
  count = (end - next.first).ceil_div(lanes)
  next.rows.reserve(count)
  next.rows.extend(@rows[dropped..].first_items(count))
  next.rows.grow_to(count, PuffRow { lid: [0.0; lanes] })
  next.advance(air)
  next
}

// Lets the hour go by. `air` is the next one's.
pub simd fn Trail.advance(edit self, air: Air) {
  (past, before, after) = (@air, curves(@air.stability), curves(air.stability))
  (@hour, @air) = (@hour + 60, air)
  @past.push(Past { air: past })
  for edit earlier in @past { earlier.gap = Gap.of(earlier.air, air) }
  for i, edit row in @rows {
    oldest = F64(@hour - @first - i * lanes)
    for k in 0..lanes {
      minutes = least(most(oldest - F64(k), 0.0), 60.0)
      row.east[k] = past.drift.east.mul_add(minutes, row.east[k])
      row.north[k] = past.drift.north.mul_add(minutes, row.north[k])
      row.traveled[k] = past.stirring.mul_add(minutes, row.traveled[k])
      row.lid[k] = most(if minutes > 0.0 { row.lid[k] } else { 0.0 }, air.lid)
    }

    if oldest <= 0.0 or air.stability == past.stability { continue }
    for k in 0..lanes {
      row.extra_width[k] += before.width(row.traveled[k]) - after.width(row.traveled[k])
    }

    for k in 0..lanes {
      row.extra_depth[k] += before.depth(row.traveled[k]) - after.depth(row.traveled[k])
    }
  }
}

// Returns how much each puff has widened and deepened as the minute `now` begins, if it was
// released before this hour.
pub simd fn Trail.growth_at(self, now: Minute) -> (List<F64>, List<F64>) {
  (growth, moved) = (curves(@air.stability), @air.stirring * F64(now - @hour))
  var widths = List<F64>(), depths = List<F64>()
  widths.reserve(@rows.size * lanes)
  depths.reserve(@rows.size * lanes)
  for row in @rows {
    var width = row.extra_width, depth = row.extra_depth
    for k in 0..lanes { width[k] += growth.width(row.traveled[k] + moved) }
    for k in 0..lanes { depth[k] += growth.depth(row.traveled[k] + moved) }
    widths.extend(width)
    depths.extend(depth)
  }

  (widths, depths)
}

// A puff as it began the hour or was released, and for how many minutes it has drifted since.
pub data Puff {
  east: F64 = 0.0,
  north: F64 = 0.0,
  traveled: F64 = 0.0,
  extra_width: F64 = 0.0,
  extra_depth: F64 = 0.0,
  lid: F64,
  minutes: F64,
}

pub inline fn Trail.puff(self, released: Minute, now: Minute) -> Puff {
  (row, k) = (@rows[(released - @first) / lanes], (released - @first) % lanes)
  Puff {
    east: row.east[k],
    north: row.north[k],
    traveled: row.traveled[k],
    extra_width: row.extra_width[k],
    extra_depth: row.extra_depth[k],
    lid: row.lid[k],
    minutes: F64(now - max(released, @hour)),
  }
}

// Returns where a puff is as the minute `now` begins, and how far it has traveled.
pub inline fn Trail.position(self, released: Minute, now: Minute) -> (Offset, F64) {
  puff = @puff(released, now)
  center = Offset { east: puff.east, north: puff.north }.plus(@air.drift, puff.minutes)
  (center, puff.traveled + @air.stirring * puff.minutes)
}

// Returns the hours from the one in which a puff was released up to this one.
inline fn Trail.since(self, released: Minute) -> [Past] {
  @past[@past.size - (@hour - clock.start_of_hour(released)) / 60..]
}

// Returns the gap behind a puff, which this hour's own don't have.
pub inline fn Trail.gap(self, released: Minute) -> Gap {
  if released < @hour { @since(released)[0].gap } else { Gap {} }
}

// Returns the smoke that left `lag` of a minute after an earlier hour's puff, by following it from
// when it left the unit.
pub fn Trail.behind(self, released: Minute, lag: F64, now: Minute) -> Puff {
  whole = @puff(released, now)
  if lag == 0.0 { return whole }

  var puff = Puff { lid: whole.lid, minutes: whole.minutes }
  var minutes = F64(60 - released.floor_mod(60)) - lag
  hours = @since(released)
  for i, hour in hours {
    puff.east = hour.air.drift.east.mul_add(minutes, puff.east)
    puff.north = hour.air.drift.north.mul_add(minutes, puff.north)
    puff.traveled = hour.air.stirring.mul_add(minutes, puff.traveled)
    minutes = 60.0

    (before, after) = (hour.air.stability, hours.get(i + 1)?.air.stability else @air.stability)
    if before == after { continue }
    puff.extra_width += spread.width(before, puff.traveled) - spread.width(after, puff.traveled)
    puff.extra_depth += spread.depth(before, puff.traveled) - spread.depth(after, puff.traveled)
  }

  puff
}
