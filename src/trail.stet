// Where puffs are during one hour, and how much they've grown. Lengths are in meters.
//
// A puff's path and growth depend only on the minute of its release, so one trail serves every unit
// and every start. The weather is steady for the hour, so any minute follows from the first.
import ./clock { Minute }
import ./forecast { Stability }
import ./geo { Offset }
import ./plume { Air }
import ./wide { inverse_root }

// Briggs's curves, all in one shape so that a vector loop needs no branch. After x meters, the
// depth is `deepening * x`, divided by `1 + leveling * x` or by the square root of that.
pub data Curves { widening: F64, deepening: F64, leveling: F64, takes_root: Bool }

pub const width_leveling = 0.0001

pub table curves(stability: Stability) -> Curves {
  :a => Curves { widening: 0.22, deepening: 0.2, leveling: 0.0, takes_root: true }
  :b => Curves { widening: 0.16, deepening: 0.12, leveling: 0.0, takes_root: true }
  :c => Curves { widening: 0.11, deepening: 0.08, leveling: 0.0002, takes_root: true }
  :d => Curves { widening: 0.08, deepening: 0.06, leveling: 0.0015, takes_root: true }
  :e => Curves { widening: 0.06, deepening: 0.03, leveling: 0.0003, takes_root: false }
  :f => Curves { widening: 0.04, deepening: 0.016, leveling: 0.0003, takes_root: false }
}

pub inline fn Curves.width(self, x: F64) -> F64 {
  @widening * x * inverse_root(x.mul_add(width_leveling, 1.0))
}

pub inline fn Curves.depth(self, x: F64) -> F64 {
  root = inverse_root(x.mul_add(@leveling, 1.0))
  @deepening * x * root * (if @takes_root { 1.0 } else { root })
}

// Each list has an item for each minute of release from `first` on, as it is when the hour begins.
// A puff that's released later in the hour has zeros.
pub data Trail {
  hour: Minute,
  air: Air,
  first: Minute,
  east: List<F64>,
  north: List<F64>,
  traveled: List<F64>,

  // A puff has grown by this much more than this hour's curves give for its travel.
  extra_width: List<F64>,
  extra_depth: List<F64>,
  lid: List<F64>,
}

// Begins with the puffs that are released in the minutes `first..end`, none of them yet moved.
pub fn Trail.new(hour: Minute, air: Air, first: Minute, end: Minute) -> Trail {
  zeros = List.filled(end - first, 0.0)
  Trail {
    hour,
    air,
    first,
    east: zeros,
    north: zeros,
    traveled: zeros,
    extra_width: zeros,
    extra_depth: zeros,
    lid: List.filled(end - first, air.lid),
  }
}

// Returns the next hour's trail, for the puffs that are released in `first..end`.
pub simd fn Trail.next(self, air: Air, first: Minute, end: Minute) -> Trail {
  require first >= @first

  var next = Trail.new(@hour + 60, air, first, end)
  from = first - @first
  count = min(end, next.hour) - first
  if count <= 0 { return next }
  (before, after) = (curves(@air.stability), curves(air.stability))
  (drift, stirring) = (@air.drift, @air.stirring)
  oldest = i32(next.hour - first)
  for i in 0..count {
    minutes = F64(min(oldest -% i32.wrap(i), 60))
    traveled = stirring.mul_add(minutes, @traveled[from + i])
    next.east[i] = drift.east.mul_add(minutes, @east[from + i])
    next.north[i] = drift.north.mul_add(minutes, @north[from + i])
    next.traveled[i] = traveled
    next.extra_width[i] = @extra_width[from + i] + (before.width(traveled) - after.width(traveled))
    next.extra_depth[i] = @extra_depth[from + i] + (before.depth(traveled) - after.depth(traveled))
    next.lid[i] = max(@lid[from + i], air.lid)
  }

  next
}

// Returns where a puff is as the minute `now` begins, and how far it has traveled.
pub inline fn Trail.position(self, released: Minute, now: Minute) -> (Offset, F64) {
  i = released - @first
  minutes = F64(now - max(released, @hour))
  center = Offset { east: @east[i], north: @north[i] }.plus(@air.drift, minutes)
  (center, @traveled[i] + @air.stirring * minutes)
}

// A puff as it began the hour or was released, and for how many minutes it has drifted since.
pub data Puff {
  east: F64 = 0.0,
  north: F64 = 0.0,
  traveled: F64 = 0.0,
  extra_width: F64 = 0.0,
  extra_depth: F64 = 0.0,
  lid: F64,
  minutes: F64,
}

pub inline fn Trail.puff(self, released: Minute, now: Minute) -> Puff {
  i = released - @first
  Puff {
    east: @east[i],
    north: @north[i],
    traveled: @traveled[i],
    extra_width: @extra_width[i],
    extra_depth: @extra_depth[i],
    lid: @lid[i],
    minutes: F64(now - max(released, @hour)),
  }
}
