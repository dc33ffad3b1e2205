// Adds up a start's samples at one point, a quarter of an hour at a time.
import ./boxes { Box }
import ./clock { Minute }
import ./portions { Portion }
import ./samples { Samples, Source, quarter_minutes }
import ./scenario { Span }
import ./sky { Sky }
import ./smoke { Run, Smoke, sift }
import ./wide { Row, each_lane, lanes, zeros }

// A portion of each of a unit's puffs that are released in `first..end`, in the quarter that begins
// at `begins`. The first `heavy` of them are heavy.
data Batch {
  begins: Minute,
  first: Minute,
  end: Minute,
  unit: u32,
  heavy: u32,
  portion: Portion = :whole,
}

// Returns a start's puffs from one unit, out of those that are released in `first..end`.
inline fn Batch.within(
  begins: Minute,
  first: Minute,
  end: Minute,
  unit: u32,
  source: Source,
  start: Minute,
) -> Batch {
  claim result.begins == begins and result.unit == unit
  claim every released: Minute {
    (result.first <= released < result.end)
      == (first <= released < end and source.lit_after <= released - start < source.out_after)
  }

  claim every released in result.first..result.end {
    identical(result.micrograms(source, released), source.micrograms(released - start))
  }

  (from, to) = (max(first, start + source.lit_after), min(end, start + source.out_after))
  heavy = u32((start + source.light_after).clamp(from, to) - from)
  Batch { begins, first: from, end: to, unit, heavy }
}

inline fn Batch.micrograms(self, source: Source, released: Minute) -> F64 {
  if released - @first < @heavy { source.heavy } else { source.light }
}

// The samples that have been worked out lately. A start's suspects are usually near each other, and
// near the last start's, so they need many of the same ones.
pub type Sums {
  runs: Map<Batch, Run> = Map(),
  rows: List<Samples> = [],
  room: Size,  // It starts afresh when it would have more rows than this.
}

// This is enough for nearly any start's suspects, for each quarter that an average covers.
const rows_per_quarter = 2000

// Narrow puffs in a strong wind take far more rows, and nearby points need mostly the same ones. So
// the room grows to several times what any one sum has needed, up to a whole day's. That's twice
// what the smallest unit needs for one, just after a gale has turned.
const sums_held = 8
const rows_per_day = rows_per_quarter * (clock.minutes_per_day / quarter_minutes)

pub fn Sums.new(span: Span) -> Sums {
  Sums { room: rows_per_quarter * span.ceil_div(quarter_minutes) }
}

// This has room for a whole day's, for work that comes back to them at many places.
pub fn Sums.roomy() -> Sums { Sums { room: rows_per_day } }

// `left_out` is the most that the negligible samples could add to any minute.
pub data Sum { minutes: Row, left_out: F32 }

// If nothing is negligible, each minute's sum is the plain simulation's, since it adds the same
// numbers in the same order.
pub simd fn Sums.at(
  edit self,
  sky: Sky,
  smoke: Smoke,
  index: Int,
  point: [Box],
  negligible: F32,
) -> Sum {
  (part, quarter) = (smoke.parts[index], sky.quarters[index])
  hour = sky.hour_of(quarter.begins)
  var total = zeros, slack = zeros, b = part.bands.from, f = part.flames.from
  var row_count = 0
  for unit, at in point {
    source = sky.sources[unit]
    while b < part.bands.to and smoke.bands[b].unit == unit {
      (band, group) = (smoke.bands[b], quarter.groups[smoke.bands[b].group])
      each_lane(sift(band.added_in(group.sweeps, at), negligible, edit slack), i => {
        clump = group.clumps[i]
        own = Batch.within(quarter.begins, clump.first, clump.end, u32(unit), source, smoke.start)
        run = @sample(sky, Batch { ..own, portion: clump.portion })
        row_count += run.to - run.from
        for row in @rows[run.from..run.to] {
          for k in 0..lanes {
            total[k] = row.peak[k].mul_add(row.fraction_at(k, at.east, at.north), total[k])
          }
        }
      })

      b += 1
    }

    light = i32(smoke.start + source.light_after - quarter.begins)
    while f < part.flames.to and smoke.flames[f].unit == unit {
      (flame, row) = (smoke.flames[f], hour.fresh[smoke.flames[f].row])
      var fractions = zeros
      for k in 0..lanes { fractions[k] = row.samples.fraction_at(k, at.east, at.north) }
      each_lane(sift(flame.added_in(row, at), negligible, edit slack), i => {
        for k in 0..lanes {
          peak = if i32(k) -% row.age[i] < light { row.samples.peak[i] } else { row.light_peak[i] }
          is_released = (flame.from[i] <= i32(k)) & (i32(k) < flame.to[i])
          total[k] = (if is_released { peak } else { 0.0 }).mul_add(fractions[i], total[k])
        }
      })

      f += 1
    }
  }

  for k in 0..lanes {
    total[k] = if i32(k) < part.minutes { total[k] } else { 0.0 }
  }

  @room = max(@room, min(sums_held * row_count, rows_per_day))
  Sum { minutes: total, left_out: wide.total(slack) }
}

// Returns where the batch's rows are, and samples them if they're not there. That may drop others.
fn Sums.sample(edit self, sky: Sky, batch: Batch) -> Run {
  if @runs.get(batch) is some(run) { return run }
  if @rows.size + (batch.end - batch.first) > @room {
    @runs.clear()
    @rows.clear()
  }

  (source, trail, from) =
    (sky.sources[batch.unit], sky.hour_of(batch.begins).puffs, u32(@rows.size))
  for released in batch.first..batch.end {
    var micrograms = batch.portion.fractions(trail, released, batch.begins, source.first_width)
    for k in 0..lanes { micrograms[k] *= batch.micrograms(source, released) }
    puff = batch.portion.puff(trail, released, batch.begins)
    source.sample(trail.air, puff, micrograms, edit @rows)
  }

  run = Run { from, to: u32(@rows.size) }
  @runs[batch] = run
  run
}
