// Adds up a start's samples at one point, a quarter of an hour at a time.
import hint
import ./boxes { Box }
import ./clock { Minute }
import ./samples { Samples }
import ./sky { Sky }
import ./smoke { Run, Smoke, sift }
import ./wide { Row, each_lane, lanes }

// The rows that each of a band's clumps has, once it has been sampled.
data Sampled { lanes: u16 = 0, runs: [Run; wide.lanes] = [Run {}; wide.lanes] }

// The samples that have been worked out for one start. Its suspects are usually near each other, so
// they need the same ones.
pub type Sums { bands: Map<u32, Sampled> = Map(), rows: List<Samples> = [] }

pub fn Sums.new() -> Sums { Sums {} }

pub fn Sums.clear(edit self) {
  @bands.clear()
  @rows.clear()
}

// `left_out` is the most that the negligible samples could add to any minute.
pub data Sum { minutes: Row, left_out: F32 }

// If nothing is negligible, each minute's sum is the plain simulation's, since it adds the same
// numbers in the same order.
pub simd fn Sums.at(
  edit self,
  sky: Sky,
  smoke: Smoke,
  index: Int,
  point: [Box],
  negligible: F32,
) -> Sum {
  (part, quarter) = (smoke.parts[index], sky.quarters[index])
  hour = sky.hour_of(quarter.begins)
  var total = [F32(0); lanes], slack = [F32(0); lanes], b = part.bands.from, f = part.flames.from
  for unit, at in point {
    while b < part.bands.to and smoke.bands[b].unit == unit {
      needed = sift(
        smoke.bands[b].added_in(quarter.sweeps[smoke.bands[b].row], at),
        negligible,
        edit slack,
      )
      if needed != 0 {
        runs = @sample(sky, smoke, index, b, needed)
        each_lane(needed, i => {
          for row in @rows[runs[i].from..runs[i].to] {
            for k in 0..lanes {
              total[k] = row.peak[k].mul_add(row.fraction_at(k, at.east, at.north), total[k])
            }
          }
        })
      }

      b += 1
    }

    light = i32(smoke.start + sky.sources[unit].light_after - quarter.begins)
    while f < part.flames.to and smoke.flames[f].unit == unit {
      (flame, row) = (smoke.flames[f], hour.fresh[smoke.flames[f].row])
      var fractions = [F32(0); lanes]
      for k in 0..lanes { fractions[k] = row.samples.fraction_at(k, at.east, at.north) }
      each_lane(sift(flame.added_in(row, at), negligible, edit slack), i => {
        for k in 0..lanes {
          peak = if i32(k) -% row.age[i] < light { row.samples.peak[i] } else { row.light_peak[i] }
          is_released = (flame.from[i] <= i32(k)) & (i32(k) < flame.to[i])
          total[k] = (if is_released { peak } else { 0.0 }).mul_add(fractions[i], total[k])
        }
      })

      f += 1
    }
  }

  for k in 0..lanes {
    total[k] = if i32(k) < part.minutes { total[k] } else { 0.0 }
  }

  Sum { minutes: total, left_out: wide.total(slack) }
}

// Samples the needed clumps of a band, unless they have been. Returns where their rows are.
fn Sums.sample(
  edit self,
  sky: Sky,
  smoke: Smoke,
  index: Int,
  band: u32,
  needed: u16,
) -> [Run; lanes] {
  hint.no_inline()

  (start, source, begins) =
    (smoke.start, sky.sources[smoke.bands[band].unit], sky.quarters[index].begins)
  (sweeps, puffs) = (sky.quarters[index].sweeps[smoke.bands[band].row], sky.hour_of(begins).puffs)
  var sampled = @bands.get(band) else Sampled {}
  each_lane(needed & ~sampled.lanes, i => {
    from = u32(@rows.size)
    first: Minute = max(begins + sweeps.first[i].to_int_clamped(), start + source.lit_after)
    for released in first..min(begins + sweeps.end[i].to_int_clamped(), start + source.out_after) {
      micrograms = if released < start + source.light_after { source.heavy } else { source.light }
      source.sample(puffs.air, puffs.puff(released, begins), micrograms, edit @rows)
    }

    sampled.runs[i] = Run { from, to: u32(@rows.size) }
  })

  sampled.lanes |= needed
  @bands[band] = sampled
  sampled.runs
}
