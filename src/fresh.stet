// The puffs that a unit releases during one hour. In steady weather each is like the last at the
// same age, so one table of samples by age serves every minute of every start.
import ./air { Air }
import ./boxes
import ./samples { Samples, Source }
import ./trail { Puff }
import ./wide { Row, lanes, zeros }

// This is in minutes.
pub type Age = i32 where 0 <= it < 60

// The lanes are in the plain simulation's order: oldest first, and then step by step. `samples` has
// a heavy puff's peaks. Lanes past the end of a table have none.
pub data Fresh { samples: Samples, light_peak: Row, age: [Age; lanes] }

// Adds a unit's table. It leaves out what can't reach within `radius` of the unit.
pub fn add_table(source: Source, air: Air, radius: F64, edit rows: List<Fresh>) {
  var heavy = List<Samples>(), light = List<Samples>(), filled = lanes
  for group in reverse 0..60.ceil_div(lanes) {
    puff = Puff { lid: air.lid, minutes: F64(group * lanes) }
    heavy.clear()
    light.clear()
    source.sample(air, puff, [source.heavy; lanes], edit heavy)
    source.sample(air, puff, [source.light; lanes], edit light)
    for k in reverse 0..min(lanes, 60 - group * lanes) {
      for step, row in heavy {
        if row.peak[k] == 0.0 or not can_reach(row, k, F32(radius)) { continue }
        if filled == lanes {
          rows.push(Fresh { samples: Samples.zeros(), light_peak: zeros, age: [0; lanes] })
          filled = 0
        }

        edit last = rows[rows.size - 1]
        (last.samples.east[filled], last.samples.north[filled]) = (row.east[k], row.north[k])
        (last.samples.falloff[filled], last.samples.peak[filled]) = (row.falloff[k], row.peak[k])
        (last.light_peak[filled], last.age[filled]) = (light[step].peak[k], i32(group * lanes + k))
        filled += 1
      }
    }
  }
}

inline fn can_reach(row: Samples, k: Int, radius: F32) -> Bool {
  squared = row.squared_distance(k, 0.0, 0.0)
  if squared <= radius * radius { return true }
  gap = squared.sqrt() - radius
  gap * gap * row.falloff[k] < boxes.reach_in_halvings
}
