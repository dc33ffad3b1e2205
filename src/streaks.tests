import ./burns { any_unit, any_weather }
import ./fixtures
import ./samples { Samples }

// Roundings that the search allows for.
const leeway = F32(1.0001)

fn Streaks.covers(self, k: Int, row: Samples, minute: Int) -> Bool {
  (east, north) = (row.east[minute], row.north[minute])
  @boxes.lane(k).squared_gap(Box { west: east, east, south: north, north }) == 0.0
    and @falloff[k] <= row.falloff[minute] * leeway
    and @peak[k] * leeway >= row.peak[minute]
}

test "a streak covers every sample in its row" (hours: u8, quarters: u8, age: u8) {
  var puffs = Trail.new(0, Air.of(any_weather()), 0, 64)
  for _ in 0..hours % 4 {
    puffs = puffs.next(Air.of(any_weather()), 0, puffs.hour + 124)
  }

  quarter = puffs.hour + quarter_minutes * max(Int(quarters % 4), Int(puffs.hour == 0))
  first = max(quarter + 1 - lanes - Int(age), 0)
  source = Source.of(any_unit())
  var streaks = List<Streaks>()
  Ages.of(puffs, quarter, first).add_streaks(puffs.air, source, edit streaks)

  for k in 0..lanes {
    var rows = List<Samples>()
    source.sample(puffs, first + k - source.lit_after, quarter, first + k, edit rows)
    for step, row in rows {
      for minute in 0..quarter_minutes {
        expect row.peak[minute] == 0.0 or streaks[step].covers(k, row, minute)
      }
    }
  }
}

test "a steady plume's streaks are within a few percent of its samples" {
  puffs = Trail.new(0, Air.of(fixtures.west_wind()), 0, 64)
  source = Source.of(fixtures.meadow())
  var streaks = List<Streaks>(), rows = List<Samples>()
  Ages.of(puffs, 45, 30).add_streaks(puffs.air, source, edit streaks)
  source.sample(puffs, 0, 45, 40, edit rows)
  for step, row in rows { expect streaks[step].peak[10] < 1.03 * row.peak[0] }
}
