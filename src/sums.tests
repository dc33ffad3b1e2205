import ./fixtures { home, meadow, scenario_of, west_wind }
import ./forecast { Weather }
import ./site { Site }
import ./units { Unit }

// Under the lowest lid, smoke is evenly mixed from the first. So it can be weighed from what's at
// the ground, with no help from the plain simulation.
const lid_meters = 3.048
const cell_meters = 200

// Returns the grams in the air in each minute of a quarter. The grid is finer than any puff.
fn weigh(sky: Sky, smoke: Smoke, quarter: Int) -> [F64; lanes] {
  var sums = Sums.new(1), grams = [0.0; lanes]
  for east in -1600..15_000 by cell_meters {
    for north in -2400..=2400 by cell_meters {
      minutes = sums.at(sky, smoke, quarter, [Box.at(F32(east), F32(north))], 0.0).minutes
      for k, micrograms in minutes {
        grams[k] += F64(micrograms) / 1e6 * F64(cell_meters * cell_meters) * lid_meters
      }
    }
  }

  grams
}

test "the smoke in the air weighs what has been released, minute by minute and into the next hour" {
  (hundredths, total) = each((1, 1), (250, 37), (10_000, 1452))
  unit = Unit {
    ..meadow(),
    acres: 160,
    fuel_tons_per_acre: 0.01,
    percent_burned: 1,
    smoke_grams_per_kg: units.Hundredths.units(hundredths),
    lit_after_minutes: 3,
    burn_minutes: 25,
  }

  // If the wind drops to a calm, the puffs are cut into pieces, and later they're joined again.
  trapped = Weather { ..west_wind(), stability: :f, mixing_height_feet: 10.0 }
  site = Site.new([unit], [home(15_000, 0)], [0])
  scenario = scenario_of(site, [trapped, Weather { ..trapped, wind_mph: each(9.0, 0.0) }])

  start = each(45, 52)
  var sky = Sky.new(scenario, start), smoke = Smoke.new()
  sky.cover(scenario, start, 90)
  smoke.begin(sky, start, 90)
  for quarter in 0..3 {
    for k, grams in weigh(sky, smoke, quarter)[..quarter_minutes] {
      puffs = (45 + quarter * quarter_minutes + k + 1 - (start + 3)).clamp(0, 25)
      expected = F64(total / 25 * puffs + min(puffs, total % 25))
      expect grams.is_near(expected, expected * 1e-4)
    }
  }
}
