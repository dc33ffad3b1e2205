import sim
import ./averages
import ./burns { any_scenario }
import ./fixtures { home, hourly, meadow, west_wind }
import ./forecast { Weather }
import ./places { Place }
import ./site { Site }
import ./units { Unit }

fn expect_plain_readings(scenario: Scenario, starts: [Minute]) {
  expect rate_all(scenario, starts) == starts.map(start => rating.rate(scenario, start))
}

fn short_burn(places: List<Place>, weather: Weather, span: averages.Span) -> Scenario {
  Scenario {
    site: Site.new([Unit { ..meadow(), burn_minutes: 20 }], places, [0, -5, 5]),
    forecast: hourly([weather, weather]),
    average_minutes: span,
    follow_minutes: 0,
  }
}

test "the search finds the plain simulation's worst reading, to the nanogram" (gap: u8) {
  first = Sim.below(120)
  expect_plain_readings(any_scenario(), [first, max(first + gap % 90 - 20, 0)])
}

test "places that tie go to the earlier wind and then the earlier place, however many there are" {
  limit = each(35, 1_000_000)
  homes = List.filled_by(40, i => Place { ..home(1000 + i % 3, i % 2 * 90), limit })
  expect_plain_readings(short_burn(homes, west_wind(), 15), [0])
}

test "a place that's barely reached, or not at all, has the plain reading" {
  upwind = each(-250, -330, -345, -400, -5000)
  expect_plain_readings(short_burn([home(-2000, 900), home(upwind, 0)], west_wind(), 15), [7])
}

// A float that large is a whole number of nanograms, so any trace of earlier rounding shows.
test "very thick smoke is rounded up as the plain running total rounds it" {
  trapped = Weather { ..west_wind(), wind_mph: F64(each(2..8)), mixing_height_feet: 10.0 }
  unit = Unit { ..meadow(), fuel_tons_per_acre: 100, smoke_grams_per_kg: 100, burn_minutes: 20 }
  site = Site.new([unit, Unit { ..unit, lit_after_minutes: 45, acres: 11 }], [home(400, 0)], [0])
  expect_plain_readings(Scenario { ..short_burn([home(0, 0)], trapped, each(1, 2, 4)), site }, [0])
}

test "smoke that stays aloft, or only just comes down, has the plain reading" {
  unit = Unit {
    ..meadow(),
    percent_lofted: 100,
    plume_rise_feet: each(600, 1000, 1300, 3000),
    burn_minutes: 5,
  }

  homes = List.filled_by(40, i => home(2000 - i * 40, i % 5 * 100))
  stable = Weather { ..west_wind(), stability: :e }
  expect_plain_readings(
    Scenario { ..short_burn(homes, stable, 15), site: Site.new([unit], homes, [0, -5, 5]) },
    [0, 10],
  )
}
