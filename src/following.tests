import ./burns { any_scenario }
import ./fixtures { home, hourly, meadow, meadow_site, scenario_of, west_wind }
import ./forecast { Weather }
import ./plain/simulation
import ./site { Site }

test "smoke is followed for as long as the plain simulation follows it" (start: u8) {
  scenario = any_scenario()
  expect follow(scenario, Int(start)) == simulation.run(scenario, Int(start)).following()
}

test "smoke that's gone as an hour ends needs no forecast for the next" {
  site = meadow_site(60, [home(1000, 0)])
  scenario = scenario_of(site, [west_wind(), west_wind()], follow_minutes: 30)

  expect follow(scenario, 30) == :followed(90)
  expect follow(scenario, 31) == :no_forecast(120)
  expect follow(scenario, -1) == :no_forecast(-60)
}

test "a wind that's too slight to measure doesn't clear the air" {
  slight = Weather {
    ..west_wind(),
    wind_from_degrees: 90.0,
    wind_mph: each(0.0, 1e-200, 1e-100, 1e-9),
  }

  scenario = Scenario {
    site: Site.new([meadow()], [home(1000, 0)], [0]),
    forecast: hourly([west_wind(), west_wind(), slight]),
    average_minutes: 15,
    follow_minutes: 70,
    horizon_minutes: each(0, 1440),
  }

  expect follow(scenario, 0) == simulation.run(scenario, 0).following()
}

// The last puff that was found on its way passes the places, while younger ones still have to.
test "smoke that the wind carries back and forth is followed until all of it has passed" {
  (burn_minutes, winds) = each(
    (60, [(225.0, 20.0), (45.0, 20.0), (225.0, 20.0), (225.0, 20.0)]),
    (120, [(0.0, 0.0), (315.0, 20.0), (135.0, 20.0), (315.0, 20.0)]),
  )

  hours = winds.map(((wind_from_degrees, wind_mph)) => some(Weather {
    ..west_wind(),
    wind_from_degrees,
    wind_mph,
  }))

  covered = 2 + burn_minutes / 60
  scenario = scenario_of(meadow_site(burn_minutes, [home(1000, 0)]), hours[..covered])

  expect simulation.run(scenario, 0).following() == :no_forecast(covered * 60)
  expect follow(scenario, 0) == :no_forecast(covered * 60)
}

// The puff is well beyond the home when the wind drops, but the rest of its smoke lies over it.
test "smoke hasn't passed while a piece of a puff is among the places" {
  gale = Weather { ..west_wind(), wind_mph: 60.0, stability: :f }
  scenario = scenario_of(meadow_site(1, [home(500, 0)]), [gale, Weather { ..gale, wind_mph: 0.0 }])

  expect simulation.run(scenario, 59).following() == :no_forecast(120)
  expect follow(scenario, 59) == :no_forecast(120)
}
