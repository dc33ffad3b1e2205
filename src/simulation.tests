import ./fixtures { home, hourly, meadow, west_wind }
import ./forecast { Weather }
import ./places { Place }
import ./units { Unit }

// The meadow burns for 10 minutes, and its smoke is followed only until it has passed.
fn quick_burn(places: List<Place>, hours: [Weather?]) -> Scenario {
  site = Site.new([Unit { ..meadow(), burn_minutes: 10 }], places, [0])
  Scenario { site, forecast: hourly(hours), average_minutes: 5, follow_minutes: 0 }
}

fn Scenario.first_peak(self, start: Minute) -> Nanograms {
  :followed(_, peaks) = @run(start) else panic("the forecast should be long enough")
  peaks[0][0]
}

test "a burn needs a forecast from its first minute to its last" {
  scenario = quick_burn([home(1000, 0)], [none, west_wind(), none, west_wind()])
  expect scenario.run(59) == :no_forecast(0)
  expect scenario.first_peak(60) > 0
  expect scenario.run(115) == :no_forecast(120)
  expect scenario.run(235) == :no_forecast(240)
}

test "the time to follow needs a forecast too" {
  scenario = quick_burn([home(1000, 0)], [west_wind()])
  expect Scenario { ..scenario, follow_minutes: 50 }.run(0) is :followed(60, _)
  expect Scenario { ..scenario, follow_minutes: 51 }.run(0) == :no_forecast(60)
}

test "smoke that's still on its way when the fire is out is followed to the farthest place" {
  breeze = Weather { ..west_wind(), wind_mph: 3.0 }
  expect quick_burn([home(6000, 0)], [breeze]).run(0) == :no_forecast(60)
  expect quick_burn([home(6000, 0)], [breeze, breeze, breeze]).first_peak(0) > 50_000
}

test "smoke that lingers in a calm is never taken as gone" {
  calm = Weather { ..west_wind(), wind_mph: 0.0, stability: :f }
  expect quick_burn([home(5000, 0)], [calm, calm, calm]).run(0) == :no_forecast(180)
}

test "smoke that has passed every place is counted when the wind brings it back" {
  east_wind = Weather { ..west_wind(), wind_from_degrees: 90.0 }
  scenario = quick_burn([home(-1000, 0)], [west_wind(), east_wind, east_wind])
  expect scenario.first_peak(30) == 0  // It isn't followed as far as the change of wind.
  expect Scenario { ..scenario, follow_minutes: 21 }.first_peak(30) > 5000
}

test "units that burn together add up, and units that take turns don't" {
  first = Unit { ..meadow(), burn_minutes: 10 }
  alone = quick_burn([home(1000, 0)], [west_wind()])
  (delay, times) = each((0, 2.0), (25, 1.0))
  site = Site.new([first, Unit { ..first, lit_after_minutes: delay }], [home(1000, 0)], [0])
  both = Scenario { ..alone, site }
  expect (F64(both.first_peak(0)) / F64(alone.first_peak(0))).is_near(times, 1e-4)
}
