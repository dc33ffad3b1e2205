import ./burns { any_long_scenario, any_scenario }
import ./fixtures { home, hourly, meadow, west_wind }
import ./forecast { Weather }
import ./plain/judging
import ./site { Site }
import ./units { Unit }
import ./workers

fn schedule(earliest: Str, latest: Str, every_minutes: Interval) -> Schedule {
  Schedule {
    earliest: time.TimeOfDay.parse(earliest) else panic("that's a time"),
    latest: time.TimeOfDay.parse(latest) else panic("that's a time"),
    every_minutes,
  }
}

test "starts are counted from each day's earliest time" {
  two_days = hourly(List.filled(48, some(west_wind())))
  expect schedule("10:15", "11:45", 45).starts(two_days) == [615, 660, 705, 2055, 2100, 2145]
  expect schedule("00:00", "23:59", 60).starts(two_days).size == 48
  expect schedule("10:00:30", "10:01:30", 1).starts(two_days) == [601, 2041]
}

test "starts come in order, and only from the hours that the forecast lists" {
  forecast = Forecast { hours: Map.of_pairs([(600, some(west_wind())), (-60, none)]) }
  expect schedule("00:00", "23:59", 30).starts(forecast) == [-60, -30, 600, 630]
}

test "starts are ranked by their worst reading, and those without a forecast are set apart" {
  winds = [270.0, 90.0, 255.0, 90.0].map(wind_from_degrees => {
    some(Weather { ..west_wind(), wind_from_degrees })
  })

  scenario = Scenario {
    site: Site.new([Unit { ..meadow(), burn_minutes: 10 }], [home(1000, 0)], [0]),
    forecast: hourly(winds),
    average_minutes: 5,
    follow_minutes: 0,
    horizon_minutes: 0,  // Each start has just its own hour's wind.
  }

  plan = make(scenario, [0, 60, 120, 180, 235])
  expect plan.ranked.map(entry => entry.start) == [60, 180, 120, 0]
  expect plan.unrated == [Unrated { start: 235, missing_hour: 240 }]
}

test "each start has its own plain rating, however the cores share them out" (gap: u8) {
  set_time_limit(480s)
  scenario = any_scenario()
  starts = List.filled_by(9, i => i * (1 + gap % 25))
  expect make(scenario, starts) == rank(starts, starts.map(start => judging.rate(scenario, start)))
}

test "no longer time to follow would show more smoke than a start was rated by" (start: u8) {
  set_time_limit(120s)
  scenario = any_long_scenario()
  starts = [Int(start) % 60]
  rated = workers.rate_all(scenario, starts)[0]
  for follow_minutes in 0..600 by 20 {
    longer = workers.rate_all(Scenario { ..scenario, follow_minutes }, starts)[0]
    expect longer == rated or longer is :no_forecast(_)
  }
}

test "starts that tie to a tenth of a percent go in order of time" {
  reading = Reading { place: 0, shift: 0, smoke: 0, limit: 35 }
  ratings = [3500, 3466, 3501, 3465].map(smoke => Rating.rated(Reading { ..reading, smoke }))
  expect rank([0, 60, 120, 180], ratings).ranked.map(entry => entry.start) == [180, 0, 60, 120]
}
