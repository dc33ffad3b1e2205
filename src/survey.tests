import sim
import ./burns { any_long_scenario, any_scenario }
import ./fixtures { home, meadow, scenario_of, west_wind }
import ./following
import ./forecast { Weather }
import ./geo { Offset }
import ./places { Place }
import ./plain/simulation
import ./units { Unit }
import ./winds

fn expect_plain_minutes(scenario: Scenario, start: Minute, notice: Limit) {
  :followed(minutes) = following.follow(scenario, start) else return
  expect smoky(scenario, start, minutes, notice)
    == simulation.smoky(scenario, start, minutes, notice)
}

fn any_notice() -> Limit { sim.one_of([10, 1, 1 + Sim.below(2000), 1_000_000]) }

test "the survey finds the plain simulation's smoky minutes at every point" (start: u8) {
  expect_plain_minutes(any_scenario(), Int(start) % 120, any_notice())
}

test "the survey finds the plain simulation's smoky minutes in a long burn" (start: u8) {
  set_time_limit(120s)
  expect_plain_minutes(any_long_scenario(), Int(start) % 60, any_notice())
}

test "any wind and any place can be the only one with smoke, in a tree of four levels" {
  shifts = winds.shifts(170, 10)
  for place in 0..123 {
    at = Offset.toward(90.0 + F64(shifts[place % shifts.size]), 2000.0)
    var homes = List.filled_by(123, i => Place { ..home(-2000, i), limit: 1_000_000 })
    homes[place] = Place { ..home(at.east.to_int_clamped(), at.north.to_int_clamped()), limit: 20 }
    unit = Unit { ..meadow(), fuel_tons_per_acre: 0.1, burn_minutes: 1 }
    scenario =
      scenario_of(Site.new([unit], homes, shifts), [Weather { ..west_wind(), stability: :d }])
    found = smoky(scenario, 0, 15, 1_000_000)
    expect found.any(points => points[place]) and found.all(points => points.count(it => it) <= 1)
  }
}

// With smoke this thick, two whole levels are closer together than any bound is to the smoke.
test "a minute is smoky when it's just above the level, and not when it's just under" {
  unit = Unit { ..meadow(), fuel_tons_per_acre: 100, smoke_grams_per_kg: 100, burn_minutes: 20 }
  site = Site.new([unit], [Place { ..home(each(1500, 2500), 0), limit: 1_000_000 }], [0, -5, 5])
  scenario = scenario_of(site, [west_wind()], average_minutes: 1)
  :followed(minutes, peaks) = simulation.run(scenario, 7) else panic("the smoke has passed")
  under = peaks[0][0] / 1000
  expect under > 100_000
  expect smoky(scenario, 7, minutes, under).any(points => points[0])
  expect smoky(scenario, 7, minutes, under + 1).all(points => not points[0])
}
