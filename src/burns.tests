// Generates scenarios for comparing the fast code with the plain simulation. They're small, since
// that's slow, and they favor the ends of each range.
import sim
import ./fixtures { home, hourly, meadow, near_meadow, west_wind }
import ./forecast { Stability, Weather }
import ./places { Place }
import ./scenario { Scenario }
import ./site { Site }
import ./units { Unit }
import ./winds

fn either_way(most: Int) -> Int { Sim.below(2 * most + 1) - most }

pub fn any_unit() -> Unit {
  middle = near_meadow(either_way(600), either_way(600))
  Unit {
    ..meadow(),
    latitude: middle.latitude,
    longitude: middle.longitude,
    acres: units.Hundredths.units(sim.one_of([1000, 10, 300, 16_000, 200_000]) + Sim.below(50)),
    percent_lofted: sim.one_of([60, 0, 100]),
    plume_rise_feet: sim.one_of([300, 0, 40, 1500, 30_000]),
    lit_after_minutes: sim.one_of([0, Sim.below(40)]),
    burn_minutes: 1 + Sim.below(sim.one_of([6, 25])),
  }
}

pub fn any_weather() -> Weather {
  Weather {
    wind_from_degrees: F64(sim.one_of([240 + Sim.below(60), Sim.below(361), 90])),
    wind_mph: F64(sim.one_of([8 + Sim.below(12), Sim.below(5), 0, 60])),
    stability: sim.one_of(Stability.all),
    mixing_height_feet: F64(sim.one_of([3000, 400, 10, 100 + Sim.below(2000)])),
  }
}

fn any_place(within_meters: Int) -> Place {
  (east, north) = (either_way(within_meters), either_way(within_meters))
  place = Place { ..home(east, north), limit: sim.one_of([35, 36, 250, 1, 1_000_000]) }
  if Sim.below(12) < 11 { return place }
  Place { ..place, end: near_meadow(east + either_way(300), north + either_way(300)) }
}

// The forecast begins at minute 0. After three hours of any weather, a steady wind clears the air.
pub fn any_scenario() -> Scenario {
  burn = List.filled_by(1 + Sim.below(3), _ => any_unit())
  within_meters = sim.one_of([1500, 300, 4000])
  nearby = List.filled_by(1 + Sim.below(sim.one_of([4, 40])), _ => any_place(within_meters))
  var hours = List.filled_by(3, _ => some(any_weather()))
  hours.grow_by(3, Weather { ..west_wind(), wind_mph: 20.0 })
  if Sim.below(8) == 7 { hours[Sim.below(hours.size)] = none }

  Scenario {
    site: Site.new(burn, nearby, winds.shifts(sim.one_of([10, 0, 3, 180]), sim.one_of([90, 180]))),
    forecast: hourly(hours),
    average_minutes: sim.one_of([15, 1, 2 + Sim.below(60), 1440]),
    follow_minutes: sim.one_of([0, Sim.below(60)]),
    horizon_minutes: sim.one_of([1440, 0, Sim.below(180)]),
  }
}

// This is of an ordinary size, but for its few places. Its smoke may linger through six hours of
// any weather.
pub fn any_long_scenario() -> Scenario {
  burn = List.filled_by(1 + Sim.below(2), _ => {
    Unit { ..any_unit(), lit_after_minutes: Sim.below(90), burn_minutes: 45 + Sim.below(120) }
  })

  nearby = List.filled_by(1 + Sim.below(20), _ => any_place(3000))
  var hours = List.filled_by(6, _ => some(any_weather()))
  hours.grow_by(4, Weather { ..west_wind(), wind_mph: 20.0 })
  Scenario {
    site: Site.new(burn, nearby, [0]),
    forecast: hourly(hours),
    average_minutes: sim.one_of([15, 1, 60]),
    follow_minutes: 0,
  }
}
