import sim
import ../fixtures { home, hourly, meadow, meadow_site, near_meadow, scenario_of, west_wind }
import ../following
import ../forecast { Stability, Weather }
import ../geo
import ../model
import ../places { Place }
import ../scenario { Span }
import ../site { Site }
import ../units { Lofted, Unit }
import ../winds { Shift }

fn first_peak(scenario: Scenario, start: Minute) -> Nanograms {
  :followed(_, peaks) = run(scenario, start) else panic("the forecast should be long enough")
  peaks[0][0]
}

test "a burn needs a forecast from its first minute to its last" {
  site = meadow_site(10, [home(1000, 0)])
  scenario = scenario_of(site, [none, west_wind(), none, west_wind()], average_minutes: 5)
  expect run(scenario, 59) == :no_forecast(0)
  expect first_peak(scenario, 60) > 0
  expect run(scenario, 115) == :no_forecast(120)
  expect run(scenario, 235) == :no_forecast(240)
}

test "the time to follow needs a forecast too" {
  scenario = scenario_of(meadow_site(10, [home(1000, 0)]), [west_wind()], average_minutes: 5)
  expect run(Scenario { ..scenario, follow_minutes: 50 }, 0) is :followed(60, _)
  expect run(Scenario { ..scenario, follow_minutes: 51 }, 0) == :no_forecast(60)
}

test "smoke that's still on its way when the fire is out is followed to the farthest place" {
  breeze = Weather { ..west_wind(), wind_mph: 3.0 }
  site = meadow_site(10, [home(6000, 0)])
  expect run(scenario_of(site, [breeze], average_minutes: 5), 0) == :no_forecast(60)
  expect first_peak(scenario_of(site, [breeze, breeze, breeze], average_minutes: 5), 0) > 50_000
}

test "smoke that lingers in a calm is never taken as gone" {
  calm = Weather { ..west_wind(), wind_mph: 0.0, stability: :f }
  scenario = scenario_of(meadow_site(10, [home(5000, 0)]), [calm, calm, calm], average_minutes: 5)
  expect run(scenario, 0) == :no_forecast(180)
}

test "smoke that has passed every place is counted when the wind brings it back" {
  east_wind = Weather { ..west_wind(), wind_from_degrees: 90.0 }
  site = meadow_site(10, [home(-1000, 0)])
  scenario = scenario_of(site, [west_wind(), east_wind, east_wind], average_minutes: 5)
  expect first_peak(scenario, 30) > 5000

  // With no horizon, it has to be followed as far as the change of wind.
  hasty = Scenario { ..scenario, horizon_minutes: 0 }
  expect first_peak(hasty, 30) == 0
  expect first_peak(Scenario { ..hasty, follow_minutes: 21 }, 30) == first_peak(scenario, 30)
}

test "smoke is followed to the forecast's first gap, or for a day after the fire" {
  (hours, minutes) = each((1, 60), (24, 1440), (25, 1450), (30, 1450))
  with_gap = List.filled(hours, some(west_wind())) + [none, west_wind()]
  scenario = scenario_of(meadow_site(10, [home(1000, 0)]), with_gap, average_minutes: 5)
  expect run(scenario, 0) is :followed(followed, _) and followed == minutes
  expect following.follow(scenario, 0) == :followed(minutes)
}

test "units that burn together add up, and units that take turns don't" {
  first = Unit { ..meadow(), burn_minutes: 10 }
  alone = scenario_of(meadow_site(10, [home(1000, 0)]), [west_wind()], average_minutes: 5)
  (delay, times) = each((0, 2.0), (25, 1.0))
  site = Site.new([first, Unit { ..first, lit_after_minutes: delay }], [home(1000, 0)], [0])
  both = Scenario { ..alone, site }
  expect (F64(first_peak(both, 0)) / F64(first_peak(alone, 0))).is_near(times, 1e-4)
}

test "the largest and smallest fires can be followed, with a place in the middle of them" {
  unit = Unit {
    ..meadow(),
    acres: each(0.1, 100_000),
    fuel_tons_per_acre: 100,
    percent_burned: 100,
    smoke_grams_per_kg: 100,
    burn_minutes: 1,
  }

  trapped = Weather { ..west_wind(), wind_mph: each(0.0, 1e-200, 100.0), mixing_height_feet: 10.0 }
  gale = Weather { ..west_wind(), wind_mph: 100.0 }
  site = Site.new([unit], [home(0, 0)], [0])
  expect first_peak(scenario_of(site, [trapped, gale, gale], average_minutes: 5), 0) > 1_000_000
}

// The sizes here are small, since the independent model is slow.
type Nearby = Int where -1500 <= it <= 1500
type Few = Int where 1 <= it <= 6
type Degrees = Int where 0 <= it <= 360
type Speed = Int where 0 <= it <= 30
type Feet = Int where 10 <= it <= 3000

data AnyUnit { east: Nearby, size: Few, lofted: Lofted, rise: Feet, lit: Few, minutes: Few }
data AnyHour { from: Degrees, mph: Speed, stability: Stability, mixing: Feet }

fn AnyUnit.unit(self) -> Unit {
  Unit {
    ..meadow(),
    longitude: near_meadow(@east, 0).longitude,
    acres: units.Hundredths.units(10 * @size.pow(4)),
    percent_lofted: @lofted,
    plume_rise_feet: @rise,
    lit_after_minutes: @lit - 1,
    burn_minutes: @minutes,
  }
}

fn AnyHour.weather(self) -> Weather {
  Weather {
    wind_from_degrees: F64(@from),
    wind_mph: F64(@mph),
    stability: @stability,
    mixing_height_feet: F64(@mixing),
  }
}

test "every peak matches the independent model's" (
  any_units: [AnyUnit; 2],
  first: AnyHour,
  second: AnyHour,
  anywhere: (Nearby, Nearby),
  shift: Shift,
  span: Few,
) {
  // The weather changes during the burn, and then a steady wind clears the air.
  gale = Weather { ..west_wind(), wind_mph: 40.0 }
  hours = [first.weather(), second.weather(), west_wind(), west_wind(), west_wind(), gale]
  start = 52
  burn = any_units.map(one => one.unit())

  // One home is in the path of the first unit's smoke, so that there's always some to compare.
  path = geo.Offset.toward(F64(first.from + shift + 180), 400.0)
  downwind = home(any_units[0].east + path.east.to_int_clamped(), path.north.to_int_clamped())

  homes: List<Place> = [downwind, home(anywhere.0, anywhere.1)]
  site = Site.new(burn, homes, [0, shift])
  scenario = scenario_of(site, hours.map(weather => some(weather)), average_minutes: span)

  :followed(minutes, peaks) = run(scenario, start) else panic("the forecast should be long enough")
  corners = homes.map(place => place.position)
  by_minute = model.followed(burn, corners, hours.map(weather => some(weather)), start, 0, 1440)
    else panic("the forecast should be long enough")
  expect minutes == by_minute.size
  for wind, degrees in scenario.site.shifts {
    for i, place in homes {
      expected = model.peak(burn, place.position, by_minute, degrees, span)
      expect (F64(peaks[wind][i]) / 1000.0).is_near(expected, expected * 2e-4 + 0.0011)
    }
  }
}

type HourCount = Int where 0 <= it <= 5
type Wait = Int where 0 <= it <= 70

test "smoke is followed for as long as the model says, or is left unrated at a missing hour" (
  any_units: [AnyUnit; 2],
  any_hours: [AnyHour; 5],
  missing: HourCount,
  ends: [Nearby; 4],
  start: Wait,
  follow_minutes: Wait,
  short_horizon: Wait?,
) {
  burn = any_units.map(one => Unit { ..one.unit(), burn_minutes: one.minutes * 5 })
  hours =
    List<Weather?>.filled_by(5, i => if i == 5 - missing { none } else { any_hours[i].weather() })
  corners = [near_meadow(ends[0], ends[1]), near_meadow(ends[2] * 2, ends[3] * 2)]
  road = Place { ..home(ends[0], ends[1]), end: corners[1] }
  scenario = Scenario {
    ..scenario_of(Site.new(burn, [road], [0]), hours, average_minutes: 5),
    follow_minutes,
    horizon_minutes: short_horizon else 1440,
  }

  expected = model.followed(burn, corners, hours, start, follow_minutes, scenario.horizon_minutes)
  match run(scenario, start) {
    :followed(minutes, _) => expect expected?.size == minutes
    :no_forecast(_) => expect expected is none
  }
}

test "a road has the smoke of its worst point, and none between its points is 4% worse" (
  any_unit: AnyUnit,
  first: AnyHour,
  half: (Nearby, Nearby),
  shift: Shift,
  span: Few,
) {
  // The road's middle is in the path of the smoke, and it runs any way from there.
  path = geo.Offset.toward(F64(first.from + shift + 180), 400.0)
  (east, north) = (any_unit.east + path.east.to_int_clamped(), path.north.to_int_clamped())
  (from, to) = (
    near_meadow(east - half.0 / 5, north - half.1 / 5),
    near_meadow(east + half.0 / 5, north + half.1 / 5),
  )

  burn = [any_unit.unit()]
  hours: [Weather?] = [first.weather(), west_wind(), west_wind()]
  site = Site.new(burn, [home(0, 0), Place { ..home(0, 0), position: from, end: to }], [shift])
  scenario = scenario_of(site, hours, average_minutes: span)
  :followed(_, peaks) = run(scenario, 48) else panic("the forecast should be long enough")
  found = F64(peaks[0][1]) / 1000.0

  by_minute = model.followed(burn, [near_meadow(0, 0), from, to], hours, 48, 0, 1440)
    else panic("the forecast should be long enough")
  points = site.points.filter(point => point.place == 1)
  expected = points.map(point => model.peak(burn, point.position, by_minute, shift, span)).max()
    else panic("a road has points")
  expect found.is_near(expected, expected * 2e-4 + 0.0011)

  for step in 0..=30 {
    part = F64(step) / 30.0
    between = geo.Position {
      latitude: from.latitude + (to.latitude - from.latitude) * part,
      longitude: from.longitude + (to.longitude - from.longitude) * part,
    }

    expect model.peak(burn, between, by_minute, shift, span) <= found * 1.04 + 0.0011
  }
}

// A puff that's four widths away still leaves a trace. That can be much of a peak where the smoke
// passes overhead, so it's measured against the same smoke at the ground.
fn expect_little_is_left(unit: Unit, place: Place, weather: Weather, average_minutes: Span) {
  scenario = Scenario {
    site: Site.new([unit], [place], [0]),
    forecast: hourly(List.filled(24, some(weather))),
    average_minutes,
    follow_minutes: 0,
    horizon_minutes: 0,  // It stops as soon as it may, as if the forecast ended there.
  }

  :followed(minutes, peaks) = run(scenario, 0) else panic("the forecast should be long enough")
  longer = first_peak(Scenario { ..scenario, follow_minutes: minutes + 120 }, 0)
  low = Scenario { ..scenario, site: Site.new([Unit { ..unit, percent_lofted: 0 }], [place], [0]) }
  expect longer <= peaks[0][0] + first_peak(low, 0).ceil_div(1000)
}

test "in a steady wind, following the smoke for longer adds at most a thousandth" (
  any_unit: AnyUnit,
  hour: AnyHour,
  at: (Nearby, Nearby),
  span: Few,
) {
  path = geo.Offset.toward(F64(hour.from + 180), F64(at.0.abs() + at.1.abs()))
  downwind = home(any_unit.east + path.east.to_int_clamped(), path.north.to_int_clamped())
  weather = Weather { ..hour.weather(), wind_mph: F64(hour.mph + 3) }
  expect_little_is_left(any_unit.unit(), downwind, weather, span * 10)
}

test "little is left of a lofted puff that widens nearly as fast as it leaves" {
  (rise, mixing) = each((52, 55), (65, 67))
  unit = AnyUnit { east: 0, size: 1, lofted: 100, rise, lit: 1, minutes: 1 }.unit()
  weather = AnyHour { from: 0, mph: 3, stability: :a, mixing }.weather()
  expect_little_is_left(unit, home(0, 0), weather, 10)
}

test "smoke that spreads back in a long calm is counted" {
  breeze = Weather { ..west_wind(), wind_mph: 3.0, stability: :d, mixing_height_feet: 500.0 }
  var hours: List<Weather?> = [breeze]
  hours.grow_by(10, Weather { ..breeze, wind_mph: 0.0 })
  hours.grow_by(3, west_wind())
  scenario = scenario_of(meadow_site(10, [home(-800, 0)]), hours, average_minutes: 5)
  expect first_peak(Scenario { ..scenario, follow_minutes: each(0, 40, 600) }, 25) > 5000
}

type Hundredth = Int where 0 <= it <= 100

// Smoke changes faster than it's sampled near a unit, and most of all beside a large one.
test "a home that isn't listed as close reads what closer samples give" (
  hour: AnyHour,
  bearing: Degrees,
  beyond: Hundredth,
) {
  section = Unit {
    ..meadow(),
    acres: 640,
    fuel_tons_per_acre: 4,
    smoke_grams_per_kg: 15,
    burn_minutes: 30,
  }

  at = geo.Offset.toward(F64(bearing), section.side_meters() * (1.0 + F64(beyond) / 200.0))
  place = home(at.east.to_int_clamped(), at.north.to_int_clamped())
  hours = [Weather { ..hour.weather(), wind_mph: F64(hour.mph + 6), mixing_height_feet: 2000.0 }; 2]
  scenario = scenario_of(Site.new([section], [place], [0]), hours.map(weather => some(weather)))

  if not scenario.site.close_pairs().is_empty() { return }
  expected = model.highest_average(model.unbroken_smoke(section, place.position, hours, 1.0), 15)
  expect F64(first_peak(scenario, 1)) / 1000.0 >= expected * 0.98 - 0.5
}

// Expects each home that isn't close to read at least three quarters of what unbroken smoke gives,
// wherever that's above 10.
fn expect_no_hole(unit: Unit, homes: List<Place>, hours: [Weather], start: Minute, span: Span) {
  scenario = Scenario {
    site: Site.new([unit], homes, [0]),
    forecast: hourly(hours.map(weather => some(weather))),
    average_minutes: span,
    follow_minutes: 0,
  }

  :followed(_, peaks) = run(scenario, start) else panic("the forecast should be long enough")
  for i, place in homes {
    if scenario.site.close_pairs().has((i, 0)) { continue }
    on_time = model.unbroken_smoke(unit, place.position, hours, F64(start))
    early = model.unbroken_smoke(unit, place.position, hours, F64(start) - 0.5)
    expected = min(model.highest_average(on_time, span), model.highest_average(early, span))
    expect expected <= 10.0 or F64(peaks[0][i]) / 1000.0 >= 0.75 * expected
  }
}

test "a turn or a drop of the wind opens no hole in the smoke" (first: AnyHour, lofted: Lofted) {
  unit = Unit {
    ..meadow(),
    acres: units.Hundredths.units(sim.one_of([1200, 50, 300, 4000, 16_000])),
    percent_lofted: lofted,
    plume_rise_feet: 300,
    burn_minutes: 3 + Sim.below(6),
  }

  // The fire may end just before the change, or go on past it.
  start = 60 - unit.burn_minutes + sim.one_of([0, 2, -1, -5])
  before = Weather { ..first.weather(), wind_mph: F64(25 - Sim.below(23)) }
  after = Weather {
    ..before,
    wind_from_degrees: F64((first.from + sim.one_of([45, 5, 340, 1 + Sim.below(359)])) % 360),
    wind_mph: sim.one_of([before.wind_mph, 0.0, F64(Sim.below(26))]),
    stability: sim.one_of([before.stability, sim.one_of(Stability.all)]),
  }

  // Each home is in or beside the path of the smoke from some moment of the fire.
  hours = [before, after, Weather { ..west_wind(), wind_mph: 100.0, stability: :d }]
  homes = List.filled_by(6, _ => {
    left = F64(start) + F64(Sim.below(unit.burn_minutes * 10)) / 10.0
    wisp = model.wisp_at(hours, left, 60.0 + F64(Sim.below(sim.one_of([30, 300]))) / 10.0)
    aside = geo.Offset.toward(F64(Sim.below(360)), wisp.width(unit) * F64(Sim.below(25)) / 10.0)
    home((wisp.x + aside.east).to_int_clamped(), (wisp.y + aside.north).to_int_clamped())
  })

  expect_no_hole(unit, homes, hours, start, sim.one_of([15, 1, 5, 60]))
}
