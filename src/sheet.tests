import sim
import ./burns { any_scenario }
import ./fixtures { home, meadow, meadow_site, near_meadow, scenario_of, west_wind }
import ./forecast { Weather }
import ./geo { Position }
import ./model
import ./places { Place }
import ./plain/judging
import ./plain/simulation
import ./units { Unit }
import ./winds

fn Details.warns_of(self, site: Site, place: Size, minute: Minute, miles: F64) -> Bool {
  @warnings.any(warning => {
    warning.place == place
      and warning.from <= minute < warning.end
      and (warning.stretch(site).map(it => F64(it.from) <= miles * 10.0 <= F64(it.to)) else true)
  })
}

fn miles_between(from: Position, to: Position) -> F64 { from.meters_to(to) / 1609.344 }

test "every smoky minute is in a spell and its stretch, and each spell begins and ends with one" (
  offset: u8,
) {
  (scenario, start, notice) = (any_scenario(), Int(offset) % 120, sim.one_of([10, 1, 500]))
  :rated(details) = make(scenario, start, notice) else return
  site = scenario.site
  var smoky_at = Set<(Size, Minute)>()
  for minute, now in simulation.smoky(scenario, start, details.end - start, notice) {
    for i, point in site.points {
      if not now[i] { continue }
      smoky_at.add((point.place, start + minute))
      miles = miles_between(site.places[point.place].position, point.position)
      expect details.warns_of(site, point.place, start + minute, miles)
    }
  }

  expect details.warnings.map(warning => (warning.from, warning.place)).is_sorted()
  for warning in details.warnings {
    expect smoky_at.has((warning.place, warning.from))
      and smoky_at.has((warning.place, warning.end - 1))
    expect (warning.stretch(site) is none) == (site.places[warning.place].end is none)
  }
}

// The model shares no code with the command, and is read between the road's points too, where the
// smoke can be a little higher than at either.
test "the independent model has no smoke above the level outside a road's spells and stretches" {
  (from, to) = each(
    (near_meadow(900, -1500), near_meadow(1100, 1500)),
    (near_meadow(700, 100), near_meadow(-300, -2000)),
  )

  back = Weather {
    ..west_wind(),
    wind_from_degrees: 85.0,
    wind_mph: 6.0,
    mixing_height_feet: 500.0,
  }

  hours: List<Weather?> = [Weather { ..west_wind(), wind_mph: 5.0 }, back, back, back]
  burn = [Unit { ..meadow(), burn_minutes: 3 }]
  site = Site.new(burn, [Place { ..home(0, 0), position: from, end: to }], [0, -10, 10])
  scenario = scenario_of(site, hours)

  :rated(details) = make(scenario, 7, 10) else panic("the smoke has passed")
  expect details.warnings.size == 2
  weather = model.followed(burn, [from, to], hours, 7, 0, 1440) else panic("the smoke has passed")
  for step in 0..=100 {
    part = F64(step) / 100.0
    at = Position {
      latitude: from.latitude + (to.latitude - from.latitude) * part,
      longitude: from.longitude + (to.longitude - from.longitude) * part,
    }

    for shift in scenario.site.shifts {
      for minute, smoke in model.smoke_at(burn, at, weather, shift) {
        expect smoke <= 10.4
          or details.warns_of(scenario.site, 0, 7 + minute, miles_between(from, at))
      }
    }
  }
}

// Returns the plain simulation's list of these places. It names the limiting place over and over,
// and each time takes that place's smoke away.
fn plain_list(site: Site, take peaks: List<List<Nanograms>>, listed: Set<Size>) -> List<Reached> {
  var all = List<Reached>()
  loop {
    worst = judging.worst_reading(site, peaks)
    if worst.smoke == 0 { return all }
    if listed.has(worst.place) {
      all.push(Reached { worst, as_forecast: peaks[0][worst.place] })
    }

    for edit in_wind in peaks { in_wind[worst.place] = 0 }
  }
}

fn expect_plain_readings(scenario: Scenario, start: Minute, notice: Limit) {
  match (simulation.run(scenario, start), make(scenario, start, notice)) {
    (:followed(minutes, peaks), :rated(details)) => {
      listed = Set.of(details.warnings.map(warning => warning.place))
      expect details.end == start + minutes
      expect details.worst == judging.worst_reading(scenario.site, peaks)
      expect details.reached == plain_list(scenario.site, peaks, listed)

      // No place is over its limit without being on the sheet.
      for place, it in scenario.site.places {
        expect listed.has(place) or peaks.all(in_wind => in_wind[place] <= it.limit * 1000)
      }
    }
    (plain, found) =>
      expect plain is :no_forecast(hour) and found is :no_forecast(_, same) and hour == same
  }
}

test "each smoky place has the plain simulation's readings, to the nanogram" (offset: u8) {
  expect_plain_readings(any_scenario(), Int(offset) % 120, sim.one_of([1, 10, 500]))
}

test "places that tie are listed by their smoke, then by their wind, and then as in the file" {
  limit = each(35, 1_000_000)
  homes = List.filled_by(60, i => Place { ..home(2000, (i % 7 - 3) * 150), limit })
  site = meadow_site(20, homes, winds.shifts(15, 5))
  scenario = scenario_of(site, [west_wind()], average_minutes: each(15, 1440))

  expect_plain_readings(scenario, 0, 1)
}

test "no limit changes the smoke that a sheet gives for a place" (offset: u8) {
  (scenario, start) = (any_scenario(), Int(offset) % 120)
  :followed(_, peaks) = simulation.run(scenario, start) else return
  :rated(details) = make(scenario, start, 1) else panic("its smoke was followed")
  for worst in [details.worst] + details.reached.map(it => it.worst) {
    expect peaks.map(in_wind => in_wind[worst.place].ceil_div(100)).max()
      == worst.smoke.ceil_div(100)
  }
}
