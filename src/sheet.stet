// Works out what goes on the sheet for one start.
import parallel
import ./clock { Minute }
import ./csv_file { Name }
import ./following
import ./geo
import ./places { Limit }
import ./rating { Rating, Reading }
import ./scenario { Scenario }
import ./search
import ./severity
import ./site { Nanograms, Site }
import ./spells
import ./survey
import ./winds
import ./workers

pub type Sheet = rated(Details) | no_forecast(start: Minute, hour: Minute)

// A rated start, whose smoke was followed until `end`.
pub data Details {
  start: Minute,
  end: Minute,
  worst: Reading,
  without: List<Without>,
  notice: Limit,
  reached: List<Reached>,   // These are worst first.
  warnings: List<Warning>,  // These are in order of beginning, and then of the places.
}

// The burn with one name's units left out.
pub data Without { name: Name, scenario: Scenario, rating: Rating }

// A place with a smoky minute. `as_forecast` is its reading in the forecast's own wind.
pub data Reached { worst: Reading, as_forecast: Nanograms }

// A spell at a place, in the minutes `from..end`. `signs` are positions in the site's points.
pub data Warning { place: Size, from: Minute, end: Minute, signs: (Size, Size) }

// This is in tenths of a mile from a road's first end.
pub data Stretch { from: Size, to: Size }

pub fn make(scenario: Scenario, start: Minute, notice: Limit) -> Sheet {
  claim match result {
    :rated(details) => details.start == start
      and details.notice == notice
      and search.is_founded(scenario, start, :rated(details.worst))
      and following.follow(scenario, start) is :followed(minutes)
      and details.end == start + minutes
    :no_forecast(asked, hour) =>
      asked == start and scenario.forecast.is_first_missing_hour(start, hour)
  }

  // Whatever the survey finds, in all the time that's followed, is on the sheet.
  claim if result is :rated(details) {
    smoky = survey.smoky(scenario, start, details.end - start, notice)
    are_listed(details.reached, details.warnings) and every place in 0..scenario.site.places.size {
      warn_of_all(details.warnings, scenario.site, place, start, smoky)
    }
  }

  // This is the ranking's own search, so that the two agree.
  worst = match workers.rate_all(scenario, [start])[0] {
    :rated(reading) => reading
    :no_forecast(hour) => return :no_forecast(start, hour)
  }

  :followed(minutes) = following.follow(scenario, start) else panic("a rated start was followed")
  warnings = warnings_of(scenario.site, start, survey.smoky(scenario, start, minutes, notice))
  :rated(Details {
    start,
    end: start + minutes,
    worst,
    without: without_each(scenario, start),
    notice,
    reached: reached(scenario, start, minutes, warnings),
    warnings,
  })
}

fn reached(scenario: Scenario, start: Minute, minutes: Size, warnings: [Warning]) -> List<Reached> {
  claim are_listed(result, warnings)
  claim every it in result { it.worst.is_at(scenario.site) }
  claim every j in 0..result.size {
    every i in 0..j { not comes_before(result[j].worst, result[i].worst) }
  }

  smoky = Set.of(warnings.map(warning => warning.place)).keys()
  worst = workers.read_each(scenario, start, minutes, smoky, scenario.site.shifts)
  own = workers.read_each(scenario, start, minutes, smoky, [0])
  var all = List.filled_by(smoky.size, i => Reached { worst: worst[i], as_forecast: own[i].smoke })
  all.sort_by(it => severity_of(it.worst, scenario.site))
  prove every j in 0..all.size {
    every i in 0..j { not comes_before(all[i].worst, all[j].worst) }
  } by {
    severity_keeps_order(all[i].worst, all[j].worst, scenario.site)
  }

  all.reversed()
}

fn severity_of(reading: Reading, site: Site) -> (Size, Size, u32) {
  tie = severity.tie(winds.position(reading.shift), u32(reading.place), u32(site.places.size))
  severity.key(reading.share(), rating.tenths(reading.smoke), tie)
}

proof fn severity_keeps_order(a: Reading, b: Reading, site: Site) {
  require a.is_at(site),
    b.is_at(site),
    severity_of(a, site) returns _,
    severity_of(b, site) returns _
  claim if comes_before(a, b) { severity_of(a, site) > severity_of(b, site) }
}

// Are the places in the list just those that have a spell?
spec fn are_listed(list: [Reached], warnings: [Warning]) -> Bool {
  (every warning in warnings {
    any it in list { it.worst.place == warning.place }
  })
    and every it in list {
      any warning in warnings { it.worst.place == warning.place }
    }
}

spec fn comes_before(a: Reading, b: Reading) -> Bool {
  if a.share() != b.share() { return a.share() > b.share() }
  (mine, theirs) = (rating.tenths(a.smoke), rating.tenths(b.smoke))
  if mine != theirs { return mine > theirs }
  if a.shift != b.shift { winds.comes_before(a.shift, b.shift) } else { a.place < b.place }
}

fn warnings_of(site: Site, start: Minute, smoky: [List<Bool>]) -> List<Warning> {
  claim every place in 0..site.places.size { warn_of_all(result, site, place, start, smoky) }
  claim every j in 0..result.size {
    every i in 0..j {
      result[i].from < result[j].from
        or (result[i].from == result[j].from and result[i].place <= result[j].place)
    }
  }

  var all = List<Warning>()
  for place, points in site.points_by_place() {
    // No place is skipped.
    invariant every done in 0..place { warn_of_all(all, site, done, start, smoky) }

    all.append(warnings_at(place, points, start, smoky))
  }

  all.sort_by(warning => (warning.from, warning.place))
  all
}

fn warnings_at(place: Size, points: [Size], start: Minute, smoky: [List<Bool>]) -> List<Warning> {
  proved require points.is_sorted()
  claim every minute in 0..smoky.size {
    every point in points {
      if spells.is_smoky(smoky, minute, point) {
        any warning in result { warning.has(place, start + minute, point) }
      }
    }
  }

  spells.find(smoky, points).map(spell => {
    (before, after) = spell.signs(points.size)
    signs = (points[before], points[after])
    Warning { place, from: start + spell.from, end: start + spell.end, signs }
  })
}

// Is each smoky minute at each of the place's points in one of its spells, and between its signs?
spec fn warn_of_all(
  warnings: [Warning],
  site: Site,
  place: Int,
  start: Minute,
  smoky: [List<Bool>],
) -> Bool {
  every minute in 0..smoky.size {
    every index, point in site.points {
      if point.place == place and spells.is_smoky(smoky, minute, index) {
        any warning in warnings { warning.has(place, start + minute, index) }
      }
    }
  }
}

spec fn Warning.has(self, place: Int, minute: Int, point: Int) -> Bool {
  @place == place and @from <= minute < @end and @signs.0 <= point <= @signs.1
}

// Only a road has a stretch.
pub fn Warning.stretch(self, site: Site) -> Stretch? {
  road = site.places[@place]
  if road.end is none { return none }
  from = road.position.meters_to(site.points[@signs.0].position) / geo.meters_per_mile
  to = road.position.meters_to(site.points[@signs.1].position) / geo.meters_per_mile
  Stretch {
    from: (from * 10.0).floor().to_int(0, 1 << 56) else panic("it's on the earth"),
    to: (to * 10.0).ceil().to_int(0, 1 << 56) else panic("it's on the earth"),
  }
}

fn without_each(scenario: Scenario, start: Minute) -> List<Without> {
  var names = List<Name>()
  for view in scenario.site.views { names.push_unique(view.unit.name) }
  if names.size == 1 { return [] }
  parallel.map(names, name => without(scenario, start, name))
}

// The site is laid out afresh, since a road's points depend on the units.
fn without(scenario: Scenario, start: Minute, name: Name) -> Without {
  claim result.name == name
  claim identical(result.scenario, Scenario { ..scenario, site: result.scenario.site })
  claim identical(result.scenario.site.places, scenario.site.places)
  claim result.scenario.site.shifts == scenario.site.shifts
  claim result.scenario.site.has_all_points(
    scenario.site.views.map(view => view.unit).filter(unit => unit.name != name)
  )
  claim search.is_founded(result.scenario, start, result.rating)

  site = scenario.site
  rest = site.views.map(view => view.unit).filter(unit => unit.name != name)
  smaller = Scenario { ..scenario, site: Site.new(rest, site.places, site.shifts) }
  Without { name, rating: workers.rate_all(smaller, [start])[0], scenario: smaller }
}
