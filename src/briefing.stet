// Works out what goes on the sheet for one start.
import parallel
import ./clock { Minute }
import ./following
import ./geo
import ./places { Limit }
import ./rating { Rating, Reading }
import ./search
import ./sheet { Name }
import ./simulation { Scenario }
import ./site { Nanograms, Site }
import ./spells { Spell }
import ./survey

// Its smoke was followed until `end`.
pub data Briefing {
  start: Minute,
  end: Minute,
  worst: Reading,
  without: List<Without>,
  notice: Limit,
  reached: List<Reached>,   // These are worst first.
  warnings: List<Warning>,  // These are in order of beginning, and then of the places.
}

// The burn with one name's units left out.
pub data Without { name: Name, scenario: Scenario, rating: Rating }

// A place with a smoky minute. `as_forecast` is its reading in the forecast's own wind.
pub data Reached { worst: Reading, as_forecast: Nanograms }

// A spell at a place, in the minutes `from..end`. Only a road has a stretch.
pub data Warning { place: Size, from: Minute, end: Minute, stretch: Stretch? }

// This is in tenths of a mile from a road's first end.
pub data Stretch { from: Size, to: Size }

pub type Outcome = rated(Briefing) | no_forecast(start: Minute, hour: Minute)

pub fn make(scenario: Scenario, start: Minute, notice: Limit) -> Outcome {
  // This is the ranking's own search, so that the two agree.
  worst = match search.rate_all(scenario, [start])[0] {
    :rated(reading) => reading
    :no_forecast(hour) => return :no_forecast(start, hour)
  }

  :followed(minutes) = following.follow(scenario, start) else panic("a rated start was followed")
  warnings = warnings_of(scenario.site, start, survey.smoky(scenario, start, minutes, notice))
  :rated(Briefing {
    start,
    end: start + minutes,
    worst,
    without: without_each(scenario, start),
    notice,
    reached: reached(scenario, start, minutes, warnings),
    warnings,
  })
}

fn reached(scenario: Scenario, start: Minute, minutes: Size, warnings: [Warning]) -> List<Reached> {
  smoky = Set.of(warnings.map(warning => warning.place)).keys()
  worst = search.read_each(scenario, start, minutes, smoky, scenario.site.shifts)
  own = search.read_each(scenario, start, minutes, smoky, [0])
  var all = List.filled_by(smoky.size, i => Reached { worst: worst[i], as_forecast: own[i].smoke })

  // A tie goes as it does for the limiting place.
  all.sort_by(it => (-it.worst.share(), it.worst.shift.abs(), it.worst.shift, it.worst.place))
  all
}

fn warnings_of(site: Site, start: Minute, smoky: [List<Bool>]) -> List<Warning> {
  var all = List<Warning>()
  for place, points in site.points_by_place() {
    for spell in spells.find(smoky, points) {
      all.push(Warning {
        place,
        from: start + spell.from,
        end: start + spell.end,
        stretch: stretch(site, place, points, spell),
      })
    }
  }

  all.sort_by(warning => warning.from)
  all
}

fn stretch(site: Site, place: Size, points: [Size], spell: Spell) -> Stretch? {
  if site.places[place].end is none { return none }
  (before, after) = spell.signs(points.size)
  (from, to) =
    (tenths_along(site, points[before]).floor(), tenths_along(site, points[after]).ceil())
  Stretch {
    from: from.to_int(0, 1 << 56) else panic("it's on the earth"),
    to: to.to_int(0, 1 << 56) else panic("it's on the earth"),
  }
}

fn tenths_along(site: Site, index: Size) -> F64 {
  point = site.points[index]
  site.places[point.place].position.meters_to(point.position) / geo.meters_per_mile * 10.0
}

fn without_each(scenario: Scenario, start: Minute) -> List<Without> {
  var names = List<Name>()
  for view in scenario.site.views { names.push_unique(view.unit.name) }
  if names.size == 1 { return [] }
  parallel.map(names, name => without(scenario, start, name))
}

// The site is laid out afresh, since a road's points depend on the units.
fn without(scenario: Scenario, start: Minute, name: Name) -> Without {
  site = scenario.site
  rest = site.views.map(view => view.unit).filter(unit => unit.name != name)
  smaller = Scenario { ..scenario, site: Site.new(rest, site.places, site.shifts) }
  Without { name, rating: search.rate_all(smaller, [start])[0], scenario: smaller }
}
