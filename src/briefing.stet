// Works out what goes on the sheet for one start.
import parallel
import ./clock { Minute }
import ./following
import ./rating { Rating, Reading }
import ./search
import ./sheet { Name }
import ./simulation { Scenario }
import ./site { Site }

// Its smoke was followed until `end`.
pub data Briefing { start: Minute, end: Minute, worst: Reading, without: List<Without> }

// The burn with one name's units left out.
pub data Without { name: Name, scenario: Scenario, rating: Rating }

pub type Outcome = rated(Briefing) | no_forecast(start: Minute, hour: Minute)

pub fn make(scenario: Scenario, start: Minute) -> Outcome {
  // This is the ranking's own search, so that the two agree.
  worst = match search.rate_all(scenario, [start])[0] {
    :rated(reading) => reading
    :no_forecast(hour) => return :no_forecast(start, hour)
  }

  :followed(minutes) = following.follow(scenario, start) else panic("a rated start was followed")
  :rated(Briefing { start, end: start + minutes, worst, without: without_each(scenario, start) })
}

fn without_each(scenario: Scenario, start: Minute) -> List<Without> {
  var names = List<Name>()
  for view in scenario.site.views { names.push_unique(view.unit.name) }
  if names.size == 1 { return [] }
  parallel.map(names, name => without(scenario, start, name))
}

// The site is laid out afresh, since a road's points depend on the units.
fn without(scenario: Scenario, start: Minute, name: Name) -> Without {
  site = scenario.site
  rest = site.views.map(view => view.unit).filter(unit => unit.name != name)
  smaller = Scenario { ..scenario, site: Site.new(rest, site.places, site.shifts) }
  Without { name, rating: search.rate_all(smaller, [start])[0], scenario: smaller }
}
