// Shares searches among the cores: one for each start of a ranking, or for each place of a sheet.
import parallel
import ./cache { Cache }
import ./clock { Minute }
import ./rating { Rating, Reading }
import ./scenario { Scenario }
import ./search { Search, is_founded }
import ./site { Site }
import ./tree { Tree }
import ./winds { Shift }

// Neighboring searches share much of their work, so a core takes a run of them at a time.
const run_count = 24
const shortest_run = 4

// `work` returns an answer for each item of a run. This returns them all, in the items' order.
inline fn in_runs<T, Answer: Copy>(items: [T], work: pure fn([T]) -> List<Answer>) -> List<Answer> {
  length = max(items.size.ceil_div(run_count), shortest_run)
  runs = parallel.filled_by(items.size.ceil_div(length), run => {
    work(items[run * length..min((run + 1) * length, items.size)])
  })

  List.filled_by(items.size, i => runs[i / length][i % length])
}

// Returns each start's rating.
pub fn rate_all(scenario: Scenario, starts: [Minute]) -> List<Rating> {
  claim result.size == starts.size
  claim every i, start in starts { is_founded(scenario, start, result[i]) }

  tree = Tree.new(scenario.site)
  in_runs(starts, run => rate_run(scenario, tree, run))
}

fn rate_run(scenario: Scenario, tree: Tree, starts: [Minute]) -> List<Rating> {
  proved require tree.is_of(scenario.site)
  claim result.size == starts.size
  claim every i, start in starts { is_founded(scenario, start, result[i]) }
  claim every i, start in starts {
    any Search.rate(_, asked) returned rated { asked == start and rated == result[i] }
  }

  last_start = starts.max() else panic("a run has a start")
  var search = Search.new(scenario, tree, Cache.for_starts(scenario, last_start))
  var ratings = List<Rating>()
  for start in starts { ratings.push(search.rate(start)) }
  ratings
}

// Returns the reading that each of these places would get as the limiting place, in these winds.
// The start's smoke has been followed for `minutes`.
pub fn read_each(
  scenario: Scenario,
  start: Minute,
  minutes: Size,
  places: [Size],
  shifts: [Shift],
) -> List<Reading> {
  claim result.size == places.size
  claim every i, place in places { result[i].is_of(scenario.site, place, shifts) }

  in_runs(places, run => read_run(scenario, start, minutes, run, shifts))
}

// Each place is searched as a site of its own.
fn read_run(
  scenario: Scenario,
  start: Minute,
  minutes: Size,
  places: [Size],
  shifts: [Shift],
) -> List<Reading> {
  claim result.size == places.size
  claim every i, place in places { result[i].is_of(scenario.site, place, shifts) }

  units = scenario.site.views.map(view => view.unit)
  var alone = copy scenario, cache = Cache.for_places(scenario, start), readings = List<Reading>()
  for place in places {
    alone.site = Site.new(units, [scenario.site.places[place]], copy shifts)
    tree = Tree.new(alone.site)
    var search = Search.new(alone, tree, cache)
    readings.push(Reading { ..search.worst_reading(start, minutes), place })
    cache = search.into_cache()
  }

  readings
}
