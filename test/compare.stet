// Compares the search with the plain simulation, to the nanogram, on burns of a real size: up to 8
// units that each smoke for up to 5 hours, in weather with calms, turns and gaps. It does the same
// for a sheet's smoky minutes, and for each place's own readings.
//
// The gate runs 80 burns. Its build isn't optimized, so to keep each script under a minute, this
// has the first half and compare_rest.stet has the others. After a change to the search, try many
// more with slow/compare.sh, which gives this a first seed and a count.
import parallel
import random { Rng }
import /src/following
import /src/forecast { Forecast, Stability, Weather }
import /src/geo { Position }
import /src/places { Limit, Place }
import /src/plain/judging
import /src/plain/simulation { Outcome }
import /src/rating { Rating }
import /src/scenario { Scenario }
import /src/site { Site }
import /src/survey
import /src/units { Hundredths, Unit }
import /src/winds
import /src/workers

pub const gate_count = 80
pub const first_part = gate_count / 2
const forecast_hours = 20

fn one_of<T: Copy>(edit rng: Rng, items: [T]) -> T { rng.choice(items) else panic("there's one") }

fn any_position(edit rng: Rng, within_meters: Int) -> Position {
  Position {
    latitude: 39.1 + F64(rng.between(-within_meters, within_meters)) / 111_195.0,
    longitude: -96.6 + F64(rng.between(-within_meters, within_meters)) / 86_292.0,
  }
}

fn any_unit(edit rng: Rng) -> Unit {
  middle = any_position(edit rng, 800)
  Unit {
    name: "Unit",
    latitude: middle.latitude,
    longitude: middle.longitude,
    acres: Hundredths.units(rng.between(10, one_of(edit rng, [500, 16_000, 64_000]))),
    fuel_tons_per_acre: Hundredths.units(rng.between(1, one_of(edit rng, [2, 600, 10_000]))),
    percent_burned: rng.between(1, 100),
    smoke_grams_per_kg: Hundredths.units(rng.between(1, 2000)),
    percent_lofted: one_of(edit rng, [0, 60, 85, 100]),
    plume_rise_feet: rng.between(0, one_of(edit rng, [100, 3000])),
    lit_after_minutes: rng.between(0, one_of(edit rng, [0, 150])),
    burn_minutes: rng.between(30, one_of(edit rng, [90, 300])),
  }
}

fn any_place(edit rng: Rng, within_meters: Int) -> Place {
  Place {
    name: "Place",
    limit: one_of(edit rng, [35, 55, 90, 250]),
    position: any_position(edit rng, within_meters),
    end: if rng.chance(0.05) { any_position(edit rng, within_meters) } else { none },
  }
}

// The wind mostly wanders, and may die down or swing round to bring old smoke back.
fn any_forecast(edit rng: Rng) -> Forecast {
  var hours = Forecast { hours: Map() }, from = rng.below(360)
  unsettled = one_of(edit rng, [0.05, 0.3, 0.6])
  for hour in 0..forecast_hours {
    turn = if rng.chance(unsettled) { rng.below(360) } else { rng.between(-20, 30) }
    from = (from + turn).floor_mod(360)
    mph = if rng.chance(unsettled) { rng.below(5) } else { rng.between(5, 25) }
    weather = Weather {
      wind_from_degrees: F64(from),
      wind_mph: F64(mph),
      stability: one_of(edit rng, Stability.all),
      mixing_height_feet: F64(rng.between(100, one_of(edit rng, [700, 6000]))),
    }

    hours.hours[hour * 60] = if rng.chance(0.04) { none } else { weather }
  }

  hours
}

fn any_scenario(edit rng: Rng) -> Scenario {
  burn = List.filled_by(rng.between(1, one_of(edit rng, [2, 8])), _ => any_unit(edit rng))
  within_meters = one_of(edit rng, [1000, 3000, 8000])
  nearby = List.filled_by(rng.between(1, 60), _ => any_place(edit rng, within_meters))
  Scenario {
    site: Site.new(burn, nearby, winds.shifts(one_of(edit rng, [0, 10, 20]), 10)),
    forecast: any_forecast(edit rng),
    average_minutes: one_of(edit rng, [1, 10, 15, 15, 60, 180]),
    follow_minutes: one_of(edit rng, [0, 0, 20, 120]),
    horizon_minutes: one_of(edit rng, [0, 200, 1440]),
  }
}

// Limits don't change the smoke, so one plain run serves for any of them.
fn with_limits(scenario: Scenario, limit: fn(Int) -> Int) -> Scenario {
  site = scenario.site
  nearby = List.filled_by(site.places.size, i => {
    Place { ..site.places[i], limit: limit(i).clamp(1, 1_000_000) }
  })

  Scenario { ..scenario, site: Site.new(site.views.map(view => view.unit), nearby, site.shifts) }
}

// A bound that's too low only shows where it hides the worst place. So besides the scenario itself,
// this has some in which many places are about equally near their limits at one of the starts.
fn variations(edit rng: Rng, scenario: Scenario, outcomes: [Outcome]) -> List<Scenario> {
  var scenarios: List<Scenario> = [scenario, with_limits(scenario, _ => 1)]
  for outcome in outcomes {
    :followed(_, peaks) = outcome else continue
    for share in [2, 1000, 1000, 100_000] {
      scenarios.push(with_limits(scenario, place => {
        peaks.map(in_wind => in_wind[place]).max().map(smoke => smoke / share + rng.below(2))
          else panic("there's a wind")
      }))
    }
  }

  scenarios
}

fn plain_rating(site: Site, outcome: Outcome) -> Rating {
  match outcome {
    :followed(_, peaks) => :rated(judging.worst_reading(site, peaks))
    :no_forecast(hour) => :no_forecast(hour)
  }
}

// Returns what differs in the parts of a start's sheet.
fn compare_sheet(scenario: Scenario, start: Int, outcome: Outcome, notice: Limit) -> List<Text> {
  :followed(minutes, peaks) = outcome else return []
  var differences = List<Text>()
  if survey.smoky(scenario, start, minutes, notice)
      != simulation.smoky(scenario, start, minutes, notice) {
    differences.push("the minutes above {notice}")
  }

  site = scenario.site
  all = List<Size>.filled_by(site.places.size, place => place)
  own = workers.read_each(scenario, start, minutes, all, [0])
  for place, found in workers.read_each(scenario, start, minutes, all, site.shifts) {
    alone =
      peaks.map(in_wind => List.filled_by(all.size, i => if i == place { in_wind[i] } else { 0 }))
    plain = judging.worst_reading(site, alone)
    is_same = if plain.smoke == 0 { found.smoke == 0 } else { found == plain }
    if not is_same or own[place].smoke != peaks[0][place] { differences.push("place {place}") }
  }

  differences
}

data Tally { rated: Size, unrated: Size, differences: List<Text> }

fn compare(seed: Int) -> Tally {
  var rng = random.new(seed)
  scenario = any_scenario(edit rng)
  (first, interval) = (rng.below(300), one_of(edit rng, [1, 7, 15, 60, 100]))
  starts = List.filled_by(4, i => first + i * interval)
  outcomes = starts.map(start => simulation.run(scenario, start))

  var differences = List<Text>()
  for i, start in starts {
    (found, plain) = (following.follow(scenario, start), outcomes[i].following())
    if found != plain {
      differences.push("seed {seed}, start {start}: {found}, not {plain}")
    }
  }

  for varied in variations(edit rng, scenario, outcomes) {
    for i, found in workers.rate_all(varied, starts) {
      plain = plain_rating(varied.site, outcomes[i])
      if found != plain {
        differences.push("seed {seed}, start {starts[i]}: {found}, not {plain}")
      }
    }
  }

  notice = one_of(edit rng, [1, 10, 10, 300, 1_000_000])
  for difference in compare_sheet(scenario, first, outcomes[0], notice) {
    differences.push("seed {seed}, the sheet for {first}: {difference}")
  }

  rated = outcomes.count(outcome => outcome is :followed(_, _))
  Tally { rated, unrated: starts.size - rated, differences }
}

// Compares `count` burns, from the seed `first` on, and returns the exit code.
pub fn run(first: Int, count: Int) -> u8 {
  tallies = parallel.filled_by(count, i => compare(first + i))
  differences = tallies.flat_map(tally => tally.differences)
  for line in differences.first_items(20) { Console.print(line) }

  // It would show little if nearly every start were of one kind.
  (rated, unrated) = (tallies.sum(tally => tally.rated), tallies.sum(tally => tally.unrated))
  Console.print("{rated} rated, {unrated} not rated, {differences.size} differences")
  if differences.is_empty() and min(rated, unrated) * 10 >= rated + unrated { 0 } else { 1 }
}

fn main() -> u8 {
  numbers = Env.args().map(arg => arg.to_int() else panic("that's not a number"))
  run(numbers.get(0) else 0, numbers.get(1) else first_part)
}
