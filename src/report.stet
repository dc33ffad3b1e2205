// Words a plan, or the sheet for one start, for the burn leader.
import time
import unicode
import ./clock { Minute }
import ./geo
import ./plan { Plan, Ranked, Unrated }
import ./rating { Reading }
import ./scenario { Scenario }
import ./sheet { Details, Sheet, Warning }
import ./site { Nanograms, Site }
import ./winds { Shift }

const closing = "This is a planning estimate for the burn leader. Check the weather on the day.\n"

pub fn text(scenario: Scenario, plan: Plan) -> Text {
  var sections: List<Text> = [summary(scenario, tally(plan)), best_each_day(scenario, plan)]
  close = scenario.site.close_pairs()
  if not close.is_empty() { sections.push(close_places(scenario.site, close)) }
  if not plan.ranked.is_empty() { sections.push(ranking(scenario, plan)) }
  stars = plan.ranked.filter_map(entry => star(scenario, entry))
  if not stars.is_empty() { sections.push(starred(stars)) }
  if not plan.unrated.is_empty() { sections.push(unrated(plan.unrated)) }
  sections.push(closing)
  sections.join("\n")
}

pub fn sheet_text(scenario: Scenario, sheet: Sheet) -> Text {
  pairs = scenario.site.close_pairs()
  close: List<Text> = if pairs.is_empty() { [] } else { [close_places(scenario.site, pairs)] }
  var sections = List<Text>()
  match sheet {
    :rated(details) => {
      followed = "with its smoke followed until {clock.text(details.end)}"
      sections.push(summary(scenario, "Start:  {clock.text(details.start)}, {followed}"))
      sections.push(verdicts(scenario, details))
      sections.append(close)
      sections.push(smoky_places(scenario.site, details))
      if sheet_star(scenario, details) is some(missing) { sections.push(starred([missing])) }
    }
    :no_forecast(start, missing_hour) => {
      sections.push(summary(scenario, "Start:  {clock.text(start)}, not rated"))
      sections.append(close)
      sections.push(unrated([Unrated { start, missing_hour }]))
    }
  }

  sections.push(closing)
  sections.join("\n")
}

fn summary(scenario: Scenario, last_line: Str) -> Text {
  site = scenario.site
  grams = site.views.sum(view => view.unit.grams()).with_commas()
  puffs = site.views.sum(view => view.unit.burn_minutes).with_noun("puff", "puffs")
  farthest = site.views.map(view => view.radius).max() else panic("a site has a unit")
  miles = (farthest / geo.meters_per_mile).to_fixed(1)
  widest = site.shifts.max() else panic("the forecast's own wind is tested")
  shifted = if widest == 0 { "" } else { " and shifted up to {widest}° either way" }

  """
    Units:  {site.views.size}, making {grams} g of smoke in {puffs}
    Places: {site.places.size}, up to {miles} miles from a unit
    Winds:  {site.shifts.size}, as forecast{shifted}
    Smoke:  the highest {scenario.average_minutes}-minute average, in µg/m³
    {last_line}

    """
}

fn tally(plan: Plan) -> Text {
  favorable = plan.ranked.count(entry => entry.worst.is_within_limit())
  over = plan.ranked.size - favorable
  "Starts: {favorable} favorable, {over} over a limit, {plan.unrated.size} not rated"
}

fn best_each_day(scenario: Scenario, plan: Plan) -> Text {
  var days = Map<time.Date, List<Text>>()
  for i, entry in plan.ranked {
    day = clock.date(entry.start)
    if not days.has(day) { days[day] = row(scenario, i + 1, entry) }
  }

  for entry in plan.unrated {
    day = clock.date(entry.start)
    if not days.has(day) { days[day] = ["", clock.day_text(day), "not rated"] }
  }

  "Best start each day\n" + table_of(days.keys().sorted().map(day => days[day]))
}

fn close_places(site: Site, pairs: [(Size, Size)]) -> Text {
  var rows: List<List<Text>> = [["Place", "Unit"]]
  for (place, unit) in pairs {
    rows.push([site.places[place].name, site.views[unit].unit.name])
  }

  "Close to a unit, so the reading is rough\n" + unicode.format_table(rows, [])
}

fn ranking(scenario: Scenario, plan: Plan) -> Text {
  rows = List.filled_by(plan.ranked.size, i => row(scenario, i + 1, plan.ranked[i]))
  "All rated starts, best first\n" + table_of(rows)
}

fn table_of(rows: List<List<Text>>) -> Text {
  heading: List<Text> = ["Rank", "Start"] + rating_heading
  unicode.format_table([heading] + rows, [:right, :left, :left, :right, :right, :right])
}

fn row(scenario: Scenario, rank: Int, entry: Ranked) -> List<Text> {
  ["{rank}", clock.text(entry.start)] + rating_cells(scenario, entry)
}

fn verdicts(scenario: Scenario, details: Details) -> Text {
  var rows: List<List<Text>> = [["Burn"] + rating_heading]
  whole = Ranked { start: details.start, worst: details.worst }
  rows.push(["all units"] + rating_cells(scenario, whole))
  for other in details.without {
    cells: List<Text> = match other.rating {
      :rated(worst) => rating_cells(other.scenario, Ranked { ..whole, worst })
      :no_forecast(_) => ["not rated"]
    }

    rows.push(["without {other.name}"] + cells)
  }

  "Verdict for this start\n" + unicode.format_table(rows, [:left, :left, :right, :right, :right])
}

fn smoky_places(site: Site, details: Details) -> Text {
  smoke = "a minute of smoke above {details.notice.with_commas()} µg/m³"
  if details.reached.is_empty() { return "No place has {smoke} or its limit\n" }

  var rows: List<List<Text>> = [["Place", "Of limit", "Smoke", "Limit", "As forecast", "Wind"]]
  for reached in details.reached {
    worst = reached.worst
    rows.push([
      site.places[worst.place].name,
      percent(worst),
      micrograms(worst.smoke),
      worst.limit.with_commas(),
      micrograms(reached.as_forecast),
      wind(worst.shift),
    ])
  }

  "Places with {smoke} or their limit, worst first\n"
    + unicode.format_table(rows, [:left, :right, :right, :right, :right])
    + "\n"
    + when_to_expect(site, details.warnings)
}

fn when_to_expect(site: Site, warnings: [Warning]) -> Text {
  var rows: List<List<Text>> = [["From", "Until", "Place", "Miles along the road"]]
  for warning in warnings {
    var cells: List<Text> = [
      clock.text(warning.from),
      clock.text(warning.end),
      site.places[warning.place].name,
    ]
    if warning.stretch(site) is some(miles) {
      cells.push("{with_one_decimal(miles.from)} to {with_one_decimal(miles.to)}")
    }

    rows.push(cells)
  }

  "When to expect it, in any tested wind\n" + unicode.format_table(rows, [])
}

const rating_heading: List<Text> = [
  "Verdict", "Of limit", "Smoke", "Limit", "Limiting place", "Wind",
]

fn rating_cells(scenario: Scenario, entry: Ranked) -> List<Text> {
  worst = entry.worst
  cells: List<Text> = [verdict(scenario, entry), percent(worst), micrograms(worst.smoke)]
  if worst.smoke == 0 { return cells + ["", "none is reached"] }
  cells + [worst.limit.with_commas(), scenario.site.places[worst.place].name, wind(worst.shift)]
}

fn verdict(scenario: Scenario, entry: Ranked) -> Str {
  spec is_within = entry.worst.smoke <= entry.worst.limit * 1000
  claim (result == "favorable") == (is_within and scenario.covers_day_after(entry.start))
  claim (result == "favorable*") == (is_within and not scenario.covers_day_after(entry.start))
  claim (result == "over limit") == not is_within

  if not entry.worst.is_within_limit() { return "over limit" }
  if star(scenario, entry) is none { "favorable" } else { "favorable*" }
}

// A start, and the first hour from then on that has no forecast.
data MissingHour { start: Minute, hour: Minute }

// Returns the reason for a star, if the start has one.
fn star(scenario: Scenario, entry: Ranked) -> MissingHour? {
  if not entry.worst.is_within_limit() { return none }
  MissingHour { start: entry.start, hour: try scenario.missing_hour_within_day(entry.start) }
}

// Any row's star has the same reason, which is the start's first missing hour.
fn sheet_star(scenario: Scenario, details: Details) -> MissingHour? {
  whole = Ranked { start: details.start, worst: details.worst }
  for other in details.without {
    :rated(worst) = other.rating else continue
    if star(other.scenario, Ranked { ..whole, worst }) is some(missing) { return missing }
  }

  star(scenario, whole)
}

fn percent(reading: Reading) -> Text { "{with_one_decimal(reading.share())}%" }

fn micrograms(smoke: Nanograms) -> Text { with_one_decimal(rating.tenths(smoke)) }

fn with_one_decimal(tenths: Size) -> Text { "{(tenths / 10).with_commas()}.{tenths % 10}" }

fn wind(shift: Shift) -> Text {
  if shift == 0 { return "as forecast" }
  if shift > 0 { "{shift}° clockwise" } else { "{-shift}° counterclockwise" }
}

fn starred(stars: [MissingHour]) -> Text {
  "* Followed for less than a day after the fire, so smoke could still come back\n"
    + table_of_missing(stars.sorted_by(missing => missing.start))
}

fn unrated(starts: [Unrated]) -> Text {
  hours = starts.map(entry => MissingHour { start: entry.start, hour: entry.missing_hour })
  "Not rated, since the smoke can't be followed to its end\n" + table_of_missing(hours)
}

fn table_of_missing(hours: [MissingHour]) -> Text {
  var rows: List<List<Text>> = [["Start", "No forecast for"]]
  for missing in hours {
    rows.push([clock.text(missing.start), clock.text(missing.hour)])
  }

  unicode.format_table(rows, [])
}
