// The sections and the cells that the ranking and the sheet word alike.
import unicode
import ./clock { Minute }
import ./geo
import ./rating { Reading }
import ./scenario { Scenario }
import ./site { Nanograms, Site }
import ./winds { Shift }

pub const closing =
  "This is a planning estimate for the burn leader. Check the weather on the day.\n"

pub fn summary(scenario: Scenario, last_line: Str) -> Text {
  site = scenario.site
  grams = site.views.sum(view => view.unit.grams()).with_commas()
  puffs = site.views.sum(view => view.unit.burn_minutes).with_noun("puff", "puffs")
  farthest = site.views.map(view => view.radius).max() else panic("a site has a unit")
  miles = (farthest / geo.meters_per_mile).to_fixed(1)
  widest = site.shifts.max() else panic("the forecast's own wind is tested")
  shifted = if widest == 0 { "" } else { " and shifted up to {widest}° either way" }

  """
    Units:  {site.views.size}, making {grams} g of smoke in {puffs}
    Places: {site.places.size}, up to {miles} miles from a unit
    Winds:  {site.shifts.size}, as forecast{shifted}
    Smoke:  the highest {scenario.average_minutes}-minute average, in µg/m³
    {last_line}

    """
}

// There's no such section if no place is close.
pub fn close_places(site: Site) -> Text? {
  pairs = site.close_pairs()
  if pairs.is_empty() { return none }

  var rows: List<List<Text>> = [["Place", "Unit"]]
  for (place, unit) in pairs {
    rows.push([site.places[place].name, site.views[unit].unit.name])
  }

  "Close to a unit, so the reading is rough\n" + unicode.format_table(rows, [])
}

pub const rating_heading: List<Text> = [
  "Verdict", "Of limit", "Smoke", "Limit", "Limiting place", "Wind",
]

pub fn rating_cells(scenario: Scenario, start: Minute, worst: Reading) -> List<Text> {
  cells: List<Text> = [verdict(scenario, start, worst), percent(worst), micrograms(worst.smoke)]
  if worst.smoke == 0 { return cells + ["", "none is reached"] }
  cells + [worst.limit.with_commas(), scenario.site.places[worst.place].name, wind(worst.shift)]
}

fn verdict(scenario: Scenario, start: Minute, worst: Reading) -> Str {
  spec is_within = worst.smoke <= worst.limit * 1000
  claim (result == "favorable") == (is_within and scenario.covers_day_after(start))
  claim (result == "favorable*") == (is_within and not scenario.covers_day_after(start))
  claim (result == "over limit") == not is_within

  if not worst.is_within_limit() { return "over limit" }
  if star(scenario, start, worst) is none { "favorable" } else { "favorable*" }
}

// A start, and the first hour from then on that has no forecast.
pub data MissingHour { start: Minute, hour: Minute }

// Returns the reason for a star, if the start has one.
pub fn star(scenario: Scenario, start: Minute, worst: Reading) -> MissingHour? {
  if not worst.is_within_limit() { return none }
  MissingHour { start, hour: try scenario.missing_hour_within_day(start) }
}

pub fn starred(stars: [MissingHour]) -> Text {
  "* Followed for less than a day after the fire, so smoke could still come back\n"
    + table_of_missing(stars.sorted_by(missing => missing.start))
}

pub fn unrated(starts: [MissingHour]) -> Text {
  "Not rated, since the smoke can't be followed to its end\n" + table_of_missing(starts)
}

fn table_of_missing(hours: [MissingHour]) -> Text {
  var rows: List<List<Text>> = [["Start", "No forecast for"]]
  for missing in hours {
    rows.push([clock.text(missing.start), clock.text(missing.hour)])
  }

  unicode.format_table(rows, [])
}

pub fn percent(reading: Reading) -> Text { "{with_one_decimal(reading.share())}%" }

pub fn micrograms(smoke: Nanograms) -> Text { with_one_decimal(rating.tenths(smoke)) }

pub fn with_one_decimal(tenths: Size) -> Text { "{(tenths / 10).with_commas()}.{tenths % 10}" }

pub fn wind(shift: Shift) -> Text {
  if shift == 0 { return "as forecast" }
  if shift > 0 { "{shift}° clockwise" } else { "{-shift}° counterclockwise" }
}
