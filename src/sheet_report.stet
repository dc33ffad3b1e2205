// Words the sheet for one start, for the burn leader.
import unicode
import ./clock
import ./scenario { Scenario }
import ./sheet { Details, Sheet, Warning }
import ./site { Site }
import ./wording { MissingHour, micrograms, percent, wind, with_one_decimal }

pub fn text(scenario: Scenario, sheet: Sheet) -> Text {
  close = wording.close_places(scenario.site)
  var sections = List<Text>()
  match sheet {
    :rated(details) => {
      followed = "with its smoke followed until {clock.text(details.end)}"
      sections.push(wording.summary(scenario, "Start:  {clock.text(details.start)}, {followed}"))
      sections.push(verdicts(scenario, details))
      if close is some(section) { sections.push(section) }
      sections.push(smoky_places(scenario.site, details))
      if any_star(scenario, details) is some(missing) { sections.push(wording.starred([missing])) }
    }
    :no_forecast(start, hour) => {
      sections.push(wording.summary(scenario, "Start:  {clock.text(start)}, not rated"))
      if close is some(section) { sections.push(section) }
      sections.push(wording.unrated([MissingHour { start, hour }]))
    }
  }

  sections.push(wording.closing)
  sections.join("\n")
}

fn verdicts(scenario: Scenario, details: Details) -> Text {
  var rows: List<List<Text>> = [["Burn"] + wording.rating_heading]
  rows.push(["all units"] + wording.rating_cells(scenario, details.start, details.worst))
  for other in details.without {
    cells: List<Text> = match other.rating {
      :rated(worst) => wording.rating_cells(other.scenario, details.start, worst)
      :no_forecast(_) => ["not rated"]
    }

    rows.push(["without {other.name}"] + cells)
  }

  "Verdict for this start\n" + unicode.format_table(rows, [:left, :left, :right, :right, :right])
}

// Any row's star has the same reason, which is the start's first missing hour.
fn any_star(scenario: Scenario, details: Details) -> MissingHour? {
  for other in details.without {
    :rated(worst) = other.rating else continue
    if wording.star(other.scenario, details.start, worst) is some(missing) { return missing }
  }

  wording.star(scenario, details.start, details.worst)
}

fn smoky_places(site: Site, details: Details) -> Text {
  smoke = "a minute of smoke above {details.notice.with_commas()} µg/m³"
  if details.reached.is_empty() { return "No place has {smoke} or its limit\n" }

  var rows: List<List<Text>> = [["Place", "Of limit", "Smoke", "Limit", "As forecast", "Wind"]]
  for reached in details.reached {
    worst = reached.worst
    rows.push([
      site.places[worst.place].name,
      percent(worst),
      micrograms(worst.smoke),
      worst.limit.with_commas(),
      micrograms(reached.as_forecast),
      wind(worst.shift),
    ])
  }

  "Places with {smoke} or their limit, worst first\n"
    + unicode.format_table(rows, [:left, :right, :right, :right, :right])
    + "\n"
    + when_to_expect(site, details.warnings)
}

fn when_to_expect(site: Site, warnings: [Warning]) -> Text {
  var rows: List<List<Text>> = [["From", "Until", "Place", "Miles along the road"]]
  for warning in warnings {
    var cells: List<Text> = [
      clock.text(warning.from),
      clock.text(warning.end),
      site.places[warning.place].name,
    ]
    if warning.stretch(site) is some(miles) {
      cells.push("{with_one_decimal(miles.from)} to {with_one_decimal(miles.to)}")
    }

    rows.push(cells)
  }

  "When to expect it, in any tested wind\n" + unicode.format_table(rows, [])
}
