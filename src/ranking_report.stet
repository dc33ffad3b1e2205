// Words the ranking of a plan's starts, for the burn leader.
import time
import unicode
import ./clock
import ./plan { Plan, Ranked }
import ./scenario { Scenario }
import ./wording { MissingHour }

pub fn text(scenario: Scenario, plan: Plan) -> Text {
  var sections: List<Text> = [wording.summary(scenario, tally(plan)), best_each_day(scenario, plan)]
  if wording.close_places(scenario.site) is some(close) { sections.push(close) }
  if not plan.ranked.is_empty() { sections.push(ranking(scenario, plan)) }

  stars = plan.ranked.filter_map(entry => wording.star(scenario, entry.start, entry.worst))
  if not stars.is_empty() { sections.push(wording.starred(stars)) }

  unrated = plan.unrated.map(entry => MissingHour { start: entry.start, hour: entry.missing_hour })
  if not unrated.is_empty() { sections.push(wording.unrated(unrated)) }

  sections.push(wording.closing)
  sections.join("\n")
}

fn tally(plan: Plan) -> Text {
  favorable = plan.ranked.count(entry => entry.worst.is_within_limit())
  over = plan.ranked.size - favorable
  "Starts: {favorable} favorable, {over} over a limit, {plan.unrated.size} not rated"
}

fn best_each_day(scenario: Scenario, plan: Plan) -> Text {
  var days = Map<time.Date, List<Text>>()
  for i, entry in plan.ranked {
    day = clock.date(entry.start)
    if not days.has(day) { days[day] = row(scenario, i + 1, entry) }
  }

  for entry in plan.unrated {
    day = clock.date(entry.start)
    if not days.has(day) { days[day] = ["", clock.day_text(day), "not rated"] }
  }

  "Best start each day\n" + table_of(days.keys().sorted().map(day => days[day]))
}

fn ranking(scenario: Scenario, plan: Plan) -> Text {
  rows = List.filled_by(plan.ranked.size, i => row(scenario, i + 1, plan.ranked[i]))
  "All rated starts, best first\n" + table_of(rows)
}

fn table_of(rows: List<List<Text>>) -> Text {
  heading: List<Text> = ["Rank", "Start"] + wording.rating_heading
  unicode.format_table([heading] + rows, [:right, :left, :left, :right, :right, :right])
}

fn row(scenario: Scenario, rank: Int, entry: Ranked) -> List<Text> {
  ["{rank}", clock.text(entry.start)] + wording.rating_cells(scenario, entry.start, entry.worst)
}
