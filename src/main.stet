// The command. It reads the three files and prints the report, and no other module uses a port.
import cli
import io
import system
import time
import ./clock
import ./csv_file
import ./forecast
import ./places
import ./plan { Schedule }
import ./ranking_report
import ./scenario { Scenario }
import ./sheet
import ./sheet_report
import ./site { Site }
import ./units
import ./winds

// Ranks starting times for a prairie burn by the smoke that would reach nearby places.
data Options {
  units: cli.File,
  forecast: cli.File,
  places: cli.File,
  earliest: time.TimeOfDay = midnight,   // the first start to try each day, as in 10:00
  latest: time.TimeOfDay = last_minute,  // try no start after this time of day
  interval: plan.Interval = 60,          // minutes between starts
  shift: winds.Widest = 20,              // degrees to shift the wind either way
  shift_step: winds.Step = 1,            // degrees between tested winds
  average: scenario.Span = 15,           // minutes that smoke is averaged over
  follow: scenario.Follow = 120,         // fewest minutes to follow smoke after the fire is out
  forecast_step: forecast.Step = 1,      // hours between the forecast's rows
  start: Text?,                          // show this start in full, as in "2027-04-10 10:00"
  notice: places.Limit?,                 // µg/m³ to list with --start, 10 by default
}
  where start is not none or earliest <= latest, "--earliest is after --latest",
    start is not none or notice is none, "--notice needs --start"

Options is cli.Cli { units as "UNITS", forecast as "FORECAST", places as "PLACES" }

const usual_notice = 10
const midnight = time.TimeOfDay.from_ms_since_midnight(0)
const last_minute = time.TimeOfDay { ..midnight, hour: 23, minute: 59 }

data BadInput { message: Text }

fn load<T: Owned>(file: cli.File, parse: fn(Str) -> T fails csv_file.Mistake) -> T {
  bytes = io.read(file.path()) catch e { fail BadInput { message: "{e.unquoted()}" } }
  parse(csv_file.text_of(bytes)) catch e { fail BadInput { message: "{file.text()}: {e.message}" } }
}

fn load_scenario(options: Options) -> Scenario {
  // It has the user's own options.
  claim if succeeds {
    result.site.shifts == winds.shifts(options.shift, options.shift_step)
      and result.average_minutes == options.average
      and result.follow_minutes == options.follow
      and result.horizon_minutes == 1440
  }

  // It has every unit and every place that was read.
  claim if succeeds {
    (any places.read(_) returned nearby { identical(result.site.places, nearby) })
      and any units.read(_) returned burn { result.site.has_all_points(burn) }
  }

  // It has the forecast that was read, with its rows held for the user's own step.
  claim if succeeds {
    any forecast.read(_) returned given {
      identical(result.forecast, given.held_for(options.forecast_step))
    }
  }

  burn = load(options.units, text => units.read(text))
  rows = load(options.forecast, text => forecast.read(text))
  nearby = load(options.places, text => places.read(text))

  Scenario {
    site: Site.new(burn, nearby, winds.shifts(options.shift, options.shift_step)),
    forecast: rows.held_for(options.forecast_step),
    average_minutes: options.average,
    follow_minutes: options.follow,
  }
}

fn ranking_text(scenario: Scenario, options: Options) -> Text {
  schedule = Schedule {
    earliest: options.earliest,
    latest: options.latest,
    every_minutes: options.interval,
  }

  starts = schedule.starts(scenario.forecast)
  if starts.is_empty() {
    fail BadInput { message: "no starting time is in the forecast's hours" }
  }

  ranking_report.text(scenario, plan.make(scenario, starts))
}

fn sheet_text(scenario: Scenario, written: Str, notice: places.Limit) -> Text {
  start = clock.parse(written)
    else fail BadInput { message: `--start needs a date and a time, as in "2027-04-10 10:00"` }
  if not scenario.forecast.has_row(start) {
    fail BadInput { message: "--start {written} isn't in the forecast's hours" }
  }

  sheet_report.text(scenario, sheet.make(scenario, start, notice))
}

fn run(options: Options) -> Text {
  claim before load_scenario(given) { identical(given, options) }

  // A plan is for the scenario that was loaded, and for all the starts of the user's own schedule.
  claim before plan.make(scenario, starts) {
    wanted = Schedule {
      earliest: options.earliest,
      latest: options.latest,
      every_minutes: options.interval,
    }

    starts == wanted.starts(scenario.forecast)
      and any load_scenario(_) returned loaded { identical(scenario, loaded) }
  }

  // A sheet is for that scenario too, and for the user's own start and notice.
  claim before sheet.make(scenario, start, notice) {
    options.start is some(written)
      and clock.parse(written) == start
      and scenario.forecast.lists(start)
      and notice == (options.notice else 10)
      and any load_scenario(_) returned loaded { identical(scenario, loaded) }
  }

  scenario = load_scenario(options)
  match options.start {
    some(written) => sheet_text(scenario, written, options.notice else usual_notice)
    none => ranking_text(scenario, options)
  }
}

fn main() -> u8 {
  options = cli.read<Options>("burnplan") catch e { return cli.report(e) }
  text = run(options) catch e {
    return io.report(2, "burnplan: {system.unquoted_line(e.message)}")
  }

  io.write_stdout(text) catch e { return io.report(3, "burnplan: output was lost: {e}") }
  0
}
