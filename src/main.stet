// The command. It reads the three files and prints the report, and no other module uses a port.
import cli
import io
import system
import time
import ./clock
import ./csv_file
import ./forecast
import ./places
import ./plan { Schedule }
import ./ranking_report
import ./scenario { Scenario }
import ./sheet
import ./sheet_report
import ./site { Site }
import ./units
import ./winds

// Ranks starting times for a prairie burn by the smoke that would reach nearby places.
data Options {
  units: cli.File,
  forecast: cli.File,
  places: cli.File,
  earliest: time.TimeOfDay = midnight,   // the first start to try each day, as in 10:00
  latest: time.TimeOfDay = last_minute,  // try no start after this time of day
  interval: plan.Interval = 60,          // minutes between starts
  shift: winds.Widest = 20,              // degrees to shift the wind either way
  shift_step: winds.Step = 1,            // degrees between tested winds
  average: scenario.Span = 15,           // minutes that smoke is averaged over
  follow: scenario.Follow = 120,         // fewest minutes to follow smoke after the fire is out
  forecast_step: forecast.Step = 1,      // hours between the forecast's rows
  start: Text?,                          // show this start in full, as in "2027-04-10 10:00"
  notice: places.Limit?,                 // µg/m³ to list with --start, 10 by default
}
  where start is not none or earliest <= latest, "--earliest is after --latest",
    start is not none or notice is none, "--notice needs --start"

Options is cli.Cli { units as "UNITS", forecast as "FORECAST", places as "PLACES" }

const usual_notice = 10
const midnight = time.TimeOfDay.from_ms_since_midnight(0)
const last_minute = time.TimeOfDay { ..midnight, hour: 23, minute: 59 }

data BadInput { message: Text }

fn load<T: Owned>(file: cli.File, parse: fn(Str) -> T fails csv_file.Mistake) -> T {
  bytes = io.read(file.path()) catch e { fail BadInput { message: "{e.unquoted()}" } }
  parse(csv_file.text_of(bytes)) catch e { fail BadInput { message: "{file.text()}: {e.message}" } }
}

fn run(options: Options) -> Text {
  // The plan is for the user's own options, and for all of their schedule's starts.
  claim before plan.make(scenario, starts) {
    wanted = Schedule {
      earliest: options.earliest,
      latest: options.latest,
      every_minutes: options.interval,
    }

    starts == wanted.starts(scenario.forecast)
      and scenario.site.shifts == winds.shifts(options.shift, options.shift_step)
      and scenario.average_minutes == options.average
      and scenario.follow_minutes == options.follow
      and scenario.horizon_minutes == 1440
  }

  // It has every unit and every place that was read.
  claim before plan.make(scenario, _) {
    (any places.read(_) returned nearby { identical(scenario.site.places, nearby) })
      and any units.read(_) returned burn { scenario.site.has_all_points(burn) }
  }

  // So has a sheet, which is for the user's own start and options.
  claim before sheet.make(scenario, start, notice) {
    options.start is some(written)
      and clock.parse(written) == start
      and scenario.forecast.lists(start)
      and notice == (options.notice else 10)
      and scenario.site.shifts == winds.shifts(options.shift, options.shift_step)
      and scenario.average_minutes == options.average
      and scenario.follow_minutes == options.follow
      and scenario.horizon_minutes == 1440
      and (any places.read(_) returned nearby { identical(scenario.site.places, nearby) })
      and any units.read(_) returned burn { scenario.site.has_all_points(burn) }
  }

  // Both have the forecast that was read, with its rows held for the user's own step.
  claim before plan.make(scenario, _) {
    any forecast.read(_) returned given {
      identical(scenario.forecast, given.held_for(options.forecast_step))
    }
  }

  claim before sheet.make(scenario, _, _) {
    any forecast.read(_) returned given {
      identical(scenario.forecast, given.held_for(options.forecast_step))
    }
  }

  burn = load(options.units, text => units.read(text))
  rows = load(options.forecast, text => forecast.read(text))
  nearby = load(options.places, text => places.read(text))

  scenario = Scenario {
    site: Site.new(burn, nearby, winds.shifts(options.shift, options.shift_step)),
    forecast: rows.held_for(options.forecast_step),
    average_minutes: options.average,
    follow_minutes: options.follow,
  }

  if options.start is some(written) {
    start = clock.parse(written)
      else fail BadInput { message: `--start needs a date and a time, as in "2027-04-10 10:00"` }
    if not scenario.forecast.has_row(start) {
      fail BadInput { message: "--start {written} isn't in the forecast's hours" }
    }

    return sheet_report.text(
      scenario,
      sheet.make(scenario, start, options.notice else usual_notice),
    )
  }

  schedule = Schedule {
    earliest: options.earliest,
    latest: options.latest,
    every_minutes: options.interval,
  }

  starts = schedule.starts(scenario.forecast)
  if starts.is_empty() {
    fail BadInput { message: "no starting time is in the forecast's hours" }
  }

  ranking_report.text(scenario, plan.make(scenario, starts))
}

fn main() -> u8 {
  options = cli.read<Options>("burnplan") catch e { return cli.report(e) }
  text = run(options) catch e {
    return io.report(2, "burnplan: {system.unquoted_line(e.message)}")
  }

  io.write_stdout(text) catch e { return io.report(3, "burnplan: output was lost: {e}") }
  0
}
