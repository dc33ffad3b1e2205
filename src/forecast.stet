// The hourly forecast, which may have gaps.
import csv
import time
import ./clock { Minute, OnTheHour }
import ./csv_file

// Pasquill's classes, from A for the most turbulent air to F for the most stable.
pub type Stability = a | b | c | d | e | f
pub Stability is csv.Csv { a as "A", b as "B", c as "C", d as "D", e as "E", f as "F" }

pub type Bearing = F64 where 0.0 <= it <= 360.0, "must be from 0 to 360"
pub type Mph = F64 where 0.0 <= it <= 100.0, "must be from 0 to 100"
pub type Height = F64 where 10.0 <= it <= 30_000.0, "must be from 10 to 30000"

pub data Weather {
  wind_from_degrees: Bearing,
  wind_mph: Mph,
  stability: Stability,
  mixing_height_feet: Height,
}

// The hour after the last row has to have a date too.
type Date = time.Date where it.year < 9999, "must be before the year 9999"

data Row {
  date: Date,
  hour: time.Hour,
  wind_from_degrees: Bearing?,
  wind_mph: Mph?,
  stability: Stability?,
  mixing_height_feet: Height?,
}

Row is csv.Csv

// An hour with any empty cell has no forecast.
fn Row.weather(self) -> Weather? {
  Weather {
    wind_from_degrees: try @wind_from_degrees,
    wind_mph: try @wind_mph,
    stability: try @stability,
    mixing_height_feet: try @mixing_height_feet,
  }
}

// The hours between the file's rows.
pub type Step = Int where 1 <= it <= 12

// Each key is the first minute of an hour that has a row, either its own or one that's held for it.
pub data Forecast { hours: Map<OnTheHour, Weather?> }

pub fn read(text: Str) -> Forecast {
  var hours = Map<OnTheHour, Weather?>()
  csv_file.each_row<Row>(text, (row, line) => {
    hour = clock.at(row.date, row.hour)
    if hours.has(hour) {
      fail csv_file.mistake_at(line, "{clock.text(hour)} is listed twice")
    }

    hours[hour] = row.weather()
  })

  Forecast { hours }
}

// Copies each row out hour by hour, up to the next row. None holds for more than a step, since a
// skipped row or a missing night would then get weather that nobody forecast.
pub fn Forecast.held_for(self, step: Step) -> Forecast {
  claim every row, _ in @hours { @is_copied(row, step, row + step * 60, result.hours) }
  claim every hour, _ in result.hours {
    any row, _ in @hours { @holds(row, hour, step) }
  }

  // No weather is made up: each hour's was forecast for less than a step before it.
  claim every hour, held in result.hours {
    any row, weather in @hours { row <= hour < row + step * 60 and identical(held, weather) }
  }

  // Without the option, the forecast is just the file's.
  claim if step == 1 {
    every hour: Int { identical(result.hours.get(hour), @hours.get(hour)) }
  }

  var hours = Map<OnTheHour, Weather?>()
  for row, weather in @hours {
    invariant every done, _ in @hours {
      if not _rest.has(done) { @is_copied(done, step, done + step * 60, hours) }
    }

    spec before = hours
    for later in 0..step {
      invariant @is_copied(row, step, row + later * 60, hours)
      invariant every other, _ in @hours { not (row < other < row + later * 60) }
      invariant every hour: Int {
        @holds(row, hour, step) or identical(hours.get(hour), before.get(hour))
      }

      hour = row + later * 60
      if later > 0 and @hours.has(hour) { break }
      hours[hour] = weather
    }
  }

  Forecast { hours }
}

// Is there a row for this minute's hour, even one with an empty cell?
pub fn Forecast.has_row(self, minute: Minute) -> Bool {
  claim result == @lists(minute)

  @hours.has(clock.start_of_hour(minute))
}

// An hour's weather holds for that hour alone, and is never carried into a gap.
pub fn Forecast.at(self, minute: Minute) -> Weather? {
  claim (result is not none) == @covers(minute)

  try @hours.get(clock.start_of_hour(minute))
}

// Returns the first hour without a forecast that has any of the minutes `from..end`.
pub fn Forecast.first_missing_hour(self, from: Minute, end: Minute) -> Minute? {
  require from < end
  claim (result is none) == @covers_all(from, end)
  claim if result is some(hour) { hour < end and @is_first_missing_hour(from, hour) }

  var hour: Minute = clock.start_of_hour(from)
  while hour < end {
    invariant hour % 60 == 0 and hour > from - 60 and @covers_all(from, hour)

    if @at(hour) is none { return hour }
    hour += 60
  }

  none
}

// Is this an hour within a step from the row's, with no other row since?
spec fn Forecast.holds(self, row: Int, hour: Int, step: Int) -> Bool {
  hour % 60 == 0
    and row <= hour < row + step * 60
    and every other, _ in @hours { not (row < other <= hour) }
}

// Does `copied` have this row's weather in each hour before `end` that the row holds for?
spec fn Forecast.is_copied(
  self,
  row: Int,
  step: Int,
  end: Int,
  copied: Map<OnTheHour, Weather?>,
) -> Bool {
  every hour in row..end {
    if @holds(row, hour, step) { identical(copied.get(hour), @hours.get(row)) }
  }
}

pub spec fn Forecast.lists(self, minute: Int) -> Bool { @hours.has(minute.floor_div(60) * 60) }

pub spec fn Forecast.covers(self, minute: Int) -> Bool {
  hour = minute.floor_div(60) * 60
  @hours.has(hour) and @hours[hour] is not none
}

pub spec fn Forecast.covers_all(self, from: Int, end: Int) -> Bool {
  every minute in from..end { @covers(minute) }
}

// Is this the first hour without a forecast, counting from the one that has `from`?
pub spec fn Forecast.is_first_missing_hour(self, from: Int, hour: Int) -> Bool {
  hour % 60 == 0 and hour > from - 60 and not @covers(hour) and @covers_all(from, hour)
}
