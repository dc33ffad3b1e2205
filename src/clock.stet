// Times on the local clock. There are no time zones, since the burn and its forecast share one.
import time

// Minutes since the start of 1970.
pub type Minute = Int
pub type OnTheHour = Minute where it % 60 == 0

pub const minutes_per_day = 24 * 60
const weekdays: [Str; 7] = ["Mon", "Tue", "Wed", "Thu", "Fri", "Sat", "Sun"]

pub fn at(date: time.Date, hour: time.Hour) -> OnTheHour {
  date.day_number() * minutes_per_day + hour * 60
}

pub fn start_of_hour(minute: Minute) -> OnTheHour { minute - minute.floor_mod(60) }

pub fn date(minute: Minute) -> time.Date {
  time.Date.from_day_number(minute.floor_div(minutes_per_day))
}

pub fn since_midnight(minute: Minute) -> Int { minute.floor_mod(minutes_per_day) }

pub fn day_text(day: time.Date) -> Text { "{weekdays[day.weekday() - 1]} {day}" }

pub fn text(minute: Minute) -> Text {
  hour = since_midnight(minute) / 60
  "{day_text(date(minute))} {hour.zero_pad(2)}:{minute.floor_mod(60).zero_pad(2)}"
}

// Reads a time such as "2027-04-10 09:05".
pub fn parse(written: Str) -> Minute? {
  (day, some(clock)) = written.cut(' ') else return none
  if clock.size != "09:05".size { return none }
  of_day = try time.TimeOfDay.parse(clock)
  at(try time.Date.parse(day), of_day.hour) + of_day.minute
}

expect text(0) == "Thu 1970-01-01 00:00"
expect text(-1) == "Wed 1969-12-31 23:59"
expect text(at(time.Date { year: 2027, month: 4, day: 10 }, 9) + 5) == "Sat 2027-04-10 09:05"
expect start_of_hour(-1) == -60

test "a time reads back as it's printed" (minute: i32) {
  printed = text(minute / 4)
  expect parse(printed["Sat ".size..]) == minute / 4
}
