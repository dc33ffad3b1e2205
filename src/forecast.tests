import ./fixtures { mistake_in }

const header = "date,hour,wind_from_degrees,wind_mph,stability,mixing_height_feet\n"
const nine = clock.at(time.Date { year: 2027, month: 4, day: 10 }, 9)

test "an hour's weather covers its 60 minutes and no others, in any order of rows" {
  forecast = read(header + "2027-04-10,11,90,5,D,900\n2027-04-10,9,270,10.5,C,3000")
  morning = Weather {
    wind_from_degrees: 270.0,
    wind_mph: 10.5,
    stability: :c,
    mixing_height_feet: 3000.0,
  }

  expect forecast.at(nine - 1) is none
  expect forecast.at(nine + each(0, 59)) == morning
  expect forecast.at(nine + each(60, 119)) is none
  expect forecast.at(nine + 120)?.stability == :d
  expect forecast.at(nine + 180) is none
}

test "an hour with an empty cell has no forecast" {
  cells = each(",10,C,3000", "270,,C,3000", "270,10,,3000", "270,10,C,", "270, ,C,3000", ",,,")
  expect read(header + "2027-04-10,9,{cells}").at(nine) is none
}

test "a mistake is reported with its line" {
  expect mistake_in(header + "2027-04-10,9,,,,\n2027-04-10,9,90,5,D,900", read)
    == "Sat 2027-04-10 09:00 is listed twice, on line 3"
  expect mistake_in(header + "2027-04-10,9,361,5,D,900", read)
    == "wind_from_degrees: must be from 0 to 360, on line 2"
  expect mistake_in(header + "9999-12-31,23,90,5,D,900", read)
    == "date: must be before the year 9999, on line 2"
  expect mistake_in(header + "2027-04-10,24,90,5,D,900", read).starts_with("hour: ")
  expect mistake_in(header + "2027-04-10,9,90,{each("NaN", "inf", "-1")},D,900", read)
    .starts_with("wind_mph: ")
  expect mistake_in(header + "2027-04-10,9,90,5,G,900", read).starts_with("stability: ")
}

// Returns the stability in each of 12 hours from 09:00, with ? for an empty cell and - for no row.
fn held_classes(rows: [(Int, Str)], step: Step) -> Text {
  lines = rows.map(((hour, class)) => "2027-04-10,{hour},270,10,{class},3000")
  forecast = read(header + lines.join("\n")).held_for(step)
  List
    .filled_by(12, i => match forecast.at(nine + i * 60) {
      some(weather) => "{weather.stability.name}"
      none => if forecast.has_row(nine + i * 60) { "?" } else { "-" }
    })
    .join("")
}

test "a row holds until the next in time, and the last for one step" {
  expect held_classes([(10, "A"), (13, "B"), (16, "C")], 3) == "-aaabbbccc--"
  expect held_classes([(16, "C"), (10, "A"), (13, "B")], 3) == "-aaabbbccc--"
  expect held_classes([(11, "C"), (9, "A"), (13, "D"), (10, "B")], 6) == "abccdddddd--"
}

test "a row is never held across a gap that's longer than the step" {
  expect held_classes([(9, "A"), (15, "B")], 3) == "aaa---bbb---"
  expect held_classes([(9, "A"), (13, "B")], 3) == "aaa-bbb-----"
  expect held_classes([(9, "A"), (11, "B")], 1) == "a-b---------"
}

test "a row with an empty cell ends the one before it, and is held too" {
  expect held_classes([(9, "A"), (12, ""), (15, "B")], 3) == "aaa???bbb---"
  expect held_classes([(10, ""), (9, "A")], 6) == "a??????-----"
}

test "the last row that there can be is held into the next year" {
  forecast = read(header + "9998-12-31,23,90,5,D,900").held_for(12)
  expect forecast.hours.keys().max().map(hour => clock.text(hour)) == "Fri 9999-01-01 10:00"
}

// These are close enough to cut each other short, and lie on both sides of minute 0.
type NearbyHour = Int where -20 <= it <= 20

test "each hour has the latest row that's less than a step old" (
  rows: List<(NearbyHour, Weather?)>,
  step: Step,
) {
  var given = Forecast { hours: Map() }
  for (hour, weather) in rows { given.hours[hour * 60] = weather }

  var copied = Forecast { hours: Map() }
  for hour in -40..40 {
    latest = given.hours.keys().filter(row => row <= hour * 60).max() else continue
    if hour * 60 - latest < step * 60 { copied.hours[hour * 60] = given.hours[latest] }
  }

  expect given.held_for(step) == copied
}
