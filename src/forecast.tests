const header = "date,hour,wind_from_degrees,wind_mph,stability,mixing_height_feet\n"
const nine = clock.at(time.Date { year: 2027, month: 4, day: 10 }, 9)

fn mistake_in(rows: Str) -> Text {
  _ = read(header + rows) catch e { return e.message }
  "no mistake"
}

test "an hour's weather covers its 60 minutes and no others, in any order of rows" {
  forecast = read(header + "2027-04-10,11,90,5,D,900\n2027-04-10,9,270,10.5,C,3000")
  morning = Weather {
    wind_from_degrees: 270.0,
    wind_mph: 10.5,
    stability: :c,
    mixing_height_feet: 3000.0,
  }

  expect forecast.at(nine - 1) is none
  expect forecast.at(nine + each(0, 59)) == morning
  expect forecast.at(nine + each(60, 119)) is none
  expect forecast.at(nine + 120)?.stability == :d
  expect forecast.at(nine + 180) is none
}

test "an hour with an empty cell has no forecast" {
  cells = each(",10,C,3000", "270,,C,3000", "270,10,,3000", "270,10,C,", "270, ,C,3000", ",,,")
  expect read(header + "2027-04-10,9,{cells}").at(nine) is none
}

test "a mistake is reported with its line" {
  expect mistake_in("2027-04-10,9,,,,\n2027-04-10,9,90,5,D,900")
    == "Sat 2027-04-10 09:00 is listed twice, on line 3"
  expect mistake_in("2027-04-10,9,361,5,D,900")
    == "wind_from_degrees: must be from 0 to 360, on line 2"
  expect mistake_in("9999-12-31,23,90,5,D,900") == "date: must be before the year 9999, on line 2"
  expect mistake_in("2027-04-10,24,90,5,D,900").starts_with("hour: ")
  expect mistake_in("2027-04-10,9,90,{each("NaN", "inf", "-1")},D,900").starts_with("wind_mph: ")
  expect mistake_in("2027-04-10,9,90,5,G,900").starts_with("stability: ")
}
