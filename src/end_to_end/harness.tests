// The tests in this folder run the real main on a simulated machine, with these helpers.
import server/scenarios { CommandResult, run_command, write_file }
import /src/main

pub const example_units: [u8] = embed "../../example/units.csv"
pub const example_forecast: [u8] = embed "../../example/forecast.csv"
pub const example_places: [u8] = embed "../../example/places.csv"

// The scene begins with the example's three files, and may write over any of them.
pub fn with_example(scene: fn()) {
  scenarios.run(main.main, autostart: false, () => {
    write_file("units", example_units)
    write_file("forecast", example_forecast)
    write_file("places", example_places)
    scene()
  })
}

pub fn run_with(options: Str) -> CommandResult { run_command("units forecast places {options}") }

pub fn refusal(message: Str) -> CommandResult {
  CommandResult { exit_code: 2, stderr: "burnplan: {message}\n" }
}

// Returns the rest of the first line that begins with these words, with single spaces.
pub fn row_after(printed: Str, words: Str) -> Text {
  lines = printed.lines().map(line => line.words().list().join(" "))
  lines.filter_map(line => line.strip_prefix("{words} ").map(rest => "{rest}")).first()
    else panic("no line begins with {words}")
}

pub fn write_units(rows: [Text]) { write_file("units", under_heading(example_units, rows)) }
pub fn write_places(rows: [Text]) { write_file("places", under_heading(example_places, rows)) }

pub fn write_forecast_rows(rows: [Text]) {
  write_file("forecast", under_heading(example_forecast, rows))
}

// It begins at this hour of 2027-04-10. Each spell is a number of hours, and their weather.
pub fn write_forecast(first_hour: Int, spells: [(Int, Text)]) {
  var rows = List<Text>()
  for (hours, weather) in spells {
    for _ in 0..hours {
      hour = first_hour + rows.size
      rows.push("2027-04-{10 + hour / 24},{hour % 24},{weather}")
    }
  }

  write_forecast_rows(rows)
}

fn under_heading(example: [u8], rows: [Text]) -> Text {
  example.utf8_lossy().lines()[0] + "\n" + rows.join("\n")
}
