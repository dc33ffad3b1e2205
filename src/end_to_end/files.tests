// Reading the three files, and reporting a mistake in one.
import server/scenarios { CommandResult, run_command, write_file }
import ./harness {
  example_forecast, example_places, example_units, refusal, run_with, with_example, write_forecast,
  write_forecast_rows, write_places, write_units,
}

// It has a byte-order mark, CR LF line ends and a column of the user's own.
fn write_as_spreadsheet(path: Str, heading: Str, rows: [Text]) {
  lines = rows.map(row => row + `,"checked, twice"`)
  write_file("{path}", "\u{feff}{heading},remarks\r\n" + lines.join("\r\n") + "\r\n")
}

test "a spreadsheet's files are read, with any order of columns, across a year's end"
    with scenarios {
  with_example(() => {
    write_as_spreadsheet(
      "units",
      "burn_minutes,lit_after_minutes,plume_rise_feet,percent_lofted,smoke_grams_per_kg,"
        + "percent_burned,fuel_tons_per_acre,acres,longitude,latitude,name",
      ["15,0,700,50,9,80,2.2,25,147.0,-33.0,South paddock"],
    )
    write_as_spreadsheet(
      "forecast",
      "mixing_height_feet,stability,wind_mph,wind_from_degrees,hour,date",
      [
        "1500,D,9,200,22,2027-12-31", "1500,D,9,200,23,2027-12-31", "1500,D,9,215,0,2028-01-01",
        "1500,D,9,240,1,2028-01-01", "1500,D,9,240,2,2028-01-01",
      ],
    )
    write_as_spreadsheet(
      "places",
      "end_longitude,end_latitude,longitude,latitude,limit_ug_m3,name",
      [",,147.025,-32.97,60,Peña home"],
    )
    expected = """
      Units:  1, making 359,246 g of smoke in 15 puffs
      Places: 1, up to 2.5 miles from a unit
      Winds:  5, as forecast and shifted up to 12° either way
      Smoke:  the highest 60-minute average, in µg/m³
      Starts: 1 favorable, 2 over a limit, 0 not rated

      Best start each day
      Rank  Start                 Verdict     Of limit  Smoke  Limit  Limiting place  Wind
         2  Fri 2027-12-31 22:30  over limit    204.9%  123.0     60  Peña home       12° clockwise
         1  Sat 2028-01-01 01:30  favorable*      1.4%    0.9     60  Peña home       12° counterclockwise

      All rated starts, best first
      Rank  Start                 Verdict     Of limit  Smoke  Limit  Limiting place  Wind
         1  Sat 2028-01-01 01:30  favorable*      1.4%    0.9     60  Peña home       12° counterclockwise
         2  Fri 2027-12-31 22:30  over limit    204.9%  123.0     60  Peña home       12° clockwise
         3  Sat 2028-01-01 00:00  over limit    269.4%  161.7     60  Peña home       as forecast

      * Followed for less than a day after the fire, so smoke could still come back
      Start                 No forecast for
      Sat 2028-01-01 01:30  Sat 2028-01-01 03:00

      This is a planning estimate for the burn leader. Check the weather on the day.

      """

    expect run_with("--interval 90 --shift 12 --shift-step 10 --average 60 --follow 30")
      == CommandResult { stdout: expected }
  })
}

test "a mistake is reported, and nothing is printed" with scenarios {
  with_example(() => {
    expect run_command("units nowhere places") == refusal("nowhere: no such file or folder")
    hint = "no field matches 'name' or 'limit_ug_m3' or 'latitude' or some more"
    expect run_command("units places forecast")
      == refusal("places: date: there's no column with this name ({hint}), on line 1")
    expect run_with("--earliest 22:00") == refusal("no starting time is in the forecast's hours")

    backward = run_with("--earliest 15:00 --latest 10:00")
    expect backward.exit_code == 2 and backward.stderr.contains("--earliest is after --latest")
    for options in ["--interval 0", "--shift 181", "--shift-step 0", "--average 0", "--follow -1"] {
      expect run_with(options).exit_code == 2
    }
  })
}

test "a name that isn't UTF-8 is reported with its line" with scenarios {
  with_example(() => {
    write_file("places", concat([example_places, "Pe", [0xf1], "a home,90,39.1,-96.5,,\n"]))
    expect run_with("") == refusal("places: it isn't UTF-8 text, on line 7")
  })
}

test "an hour can't be listed twice, even with empty cells" with scenarios {
  with_example(() => {
    write_units(["Creek strip,39.098,-96.596,12,3,85,8,60,600,0,20"])
    write_forecast_rows([
      "2027-04-10,9,300,7,C,1800", "2027-04-10,10,300,7,C,1800", "2027-04-10,9,,,,",
    ])
    write_places(["Olsen home,90,39.071,-96.585,,", "Care home,35,39.082,-96.55,,"])
    expect run_with("") == refusal("forecast: Sat 2027-04-10 09:00 is listed twice, on line 4")
  })
}

test "a road with half an end is refused" with scenarios {
  with_example(() => {
    write_units(["Creek strip,39.098,-96.596,12,3,85,8,60,600,0,20"])
    write_forecast_rows([
      "2027-04-10,9,300,7,C,1800", "2027-04-10,12,330,10,B,4200", "2027-04-10,18,350,8,D,1500",
    ])
    write_places(["Olsen home,90,39.071,-96.585,,", "Highway,250,39.06,-96.565,39.15,"])
    expect run_with("")
      == refusal("places: a road needs both end_latitude and end_longitude, on line 3")
  })
}

table Input | path: Str  | contents: [u8] {
  units     | "units"    | example_units
  forecast  | "forecast" | example_forecast
  places    | "places"   | example_places
}

test "a damaged file gives a report or a refusal" (input: Input, position: u16, new_byte: u8?)
    with scenarios {
  var damaged = copy input.contents
  index = Int(position) % damaged.size
  if new_byte is some(byte) { damaged[index] = byte } else { damaged.truncate(index) }
  with_example(() => {
    write_file("{input.path}", damaged)
    outcome = run_with("--earliest 12:00 --latest 12:00 --shift 0")
    expect (outcome.exit_code, outcome.stdout.is_empty(), outcome.stderr.is_empty()) is (
      0,
      false,
      true,
    ) | (2, true, false)

    // A mistake is put down to the file that has it, and to a line unless it has no rows.
    if outcome.exit_code == 2
        and outcome != refusal("no starting time is in the forecast's hours") {
      expect outcome.stderr.starts_with("burnplan: {input.path}: ")
      expect outcome.stderr.contains(", on line ")
        or outcome.stderr.ends_with("there are no rows\n")
    }
  })
}

type BlankLines = Int where 0 <= it <= 3

test "a spoiled cell is reported on its own line" (
  input: Input,
  row: u8,
  column: u8,
  blank_lines: BlankLines,
  has_spaces: Bool,
) with scenarios {
  var rows = input.contents.utf8_lossy().lines().map(line => line.split(',').map(cell => "{cell}"))
  (r, c) = (Int(row) % rows.size, Int(column) % rows[0].size)
  rows[r][c] = if rows[0][c] == "name" { "" } else { "?" }
  lines = rows.map(cells => cells.join(if has_spaces { ", " } else { "," }))
  with_example(() => {
    write_file("{input.path}", "\n".repeat(blank_lines) + lines.join("\n"))
    outcome = run_with("")
    expect outcome.exit_code == 2 and outcome.stderr.starts_with("burnplan: {input.path}: ")
    expect outcome.stderr.ends_with(", on line {blank_lines + r + 1}\n")
  })
}

fn line_break_in(file: Str, line: Int) -> CommandResult {
  hint = "a quote opens a cell, so it can't be a ditto mark"
  refusal("{file}: a cell has a line break in it, on line {line} ({hint})")
}

test "ditto marks don't lose a stretch of road" with scenarios {
  with_example(() => {
    write_units(["North pasture,39.104,-96.6,40,2.5,90,8,60,1000,0,60"])
    write_forecast(10, [(5, "300,7,C,1800")])
    write_places([
      "Highway,250,39.040,-96.700,39.060,-96.700",
      `",250,39.060,-96.565,39.150,-96.560`,
      `",250,39.150,-96.700,39.170,-96.700`,
    ])
    expect run_with("") == line_break_in("places", 3)
  })
}

test "ditto marks in a column of remarks don't lose a unit" with scenarios {
  with_example(() => {
    rows = [
      example_units.utf8_lossy().lines()[0] + ",owner",
      "Ditch,39.1,-96.6,2,0.5,90,8,0,0,0,10,Olsen",
      "Draw,39.106,-96.6,8,3,85,8,0,0,10,20,Olsen",
      `Creek strip,39.098,-96.596,12,3,85,8,60,600,30,30,"`,
      `North pasture,39.104,-96.6,40,2.5,90,8,60,1000,45,60,"`,
    ]

    write_file("units", rows.join("\n"))
    write_forecast(10, [(5, "300,7,C,1800")])
    write_places(["Care home,35,39.082,-96.52,,"])
    expect run_with("") == line_break_in("units", 4)
  })
}
