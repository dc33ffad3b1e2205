// These tests run the real main on a simulated machine.
import sim
import server/scenarios { CommandResult, run_command, write_file }

const units_csv: [u8] = embed "../example/units.csv"
const forecast_csv: [u8] = embed "../example/forecast.csv"
const places_csv: [u8] = embed "../example/places.csv"
const example_report: [u8] = embed "../example/report.txt"
const readme: [u8] = embed "../README.md"

fn with_example(scene: fn()) {
  scenarios.run(main, autostart: false, () => {
    write_file("units", units_csv)
    write_file("forecast", forecast_csv)
    write_file("places", places_csv)
    scene()
  })
}

fn run_with(options: Str) -> CommandResult { run_command("units forecast places {options}") }

fn refusal(message: Str) -> CommandResult {
  CommandResult { exit_code: 2, stderr: "burnplan: {message}\n" }
}

test "the README's example" with scenarios {
  set_max_claim_steps(2_000_000_000)
  with_example(() => {
    expect run_with("--earliest 10:00 --latest 15:00")
      == CommandResult { stdout: example_report.utf8_lossy() }
  })
}

test "the README's sheet" with scenarios {
  with_example(() => {
    lines = run_with("--start '2027-04-10 10:00'").stdout
      .lines()
      .map(line => if line.is_empty() { "" } else { "    {line}" })
    expect lines.size > 20 and readme.contains(lines.join("\n"))
  })
}

test "each option has its effect" with scenarios {
  with_example(() => {
    noon = "--earliest 12:00 --latest 12:00"
    expect run_with(noon).stdout.contains("Starts: 1 favorable, 1 over a limit, 1 not rated")
    expect run_with("{noon} --follow 60").stdout.contains(" 0 not rated")
    expect run_with("{noon} --shift 180").stdout.contains("Starts: 0 favorable")
    expect run_with("{noon} --shift 0").stdout.contains("Winds:  1, as forecast\n")
    expect run_with("{noon} --shift-step 10").stdout.contains("Winds:  5, ")
    expect run_with("{noon} --average 1440").stdout.contains("Starts: 2 favorable")
    expect run_with("--earliest 12:00 --latest 12:30 --interval 25").stdout.contains("10 12:25")
  })
}

test "taking away any hour of a favorable start's forecast leaves it unrated" with scenarios {
  with_example(() => {
    for hour in 12..=15 {
      rows = forecast_csv.utf8_lossy()
      kept = rows.lines().filter(row => not row.starts_with("2027-04-10,{hour},"))
      write_file("forecast", kept.join("\n"))
      printed = run_with("--earliest 12:00 --latest 12:00").stdout
      expect printed.contains("Starts: 0 favorable, 1 over a limit")
      expect hour == 12 or printed.contains("2027-04-10 12:00  Sat 2027-04-10 {hour}:00")
    }
  })
}

// Returns the best day's row for a burn at 17:00, with a school 860 meters west of it. For three
// hours the smoke drifts east. `night` has the wind's direction and speed in each hour after those.
fn evening_burn(night: [Str]) -> Text {
  write_file("units", under_heading(units_csv, ["Pasture,39.1,-96.6,40,2.5,90,8,60,1000,0,20"]))
  write_file("places", under_heading(places_csv, ["School,35,39.1,-96.61,,"]))
  hours = List.filled_by(3 + night.size, i => {
    weather = if i < 3 { "270,3,E,500" } else { "{night[i - 3]},F,400" }
    "2027-04-{10 + (17 + i) / 24},{(17 + i) % 24},{weather}"
  })

  write_file("forecast", under_heading(forecast_csv, hours))
  printed = run_with("--earliest 17:00 --latest 17:00 --shift 0").stdout
  printed.lines()[8].words().list().join(" ")
}

fn under_heading(example: [u8], rows: [Text]) -> Text {
  example.utf8_lossy().lines()[0] + "\n" + rows.join("\n")
}

test "smoke that the forecast's later wind brings back is counted" with scenarios {
  with_example(() => {
    expect evening_burn(["90,3", "90,3", "90,3", "90,3", "90,8", "90,8"])
      == "1 Sat 2027-04-10 17:00 over limit 2,424.6% 848.6 35 School as forecast"
  })
}

test "smoke that waits out a calm night is counted when it comes back" with scenarios {
  with_example(() => {
    expect evening_burn(["0,0", "0,0", "0,0", "0,0", "90,8", "90,8"])
      == "1 Sat 2027-04-10 17:00 over limit 1,328.7% 465.1 35 School as forecast"
  })
}

test "a start isn't rated if its smoke is on its way back as the forecast ends" with scenarios {
  with_example(() => {
    expect evening_burn(["90,3", "90,3"]) == "Sat 2027-04-10 not rated"
    expect evening_burn(["270,3", "270,3"])
      == "1 Sat 2027-04-10 17:00 favorable* 0.0% 0.0 none is reached"
  })
}

fn write_units(rows: [Text]) { write_file("units", under_heading(units_csv, rows)) }
fn write_places(rows: [Text]) { write_file("places", under_heading(places_csv, rows)) }

// It begins at this hour of 2027-04-10. Each spell is a number of hours, and their weather.
fn write_forecast(first_hour: Int, spells: [(Int, Str)]) {
  var rows = List<Text>()
  for (hours, weather) in spells {
    for _ in 0..hours {
      hour = first_hour + rows.size
      rows.push("2027-04-{10 + hour / 24},{hour % 24},{weather}")
    }
  }

  write_file("forecast", under_heading(forecast_csv, rows))
}

fn write_narrow_plume() {
  write_units(["Strip,39.1,-96.6,5,2.5,90,8,60,1000,0,20"])
  write_forecast(18, [(3, "270,6,E,900"), (23, "270,8,D,2000")])
  write_places(["School,160,39.09804,-96.54211,,"])
}

test "every degree is tested, so a narrow plume doesn't pass between two winds" with scenarios {
  with_example(() => {
    write_narrow_plume()
    expected = """
      Units:  1, making 81,647 g of smoke in 20 puffs
      Places: 1, up to 3.1 miles from a unit
      Winds:  41, as forecast and shifted up to 20° either way
      Smoke:  the highest 15-minute average, in µg/m³
      Starts: 0 favorable, 1 over a limit, 1 not rated

      Best start each day
      Rank  Start                 Verdict     Of limit  Smoke  Limit  Limiting place  Wind
         1  Sat 2027-04-10 18:00  over limit    133.2%  213.1    160  School          2° clockwise
            Sun 2027-04-11        not rated

      All rated starts, best first
      Rank  Start                 Verdict     Of limit  Smoke  Limit  Limiting place  Wind
         1  Sat 2027-04-10 18:00  over limit    133.2%  213.1    160  School          2° clockwise

      Not rated, since the smoke can't be followed to its end
      Start                 No forecast for
      Sun 2027-04-11 18:00  Sun 2027-04-11 20:00

      This is a planning estimate for the burn leader. Check the weather on the day.

      """

    expect run_with("--earliest 18:00 --latest 18:00") == CommandResult { stdout: expected }
  })
}

test "a step that's given tests just its own winds" with scenarios {
  with_example(() => {
    write_narrow_plume()
    expected = """
      Units:  1, making 81,647 g of smoke in 20 puffs
      Places: 1, up to 3.1 miles from a unit
      Winds:  9, as forecast and shifted up to 20° either way
      Smoke:  the highest 15-minute average, in µg/m³
      Starts: 1 favorable, 0 over a limit, 1 not rated

      Best start each day
      Rank  Start                 Verdict    Of limit  Smoke  Limit  Limiting place  Wind
         1  Sat 2027-04-10 18:00  favorable     92.1%  147.3    160  School          as forecast
            Sun 2027-04-11        not rated

      All rated starts, best first
      Rank  Start                 Verdict    Of limit  Smoke  Limit  Limiting place  Wind
         1  Sat 2027-04-10 18:00  favorable     92.1%  147.3    160  School          as forecast

      Not rated, since the smoke can't be followed to its end
      Start                 No forecast for
      Sun 2027-04-11 18:00  Sun 2027-04-11 20:00

      This is a planning estimate for the burn leader. Check the weather on the day.

      """

    expect run_with("--earliest 18:00 --latest 18:00 --shift-step 5")
      == CommandResult { stdout: expected }
  })
}

test "a place that's over its limit only in the last wind limits the start" with scenarios {
  with_example(() => {
    write_units(["Pasture,39.1,-96.6,40,2.5,90,8,60,1000,0,20"])
    write_forecast(12, [(26, "270,10,D,3000")])
    write_places(["Care home,60,39.08651,-96.56989,,"])
    expected = """
      Units:  1, making 653,174 g of smoke in 20 puffs
      Places: 1, up to 1.9 miles from a unit
      Winds:  41, as forecast and shifted up to 20° either way
      Smoke:  the highest 15-minute average, in µg/m³
      Starts: 0 favorable, 1 over a limit, 1 not rated

      Best start each day
      Rank  Start                 Verdict     Of limit  Smoke  Limit  Limiting place  Wind
         1  Sat 2027-04-10 12:00  over limit    111.9%   67.2     60  Care home       20° clockwise
            Sun 2027-04-11        not rated

      All rated starts, best first
      Rank  Start                 Verdict     Of limit  Smoke  Limit  Limiting place  Wind
         1  Sat 2027-04-10 12:00  over limit    111.9%   67.2     60  Care home       20° clockwise

      Not rated, since the smoke can't be followed to its end
      Start                 No forecast for
      Sun 2027-04-11 12:00  Sun 2027-04-11 14:00

      This is a planning estimate for the burn leader. Check the weather on the day.

      """

    expect run_with("--earliest 12:00 --latest 12:00") == CommandResult { stdout: expected }
  })
}

test "a favorable start has a star unless there's a forecast for 24 hours after the fire"
    with scenarios {
  with_example(() => {
    write_units([
      "Pasture,39.1,-96.6,40,2.5,90,8,60,1000,0,30",
      "Strip,39.098,-96.596,5,2.5,90,8,60,1000,45,15",
    ])
    write_forecast(12, [(25, "270,10,C,4000")])
    write_places(["Olsen home,250,39.09686,-96.55382,,"])
    expected = """
      Units:  2, making 734,821 g of smoke in 45 puffs
      Places: 1, up to 2.5 miles from a unit
      Winds:  1, as forecast
      Smoke:  the highest 15-minute average, in µg/m³
      Starts: 2 favorable, 0 over a limit, 2 not rated

      Best start each day
      Rank  Start                 Verdict    Of limit  Smoke  Limit  Limiting place  Wind
         1  Sat 2027-04-10 12:00  favorable     49.6%  124.0    250  Olsen home      as forecast
            Sun 2027-04-11        not rated

      All rated starts, best first
      Rank  Start                 Verdict     Of limit  Smoke  Limit  Limiting place  Wind
         1  Sat 2027-04-10 12:00  favorable      49.6%  124.0    250  Olsen home      as forecast
         2  Sat 2027-04-10 12:01  favorable*     49.6%  124.0    250  Olsen home      as forecast

      * Followed for less than a day after the fire, so smoke could still come back
      Start                 No forecast for
      Sat 2027-04-10 12:01  Sun 2027-04-11 13:00

      Not rated, since the smoke can't be followed to its end
      Start                 No forecast for
      Sun 2027-04-11 12:00  Sun 2027-04-11 13:00
      Sun 2027-04-11 12:01  Sun 2027-04-11 13:00

      This is a planning estimate for the burn leader. Check the weather on the day.

      """

    expect run_with("--earliest 12:00 --latest 12:01 --interval 1 --shift 0")
      == CommandResult { stdout: expected }
  })
}

test "a starred start keeps its rank, and one that's over a limit has no star" with scenarios {
  with_example(() => {
    write_units(["Pasture,39.1,-96.6,40,2.5,90,8,60,1000,0,20"])
    write_forecast(15, [
      (1, "90,8,D,2000"),
      (1, "270,8,C,3000"),
      (3, "270,3,E,500"),
      (1, "90,,F,400"),
      (2, "90,3,F,400"),
    ])
    write_places(["School,35,39.1,-96.60997,,", "Olsen home,900,39.1,-96.57682,,"])
    expected = """
      Units:  1, making 653,174 g of smoke in 20 puffs
      Places: 2, up to 1.2 miles from a unit
      Winds:  1, as forecast
      Smoke:  the highest 15-minute average, in µg/m³
      Starts: 1 favorable, 2 over a limit, 1 not rated

      Best start each day
      Rank  Start                 Verdict     Of limit  Smoke  Limit  Limiting place  Wind
         1  Sat 2027-04-10 16:00  favorable*     80.9%  727.9    900  Olsen home      as forecast

      All rated starts, best first
      Rank  Start                 Verdict      Of limit    Smoke  Limit  Limiting place  Wind
         1  Sat 2027-04-10 16:00  favorable*      80.9%    727.9    900  Olsen home      as forecast
         2  Sat 2027-04-10 17:00  over limit   1,047.8%  9,430.0    900  Olsen home      as forecast
         3  Sat 2027-04-10 15:00  over limit  14,134.2%  4,947.0     35  School          as forecast

      * Followed for less than a day after the fire, so smoke could still come back
      Start                 No forecast for
      Sat 2027-04-10 16:00  Sat 2027-04-10 20:00

      Not rated, since the smoke can't be followed to its end
      Start                 No forecast for
      Sat 2027-04-10 18:00  Sat 2027-04-10 20:00

      This is a planning estimate for the burn leader. Check the weather on the day.

      """

    expect run_with("--earliest 15:00 --latest 18:00 --shift 0")
      == CommandResult { stdout: expected }

    // The star was needed, as the missing hour's east wind shows.
    write_forecast(16, [
      (1, "270,8,C,3000"),
      (3, "270,3,E,500"),
      (9, "90,3,F,400"),
      (3, "90,8,D,2000"),
    ])
    best = run_with("--earliest 16:00 --latest 16:00 --shift 0").stdout.lines()[8]
    expect best.contains("16:00  over limit") and best.contains("School")
  })
}

test "each place that's close to a unit is listed with it" with scenarios {
  with_example(() => {
    write_units([
      "Pasture,39.1,-96.6,40,2.5,90,8,60,1000,0,20", "Strip,39.103,-96.6,10,2.5,90,8,60,1000,10,10",
    ])
    write_forecast(12, [(4, "270,10,C,4000")])
    write_places([
      "Olsen home,90,39.09627,-96.6,,",
      "County road,250,39.094,-96.602,39.109,-96.602",
      "Alvarez home,90,39.09649,-96.6,,",
    ])
    expected = """
      Units:  2, making 816,468 g of smoke in 30 puffs
      Places: 3, up to 0.6 miles from a unit
      Winds:  1, as forecast
      Smoke:  the highest 15-minute average, in µg/m³
      Starts: 0 favorable, 1 over a limit, 0 not rated

      Best start each day
      Rank  Start                 Verdict     Of limit  Smoke  Limit  Limiting place  Wind
         1  Sat 2027-04-10 12:00  over limit    288.9%  722.1    250  County road     as forecast

      Close to a unit, so the reading is rough
      Place         Unit
      Olsen home    Pasture
      County road   Pasture
      County road   Strip
      Alvarez home  Pasture

      All rated starts, best first
      Rank  Start                 Verdict     Of limit  Smoke  Limit  Limiting place  Wind
         1  Sat 2027-04-10 12:00  over limit    288.9%  722.1    250  County road     as forecast

      This is a planning estimate for the burn leader. Check the weather on the day.

      """

    expect run_with("--earliest 12:00 --latest 12:00 --shift 0")
      == CommandResult { stdout: expected }
  })
}

test "close places are listed even if no start is rated" with scenarios {
  with_example(() => {
    write_units(["Pasture,39.1,-96.6,160,2.5,90,8,60,1000,0,20"])
    write_forecast(12, [(1, "270,6,B,4000")])
    write_places(["Alvarez home,90,39.1,-96.60467,,"])
    expected = """
      Units:  1, making 2,612,693 g of smoke in 20 puffs
      Places: 1, up to 0.3 miles from a unit
      Winds:  41, as forecast and shifted up to 20° either way
      Smoke:  the highest 15-minute average, in µg/m³
      Starts: 0 favorable, 0 over a limit, 1 not rated

      Best start each day
      Rank  Start           Verdict    Of limit  Smoke  Limit  Limiting place  Wind
            Sat 2027-04-10  not rated

      Close to a unit, so the reading is rough
      Place         Unit
      Alvarez home  Pasture

      Not rated, since the smoke can't be followed to its end
      Start                 No forecast for
      Sat 2027-04-10 12:00  Sat 2027-04-10 13:00

      This is a planning estimate for the burn leader. Check the weather on the day.

      """

    expect run_with("--earliest 12:00 --latest 12:00") == CommandResult { stdout: expected }
  })
}

test "a mistake is reported, and nothing is printed" with scenarios {
  with_example(() => {
    expect run_command("units nowhere places") == refusal("nowhere: no such file or folder")
    hint = "no field matches 'name' or 'limit_ug_m3' or 'latitude' or some more"
    expect run_command("units places forecast")
      == refusal("places: date: there's no column with this name ({hint}), on line 1")
    expect run_with("--earliest 22:00") == refusal("no starting time is in the forecast's hours")

    backward = run_with("--earliest 15:00 --latest 10:00")
    expect backward.exit_code == 2 and backward.stderr.contains("--earliest is after --latest")
    for options in ["--interval 0", "--shift 181", "--shift-step 0", "--average 0", "--follow -1"] {
      expect run_with(options).exit_code == 2
    }
  })
}

test "a name that isn't UTF-8 is reported with its line" with scenarios {
  with_example(() => {
    write_file("places", concat([places_csv, "Pe", [0xf1], "a home,90,39.1,-96.5,,\n"]))
    expect run_with("") == refusal("places: it isn't UTF-8 text, on line 7")
  })
}

table Input | path: Str  | contents: [u8] {
  units     | "units"    | units_csv
  forecast  | "forecast" | forecast_csv
  places    | "places"   | places_csv
}

test "a damaged file gives a report or a refusal" (input: Input, position: u16, new_byte: u8?)
    with scenarios {
  var damaged = copy input.contents
  index = Int(position) % damaged.size
  if new_byte is some(byte) { damaged[index] = byte } else { damaged.truncate(index) }
  with_example(() => {
    write_file("{input.path}", damaged)
    outcome = run_with("--earliest 12:00 --latest 12:00 --shift 0")
    expect (outcome.exit_code, outcome.stdout.is_empty(), outcome.stderr.is_empty()) is (
      0,
      false,
      true,
    ) | (2, true, false)

    // A mistake is put down to the file that has it, and to a line unless it has no rows.
    if outcome.exit_code == 2
        and outcome != refusal("no starting time is in the forecast's hours") {
      expect outcome.stderr.starts_with("burnplan: {input.path}: ")
      expect outcome.stderr.contains(", on line ")
        or outcome.stderr.ends_with("there are no rows\n")
    }
  })
}

type BlankLines = Int where 0 <= it <= 3

test "a spoiled cell is reported on its own line" (
  input: Input,
  row: u8,
  column: u8,
  blank_lines: BlankLines,
  has_spaces: Bool,
) with scenarios {
  var rows = input.contents.utf8_lossy().lines().map(line => line.split(',').map(cell => "{cell}"))
  (r, c) = (Int(row) % rows.size, Int(column) % rows[0].size)
  rows[r][c] = if rows[0][c] == "name" { "" } else { "?" }
  lines = rows.map(cells => cells.join(if has_spaces { ", " } else { "," }))
  with_example(() => {
    write_file("{input.path}", "\n".repeat(blank_lines) + lines.join("\n"))
    outcome = run_with("")
    expect outcome.exit_code == 2 and outcome.stderr.starts_with("burnplan: {input.path}: ")
    expect outcome.stderr.ends_with(", on line {blank_lines + r + 1}\n")
  })
}

test "a start that can't be rated has a sheet with no list of places" with scenarios {
  with_example(() => {
    write_units(["Home forty,39.1,-96.6,40,2.5,90,8,60,1000,0,40"])
    write_forecast(10, [(2, "270,12,C,3000"), (1, "270,12,C,"), (1, "270,12,C,3000")])
    write_places(["School,35,39.1,-96.575,,", "Barn,2000,39.1,-96.598,,"])
    expected = """
      Units:  1, making 653,174 g of smoke in 40 puffs
      Places: 2, up to 1.3 miles from a unit
      Winds:  41, as forecast and shifted up to 20° either way
      Smoke:  the highest 15-minute average, in µg/m³
      Start:  Sat 2027-04-10 10:00, not rated

      Close to a unit, so the reading is rough
      Place  Unit
      Barn   Home forty

      Not rated, since the smoke can't be followed to its end
      Start                 No forecast for
      Sat 2027-04-10 10:00  Sat 2027-04-10 12:00

      This is a planning estimate for the burn leader. Check the weather on the day.

      """

    expect run_with("--start '2027-04-10 10:00'") == CommandResult { stdout: expected }
  })
}

test "a start is refused if it's malformed, or in an hour that has no row" with scenarios {
  with_example(() => {
    write_forecast(10, [(2, "270,12,C,3000"), (1, "270,12,C,"), (1, "270,12,C,3000")])
    for start in ["2027-04-10 14:00", "2027-04-10 09:59", "9999-12-31 23:59"] {
      expect run_with("--start '{start}'")
        == refusal("--start {start} isn't in the forecast's hours")
    }

    for start in [
      "",
      "10:00",
      "2027-04-10",
      "2027-04-10T10:00",
      "2027-04-31 10:00",
      "2027-04-10 24:00",
      "2027-04-10 10:60",
      "2027-04-10 10:00:30",
      "2027-04-10 10:00 pm",
    ] {
      expect run_with("--start '{start}'")
        == refusal(`--start needs a date and a time, as in "2027-04-10 10:00"`)
    }

    // A row with an empty cell is still a row, and so is the last one in its last minute.
    for start in ["2027-04-10 12:00", "2027-04-10 13:59"] {
      expect run_with("--start '{start}'").stdout.contains("Start:  Sat {start}, not rated\n")
    }
  })
}

test "the schedule's options don't affect a sheet" with scenarios {
  with_example(() => {
    sheet = run_with("--start '2027-04-10 12:07' --shift 0")
    expect sheet.stdout.contains("Start:  Sat 2027-04-10 12:07, with its smoke followed until ")
    for options in ["--earliest 22:00", "--earliest 15:00 --latest 10:00", "--interval 1440"] {
      expect run_with("--start '2027-04-10 12:07' --shift 0 {options}") == sheet
    }
  })
}

// Returns the rest of the first line that begins with these words, with single spaces.
fn row_after(printed: Str, words: Str) -> Text {
  lines = printed.lines().map(line => line.words().list().join(" "))
  lines.filter_map(line => line.strip_prefix("{words} ").map(rest => "{rest}")).first()
    else panic("no line begins with {words}")
}

test "a sheet has the ranking's verdict, reading and limiting place" with scenarios {
  (day, clock) = each(("Fri 2027-04-09", "14:00"), ("Sat 2027-04-10", "12:07"))
  options = each("--shift-step 10", "--shift 3 --average 60 --follow 30")
  with_example(() => {
    sheet = run_with("--start '{day[4..]} {clock}' {options}").stdout
    ranking = run_with("--earliest {clock} --latest {clock} {options}").stdout
    expect ranking.words()
      .list()
      .join(" ")
      .contains("{day} {clock} {row_after(sheet, "all units")} ")
  })
}

test "a row without a name is the ranking's, with that name's rows out of the file" with scenarios {
  rows: List<Text> = [
    "Strip,39.1,-96.59,2,2.5,90,8,0,0,5,5",
    "Pasture,39.1,-96.6,40,2.5,90,8,60,1000,0,10",
    "Strip,39.1,-96.59,2,0.5,90,8,0,0,70,5",
    "Draw,39.102,-96.6,10,2.5,90,8,60,600,20,5",
  ]

  with_example(() => {
    write_units(rows)
    write_forecast(12, [(25, "270,15,C,4000")])
    write_places(["School,900,39.1,-96.56,,", "Highway,9000,39.09,-96.58,39.11,-96.58"])
    sheet = run_with("--start '2027-04-10 12:00' --shift 1").stdout
    names = ["Strip", "Pasture", "Draw"]
    expect sheet.lines().filter_map(line => line.strip_prefix("without ")?.cut(' ').0) == names
    for name in names {
      write_units(rows.filter(row => not row.starts_with(name)))
      ranking = run_with("--earliest 12:00 --latest 12:00 --shift 1").stdout
      expect row_after(sheet, "without {name}") == row_after(ranking, "1 Sat 2027-04-10 12:00")
    }

    // The fire is out sooner without the last unit, so the forecast lasts for a day after it.
    expect row_after(sheet, "all units").starts_with("favorable* ")
    expect row_after(sheet, "without Strip").starts_with("favorable ")
  })
}

test "one line says that no minute is smoky anywhere" with scenarios {
  with_example(() => {
    write_units(["Home forty,39.1,-96.6,40,2.5,90,8,60,1000,0,40"])
    write_forecast(10, [(4, "270,12,C,3000")])
    write_places(["West farm,90,39.11,-96.64,,"])
    expected = """
      Units:  1, making 653,174 g of smoke in 40 puffs
      Places: 1, up to 2.3 miles from a unit
      Winds:  1, as forecast
      Smoke:  the highest 15-minute average, in µg/m³
      Start:  Sat 2027-04-10 10:00, with its smoke followed until Sat 2027-04-10 14:00

      Verdict for this start
      Burn       Verdict     Of limit  Smoke  Limit  Limiting place   Wind
      all units  favorable*      0.0%    0.0         none is reached

      No place has a minute of smoke above 10 µg/m³ or its limit

      * Followed for less than a day after the fire, so smoke could still come back
      Start                 No forecast for
      Sat 2027-04-10 10:00  Sat 2027-04-10 14:00

      This is a planning estimate for the burn leader. Check the weather on the day.

      """

    expect run_with("--start '2027-04-10 10:00' --shift 0") == CommandResult { stdout: expected }
  })
}

test "a notice needs a start, and is from 1 to 1,000,000" with scenarios {
  with_example(() => {
    for options in ["--notice 20", "--notice 10"] {
      alone = run_with(options)
      expect alone.exit_code == 2 and alone.stdout == "" and alone.stderr.contains("--start")
    }

    noon = "--start '2027-04-10 12:00' --shift 0"
    for notice in ["0", "1000001", "2.5"] {
      refused = run_with("{noon} --notice {notice}")
      expect refused.exit_code == 2 and refused.stderr.contains("--notice")
    }

    expect run_with("{noon} --notice 1").exit_code == 0
    expect run_with("{noon} --notice 1000000").stdout.contains(" above 1,000,000 µg/m³ or ")
  })
}

test "a sheet has the verdicts, the smoky places, their spells and any row's star" with scenarios {
  with_example(() => {
    write_units([
      "North pasture,39.104,-96.6,40,2.5,90,8,60,1000,0,60",
      "Creek strip,39.098,-96.596,12,3.0,85,8,60,600,45,30",
    ])
    write_forecast(9, [
      (1, "290,5,D,900"),
      (1, "300,7,C,1800"),
      (1, "315,9,C,3000"),
      (1, "330,10,B,4200"),
      (1, "340,11,B,5000"),
      (1, "345,12,C,5200"),
      (1, "345,11,C,5000"),
      (1, "350,9,C,4500"),
      (1, "355,7,D,3000"),
      (1, "10,5,E,900"),
      (1, "20,4,F,400"),
    ])
    write_places([
      "Elementary school,35,39.135,-96.585,,",
      "Alvarez home,90,39.101,-96.632,,",
      "Olsen home,90,39.071,-96.622,,",
      "Care home,35,39.082,-96.52,,",
      "Highway,250,39.06,-96.565,39.15,-96.56",
    ])
    expected = """
      Units:  2, making 875,253 g of smoke in 90 puffs
      Places: 5, up to 4.6 miles from a unit
      Winds:  41, as forecast and shifted up to 20° either way
      Smoke:  the highest 15-minute average, in µg/m³
      Start:  Sat 2027-04-10 10:00, with its smoke followed until Sat 2027-04-10 20:00

      Verdict for this start
      Burn                   Verdict     Of limit  Smoke  Limit  Limiting place  Wind
      all units              over limit    220.9%   77.3     35  Care home       20° counterclockwise
      without North pasture  favorable*     55.3%  138.1    250  Highway         20° counterclockwise
      without Creek strip    over limit    204.3%   71.6     35  Care home       11° counterclockwise

      Places with a minute of smoke above 10 µg/m³ or their limit, worst first
      Place      Of limit  Smoke  Limit  As forecast  Wind
      Care home    220.9%   77.3     35          6.9  20° counterclockwise
      Highway       75.3%  188.3    250        184.6  7° counterclockwise

      When to expect it, in any tested wind
      From                  Until                 Place      Miles along the road
      Sat 2027-04-10 10:14  Sat 2027-04-10 11:37  Highway    0.0 to 3.3
      Sat 2027-04-10 10:35  Sat 2027-04-10 11:34  Care home

      * Followed for less than a day after the fire, so smoke could still come back
      Start                 No forecast for
      Sat 2027-04-10 10:00  Sat 2027-04-10 20:00

      This is a planning estimate for the burn leader. Check the weather on the day.

      """

    expect run_with("--start '2027-04-10 10:00'") == CommandResult { stdout: expected }
  })
}

test "smoke that comes back has a spell and a stretch of its own" with scenarios {
  with_example(() => {
    write_units(["Home forty,39.1,-96.6,40,0.84,80,6,70,1500,0,40"])
    write_forecast(15, [
      (1, "270,5,C,3000"),
      (1, "270,4,D,2500"),
      (1, "100,4,D,1500"),
      (1, "100,6,D,1200"),
      (1, "100,8,D,1200"),
      (2, "100,10,D,1200"),
    ])
    write_places([
      "School,90,39.1,-96.575,,",
      "County road,250,39.05,-96.58,39.15,-96.58",
      "West farm,90,39.11,-96.64,,",
      "South farm,90,39.04,-96.6,,",
    ])
    expected = """
      Units:  1, making 146,311 g of smoke in 40 puffs
      Places: 4, up to 4.1 miles from a unit
      Winds:  5, as forecast and shifted up to 10° either way
      Smoke:  the highest 15-minute average, in µg/m³
      Start:  Sat 2027-04-10 15:20, with its smoke followed until Sat 2027-04-10 22:00

      Verdict for this start
      Burn       Verdict     Of limit  Smoke  Limit  Limiting place  Wind
      all units  over limit    149.2%  134.3     90  School          as forecast

      Places with a minute of smoke above 10 µg/m³ or their limit, worst first
      Place        Of limit  Smoke  Limit  As forecast  Wind
      School         149.2%  134.3     90        134.3  as forecast
      County road     68.6%  171.4    250        171.4  as forecast
      West farm       15.2%   13.7     90          9.2  10° counterclockwise

      When to expect it, in any tested wind
      From                  Until                 Place        Miles along the road
      Sat 2027-04-10 15:31  Sat 2027-04-10 16:19  County road  2.9 to 4.0
      Sat 2027-04-10 15:34  Sat 2027-04-10 16:23  School
      Sat 2027-04-10 17:41  Sat 2027-04-10 18:06  School
      Sat 2027-04-10 17:42  Sat 2027-04-10 18:21  County road  3.3 to 5.1
      Sat 2027-04-10 18:22  Sat 2027-04-10 18:44  West farm

      This is a planning estimate for the burn leader. Check the weather on the day.

      """

    expect run_with("--start '2027-04-10 15:20' --shift 10 --shift-step 5")
      == CommandResult { stdout: expected }
  })
}

test "a place's level is the lower of the notice and its limit, and a clear hour ends a spell"
    with scenarios {
  with_example(() => {
    write_units(["Ditch,39.1,-96.6,2,0.5,90,8,0,0,0,3", "Ditch,39.1,-96.6,2,0.5,90,8,0,0,63,3"])
    write_forecast(10, [(5, "180,10,C,3000")])
    write_places([
      "Shop,2000,39.112,-96.6,,",
      "Clinic,35,39.112,-96.6,,",
      "Lee home,90,39.106,-96.6,,",
      "Day care,35,39.112,-96.6,,",
    ])
    expected = """
      Units:  2, making 13,064 g of smoke in 6 puffs
      Places: 4, up to 0.8 miles from a unit
      Winds:  5, as forecast and shifted up to 10° either way
      Smoke:  the highest 60-minute average, in µg/m³
      Start:  Sat 2027-04-10 10:07, with its smoke followed until Sat 2027-04-10 15:00

      Verdict for this start
      Burn       Verdict     Of limit  Smoke  Limit  Limiting place  Wind
      all units  favorable*     38.6%   34.8     90  Lee home        as forecast

      Places with a minute of smoke above 300 µg/m³ or their limit, worst first
      Place     Of limit  Smoke  Limit  As forecast  Wind
      Lee home     38.6%   34.8     90         34.8  as forecast
      Clinic       27.9%    9.8     35          9.8  as forecast
      Day care     27.9%    9.8     35          9.8  as forecast

      When to expect it, in any tested wind
      From                  Until                 Place     Miles along the road
      Sat 2027-04-10 10:09  Sat 2027-04-10 10:12  Lee home
      Sat 2027-04-10 10:11  Sat 2027-04-10 11:18  Clinic
      Sat 2027-04-10 10:11  Sat 2027-04-10 11:18  Day care
      Sat 2027-04-10 11:12  Sat 2027-04-10 11:15  Lee home

      * Followed for less than a day after the fire, so smoke could still come back
      Start                 No forecast for
      Sat 2027-04-10 10:07  Sat 2027-04-10 15:00

      This is a planning estimate for the burn leader. Check the weather on the day.

      """

    expect run_with(
      "--start '2027-04-10 10:07' --notice 300 --average 60 --shift 10 --shift-step 5 --earliest 14:00 --latest 15:00"
    ) == CommandResult { stdout: expected }
  })
}

test "rows that share a name go out together" with scenarios {
  with_example(() => {
    write_units([
      "Hay meadow,39.1,-96.6,20,2.51,90,8,60,800,0,30",
      "Draw,39.106,-96.6,8,3.01,85,8,0,0,20,20",
      "Hay meadow,39.1,-96.6,20,0.31,90,14,0,0,30,60",
    ])
    write_forecast(11, [(27, "270,10,C,3500")])
    write_places([
      "Novak home,90,39.1,-96.54,,",
      "Church,90,39.112,-96.545,,",
      "Barn,2000,39.1,-96.6031,,",
    ])
    expected = """
      Units:  3, making 547,310 g of smoke in 110 puffs
      Places: 3, up to 3.2 miles from a unit
      Winds:  3, as forecast and shifted up to 10° either way
      Smoke:  the highest 15-minute average, in µg/m³
      Start:  Sat 2027-04-10 11:30, with its smoke followed until Sun 2027-04-11 13:00

      Verdict for this start
      Burn                Verdict     Of limit  Smoke  Limit  Limiting place  Wind
      all units           over limit    111.2%  100.1     90  Church          10° counterclockwise
      without Hay meadow  favorable      76.0%   68.4     90  Church          10° counterclockwise
      without Draw        favorable      87.2%   78.5     90  Novak home      as forecast

      Close to a unit, so the reading is rough
      Place  Unit
      Barn   Hay meadow
      Barn   Hay meadow

      Places with a minute of smoke above 10 µg/m³ or their limit, worst first
      Place       Of limit  Smoke  Limit  As forecast  Wind
      Church        111.2%  100.1     90         23.0  10° counterclockwise
      Novak home    101.0%   90.9     90         90.9  as forecast

      When to expect it, in any tested wind
      From                  Until                 Place       Miles along the road
      Sat 2027-04-10 11:47  Sat 2027-04-10 13:16  Novak home
      Sat 2027-04-10 11:47  Sat 2027-04-10 12:30  Church

      This is a planning estimate for the burn leader. Check the weather on the day.

      """

    expect run_with("--start '2027-04-10 11:30' --shift 10 --shift-step 10")
      == CommandResult { stdout: expected }
  })
}

fn write_rows(rows: [Text]) { write_file("forecast", under_heading(forecast_csv, rows)) }

fn write_every_third_hour() {
  write_rows([
    "2027-04-10,9,300,7,C,1800",
    "2027-04-10,12,330,10,B,4200",
    "2027-04-10,15,345,11,C,5000",
    "2027-04-10,18,10,5,E,900",
  ])
}

fn write_strip_and_homes() {
  write_units(["Creek strip,39.098,-96.596,12,3,85,8,60,600,0,20"])
  write_places([
    "Elementary school,35,39.135,-96.585,,",
    "Alvarez home,90,39.101,-96.632,,",
    "Olsen home,90,39.071,-96.622,,",
    "Care home,35,39.082,-96.52,,",
  ])
}

test "with a forecast step, a row holds until the next, and the last for one step" with scenarios {
  with_example(() => {
    write_every_third_hour()
    expected = """
      Units:  2, making 875,253 g of smoke in 90 puffs
      Places: 5, up to 4.6 miles from a unit
      Winds:  5, as forecast and shifted up to 20° either way
      Smoke:  the highest 15-minute average, in µg/m³
      Starts: 2 favorable, 1 over a limit, 1 not rated

      Best start each day
      Rank  Start                 Verdict     Of limit  Smoke  Limit  Limiting place  Wind
         1  Sat 2027-04-10 13:00  favorable*     30.9%   77.3    250  Highway         20° counterclockwise

      All rated starts, best first
      Rank  Start                 Verdict     Of limit  Smoke  Limit  Limiting place  Wind
         1  Sat 2027-04-10 13:00  favorable*     30.9%   77.3    250  Highway         20° counterclockwise
         2  Sat 2027-04-10 16:00  favorable*     48.7%  121.7    250  Highway         20° counterclockwise
         3  Sat 2027-04-10 10:00  over limit    294.5%  103.1     35  Care home       10° counterclockwise

      * Followed for less than a day after the fire, so smoke could still come back
      Start                 No forecast for
      Sat 2027-04-10 13:00  Sat 2027-04-10 21:00
      Sat 2027-04-10 16:00  Sat 2027-04-10 21:00

      Not rated, since the smoke can't be followed to its end
      Start                 No forecast for
      Sat 2027-04-10 19:00  Sat 2027-04-10 21:00

      This is a planning estimate for the burn leader. Check the weather on the day.

      """

    options = "--forecast-step 3 --earliest 10:00 --latest 19:00 --interval 180 --shift-step 10"
    expect run_with(options) == CommandResult { stdout: expected }
  })
}

test "rows in any order hold past midnight" with scenarios {
  with_example(() => {
    write_strip_and_homes()
    write_rows([
      "2027-04-11,6,20,7,D,1500",
      "2027-04-10,12,330,10,B,4200",
      "2027-04-11,12,120,9,B,4000",
      "2027-04-11,0,15,6,E,600",
      "2027-04-10,18,350,8,D,1500",
    ])
    expected = """
      Units:  1, making 222,079 g of smoke in 20 puffs
      Places: 4, up to 4.2 miles from a unit
      Winds:  5, as forecast and shifted up to 20° either way
      Smoke:  the highest 15-minute average, in µg/m³
      Starts: 3 favorable, 3 over a limit, 0 not rated

      Best start each day
      Rank  Start                 Verdict     Of limit  Smoke  Limit  Limiting place  Wind
         1  Sat 2027-04-10 20:00  favorable*      0.1%    0.1     90  Olsen home      20° clockwise
         3  Sun 2027-04-11 15:00  favorable*     81.0%   72.9     90  Alvarez home    20° counterclockwise

      All rated starts, best first
      Rank  Start                 Verdict     Of limit  Smoke  Limit  Limiting place  Wind
         1  Sat 2027-04-10 20:00  favorable*      0.1%    0.1     90  Olsen home      20° clockwise
         2  Sat 2027-04-10 15:00  favorable       0.2%    0.1     35  Care home       20° counterclockwise
         3  Sun 2027-04-11 15:00  favorable*     81.0%   72.9     90  Alvarez home    20° counterclockwise
         4  Sun 2027-04-11 10:00  over limit    308.9%  278.0     90  Olsen home      20° clockwise
         5  Sun 2027-04-11 00:00  over limit    783.1%  704.8     90  Olsen home      20° clockwise
         6  Sun 2027-04-11 05:00  over limit    783.1%  704.8     90  Olsen home      20° clockwise

      * Followed for less than a day after the fire, so smoke could still come back
      Start                 No forecast for
      Sat 2027-04-10 20:00  Sun 2027-04-11 18:00
      Sun 2027-04-11 15:00  Sun 2027-04-11 18:00

      This is a planning estimate for the burn leader. Check the weather on the day.

      """

    expect run_with("--forecast-step 6 --interval 300 --shift-step 10")
      == CommandResult { stdout: expected }
  })
}

test "rows may be closer than the step, and a sheet may start in a held hour" with scenarios {
  with_example(() => {
    write_rows([
      "2027-04-10,9,290,5,D,900",
      "2027-04-10,10,300,7,C,1800",
      "2027-04-10,11,315,9,C,3000",
      "2027-04-10,12,280,10,B,4200",
      "2027-04-10,15,320,11,C,5000",
      "2027-04-10,18,340,8,D,1500",
    ])
    expected = """
      Units:  2, making 875,253 g of smoke in 90 puffs
      Places: 5, up to 4.6 miles from a unit
      Winds:  9, as forecast and shifted up to 20° either way
      Smoke:  the highest 15-minute average, in µg/m³
      Start:  Sat 2027-04-10 14:05, with its smoke followed until Sat 2027-04-10 21:00

      Verdict for this start
      Burn                   Verdict     Of limit  Smoke  Limit  Limiting place  Wind
      all units              favorable*     78.3%   27.4     35  Care home       20° counterclockwise
      without North pasture  favorable*     40.6%  101.5    250  Highway         20° counterclockwise
      without Creek strip    favorable*     55.7%   19.5     35  Care home       20° counterclockwise

      Places with a minute of smoke above 10 µg/m³ or their limit, worst first
      Place      Of limit  Smoke  Limit  As forecast  Wind
      Care home     78.3%   27.4     35         12.9  20° counterclockwise
      Highway       50.0%  124.9    250        104.3  20° counterclockwise

      When to expect it, in any tested wind
      From                  Until                 Place      Miles along the road
      Sat 2027-04-10 14:15  Sat 2027-04-10 15:38  Highway    0.0 to 4.0
      Sat 2027-04-10 14:32  Sat 2027-04-10 15:26  Care home

      * Followed for less than a day after the fire, so smoke could still come back
      Start                 No forecast for
      Sat 2027-04-10 14:05  Sat 2027-04-10 21:00

      This is a planning estimate for the burn leader. Check the weather on the day.

      """

    expect run_with("--forecast-step 3 --start '2027-04-10 14:05' --shift-step 5")
      == CommandResult { stdout: expected }
  })
}

test "without a forecast step, a row holds for its own hour alone" with scenarios {
  with_example(() => {
    write_strip_and_homes()
    write_every_third_hour()
    expected = """
      Units:  1, making 222,079 g of smoke in 20 puffs
      Places: 4, up to 4.2 miles from a unit
      Winds:  5, as forecast and shifted up to 20° either way
      Smoke:  the highest 15-minute average, in µg/m³
      Starts: 0 favorable, 0 over a limit, 4 not rated

      Best start each day
      Rank  Start           Verdict    Of limit  Smoke  Limit  Limiting place  Wind
            Sat 2027-04-10  not rated

      Not rated, since the smoke can't be followed to its end
      Start                 No forecast for
      Sat 2027-04-10 09:00  Sat 2027-04-10 10:00
      Sat 2027-04-10 12:00  Sat 2027-04-10 13:00
      Sat 2027-04-10 15:00  Sat 2027-04-10 16:00
      Sat 2027-04-10 18:00  Sat 2027-04-10 19:00

      This is a planning estimate for the burn leader. Check the weather on the day.

      """

    expect run_with("--shift-step 10") == CommandResult { stdout: expected }
  })
}

test "a start is accepted until the last row's step is up" with scenarios {
  with_example(() => {
    write_strip_and_homes()
    write_every_third_hour()
    expect run_with("--forecast-step 3 --start '2027-04-10 20:59'").stdout
      .contains("Start:  Sat 2027-04-10 20:59, not rated\n")
    expect run_with("--forecast-step 3 --start '2027-04-10 21:00'")
      == refusal("--start 2027-04-10 21:00 isn't in the forecast's hours")
  })
}

test "a forecast step is a whole number from 1 to 12" with scenarios {
  with_example(() => {
    write_strip_and_homes()
    write_every_third_hour()
    for step in ["13", "0", "-3", "1.5", "3h", "''", "99999999999999999999"] {
      refused = run_with("--forecast-step {step}")
      expect refused.exit_code == 2 and refused.stdout == ""
      expect refused.stderr.contains("--forecast-step")
    }

    expect run_with("--forecast-step 1 --shift 0") == run_with("--shift 0")
    expect run_with("--forecast-step 12 --shift 0").stdout.contains("Sun 2027-04-11 06:00\n")
    expect run_command("--help").stdout.contains("--forecast-step")
  })
}

test "with a forecast step, two rows for the same hour are still a mistake" with scenarios {
  with_example(() => {
    write_rows([9, 10, 9].map(hour => "2027-04-10,{hour},300,7,C,1800"))
    expect run_with("--forecast-step 3")
      == refusal("forecast: Sat 2027-04-10 09:00 is listed twice, on line 4")
  })
}

test "no start is rated on the weather of a row that was skipped" with scenarios {
  with_example(() => {
    write_strip_and_homes()
    write_rows([9, 12, 18].map(hour => "2027-04-10,{hour},330,10,B,4200"))
    printed = run_with("--forecast-step 3 --earliest 14:00 --latest 17:00 --shift 0").stdout
    expect printed.contains("Starts: 0 favorable, 0 over a limit, 1 not rated")
    expect printed.contains("Sat 2027-04-10 14:00  Sat 2027-04-10 15:00")
    expect run_with("--forecast-step 3 --start '2027-04-10 15:00'")
      == refusal("--start 2027-04-10 15:00 isn't in the forecast's hours")
  })
}

test "a row at every step gives the report and the sheets of its hourly copy" (
  step: forecast.Step,
  first_hour: time.Hour,
  minute: u16,
) with scenarios {
  weathers = List.filled_by(1 + Sim.below(4), _ => {
    lid = sim.one_of(["3000", "600", "1500", "4200", ""])
    "{Sim.below(361)},{20 - Sim.below(21)},{sim.one_of(["C", "A", "F"])},{lid}"
  })

  rows = List.filled_by(weathers.size, i => {
    hour = first_hour + i * step
    "2027-04-{10 + hour / 24},{hour % 24},{weathers[i]}"
  })

  // The sheet's start may be up to an hour past the forecast's end.
  begins = clock.at(time.Date { year: 2027, month: 4, day: 10 }, first_hour)
  start = clock.text(begins + Int(minute) * 7 % ((rows.size * step + 1) * 60))
  commands = ["--shift 0 --interval 170", "--shift 0 --start '{start["Sat ".size..]}'"]
  with_example(() => {
    write_strip_and_homes()
    write_forecast(first_hour, weathers.map(weather => (Int(step), weather[..])))
    copied = commands.map(options => run_with(options))
    write_rows(rows.reversed())
    expect commands.map(options => run_with("{options} --forecast-step {step}")) == copied
  })
}

fn line_break_in(file: Str, line: Int) -> CommandResult {
  hint = "a quote opens a cell, so it can't be a ditto mark"
  refusal("{file}: a cell has a line break in it, on line {line} ({hint})")
}

test "ditto marks don't lose a stretch of road" with scenarios {
  with_example(() => {
    write_units(["North pasture,39.104,-96.6,40,2.5,90,8,60,1000,0,60"])
    write_forecast(10, [(5, "300,7,C,1800")])
    write_places([
      "Highway,250,39.040,-96.700,39.060,-96.700",
      `",250,39.060,-96.565,39.150,-96.560`,
      `",250,39.150,-96.700,39.170,-96.700`,
    ])
    expect run_with("") == line_break_in("places", 3)
  })
}

test "ditto marks in a column of remarks don't lose a unit" with scenarios {
  with_example(() => {
    rows = [
      units_csv.utf8_lossy().lines()[0] + ",owner",
      "Ditch,39.1,-96.6,2,0.5,90,8,0,0,0,10,Olsen",
      "Draw,39.106,-96.6,8,3,85,8,0,0,10,20,Olsen",
      `Creek strip,39.098,-96.596,12,3,85,8,60,600,30,30,"`,
      `North pasture,39.104,-96.6,40,2.5,90,8,60,1000,45,60,"`,
    ]

    write_file("units", rows.join("\n"))
    write_forecast(10, [(5, "300,7,C,1800")])
    write_places(["Care home,35,39.082,-96.52,,"])
    expect run_with("") == line_break_in("units", 4)
  })
}

test "a home that's just over one side from a unit's middle is close to it" with scenarios {
  with_example(() => {
    write_units(["Section,39.1,-96.6,640,4,90,15,0,1000,0,30"])
    write_forecast(12, [(5, "270,8,A,2000")])
    write_places([
      "Olsen home,90,39.11823,-96.6,,",
      `"Lee, ""Doc""",35,39.11795,-96.6,,`,
      "Novak home,29,39.0853,-96.6,,",
    ])
    expected = """
      Units:  1, making 31,352,305 g of smoke in 30 puffs
      Places: 3, up to 1.3 miles from a unit
      Winds:  41, as forecast and shifted up to 20° either way
      Smoke:  the highest 15-minute average, in µg/m³
      Starts: 1 favorable, 0 over a limit, 0 not rated

      Best start each day
      Rank  Start                 Verdict     Of limit  Smoke  Limit  Limiting place  Wind
         1  Sat 2027-04-10 12:00  favorable*     99.4%   28.9     29  Novak home      20° clockwise

      Close to a unit, so the reading is rough
      Place       Unit
      Lee, "Doc"  Section
      Novak home  Section

      All rated starts, best first
      Rank  Start                 Verdict     Of limit  Smoke  Limit  Limiting place  Wind
         1  Sat 2027-04-10 12:00  favorable*     99.4%   28.9     29  Novak home      20° clockwise

      * Followed for less than a day after the fire, so smoke could still come back
      Start                 No forecast for
      Sat 2027-04-10 12:00  Sat 2027-04-10 17:00

      This is a planning estimate for the burn leader. Check the weather on the day.

      """

    expect run_with("--earliest 12:00 --latest 12:00") == CommandResult { stdout: expected }
  })
}

test "where shares tie, a sheet has each place's smokiest wind, and the smokiest place first"
    with scenarios {
  with_example(() => {
    write_units(["North pasture,39.104,-96.6,40,2.51,90,8,60,1000,0,60"])
    write_forecast(10, [(5, "300,7,C,1800")])
    write_places([
      "Shop,100000,39.0885,-96.5655,,",
      "Barn,100000,39.085,-96.578,,",
      "Care home,100000,39.082,-96.52,,",
    ])
    expected = """
      Units:  1, making 655,786 g of smoke in 60 puffs
      Places: 3, up to 4.6 miles from a unit
      Winds:  9, as forecast and shifted up to 20° either way
      Smoke:  the highest 15-minute average, in µg/m³
      Start:  Sat 2027-04-10 10:00, with its smoke followed until Sat 2027-04-10 15:00

      Verdict for this start
      Burn       Verdict     Of limit  Smoke    Limit  Limiting place  Wind
      all units  favorable*      0.2%  181.3  100,000  Barn            20° clockwise

      Places with a minute of smoke above 10 µg/m³ or their limit, worst first
      Place      Of limit  Smoke    Limit  As forecast  Wind
      Barn           0.2%  181.3  100,000          1.9  20° clockwise
      Shop           0.2%  157.8  100,000        157.8  as forecast
      Care home      0.1%   72.1  100,000          7.0  10° counterclockwise

      When to expect it, in any tested wind
      From                  Until                 Place      Miles along the road
      Sat 2027-04-10 10:12  Sat 2027-04-10 11:17  Barn
      Sat 2027-04-10 10:15  Sat 2027-04-10 11:21  Shop
      Sat 2027-04-10 10:35  Sat 2027-04-10 11:42  Care home

      * Followed for less than a day after the fire, so smoke could still come back
      Start                 No forecast for
      Sat 2027-04-10 10:00  Sat 2027-04-10 15:00

      This is a planning estimate for the burn leader. Check the weather on the day.

      """

    expect run_with("--start '2027-04-10 10:00' --shift-step 5")
      == CommandResult { stdout: expected }
  })
}

test "where shares tie, the smokiest place limits a start, and tied starts go by time"
    with scenarios {
  with_example(() => {
    write_units(["North pasture,39.104,-96.6,40,2.51,90,8,60,1000,0,60"])
    write_forecast(10, [(5, "300,7,C,1800")])
    write_places([
      "Shop,100000,39.0885,-96.5655,,",
      "Barn,100000,39.085,-96.578,,",
      "Care home,100000,39.082,-96.52,,",
    ])
    expected = """
      Units:  1, making 655,786 g of smoke in 60 puffs
      Places: 3, up to 4.6 miles from a unit
      Winds:  9, as forecast and shifted up to 20° either way
      Smoke:  the highest 15-minute average, in µg/m³
      Starts: 2 favorable, 0 over a limit, 0 not rated

      Best start each day
      Rank  Start                 Verdict     Of limit  Smoke    Limit  Limiting place  Wind
         1  Sat 2027-04-10 10:00  favorable*      0.2%  181.3  100,000  Barn            20° clockwise

      All rated starts, best first
      Rank  Start                 Verdict     Of limit  Smoke    Limit  Limiting place  Wind
         1  Sat 2027-04-10 10:00  favorable*      0.2%  181.3  100,000  Barn            20° clockwise
         2  Sat 2027-04-10 11:00  favorable*      0.2%  181.3  100,000  Barn            20° clockwise

      * Followed for less than a day after the fire, so smoke could still come back
      Start                 No forecast for
      Sat 2027-04-10 10:00  Sat 2027-04-10 15:00
      Sat 2027-04-10 11:00  Sat 2027-04-10 15:00

      This is a planning estimate for the burn leader. Check the weather on the day.

      """

    expect run_with("--earliest 10:00 --latest 11:00 --shift-step 5")
      == CommandResult { stdout: expected }
  })
}

test "when the wind turns, a home between two minutes' puffs gets its smoke" with scenarios {
  (minutes, first, second, home) =
    each((60, "270,15", "315,15", "39.0964,-96.5977"), (90, "270,20", "30,20", "39.097,-96.5986"))

  with_example(() => {
    write_units(["Strip,39.1,-96.6,12,3,90,10,0,0,0,{minutes}"])
    write_forecast(12, [(1, "{first},D,3000"), (29, "{second},D,3000")])
    write_places(["Home,35,{home},,"])
    sheet = run_with("--start '2027-04-10 12:00'").stdout
    expect row_after(sheet, "all units").starts_with("over limit ")
    expect row_after(sheet, "Sat 2027-04-10 13:00").ends_with(" Home")
  })
}

test "a fire that ends as the wind turns leaves its last minute's smoke all along the way"
    with scenarios {
  with_example(() => {
    write_units(["Strip,39.1,-96.6,12,0.1,90,0.9,0,0,0,60"])
    write_forecast(12, [(1, "290,15,D,3000"), (3, "335,15,D,3000")])
    write_places(["Home,250,39.0964,-96.5977,,"])
    expected = """
      Units:  1, making 882 g of smoke in 60 puffs
      Places: 1, up to 0.3 miles from a unit
      Winds:  1, as forecast
      Smoke:  the highest 15-minute average, in µg/m³
      Starts: 1 favorable, 0 over a limit, 0 not rated

      Best start each day
      Rank  Start                 Verdict     Of limit  Smoke  Limit  Limiting place  Wind
         1  Sat 2027-04-10 12:00  favorable*      0.1%    0.2    250  Home            as forecast

      All rated starts, best first
      Rank  Start                 Verdict     Of limit  Smoke  Limit  Limiting place  Wind
         1  Sat 2027-04-10 12:00  favorable*      0.1%    0.2    250  Home            as forecast

      * Followed for less than a day after the fire, so smoke could still come back
      Start                 No forecast for
      Sat 2027-04-10 12:00  Sat 2027-04-10 16:00

      This is a planning estimate for the burn leader. Check the weather on the day.

      """

    expect run_with("--earliest 12:00 --latest 12:00 --shift 0")
      == CommandResult { stdout: expected }
  })
}

test "a turn in the middle of a fire gives a spell to a home between two puffs" with scenarios {
  with_example(() => {
    write_units(["Strip,39.1,-96.6,12,0.1,90,1.9,0,0,0,90"])
    write_forecast(12, [(1, "250,20,D,3000"), (3, "10,20,D,3000")])
    write_places(["Home,500,39.097,-96.5986,,"])
    expected = """
      Units:  1, making 1,862 g of smoke in 90 puffs
      Places: 1, up to 0.2 miles from a unit
      Winds:  1, as forecast
      Smoke:  the highest 15-minute average, in µg/m³
      Start:  Sat 2027-04-10 12:00, with its smoke followed until Sat 2027-04-10 16:00

      Verdict for this start
      Burn       Verdict     Of limit  Smoke  Limit  Limiting place  Wind
      all units  favorable*      0.1%    0.3    500  Home            as forecast

      Places with a minute of smoke above 1 µg/m³ or their limit, worst first
      Place  Of limit  Smoke  Limit  As forecast  Wind
      Home       0.1%    0.3    500          0.3  as forecast

      When to expect it, in any tested wind
      From                  Until                 Place  Miles along the road
      Sat 2027-04-10 13:00  Sat 2027-04-10 13:01  Home

      * Followed for less than a day after the fire, so smoke could still come back
      Start                 No forecast for
      Sat 2027-04-10 12:00  Sat 2027-04-10 16:00

      This is a planning estimate for the burn leader. Check the weather on the day.

      """

    expect run_with("--start '2027-04-10 12:00' --shift 0 --notice 1")
      == CommandResult { stdout: expected }
  })
}
