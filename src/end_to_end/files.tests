// Reading the three files, and reporting a mistake in one.
import server/scenarios { CommandResult, run_command, write_file }
import ./harness {
  example_forecast, example_places, example_units, refusal, run_with, with_example, write_forecast,
  write_places, write_units,
}

test "a mistake is reported, and nothing is printed" with scenarios {
  with_example(() => {
    expect run_command("units nowhere places") == refusal("nowhere: no such file or folder")
    hint = "no field matches 'name' or 'limit_ug_m3' or 'latitude' or some more"
    expect run_command("units places forecast")
      == refusal("places: date: there's no column with this name ({hint}), on line 1")
    expect run_with("--earliest 22:00") == refusal("no starting time is in the forecast's hours")

    backward = run_with("--earliest 15:00 --latest 10:00")
    expect backward.exit_code == 2 and backward.stderr.contains("--earliest is after --latest")
    for options in ["--interval 0", "--shift 181", "--shift-step 0", "--average 0", "--follow -1"] {
      expect run_with(options).exit_code == 2
    }
  })
}

test "a name that isn't UTF-8 is reported with its line" with scenarios {
  with_example(() => {
    write_file("places", concat([example_places, "Pe", [0xf1], "a home,90,39.1,-96.5,,\n"]))
    expect run_with("") == refusal("places: it isn't UTF-8 text, on line 7")
  })
}

table Input | path: Str  | contents: [u8] {
  units     | "units"    | example_units
  forecast  | "forecast" | example_forecast
  places    | "places"   | example_places
}

test "a damaged file gives a report or a refusal" (input: Input, position: u16, new_byte: u8?)
    with scenarios {
  var damaged = copy input.contents
  index = Int(position) % damaged.size
  if new_byte is some(byte) { damaged[index] = byte } else { damaged.truncate(index) }
  with_example(() => {
    write_file("{input.path}", damaged)
    outcome = run_with("--earliest 12:00 --latest 12:00 --shift 0")
    expect (outcome.exit_code, outcome.stdout.is_empty(), outcome.stderr.is_empty()) is (
      0,
      false,
      true,
    ) | (2, true, false)

    // A mistake is put down to the file that has it, and to a line unless it has no rows.
    if outcome.exit_code == 2
        and outcome != refusal("no starting time is in the forecast's hours") {
      expect outcome.stderr.starts_with("burnplan: {input.path}: ")
      expect outcome.stderr.contains(", on line ")
        or outcome.stderr.ends_with("there are no rows\n")
    }
  })
}

type BlankLines = Int where 0 <= it <= 3

test "a spoiled cell is reported on its own line" (
  input: Input,
  row: u8,
  column: u8,
  blank_lines: BlankLines,
  has_spaces: Bool,
) with scenarios {
  var rows = input.contents.utf8_lossy().lines().map(line => line.split(',').map(cell => "{cell}"))
  (r, c) = (Int(row) % rows.size, Int(column) % rows[0].size)
  rows[r][c] = if rows[0][c] == "name" { "" } else { "?" }
  lines = rows.map(cells => cells.join(if has_spaces { ", " } else { "," }))
  with_example(() => {
    write_file("{input.path}", "\n".repeat(blank_lines) + lines.join("\n"))
    outcome = run_with("")
    expect outcome.exit_code == 2 and outcome.stderr.starts_with("burnplan: {input.path}: ")
    expect outcome.stderr.ends_with(", on line {blank_lines + r + 1}\n")
  })
}

fn line_break_in(file: Str, line: Int) -> CommandResult {
  hint = "a quote opens a cell, so it can't be a ditto mark"
  refusal("{file}: a cell has a line break in it, on line {line} ({hint})")
}

test "ditto marks don't lose a stretch of road" with scenarios {
  with_example(() => {
    write_units(["North pasture,39.104,-96.6,40,2.5,90,8,60,1000,0,60"])
    write_forecast(10, [(5, "300,7,C,1800")])
    write_places([
      "Highway,250,39.040,-96.700,39.060,-96.700",
      `",250,39.060,-96.565,39.150,-96.560`,
      `",250,39.150,-96.700,39.170,-96.700`,
    ])
    expect run_with("") == line_break_in("places", 3)
  })
}

test "ditto marks in a column of remarks don't lose a unit" with scenarios {
  with_example(() => {
    rows = [
      example_units.utf8_lossy().lines()[0] + ",owner",
      "Ditch,39.1,-96.6,2,0.5,90,8,0,0,0,10,Olsen",
      "Draw,39.106,-96.6,8,3,85,8,0,0,10,20,Olsen",
      `Creek strip,39.098,-96.596,12,3,85,8,60,600,30,30,"`,
      `North pasture,39.104,-96.6,40,2.5,90,8,60,1000,45,60,"`,
    ]

    write_file("units", rows.join("\n"))
    write_forecast(10, [(5, "300,7,C,1800")])
    write_places(["Care home,35,39.082,-96.52,,"])
    expect run_with("") == line_break_in("units", 4)
  })
}
