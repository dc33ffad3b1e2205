// A forecast that comes every few hours.
import sim
import time
import server/scenarios { CommandResult, run_command }
import /src/clock
import /src/forecast
import ./harness {
  refusal, run_with, with_example, write_forecast, write_forecast_rows, write_places, write_units,
}

fn write_every_third_hour() {
  write_forecast_rows([
    "2027-04-10,9,300,7,C,1800",
    "2027-04-10,12,330,10,B,4200",
    "2027-04-10,15,345,11,C,5000",
    "2027-04-10,18,10,5,E,900",
  ])
}

fn write_strip_and_homes() {
  write_units(["Creek strip,39.098,-96.596,12,3,85,8,60,600,0,20"])
  write_places([
    "Elementary school,35,39.135,-96.585,,",
    "Alvarez home,90,39.101,-96.632,,",
    "Olsen home,90,39.071,-96.622,,",
    "Care home,35,39.082,-96.52,,",
  ])
}

test "with a forecast step, a row holds until the next, and the last for one step" with scenarios {
  with_example(() => {
    write_every_third_hour()
    expected = """
      Units:  2, making 875,253 g of smoke in 90 puffs
      Places: 5, up to 4.6 miles from a unit
      Winds:  5, as forecast and shifted up to 20° either way
      Smoke:  the highest 15-minute average, in µg/m³
      Starts: 2 favorable, 1 over a limit, 1 not rated

      Best start each day
      Rank  Start                 Verdict     Of limit  Smoke  Limit  Limiting place  Wind
         1  Sat 2027-04-10 13:00  favorable*     30.9%   77.3    250  Highway         20° counterclockwise

      All rated starts, best first
      Rank  Start                 Verdict     Of limit  Smoke  Limit  Limiting place  Wind
         1  Sat 2027-04-10 13:00  favorable*     30.9%   77.3    250  Highway         20° counterclockwise
         2  Sat 2027-04-10 16:00  favorable*     48.7%  121.7    250  Highway         20° counterclockwise
         3  Sat 2027-04-10 10:00  over limit    294.5%  103.1     35  Care home       10° counterclockwise

      * Followed for less than a day after the fire, so smoke could still come back
      Start                 No forecast for
      Sat 2027-04-10 13:00  Sat 2027-04-10 21:00
      Sat 2027-04-10 16:00  Sat 2027-04-10 21:00

      Not rated, since the smoke can't be followed to its end
      Start                 No forecast for
      Sat 2027-04-10 19:00  Sat 2027-04-10 21:00

      This is a planning estimate for the burn leader. Check the weather on the day.

      """

    options = "--forecast-step 3 --earliest 10:00 --latest 19:00 --interval 180 --shift-step 10"
    expect run_with(options) == CommandResult { stdout: expected }
  })
}

test "rows in any order hold past midnight" with scenarios {
  with_example(() => {
    write_strip_and_homes()
    write_forecast_rows([
      "2027-04-11,6,20,7,D,1500",
      "2027-04-10,12,330,10,B,4200",
      "2027-04-11,12,120,9,B,4000",
      "2027-04-11,0,15,6,E,600",
      "2027-04-10,18,350,8,D,1500",
    ])
    expected = """
      Units:  1, making 222,079 g of smoke in 20 puffs
      Places: 4, up to 4.2 miles from a unit
      Winds:  5, as forecast and shifted up to 20° either way
      Smoke:  the highest 15-minute average, in µg/m³
      Starts: 3 favorable, 3 over a limit, 0 not rated

      Best start each day
      Rank  Start                 Verdict     Of limit  Smoke  Limit  Limiting place  Wind
         1  Sat 2027-04-10 20:00  favorable*      0.1%    0.1     90  Olsen home      20° clockwise
         3  Sun 2027-04-11 15:00  favorable*     81.0%   72.9     90  Alvarez home    20° counterclockwise

      All rated starts, best first
      Rank  Start                 Verdict     Of limit  Smoke  Limit  Limiting place  Wind
         1  Sat 2027-04-10 20:00  favorable*      0.1%    0.1     90  Olsen home      20° clockwise
         2  Sat 2027-04-10 15:00  favorable       0.2%    0.1     35  Care home       20° counterclockwise
         3  Sun 2027-04-11 15:00  favorable*     81.0%   72.9     90  Alvarez home    20° counterclockwise
         4  Sun 2027-04-11 10:00  over limit    308.9%  278.0     90  Olsen home      20° clockwise
         5  Sun 2027-04-11 00:00  over limit    783.1%  704.8     90  Olsen home      20° clockwise
         6  Sun 2027-04-11 05:00  over limit    783.1%  704.8     90  Olsen home      20° clockwise

      * Followed for less than a day after the fire, so smoke could still come back
      Start                 No forecast for
      Sat 2027-04-10 20:00  Sun 2027-04-11 18:00
      Sun 2027-04-11 15:00  Sun 2027-04-11 18:00

      This is a planning estimate for the burn leader. Check the weather on the day.

      """

    expect run_with("--forecast-step 6 --interval 300 --shift-step 10")
      == CommandResult { stdout: expected }
  })
}

test "rows may be closer than the step, and a sheet may start in a held hour" with scenarios {
  with_example(() => {
    write_forecast_rows([
      "2027-04-10,9,290,5,D,900",
      "2027-04-10,10,300,7,C,1800",
      "2027-04-10,11,315,9,C,3000",
      "2027-04-10,12,280,10,B,4200",
      "2027-04-10,15,320,11,C,5000",
      "2027-04-10,18,340,8,D,1500",
    ])
    expected = """
      Units:  2, making 875,253 g of smoke in 90 puffs
      Places: 5, up to 4.6 miles from a unit
      Winds:  9, as forecast and shifted up to 20° either way
      Smoke:  the highest 15-minute average, in µg/m³
      Start:  Sat 2027-04-10 14:05, with its smoke followed until Sat 2027-04-10 21:00

      Verdict for this start
      Burn                   Verdict     Of limit  Smoke  Limit  Limiting place  Wind
      all units              favorable*     78.3%   27.4     35  Care home       20° counterclockwise
      without North pasture  favorable*     40.6%  101.5    250  Highway         20° counterclockwise
      without Creek strip    favorable*     55.7%   19.5     35  Care home       20° counterclockwise

      Places with a minute of smoke above 10 µg/m³ or their limit, worst first
      Place      Of limit  Smoke  Limit  As forecast  Wind
      Care home     78.3%   27.4     35         12.9  20° counterclockwise
      Highway       50.0%  124.9    250        104.3  20° counterclockwise

      When to expect it, in any tested wind
      From                  Until                 Place      Miles along the road
      Sat 2027-04-10 14:15  Sat 2027-04-10 15:38  Highway    0.0 to 4.0
      Sat 2027-04-10 14:32  Sat 2027-04-10 15:26  Care home

      * Followed for less than a day after the fire, so smoke could still come back
      Start                 No forecast for
      Sat 2027-04-10 14:05  Sat 2027-04-10 21:00

      This is a planning estimate for the burn leader. Check the weather on the day.

      """

    expect run_with("--forecast-step 3 --start '2027-04-10 14:05' --shift-step 5")
      == CommandResult { stdout: expected }
  })
}

test "without a forecast step, a row holds for its own hour alone" with scenarios {
  with_example(() => {
    write_strip_and_homes()
    write_every_third_hour()
    expected = """
      Units:  1, making 222,079 g of smoke in 20 puffs
      Places: 4, up to 4.2 miles from a unit
      Winds:  5, as forecast and shifted up to 20° either way
      Smoke:  the highest 15-minute average, in µg/m³
      Starts: 0 favorable, 0 over a limit, 4 not rated

      Best start each day
      Rank  Start           Verdict    Of limit  Smoke  Limit  Limiting place  Wind
            Sat 2027-04-10  not rated

      Not rated, since the smoke can't be followed to its end
      Start                 No forecast for
      Sat 2027-04-10 09:00  Sat 2027-04-10 10:00
      Sat 2027-04-10 12:00  Sat 2027-04-10 13:00
      Sat 2027-04-10 15:00  Sat 2027-04-10 16:00
      Sat 2027-04-10 18:00  Sat 2027-04-10 19:00

      This is a planning estimate for the burn leader. Check the weather on the day.

      """

    expect run_with("--shift-step 10") == CommandResult { stdout: expected }
  })
}

test "a start is accepted until the last row's step is up" with scenarios {
  with_example(() => {
    write_strip_and_homes()
    write_every_third_hour()
    expect run_with("--forecast-step 3 --start '2027-04-10 20:59'").stdout
      .contains("Start:  Sat 2027-04-10 20:59, not rated\n")
    expect run_with("--forecast-step 3 --start '2027-04-10 21:00'")
      == refusal("--start 2027-04-10 21:00 isn't in the forecast's hours")
  })
}

test "a gap that's wider than the step has no forecast once the step is up" with scenarios {
  with_example(() => {
    write_units(["Creek strip,39.098,-96.596,12,3,85,8,60,600,0,20"])
    write_forecast_rows([
      "2027-04-10,9,300,7,C,1800", "2027-04-10,12,330,10,B,4200", "2027-04-10,18,350,8,D,1500",
    ])
    write_places(["Olsen home,90,39.071,-96.585,,", "Care home,35,39.082,-96.55,,"])
    expected = """
      Units:  1, making 222,079 g of smoke in 20 puffs
      Places: 2, up to 2.7 miles from a unit
      Winds:  5, as forecast and shifted up to 20° either way
      Smoke:  the highest 15-minute average, in µg/m³
      Starts: 1 favorable, 2 over a limit, 1 not rated

      Best start each day
      Rank  Start                 Verdict     Of limit  Smoke  Limit  Limiting place  Wind
         1  Sat 2027-04-10 12:00  favorable*     77.4%   69.7     90  Olsen home      10° clockwise

      All rated starts, best first
      Rank  Start                 Verdict     Of limit  Smoke  Limit  Limiting place  Wind
         1  Sat 2027-04-10 12:00  favorable*     77.4%   69.7     90  Olsen home      10° clockwise
         2  Sat 2027-04-10 10:00  over limit    328.6%  115.1     35  Care home       10° counterclockwise
         3  Sat 2027-04-10 18:00  over limit    381.5%  343.3     90  Olsen home      10° counterclockwise

      * Followed for less than a day after the fire, so smoke could still come back
      Start                 No forecast for
      Sat 2027-04-10 12:00  Sat 2027-04-10 15:00

      Not rated, since the smoke can't be followed to its end
      Start                 No forecast for
      Sat 2027-04-10 14:00  Sat 2027-04-10 15:00

      This is a planning estimate for the burn leader. Check the weather on the day.

      """

    options = "--earliest 10:00 --latest 18:00 --interval 120 --shift-step 10 --forecast-step 3"
    expect run_with(options) == CommandResult { stdout: expected }
  })
}

test "no start is rated on the weather of a row that was skipped" with scenarios {
  with_example(() => {
    write_strip_and_homes()
    write_forecast_rows([9, 12, 18].map(hour => "2027-04-10,{hour},330,10,B,4200"))
    printed = run_with("--forecast-step 3 --earliest 14:00 --latest 17:00 --shift 0").stdout
    expect printed.contains("Starts: 0 favorable, 0 over a limit, 1 not rated")
    expect printed.contains("Sat 2027-04-10 14:00  Sat 2027-04-10 15:00")
    expect run_with("--forecast-step 3 --start '2027-04-10 15:00'")
      == refusal("--start 2027-04-10 15:00 isn't in the forecast's hours")
  })
}

test "a row with an empty cell ends the one before it, and holds no weather" with scenarios {
  with_example(() => {
    write_units(["Creek strip,39.098,-96.596,12,3,85,8,60,600,0,20"])
    write_forecast_rows([
      "2027-04-10,9,300,7,C,1800", "2027-04-10,12,330,,B,4200", "2027-04-10,14,345,11,C,5000",
    ])
    write_places(["Olsen home,90,39.071,-96.585,,", "Care home,35,39.082,-96.55,,"])
    expected = """
      Units:  1, making 222,079 g of smoke in 20 puffs
      Places: 2, up to 2.7 miles from a unit
      Winds:  5, as forecast and shifted up to 20° either way
      Smoke:  the highest 15-minute average, in µg/m³
      Starts: 0 favorable, 2 over a limit, 2 not rated

      Best start each day
      Rank  Start                 Verdict     Of limit  Smoke  Limit  Limiting place  Wind
         1  Sat 2027-04-10 15:00  over limit    155.3%  139.8     90  Olsen home      as forecast

      All rated starts, best first
      Rank  Start                 Verdict     Of limit  Smoke  Limit  Limiting place  Wind
         1  Sat 2027-04-10 15:00  over limit    155.3%  139.8     90  Olsen home      as forecast
         2  Sat 2027-04-10 09:00  over limit    328.6%  115.1     35  Care home       10° counterclockwise

      Not rated, since the smoke can't be followed to its end
      Start                 No forecast for
      Sat 2027-04-10 11:00  Sat 2027-04-10 12:00
      Sat 2027-04-10 13:00  Sat 2027-04-10 13:00

      This is a planning estimate for the burn leader. Check the weather on the day.

      """

    options = "--earliest 09:00 --latest 15:00 --interval 120 --shift-step 10 --forecast-step 6"
    expect run_with(options) == CommandResult { stdout: expected }
  })
}

test "a forecast step is a whole number from 1 to 12" with scenarios {
  with_example(() => {
    write_strip_and_homes()
    write_every_third_hour()
    for step in ["13", "0", "-3", "1.5", "3h", "''", "99999999999999999999"] {
      refused = run_with("--forecast-step {step}")
      expect refused.exit_code == 2 and refused.stdout == ""
      expect refused.stderr.contains("--forecast-step")
    }

    expect run_with("--forecast-step 1 --shift 0") == run_with("--shift 0")
    expect run_with("--forecast-step 12 --shift 0").stdout.contains("Sun 2027-04-11 06:00\n")
    expect run_command("--help").stdout.contains("--forecast-step")
  })
}

test "with a forecast step, two rows for the same hour are still a mistake" with scenarios {
  with_example(() => {
    write_forecast_rows([9, 10, 9].map(hour => "2027-04-10,{hour},300,7,C,1800"))
    expect run_with("--forecast-step 3")
      == refusal("forecast: Sat 2027-04-10 09:00 is listed twice, on line 4")
  })
}

test "a row at every step gives the report and the sheets of its hourly copy" (
  step: forecast.Step,
  first_hour: time.Hour,
  minute: u16,
) with scenarios {
  weathers = List.filled_by(1 + Sim.below(4), _ => {
    lid = sim.one_of(["3000", "600", "1500", "4200", ""])
    "{Sim.below(361)},{20 - Sim.below(21)},{sim.one_of(["C", "A", "F"])},{lid}"
  })

  rows = List.filled_by(weathers.size, i => {
    hour = first_hour + i * step
    "2027-04-{10 + hour / 24},{hour % 24},{weathers[i]}"
  })

  // The sheet's start may be up to an hour past the forecast's end.
  begins = clock.at(time.Date { year: 2027, month: 4, day: 10 }, first_hour)
  start = clock.text(begins + Int(minute) * 7 % ((rows.size * step + 1) * 60))
  commands = ["--shift 0 --interval 170", "--shift 0 --start '{start["Sat ".size..]}'"]
  with_example(() => {
    write_strip_and_homes()
    write_forecast(first_hour, weathers.map(weather => (Int(step), weather)))
    copied = commands.map(options => run_with(options))
    write_forecast_rows(rows.reversed())
    expect commands.map(options => run_with("{options} --forecast-step {step}")) == copied
  })
}
