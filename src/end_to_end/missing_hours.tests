// How far smoke is followed, and which starts are starred or can't be rated.
import server/scenarios { CommandResult, write_file }
import ./harness {
  example_forecast, run_with, with_example, write_forecast, write_places, write_units,
}

test "taking away any hour of a favorable start's forecast leaves it unrated" with scenarios {
  with_example(() => {
    for hour in 12..=15 {
      rows = example_forecast.utf8_lossy()
      kept = rows.lines().filter(row => not row.starts_with("2027-04-10,{hour},"))
      write_file("forecast", kept.join("\n"))
      printed = run_with("--earliest 12:00 --latest 12:00").stdout
      expect printed.contains("Starts: 0 favorable, 1 over a limit")
      expect hour == 12 or printed.contains("2027-04-10 12:00  Sat 2027-04-10 {hour}:00")
    }
  })
}

// Returns the best day's row for a burn at 17:00, with a school 860 meters west of it. For three
// hours the smoke drifts east. `night` has the wind's direction and speed in each hour after those.
fn evening_burn(night: [Str]) -> Text {
  write_units(["Pasture,39.1,-96.6,40,2.5,90,8,60,1000,0,20"])
  write_places(["School,35,39.1,-96.61,,"])
  write_forecast(17, [(3, "270,3,E,500")] + night.map(wind => (1, "{wind},F,400")))
  printed = run_with("--earliest 17:00 --latest 17:00 --shift 0").stdout
  printed.lines()[8].words().list().join(" ")
}

test "smoke that the forecast's later wind brings back is counted" with scenarios {
  with_example(() => {
    expect evening_burn(["90,3", "90,3", "90,3", "90,3", "90,8", "90,8"])
      == "1 Sat 2027-04-10 17:00 over limit 2,424.6% 848.6 35 School as forecast"
  })
}

test "smoke that waits out a calm night is counted when it comes back" with scenarios {
  with_example(() => {
    expect evening_burn(["0,0", "0,0", "0,0", "0,0", "90,8", "90,8"])
      == "1 Sat 2027-04-10 17:00 over limit 1,328.7% 465.1 35 School as forecast"
  })
}

test "a start isn't rated if its smoke is on its way back as the forecast ends" with scenarios {
  with_example(() => {
    expect evening_burn(["90,3", "90,3"]) == "Sat 2027-04-10 not rated"
    expect evening_burn(["270,3", "270,3"])
      == "1 Sat 2027-04-10 17:00 favorable* 0.0% 0.0 none is reached"
  })
}

test "a favorable start has a star unless there's a forecast for 24 hours after the fire"
    with scenarios {
  with_example(() => {
    write_units([
      "Pasture,39.1,-96.6,40,2.5,90,8,60,1000,0,30",
      "Strip,39.098,-96.596,5,2.5,90,8,60,1000,45,15",
    ])
    write_forecast(12, [(25, "270,10,C,4000")])
    write_places(["Olsen home,250,39.09686,-96.55382,,"])
    expected = """
      Units:  2, making 734,821 g of smoke in 45 puffs
      Places: 1, up to 2.5 miles from a unit
      Winds:  1, as forecast
      Smoke:  the highest 15-minute average, in µg/m³
      Starts: 2 favorable, 0 over a limit, 2 not rated

      Best start each day
      Rank  Start                 Verdict    Of limit  Smoke  Limit  Limiting place  Wind
         1  Sat 2027-04-10 12:00  favorable     49.6%  124.0    250  Olsen home      as forecast
            Sun 2027-04-11        not rated

      All rated starts, best first
      Rank  Start                 Verdict     Of limit  Smoke  Limit  Limiting place  Wind
         1  Sat 2027-04-10 12:00  favorable      49.6%  124.0    250  Olsen home      as forecast
         2  Sat 2027-04-10 12:01  favorable*     49.6%  124.0    250  Olsen home      as forecast

      * Followed for less than a day after the fire, so smoke could still come back
      Start                 No forecast for
      Sat 2027-04-10 12:01  Sun 2027-04-11 13:00

      Not rated, since the smoke can't be followed to its end
      Start                 No forecast for
      Sun 2027-04-11 12:00  Sun 2027-04-11 13:00
      Sun 2027-04-11 12:01  Sun 2027-04-11 13:00

      This is a planning estimate for the burn leader. Check the weather on the day.

      """

    expect run_with("--earliest 12:00 --latest 12:01 --interval 1 --shift 0")
      == CommandResult { stdout: expected }
  })
}

test "a starred start keeps its rank, and one that's over a limit has no star" with scenarios {
  with_example(() => {
    write_units(["Pasture,39.1,-96.6,40,2.5,90,8,60,1000,0,20"])
    write_forecast(15, [
      (1, "90,8,D,2000"),
      (1, "270,8,C,3000"),
      (3, "270,3,E,500"),
      (1, "90,,F,400"),
      (2, "90,3,F,400"),
    ])
    write_places(["School,35,39.1,-96.60997,,", "Olsen home,900,39.1,-96.57682,,"])
    expected = """
      Units:  1, making 653,174 g of smoke in 20 puffs
      Places: 2, up to 1.2 miles from a unit
      Winds:  1, as forecast
      Smoke:  the highest 15-minute average, in µg/m³
      Starts: 1 favorable, 2 over a limit, 1 not rated

      Best start each day
      Rank  Start                 Verdict     Of limit  Smoke  Limit  Limiting place  Wind
         1  Sat 2027-04-10 16:00  favorable*     80.9%  727.9    900  Olsen home      as forecast

      All rated starts, best first
      Rank  Start                 Verdict      Of limit    Smoke  Limit  Limiting place  Wind
         1  Sat 2027-04-10 16:00  favorable*      80.9%    727.9    900  Olsen home      as forecast
         2  Sat 2027-04-10 17:00  over limit   1,047.8%  9,430.0    900  Olsen home      as forecast
         3  Sat 2027-04-10 15:00  over limit  14,134.2%  4,947.0     35  School          as forecast

      * Followed for less than a day after the fire, so smoke could still come back
      Start                 No forecast for
      Sat 2027-04-10 16:00  Sat 2027-04-10 20:00

      Not rated, since the smoke can't be followed to its end
      Start                 No forecast for
      Sat 2027-04-10 18:00  Sat 2027-04-10 20:00

      This is a planning estimate for the burn leader. Check the weather on the day.

      """

    expect run_with("--earliest 15:00 --latest 18:00 --shift 0")
      == CommandResult { stdout: expected }

    // The star was needed, as the missing hour's east wind shows.
    write_forecast(16, [
      (1, "270,8,C,3000"),
      (3, "270,3,E,500"),
      (9, "90,3,F,400"),
      (3, "90,8,D,2000"),
    ])
    best = run_with("--earliest 16:00 --latest 16:00 --shift 0").stdout.lines()[8]
    expect best.contains("16:00  over limit") and best.contains("School")
  })
}
