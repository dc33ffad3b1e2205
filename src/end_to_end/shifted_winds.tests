// Which winds a start is tested in.
import server/scenarios { CommandResult }
import ./harness { run_with, with_example, write_forecast, write_places, write_units }

fn write_narrow_plume() {
  write_units(["Strip,39.1,-96.6,5,2.5,90,8,60,1000,0,20"])
  write_forecast(18, [(3, "270,6,E,900"), (23, "270,8,D,2000")])
  write_places(["School,160,39.09804,-96.54211,,"])
}

test "every degree is tested, so a narrow plume doesn't pass between two winds" with scenarios {
  with_example(() => {
    write_narrow_plume()
    expected = """
      Units:  1, making 81,647 g of smoke in 20 puffs
      Places: 1, up to 3.1 miles from a unit
      Winds:  41, as forecast and shifted up to 20° either way
      Smoke:  the highest 15-minute average, in µg/m³
      Starts: 0 favorable, 1 over a limit, 1 not rated

      Best start each day
      Rank  Start                 Verdict     Of limit  Smoke  Limit  Limiting place  Wind
         1  Sat 2027-04-10 18:00  over limit    133.2%  213.1    160  School          2° clockwise
            Sun 2027-04-11        not rated

      All rated starts, best first
      Rank  Start                 Verdict     Of limit  Smoke  Limit  Limiting place  Wind
         1  Sat 2027-04-10 18:00  over limit    133.2%  213.1    160  School          2° clockwise

      Not rated, since the smoke can't be followed to its end
      Start                 No forecast for
      Sun 2027-04-11 18:00  Sun 2027-04-11 20:00

      This is a planning estimate for the burn leader. Check the weather on the day.

      """

    expect run_with("--earliest 18:00 --latest 18:00") == CommandResult { stdout: expected }
  })
}

test "a step that's given tests just its own winds" with scenarios {
  with_example(() => {
    write_narrow_plume()
    expected = """
      Units:  1, making 81,647 g of smoke in 20 puffs
      Places: 1, up to 3.1 miles from a unit
      Winds:  9, as forecast and shifted up to 20° either way
      Smoke:  the highest 15-minute average, in µg/m³
      Starts: 1 favorable, 0 over a limit, 1 not rated

      Best start each day
      Rank  Start                 Verdict    Of limit  Smoke  Limit  Limiting place  Wind
         1  Sat 2027-04-10 18:00  favorable     92.1%  147.3    160  School          as forecast
            Sun 2027-04-11        not rated

      All rated starts, best first
      Rank  Start                 Verdict    Of limit  Smoke  Limit  Limiting place  Wind
         1  Sat 2027-04-10 18:00  favorable     92.1%  147.3    160  School          as forecast

      Not rated, since the smoke can't be followed to its end
      Start                 No forecast for
      Sun 2027-04-11 18:00  Sun 2027-04-11 20:00

      This is a planning estimate for the burn leader. Check the weather on the day.

      """

    expect run_with("--earliest 18:00 --latest 18:00 --shift-step 5")
      == CommandResult { stdout: expected }
  })
}

test "a place that's over its limit only in the last wind limits the start" with scenarios {
  with_example(() => {
    write_units(["Pasture,39.1,-96.6,40,2.5,90,8,60,1000,0,20"])
    write_forecast(12, [(26, "270,10,D,3000")])
    write_places(["Care home,60,39.08651,-96.56989,,"])
    expected = """
      Units:  1, making 653,174 g of smoke in 20 puffs
      Places: 1, up to 1.9 miles from a unit
      Winds:  41, as forecast and shifted up to 20° either way
      Smoke:  the highest 15-minute average, in µg/m³
      Starts: 0 favorable, 1 over a limit, 1 not rated

      Best start each day
      Rank  Start                 Verdict     Of limit  Smoke  Limit  Limiting place  Wind
         1  Sat 2027-04-10 12:00  over limit    111.9%   67.2     60  Care home       20° clockwise
            Sun 2027-04-11        not rated

      All rated starts, best first
      Rank  Start                 Verdict     Of limit  Smoke  Limit  Limiting place  Wind
         1  Sat 2027-04-10 12:00  over limit    111.9%   67.2     60  Care home       20° clockwise

      Not rated, since the smoke can't be followed to its end
      Start                 No forecast for
      Sun 2027-04-11 12:00  Sun 2027-04-11 14:00

      This is a planning estimate for the burn leader. Check the weather on the day.

      """

    expect run_with("--earliest 12:00 --latest 12:00") == CommandResult { stdout: expected }
  })
}
