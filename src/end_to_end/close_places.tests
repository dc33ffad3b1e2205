// The list of places that are close to a unit.
import server/scenarios { CommandResult }
import ./harness { run_with, with_example, write_forecast, write_places, write_units }

test "each place that's close to a unit is listed with it" with scenarios {
  with_example(() => {
    write_units([
      "Pasture,39.1,-96.6,40,2.5,90,8,60,1000,0,20", "Strip,39.103,-96.6,10,2.5,90,8,60,1000,10,10",
    ])
    write_forecast(12, [(4, "270,10,C,4000")])
    write_places([
      "Olsen home,90,39.09627,-96.6,,",
      "County road,250,39.094,-96.602,39.109,-96.602",
      "Alvarez home,90,39.09649,-96.6,,",
    ])
    expected = """
      Units:  2, making 816,468 g of smoke in 30 puffs
      Places: 3, up to 0.6 miles from a unit
      Winds:  1, as forecast
      Smoke:  the highest 15-minute average, in µg/m³
      Starts: 0 favorable, 1 over a limit, 0 not rated

      Best start each day
      Rank  Start                 Verdict     Of limit  Smoke  Limit  Limiting place  Wind
         1  Sat 2027-04-10 12:00  over limit    288.9%  722.1    250  County road     as forecast

      Close to a unit, so the reading is rough
      Place         Unit
      Olsen home    Pasture
      County road   Pasture
      County road   Strip
      Alvarez home  Pasture

      All rated starts, best first
      Rank  Start                 Verdict     Of limit  Smoke  Limit  Limiting place  Wind
         1  Sat 2027-04-10 12:00  over limit    288.9%  722.1    250  County road     as forecast

      This is a planning estimate for the burn leader. Check the weather on the day.

      """

    expect run_with("--earliest 12:00 --latest 12:00 --shift 0")
      == CommandResult { stdout: expected }
  })
}

test "close places are listed even if no start is rated" with scenarios {
  with_example(() => {
    write_units(["Pasture,39.1,-96.6,160,2.5,90,8,60,1000,0,20"])
    write_forecast(12, [(1, "270,6,B,4000")])
    write_places(["Alvarez home,90,39.1,-96.60467,,"])
    expected = """
      Units:  1, making 2,612,693 g of smoke in 20 puffs
      Places: 1, up to 0.3 miles from a unit
      Winds:  41, as forecast and shifted up to 20° either way
      Smoke:  the highest 15-minute average, in µg/m³
      Starts: 0 favorable, 0 over a limit, 1 not rated

      Best start each day
      Rank  Start           Verdict    Of limit  Smoke  Limit  Limiting place  Wind
            Sat 2027-04-10  not rated

      Close to a unit, so the reading is rough
      Place         Unit
      Alvarez home  Pasture

      Not rated, since the smoke can't be followed to its end
      Start                 No forecast for
      Sat 2027-04-10 12:00  Sat 2027-04-10 13:00

      This is a planning estimate for the burn leader. Check the weather on the day.

      """

    expect run_with("--earliest 12:00 --latest 12:00") == CommandResult { stdout: expected }
  })
}

test "a home that's just over one side from a unit's middle is close to it" with scenarios {
  with_example(() => {
    write_units(["Section,39.1,-96.6,640,4,90,15,0,1000,0,30"])
    write_forecast(12, [(5, "270,8,A,2000")])
    write_places([
      "Olsen home,90,39.11823,-96.6,,",
      `"Lee, ""Doc""",35,39.11795,-96.6,,`,
      "Novak home,29,39.0853,-96.6,,",
    ])
    expected = """
      Units:  1, making 31,352,305 g of smoke in 30 puffs
      Places: 3, up to 1.3 miles from a unit
      Winds:  41, as forecast and shifted up to 20° either way
      Smoke:  the highest 15-minute average, in µg/m³
      Starts: 1 favorable, 0 over a limit, 0 not rated

      Best start each day
      Rank  Start                 Verdict     Of limit  Smoke  Limit  Limiting place  Wind
         1  Sat 2027-04-10 12:00  favorable*     99.4%   28.9     29  Novak home      20° clockwise

      Close to a unit, so the reading is rough
      Place       Unit
      Lee, "Doc"  Section
      Novak home  Section

      All rated starts, best first
      Rank  Start                 Verdict     Of limit  Smoke  Limit  Limiting place  Wind
         1  Sat 2027-04-10 12:00  favorable*     99.4%   28.9     29  Novak home      20° clockwise

      * Followed for less than a day after the fire, so smoke could still come back
      Start                 No forecast for
      Sat 2027-04-10 12:00  Sat 2027-04-10 17:00

      This is a planning estimate for the burn leader. Check the weather on the day.

      """

    expect run_with("--earliest 12:00 --latest 12:00") == CommandResult { stdout: expected }
  })
}
