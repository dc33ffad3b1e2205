// Smoke that a turn or a drop of the wind could carry past a place.
import server/scenarios { CommandResult }
import ./harness { row_after, run_with, with_example, write_forecast, write_places, write_units }

test "when the wind turns, a home between two minutes' puffs gets its smoke" with scenarios {
  (minutes, first, second, home) =
    each((60, "270,15", "315,15", "39.0964,-96.5977"), (90, "270,20", "30,20", "39.097,-96.5986"))

  with_example(() => {
    write_units(["Strip,39.1,-96.6,12,3,90,10,0,0,0,{minutes}"])
    write_forecast(12, [(1, "{first},D,3000"), (29, "{second},D,3000")])
    write_places(["Home,35,{home},,"])
    sheet = run_with("--start '2027-04-10 12:00'").stdout
    expect row_after(sheet, "all units").starts_with("over limit ")
    expect row_after(sheet, "Sat 2027-04-10 13:00").ends_with(" Home")
  })
}

test "a home between two minutes' puffs has its full reading after a turn" with scenarios {
  with_example(() => {
    write_units(["Strip,39.1,-96.6,12,3,90,10,0,0,0,60"])
    write_forecast(12, [(1, "270,15,D,3000"), (3, "315,15,D,3000")])
    write_places(["Home,35,39.0964,-96.5977,,"])
    expected = """
      Units:  1, making 293,928 g of smoke in 60 puffs
      Places: 1, up to 0.3 miles from a unit
      Winds:  5, as forecast and shifted up to 20° either way
      Smoke:  the highest 15-minute average, in µg/m³
      Start:  Sat 2027-04-10 12:00, with its smoke followed until Sat 2027-04-10 16:00

      Verdict for this start
      Burn       Verdict     Of limit  Smoke  Limit  Limiting place  Wind
      all units  over limit    135.7%   47.5     35  Home            20° clockwise

      Places with a minute of smoke above 10 µg/m³ or their limit, worst first
      Place  Of limit  Smoke  Limit  As forecast  Wind
      Home     135.7%   47.5     35          0.5  20° clockwise

      When to expect it, in any tested wind
      From                  Until                 Place  Miles along the road
      Sat 2027-04-10 13:00  Sat 2027-04-10 13:02  Home

      This is a planning estimate for the burn leader. Check the weather on the day.

      """

    expect run_with("--start '2027-04-10 12:00' --shift-step 10")
      == CommandResult { stdout: expected }
  })
}

test "a fire that ends as the wind turns leaves its last minute's smoke all along the way"
    with scenarios {
  with_example(() => {
    write_units(["Strip,39.1,-96.6,12,0.1,90,0.9,0,0,0,60"])
    write_forecast(12, [(1, "290,15,D,3000"), (3, "335,15,D,3000")])
    write_places(["Home,250,39.0964,-96.5977,,"])
    expected = """
      Units:  1, making 882 g of smoke in 60 puffs
      Places: 1, up to 0.3 miles from a unit
      Winds:  1, as forecast
      Smoke:  the highest 15-minute average, in µg/m³
      Starts: 1 favorable, 0 over a limit, 0 not rated

      Best start each day
      Rank  Start                 Verdict     Of limit  Smoke  Limit  Limiting place  Wind
         1  Sat 2027-04-10 12:00  favorable*      0.1%    0.2    250  Home            as forecast

      All rated starts, best first
      Rank  Start                 Verdict     Of limit  Smoke  Limit  Limiting place  Wind
         1  Sat 2027-04-10 12:00  favorable*      0.1%    0.2    250  Home            as forecast

      * Followed for less than a day after the fire, so smoke could still come back
      Start                 No forecast for
      Sat 2027-04-10 12:00  Sat 2027-04-10 16:00

      This is a planning estimate for the burn leader. Check the weather on the day.

      """

    expect run_with("--earliest 12:00 --latest 12:00 --shift 0")
      == CommandResult { stdout: expected }
  })
}

test "a turn in the middle of a fire gives a spell to a home between two puffs" with scenarios {
  with_example(() => {
    write_units(["Strip,39.1,-96.6,12,0.1,90,1.9,0,0,0,90"])
    write_forecast(12, [(1, "250,20,D,3000"), (3, "10,20,D,3000")])
    write_places(["Home,500,39.097,-96.5986,,"])
    expected = """
      Units:  1, making 1,862 g of smoke in 90 puffs
      Places: 1, up to 0.2 miles from a unit
      Winds:  1, as forecast
      Smoke:  the highest 15-minute average, in µg/m³
      Start:  Sat 2027-04-10 12:00, with its smoke followed until Sat 2027-04-10 16:00

      Verdict for this start
      Burn       Verdict     Of limit  Smoke  Limit  Limiting place  Wind
      all units  favorable*      0.1%    0.3    500  Home            as forecast

      Places with a minute of smoke above 1 µg/m³ or their limit, worst first
      Place  Of limit  Smoke  Limit  As forecast  Wind
      Home       0.1%    0.3    500          0.3  as forecast

      When to expect it, in any tested wind
      From                  Until                 Place  Miles along the road
      Sat 2027-04-10 13:00  Sat 2027-04-10 13:01  Home

      * Followed for less than a day after the fire, so smoke could still come back
      Start                 No forecast for
      Sat 2027-04-10 12:00  Sat 2027-04-10 16:00

      This is a planning estimate for the burn leader. Check the weather on the day.

      """

    expect run_with("--start '2027-04-10 12:00' --shift 0 --notice 1")
      == CommandResult { stdout: expected }
  })
}

test "smoke that's caught by a calm is counted at a home and a road" with scenarios {
  with_example(() => {
    write_units([
      "Ditch,39.1,-96.6,2,0.3,90,8,0,0,0,12",
      "Hay meadow,39.102,-96.6,30,0.21,90,4,60,800,4,10",
    ])
    write_forecast(17, [(1, "270,14,D,2000"), (1, "0,0,E,900"), (3, "200,12,D,1500")])
    write_places(["Lee home,90,39.1,-96.58,,", "County road,250,39.096,-96.57,39.106,-96.57"])
    expected = """
      Units:  2, making 24,495 g of smoke in 22 puffs
      Places: 2, up to 1.7 miles from a unit
      Winds:  3, as forecast and shifted up to 10° either way
      Smoke:  the highest 15-minute average, in µg/m³
      Start:  Sat 2027-04-10 17:48, with its smoke followed until Sat 2027-04-10 22:00

      Verdict for this start
      Burn                Verdict     Of limit  Smoke  Limit  Limiting place  Wind
      all units           favorable*     74.9%   67.4     90  Lee home        10° clockwise
      without Ditch       favorable*     71.1%   64.0     90  Lee home        10° clockwise
      without Hay meadow  favorable*     40.3%   36.3     90  Lee home        as forecast

      Places with a minute of smoke above 10 µg/m³ or their limit, worst first
      Place        Of limit  Smoke  Limit  As forecast  Wind
      Lee home        74.9%   67.4     90         61.8  10° clockwise
      County road     21.7%   54.3    250         54.3  as forecast

      When to expect it, in any tested wind
      From                  Until                 Place        Miles along the road
      Sat 2027-04-10 17:52  Sat 2027-04-10 19:02  Lee home
      Sat 2027-04-10 17:54  Sat 2027-04-10 19:05  County road  0.0 to 0.7

      * Followed for less than a day after the fire, so smoke could still come back
      Start                 No forecast for
      Sat 2027-04-10 17:48  Sat 2027-04-10 22:00

      This is a planning estimate for the burn leader. Check the weather on the day.

      """

    expect run_with("--start '2027-04-10 17:48' --shift 10 --shift-step 10")
      == CommandResult { stdout: expected }
  })
}
