// Smoke that a turn or a drop of the wind could carry past a place.
import server/scenarios { CommandResult }
import ./harness { row_after, run_with, with_example, write_forecast, write_places, write_units }

test "when the wind turns, a home between two minutes' puffs gets its smoke" with scenarios {
  (minutes, first, second, home) =
    each((60, "270,15", "315,15", "39.0964,-96.5977"), (90, "270,20", "30,20", "39.097,-96.5986"))

  with_example(() => {
    write_units(["Strip,39.1,-96.6,12,3,90,10,0,0,0,{minutes}"])
    write_forecast(12, [(1, "{first},D,3000"), (29, "{second},D,3000")])
    write_places(["Home,35,{home},,"])
    sheet = run_with("--start '2027-04-10 12:00'").stdout
    expect row_after(sheet, "all units").starts_with("over limit ")
    expect row_after(sheet, "Sat 2027-04-10 13:00").ends_with(" Home")
  })
}

test "a fire that ends as the wind turns leaves its last minute's smoke all along the way"
    with scenarios {
  with_example(() => {
    write_units(["Strip,39.1,-96.6,12,0.1,90,0.9,0,0,0,60"])
    write_forecast(12, [(1, "290,15,D,3000"), (3, "335,15,D,3000")])
    write_places(["Home,250,39.0964,-96.5977,,"])
    expected = """
      Units:  1, making 882 g of smoke in 60 puffs
      Places: 1, up to 0.3 miles from a unit
      Winds:  1, as forecast
      Smoke:  the highest 15-minute average, in µg/m³
      Starts: 1 favorable, 0 over a limit, 0 not rated

      Best start each day
      Rank  Start                 Verdict     Of limit  Smoke  Limit  Limiting place  Wind
         1  Sat 2027-04-10 12:00  favorable*      0.1%    0.2    250  Home            as forecast

      All rated starts, best first
      Rank  Start                 Verdict     Of limit  Smoke  Limit  Limiting place  Wind
         1  Sat 2027-04-10 12:00  favorable*      0.1%    0.2    250  Home            as forecast

      * Followed for less than a day after the fire, so smoke could still come back
      Start                 No forecast for
      Sat 2027-04-10 12:00  Sat 2027-04-10 16:00

      This is a planning estimate for the burn leader. Check the weather on the day.

      """

    expect run_with("--earliest 12:00 --latest 12:00 --shift 0")
      == CommandResult { stdout: expected }
  })
}

test "a turn in the middle of a fire gives a spell to a home between two puffs" with scenarios {
  with_example(() => {
    write_units(["Strip,39.1,-96.6,12,0.1,90,1.9,0,0,0,90"])
    write_forecast(12, [(1, "250,20,D,3000"), (3, "10,20,D,3000")])
    write_places(["Home,500,39.097,-96.5986,,"])
    expected = """
      Units:  1, making 1,862 g of smoke in 90 puffs
      Places: 1, up to 0.2 miles from a unit
      Winds:  1, as forecast
      Smoke:  the highest 15-minute average, in µg/m³
      Start:  Sat 2027-04-10 12:00, with its smoke followed until Sat 2027-04-10 16:00

      Verdict for this start
      Burn       Verdict     Of limit  Smoke  Limit  Limiting place  Wind
      all units  favorable*      0.1%    0.3    500  Home            as forecast

      Places with a minute of smoke above 1 µg/m³ or their limit, worst first
      Place  Of limit  Smoke  Limit  As forecast  Wind
      Home       0.1%    0.3    500          0.3  as forecast

      When to expect it, in any tested wind
      From                  Until                 Place  Miles along the road
      Sat 2027-04-10 13:00  Sat 2027-04-10 13:01  Home

      * Followed for less than a day after the fire, so smoke could still come back
      Start                 No forecast for
      Sat 2027-04-10 12:00  Sat 2027-04-10 16:00

      This is a planning estimate for the burn leader. Check the weather on the day.

      """

    expect run_with("--start '2027-04-10 12:00' --shift 0 --notice 1")
      == CommandResult { stdout: expected }
  })
}
