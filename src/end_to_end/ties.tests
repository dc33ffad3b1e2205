// Which reading is named where shares of a limit tie.
import server/scenarios { CommandResult }
import ./harness { run_with, with_example, write_forecast, write_places, write_units }

test "where shares tie, the smokiest place limits a start, and tied starts go by time"
    with scenarios {
  with_example(() => {
    write_units(["North pasture,39.104,-96.6,40,2.51,90,8,60,1000,0,60"])
    write_forecast(10, [(5, "300,7,C,1800")])
    write_places([
      "Shop,100000,39.0885,-96.5655,,",
      "Barn,100000,39.085,-96.578,,",
      "Care home,100000,39.082,-96.52,,",
    ])
    expected = """
      Units:  1, making 655,786 g of smoke in 60 puffs
      Places: 3, up to 4.6 miles from a unit
      Winds:  9, as forecast and shifted up to 20° either way
      Smoke:  the highest 15-minute average, in µg/m³
      Starts: 2 favorable, 0 over a limit, 0 not rated

      Best start each day
      Rank  Start                 Verdict     Of limit  Smoke    Limit  Limiting place  Wind
         1  Sat 2027-04-10 10:00  favorable*      0.2%  181.3  100,000  Barn            20° clockwise

      All rated starts, best first
      Rank  Start                 Verdict     Of limit  Smoke    Limit  Limiting place  Wind
         1  Sat 2027-04-10 10:00  favorable*      0.2%  181.3  100,000  Barn            20° clockwise
         2  Sat 2027-04-10 11:00  favorable*      0.2%  181.3  100,000  Barn            20° clockwise

      * Followed for less than a day after the fire, so smoke could still come back
      Start                 No forecast for
      Sat 2027-04-10 10:00  Sat 2027-04-10 15:00
      Sat 2027-04-10 11:00  Sat 2027-04-10 15:00

      This is a planning estimate for the burn leader. Check the weather on the day.

      """

    expect run_with("--earliest 10:00 --latest 11:00 --shift-step 5")
      == CommandResult { stdout: expected }
  })
}

test "where shares tie, a sheet has each place's smokiest wind, and the smokiest place first"
    with scenarios {
  with_example(() => {
    write_units(["North pasture,39.104,-96.6,40,2.51,90,8,60,1000,0,60"])
    write_forecast(10, [(5, "300,7,C,1800")])
    write_places([
      "Shop,100000,39.0885,-96.5655,,",
      "Barn,100000,39.085,-96.578,,",
      "Care home,100000,39.082,-96.52,,",
    ])
    expected = """
      Units:  1, making 655,786 g of smoke in 60 puffs
      Places: 3, up to 4.6 miles from a unit
      Winds:  9, as forecast and shifted up to 20° either way
      Smoke:  the highest 15-minute average, in µg/m³
      Start:  Sat 2027-04-10 10:00, with its smoke followed until Sat 2027-04-10 15:00

      Verdict for this start
      Burn       Verdict     Of limit  Smoke    Limit  Limiting place  Wind
      all units  favorable*      0.2%  181.3  100,000  Barn            20° clockwise

      Places with a minute of smoke above 10 µg/m³ or their limit, worst first
      Place      Of limit  Smoke    Limit  As forecast  Wind
      Barn           0.2%  181.3  100,000          1.9  20° clockwise
      Shop           0.2%  157.8  100,000        157.8  as forecast
      Care home      0.1%   72.1  100,000          7.0  10° counterclockwise

      When to expect it, in any tested wind
      From                  Until                 Place      Miles along the road
      Sat 2027-04-10 10:12  Sat 2027-04-10 11:17  Barn
      Sat 2027-04-10 10:15  Sat 2027-04-10 11:21  Shop
      Sat 2027-04-10 10:35  Sat 2027-04-10 11:42  Care home

      * Followed for less than a day after the fire, so smoke could still come back
      Start                 No forecast for
      Sat 2027-04-10 10:00  Sat 2027-04-10 15:00

      This is a planning estimate for the burn leader. Check the weather on the day.

      """

    expect run_with("--start '2027-04-10 10:00' --shift-step 5")
      == CommandResult { stdout: expected }
  })
}
