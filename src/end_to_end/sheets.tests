// The sheet for one start.
import server/scenarios { CommandResult }
import ./harness { row_after, run_with, with_example, write_forecast, write_places, write_units }

test "a sheet has the ranking's verdict, reading and limiting place" with scenarios {
  (day, clock) = each(("Fri 2027-04-09", "14:00"), ("Sat 2027-04-10", "12:07"))
  options = each("--shift-step 10", "--shift 3 --average 60 --follow 30")
  with_example(() => {
    sheet = run_with("--start '{day[4..]} {clock}' {options}").stdout
    ranking = run_with("--earliest {clock} --latest {clock} {options}").stdout
    expect ranking.words()
      .list()
      .join(" ")
      .contains("{day} {clock} {row_after(sheet, "all units")} ")
  })
}

test "a row without a name is the ranking's, with that name's rows out of the file" with scenarios {
  rows: List<Text> = [
    "Strip,39.1,-96.59,2,2.5,90,8,0,0,5,5",
    "Pasture,39.1,-96.6,40,2.5,90,8,60,1000,0,10",
    "Strip,39.1,-96.59,2,0.5,90,8,0,0,70,5",
    "Draw,39.102,-96.6,10,2.5,90,8,60,600,20,5",
  ]

  with_example(() => {
    write_units(rows)
    write_forecast(12, [(25, "270,15,C,4000")])
    write_places(["School,900,39.1,-96.56,,", "Highway,9000,39.09,-96.58,39.11,-96.58"])
    sheet = run_with("--start '2027-04-10 12:00' --shift 1").stdout
    names = ["Strip", "Pasture", "Draw"]
    expect sheet.lines().filter_map(line => line.strip_prefix("without ")?.cut(' ').0) == names
    for name in names {
      write_units(rows.filter(row => not row.starts_with(name)))
      ranking = run_with("--earliest 12:00 --latest 12:00 --shift 1").stdout
      expect row_after(sheet, "without {name}") == row_after(ranking, "1 Sat 2027-04-10 12:00")
    }

    // The fire is out sooner without the last unit, so the forecast lasts for a day after it.
    expect row_after(sheet, "all units").starts_with("favorable* ")
    expect row_after(sheet, "without Strip").starts_with("favorable ")
  })
}

test "rows that share a name go out together" with scenarios {
  with_example(() => {
    write_units([
      "Hay meadow,39.1,-96.6,20,2.51,90,8,60,800,0,30",
      "Draw,39.106,-96.6,8,3.01,85,8,0,0,20,20",
      "Hay meadow,39.1,-96.6,20,0.31,90,14,0,0,30,60",
    ])
    write_forecast(11, [(27, "270,10,C,3500")])
    write_places([
      "Novak home,90,39.1,-96.54,,",
      "Church,90,39.112,-96.545,,",
      "Barn,2000,39.1,-96.6031,,",
    ])
    expected = """
      Units:  3, making 547,310 g of smoke in 110 puffs
      Places: 3, up to 3.2 miles from a unit
      Winds:  3, as forecast and shifted up to 10° either way
      Smoke:  the highest 15-minute average, in µg/m³
      Start:  Sat 2027-04-10 11:30, with its smoke followed until Sun 2027-04-11 13:00

      Verdict for this start
      Burn                Verdict     Of limit  Smoke  Limit  Limiting place  Wind
      all units           over limit    111.2%  100.1     90  Church          10° counterclockwise
      without Hay meadow  favorable      76.0%   68.4     90  Church          10° counterclockwise
      without Draw        favorable      87.2%   78.5     90  Novak home      as forecast

      Close to a unit, so the reading is rough
      Place  Unit
      Barn   Hay meadow
      Barn   Hay meadow

      Places with a minute of smoke above 10 µg/m³ or their limit, worst first
      Place       Of limit  Smoke  Limit  As forecast  Wind
      Church        111.2%  100.1     90         23.0  10° counterclockwise
      Novak home    101.0%   90.9     90         90.9  as forecast

      When to expect it, in any tested wind
      From                  Until                 Place       Miles along the road
      Sat 2027-04-10 11:47  Sat 2027-04-10 13:16  Novak home
      Sat 2027-04-10 11:47  Sat 2027-04-10 12:30  Church

      This is a planning estimate for the burn leader. Check the weather on the day.

      """

    expect run_with("--start '2027-04-10 11:30' --shift 10 --shift-step 10")
      == CommandResult { stdout: expected }
  })
}

test "one line says that no minute is smoky anywhere" with scenarios {
  with_example(() => {
    write_units(["Home forty,39.1,-96.6,40,2.5,90,8,60,1000,0,40"])
    write_forecast(10, [(4, "270,12,C,3000")])
    write_places(["West farm,90,39.11,-96.64,,"])
    expected = """
      Units:  1, making 653,174 g of smoke in 40 puffs
      Places: 1, up to 2.3 miles from a unit
      Winds:  1, as forecast
      Smoke:  the highest 15-minute average, in µg/m³
      Start:  Sat 2027-04-10 10:00, with its smoke followed until Sat 2027-04-10 14:00

      Verdict for this start
      Burn       Verdict     Of limit  Smoke  Limit  Limiting place   Wind
      all units  favorable*      0.0%    0.0         none is reached

      No place has a minute of smoke above 10 µg/m³ or its limit

      * Followed for less than a day after the fire, so smoke could still come back
      Start                 No forecast for
      Sat 2027-04-10 10:00  Sat 2027-04-10 14:00

      This is a planning estimate for the burn leader. Check the weather on the day.

      """

    expect run_with("--start '2027-04-10 10:00' --shift 0") == CommandResult { stdout: expected }
  })
}

test "smoke that comes back has a spell and a stretch of its own" with scenarios {
  with_example(() => {
    write_units(["Home forty,39.1,-96.6,40,0.84,80,6,70,1500,0,40"])
    write_forecast(15, [
      (1, "270,5,C,3000"),
      (1, "270,4,D,2500"),
      (1, "100,4,D,1500"),
      (1, "100,6,D,1200"),
      (1, "100,8,D,1200"),
      (2, "100,10,D,1200"),
    ])
    write_places([
      "School,90,39.1,-96.575,,",
      "County road,250,39.05,-96.58,39.15,-96.58",
      "West farm,90,39.11,-96.64,,",
      "South farm,90,39.04,-96.6,,",
    ])
    expected = """
      Units:  1, making 146,311 g of smoke in 40 puffs
      Places: 4, up to 4.1 miles from a unit
      Winds:  5, as forecast and shifted up to 10° either way
      Smoke:  the highest 15-minute average, in µg/m³
      Start:  Sat 2027-04-10 15:20, with its smoke followed until Sat 2027-04-10 22:00

      Verdict for this start
      Burn       Verdict     Of limit  Smoke  Limit  Limiting place  Wind
      all units  over limit    149.2%  134.3     90  School          as forecast

      Places with a minute of smoke above 10 µg/m³ or their limit, worst first
      Place        Of limit  Smoke  Limit  As forecast  Wind
      School         149.2%  134.3     90        134.3  as forecast
      County road     68.6%  171.4    250        171.4  as forecast
      West farm       15.2%   13.7     90          9.2  10° counterclockwise

      When to expect it, in any tested wind
      From                  Until                 Place        Miles along the road
      Sat 2027-04-10 15:31  Sat 2027-04-10 16:19  County road  2.9 to 4.0
      Sat 2027-04-10 15:34  Sat 2027-04-10 16:23  School
      Sat 2027-04-10 17:41  Sat 2027-04-10 18:06  School
      Sat 2027-04-10 17:42  Sat 2027-04-10 18:21  County road  3.3 to 5.1
      Sat 2027-04-10 18:22  Sat 2027-04-10 18:44  West farm

      This is a planning estimate for the burn leader. Check the weather on the day.

      """

    expect run_with("--start '2027-04-10 15:20' --shift 10 --shift-step 5")
      == CommandResult { stdout: expected }
  })
}

test "a place's level is the lower of the notice and its limit, and a clear hour ends a spell"
    with scenarios {
  with_example(() => {
    write_units(["Ditch,39.1,-96.6,2,0.5,90,8,0,0,0,3", "Ditch,39.1,-96.6,2,0.5,90,8,0,0,63,3"])
    write_forecast(10, [(5, "180,10,C,3000")])
    write_places([
      "Shop,2000,39.112,-96.6,,",
      "Clinic,35,39.112,-96.6,,",
      "Lee home,90,39.106,-96.6,,",
      "Day care,35,39.112,-96.6,,",
    ])
    expected = """
      Units:  2, making 13,064 g of smoke in 6 puffs
      Places: 4, up to 0.8 miles from a unit
      Winds:  5, as forecast and shifted up to 10° either way
      Smoke:  the highest 60-minute average, in µg/m³
      Start:  Sat 2027-04-10 10:07, with its smoke followed until Sat 2027-04-10 15:00

      Verdict for this start
      Burn       Verdict     Of limit  Smoke  Limit  Limiting place  Wind
      all units  favorable*     38.6%   34.8     90  Lee home        as forecast

      Places with a minute of smoke above 300 µg/m³ or their limit, worst first
      Place     Of limit  Smoke  Limit  As forecast  Wind
      Lee home     38.6%   34.8     90         34.8  as forecast
      Clinic       27.9%    9.8     35          9.8  as forecast
      Day care     27.9%    9.8     35          9.8  as forecast

      When to expect it, in any tested wind
      From                  Until                 Place     Miles along the road
      Sat 2027-04-10 10:09  Sat 2027-04-10 10:12  Lee home
      Sat 2027-04-10 10:11  Sat 2027-04-10 11:18  Clinic
      Sat 2027-04-10 10:11  Sat 2027-04-10 11:18  Day care
      Sat 2027-04-10 11:12  Sat 2027-04-10 11:15  Lee home

      * Followed for less than a day after the fire, so smoke could still come back
      Start                 No forecast for
      Sat 2027-04-10 10:07  Sat 2027-04-10 15:00

      This is a planning estimate for the burn leader. Check the weather on the day.

      """

    expect run_with(
      "--start '2027-04-10 10:07' --notice 300 --average 60 --shift 10 --shift-step 5 --earliest 14:00 --latest 15:00"
    ) == CommandResult { stdout: expected }
  })
}

test "a start that can't be rated has a sheet with no list of places" with scenarios {
  with_example(() => {
    write_units(["Home forty,39.1,-96.6,40,2.5,90,8,60,1000,0,40"])
    write_forecast(10, [(2, "270,12,C,3000"), (1, "270,12,C,"), (1, "270,12,C,3000")])
    write_places(["School,35,39.1,-96.575,,", "Barn,2000,39.1,-96.598,,"])
    expected = """
      Units:  1, making 653,174 g of smoke in 40 puffs
      Places: 2, up to 1.3 miles from a unit
      Winds:  41, as forecast and shifted up to 20° either way
      Smoke:  the highest 15-minute average, in µg/m³
      Start:  Sat 2027-04-10 10:00, not rated

      Close to a unit, so the reading is rough
      Place  Unit
      Barn   Home forty

      Not rated, since the smoke can't be followed to its end
      Start                 No forecast for
      Sat 2027-04-10 10:00  Sat 2027-04-10 12:00

      This is a planning estimate for the burn leader. Check the weather on the day.

      """

    expect run_with("--start '2027-04-10 10:00'") == CommandResult { stdout: expected }
  })
}
