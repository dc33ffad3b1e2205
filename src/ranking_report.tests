import ./fixtures { home, hourly, meadow_site, scenario_of, west_wind }
import ./places { Place }
import ./plan { Unrated }
import ./rating { Reading }

fn scenario() -> Scenario {
  school = Place { ..home(0, 3200), name: "School", limit: 1200 }
  site = meadow_site(60, [home(1000, 0), school], [0, -5, 5])
  scenario_of(site, List.filled(60, some(west_wind())))
}

test "a report compares the days, ranks the starts and lists those without a forecast" {
  plan = Plan {
    ranked: [
      Ranked { start: 2040, worst: Reading { place: 0, shift: 0, smoke: 0, limit: 35 } },
      Ranked { start: 600, worst: Reading { place: 0, shift: -5, smoke: 35_000, limit: 35 } },
      Ranked { start: 660, worst: Reading { place: 0, shift: 0, smoke: 35_001, limit: 35 } },
      Ranked { start: 2100, worst: Reading { place: 1, shift: 5, smoke: 2_400_000, limit: 1200 } },
    ],
    unrated: [
      Unrated { start: 720, missing_hour: 780 },
      Unrated { start: 3480, missing_hour: 3480 },
    ],
  }

  expected = """
    Units:  1, making 244,940 g of smoke in 60 puffs
    Places: 2, up to 2.0 miles from a unit
    Winds:  3, as forecast and shifted up to 5° either way
    Smoke:  the highest 15-minute average, in µg/m³
    Starts: 2 favorable, 2 over a limit, 2 not rated

    Best start each day
    Rank  Start                 Verdict    Of limit  Smoke  Limit  Limiting place   Wind
       2  Thu 1970-01-01 10:00  favorable    100.0%   35.0     35  Home             5° counterclockwise
       1  Fri 1970-01-02 10:00  favorable      0.0%    0.0         none is reached
          Sat 1970-01-03        not rated

    All rated starts, best first
    Rank  Start                 Verdict     Of limit    Smoke  Limit  Limiting place   Wind
       1  Fri 1970-01-02 10:00  favorable       0.0%      0.0         none is reached
       2  Thu 1970-01-01 10:00  favorable     100.0%     35.0     35  Home             5° counterclockwise
       3  Thu 1970-01-01 11:00  over limit    100.1%     35.1     35  Home             as forecast
       4  Fri 1970-01-02 11:00  over limit    200.0%  2,400.0  1,200  School           5° clockwise

    Not rated, since the smoke can't be followed to its end
    Start                 No forecast for
    Thu 1970-01-01 12:00  Thu 1970-01-01 13:00
    Sat 1970-01-03 10:00  Sat 1970-01-03 10:00

    This is a planning estimate for the burn leader. Check the weather on the day.

    """

  expect text(scenario(), plan) == expected
}

test "starred starts are listed in order of time, each with its own first missing hour" {
  var hours = List.filled(60, some(west_wind()))
  (hours[13], hours[15], hours[50]) = (none, none, none)
  ranked = [(2040, 0), (960, 100), (600, 35_000), (0, 35_001)].map(((start, smoke)) => {
    Ranked { start, worst: Reading { place: 0, shift: 0, smoke, limit: 35 } }
  })

  expected = """
    * Followed for less than a day after the fire, so smoke could still come back
    Start                 No forecast for
    Thu 1970-01-01 10:00  Thu 1970-01-01 13:00
    Fri 1970-01-02 10:00  Sat 1970-01-03 02:00

    This is
    """

  expect text(Scenario { ..scenario(), forecast: hourly(hours) }, Plan { ranked, unrated: [] })
    .contains(expected)
}
