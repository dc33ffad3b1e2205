import ./fixtures { home, meadow, meadow_site, scenario_of, west_wind }
import ./places { Place }
import ./rating { Reading }
import ./sheet { Without }
import ./units { Unit }

fn with_forecast_for(hours: Size) -> Scenario {
  school = Place { ..home(0, 3200), name: "School", limit: 1200 }
  site = meadow_site(60, [home(1000, 0), school], [0, -5, 5])
  scenario_of(site, List.filled(hours, some(west_wind())))
}

test "a sheet has the star's section if any row has a star, and a row may not be rated" {
  (whole, rest, has_star) =
    each((35_001, 35_001, false), (35_001, 35_000, true), (35_000, 35_001, true))
  short = with_forecast_for(5)
  worst = Reading { place: 0, shift: 0, smoke: whole, limit: 35 }
  without: List<Without> = [
    Without { name: "Draw", scenario: short, rating: :no_forecast(300) },
    Without { name: "Strip", scenario: short, rating: :rated(Reading { ..worst, smoke: rest }) },
  ]

  printed = text(short, :rated(Details {
    start: 0,
    end: 300,
    worst,
    without,
    notice: 10,
    reached: [],
    warnings: [],
  }))

  expect printed.contains("\nwithout Draw   not rated\n")
  expect printed.count("00:00  Thu 1970-01-01 05:00\n") == Int(has_star)
}

test "a row's star is counted from its own last unit, so a sheet may have no star's section" {
  sooner = with_forecast_for(25)
  late = Unit { ..meadow(), name: "Strip", lit_after_minutes: 1 }
  whole = Scenario { ..sooner, site: Site.new([meadow(), late], [home(1000, 0)], [0]) }
  within = Reading { place: 0, shift: 0, smoke: 35_000, limit: 35 }
  details = Details {
    start: 0,
    end: 1500,
    worst: Reading { ..within, smoke: 35_001 },
    without: [Without { name: "Strip", scenario: sooner, rating: :rated(within) }],
    notice: 10,
    reached: [],
    warnings: [],
  }

  printed = text(whole, :rated(details))
  expect printed.contains("without Strip  favorable ") and not printed.contains("*")
}
