import ../fixtures { home, meadow, meadow_site, scenario_of, west_wind }
import ../places { Place }

fn two_places() -> Site {
  Site.new([meadow()], [home(1000, 0), Place { ..home(0, 1000), limit: 300 }], [0, -5, 5])
}

test "a place at its limit is within it, and one a nanogram over isn't" {
  expect worst_reading(two_places(), [[35_000, 0], [0, 300_000], [0, 0]]).is_within_limit()
  expect not worst_reading(two_places(), [[35_000, 0], [0, 0], [0, 300_001]]).is_within_limit()
}

test "the worst place is the one nearest its own limit, and not the smokiest" {
  expect worst_reading(two_places(), [[1000, 200_000], [0, 0], [30_000, 0]])
    == Reading { place: 0, shift: 5, smoke: 30_000, limit: 35 }
}

test "a tie goes to more smoke as it's printed, and then to the forecast's own wind" {
  expect worst_reading(two_places(), [[0, 300_000], [35_000, 0], [0, 300_000]])
    == Reading { place: 1, shift: 0, smoke: 300_000, limit: 300 }
  expect worst_reading(two_places(), [[35_000, 299_800], [0, 299_801], [0, 299_900]])
    == Reading { place: 1, shift: -5, smoke: 299_801, limit: 300 }
}

test "a start that's clear in the forecast's wind isn't favorable if a shifted one hits" {
  (north, shift) = each((-1000, 30), (1000, -30))
  (school, hours) = (home(1700, north), List.filled(2, some(west_wind())))
  unshifted = rate(scenario_of(meadow_site(60, [school]), hours, follow_minutes: 30), 0)
  expect unshifted.is_favorable()

  site = meadow_site(60, [school], [0, -30, 30])
  shifted = rate(scenario_of(site, hours, follow_minutes: 30), 0)
  expect not shifted.is_favorable()
  expect shifted is :rated(worst) and worst.shift == shift
}

test "a start that's clear so far isn't favorable if the forecast stops" {
  site = meadow_site(60, [home(-2000, 0)])
  rating = rate(scenario_of(site, [west_wind(), none, west_wind()], follow_minutes: 30), 0)
  expect rating == :no_forecast(60) and not rating.is_favorable()
}
