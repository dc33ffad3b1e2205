import ../fixtures { home, hourly, meadow, west_wind }
import ../forecast { Weather }
import ../places { Place }
import ../winds { Shift }

fn two_places() -> Site {
  Site.new([meadow()], [home(1000, 0), Place { ..home(0, 1000), limit: 300 }], [0, -5, 5])
}

fn burn_near(place: Place, shifts: List<Shift>, hours: [Weather?]) -> Scenario {
  site = Site.new([meadow()], [place], shifts)
  Scenario { site, forecast: hourly(hours), average_minutes: 15, follow_minutes: 30 }
}

test "a place at its limit is within it, and one a nanogram over isn't" {
  expect worst_reading(two_places(), [[35_000, 0], [0, 300_000], [0, 0]]).is_within_limit()
  expect not worst_reading(two_places(), [[35_000, 0], [0, 0], [0, 300_001]]).is_within_limit()
}

test "the worst place is the one nearest its own limit, and not the smokiest" {
  expect worst_reading(two_places(), [[1000, 200_000], [0, 0], [30_000, 0]])
    == Reading { place: 0, shift: 5, smoke: 30_000, limit: 35 }
}

test "a tie goes to more smoke as it's printed, and then to the forecast's own wind" {
  expect worst_reading(two_places(), [[0, 300_000], [35_000, 0], [0, 300_000]])
    == Reading { place: 1, shift: 0, smoke: 300_000, limit: 300 }
  expect worst_reading(two_places(), [[35_000, 299_800], [0, 299_801], [0, 299_900]])
    == Reading { place: 1, shift: -5, smoke: 299_801, limit: 300 }
}

test "a start that's clear in the forecast's wind isn't favorable if a shifted one hits" {
  (north, shift) = each((-1000, 30), (1000, -30))
  school = home(1700, north)
  expect rate(burn_near(school, [0], [west_wind(), west_wind()]), 0).is_favorable()

  shifted = rate(burn_near(school, [0, -30, 30], [west_wind(), west_wind()]), 0)
  expect not shifted.is_favorable()
  expect shifted is :rated(worst) and worst.shift == shift
}

test "a start that's clear so far isn't favorable if the forecast stops" {
  rating = rate(burn_near(home(-2000, 0), [0], [west_wind(), none, west_wind()]), 0)
  expect rating == :no_forecast(60) and not rating.is_favorable()
}
