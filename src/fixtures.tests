// Values and helpers that several modules' tests share.
import ./csv_file { Mistake }
import ./forecast { Forecast, Weather }
import ./geo { Position }
import ./places { Place }
import ./scenario { Follow, Scenario, Span }
import ./site { Site }
import ./units { BurnMinutes, Unit }
import ./winds { Shift }

// It makes 244,940 g of smoke in an hour, and all of it stays at the ground.
pub fn meadow() -> Unit {
  Unit {
    name: "Meadow",
    latitude: 39.1,
    longitude: -96.6,
    acres: 10,
    fuel_tons_per_acre: 3,
    percent_burned: 90,
    smoke_grams_per_kg: 10,
    percent_lofted: 0,
    plume_rise_feet: 0,
    lit_after_minutes: 0,
    burn_minutes: 60,
  }
}

pub fn west_wind() -> Weather {
  Weather { wind_from_degrees: 270.0, wind_mph: 10.0, stability: :c, mixing_height_feet: 4000.0 }
}

// Returns the position that's about this many meters from the meadow.
pub fn near_meadow(east: Int, north: Int) -> Position {
  Position { latitude: 39.1 + F64(north) / 111_195.0, longitude: -96.6 + F64(east) / 86_292.0 }
}

pub fn home(east: Int, north: Int) -> Place {
  Place { name: "Home", limit: 35, position: near_meadow(east, north) }
}

// The first of these hours begins at minute 0.
pub fn hourly(hours: [Weather?]) -> Forecast {
  var forecast = Forecast { hours: Map() }
  for hour, weather in hours { forecast.hours[hour * 60] = weather }
  forecast
}

// Unless it's given a time to follow, it needs a forecast only until its smoke has passed.
pub fn scenario_of(
  site: Site,
  hours: [Weather?],
  average_minutes: Span = 15,
  follow_minutes: Follow = 0,
) -> Scenario {
  Scenario { site, forecast: hourly(hours), average_minutes, follow_minutes }
}

// The meadow's smoke is all released in this many minutes.
pub fn meadow_site(
  burn_minutes: BurnMinutes,
  places: List<Place>,
  shifts: List<Shift> = [0],
) -> Site {
  Site.new([Unit { ..meadow(), burn_minutes }], places, shifts)
}

// Returns what a file's reader says is wrong with this text.
pub fn mistake_in<T: Owned>(text: Str, parse: fn(Str) -> T fails Mistake) -> Text {
  _ = parse(text) catch e { return e.message }
  "no mistake"
}
