// What an hour's weather does to every puff in one minute. Lengths are in meters.
import ./forecast { Stability, Weather }
import ./geo { Offset }

// Even in a calm, smoke spreads as if it had traveled this many meters in a minute.
const least_stirring = 60.0

pub data Air { drift: Offset, stirring: F64, stability: Stability, lid: F64 }

pub fn Air.of(weather: Weather) -> Air {
  meters = weather.wind_mph * geo.meters_per_mile / 60.0
  Air {
    drift: Offset.toward(weather.wind_from_degrees + 180.0, meters),
    stirring: max(meters, least_stirring),
    stability: weather.stability,
    lid: weather.mixing_height_feet * geo.meters_per_foot,
  }
}
