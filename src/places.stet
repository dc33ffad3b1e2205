// The homes, schools and roads that smoke should be kept from.
import csv
import ./csv_file { Name }
import ./geo { Latitude, Longitude, Position }

// This is in micrograms per cubic meter.
pub type Limit = Int where 1 <= it <= 1_000_000, "must be from 1 to 1000000"

// A place with an `end` is a straight stretch of road.
pub data Place { name: Name, limit: Limit, position: Position, end: Position? = none }

data Row {
  name: Name,
  limit_ug_m3: Limit,
  latitude: Latitude,
  longitude: Longitude,
  end_latitude: Latitude?,
  end_longitude: Longitude?,
}

Row is csv.Csv

pub fn read(text: Str) -> List<Place> {
  var places = List<Place>()
  csv_file.each_row<Row>(text, (row, line) => {
    end: Position? = match (row.end_latitude, row.end_longitude) {
      (some(latitude), some(longitude)) => Position { latitude, longitude }
      (none, none) => none
      else => fail csv_file.mistake_at(line, "a road needs both end_latitude and end_longitude")
    }

    position = Position { latitude: row.latitude, longitude: row.longitude }
    places.push(Place { name: row.name, limit: row.limit_ug_m3, position, end })
  })

  places
}

// A minute with more smoke than this is smoky.
pub fn Place.level(self, notice: Limit) -> Limit { min(notice, @limit) }

// Returns the points at which smoke is added up. `spacing` gives the meters between a road's.
pub fn Place.points(self, spacing: fn(Position) -> F64) -> List<Position> {
  claim result.size > 0 and identical(result[0], @position)
  claim if @end is some(end) { identical(result[result.size - 1], end) }

  end = @end else return [@position]
  geo.points_along(@position, end, spacing)
}
