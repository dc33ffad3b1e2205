// Positions on the earth, and flat maps around them.

pub const meters_per_foot = 0.3048
pub const meters_per_mile = 1609.344
const earth_radius_meters = 6_371_000.0

pub type Latitude = F64 where -90.0 <= it <= 90.0, "must be from -90 to 90"
pub type Longitude = F64 where -180.0 <= it <= 180.0, "must be from -180 to 180"

// This is in degrees. Along a road, the longitude may go past 180.
pub data Position { latitude: F64, longitude: F64 }

// This is in meters.
pub data Offset { east: F64, north: F64 }

// `bearing` is in degrees, clockwise from north.
pub fn Offset.toward(bearing: F64, meters: F64) -> Offset {
  angle = bearing.to_radians()
  Offset { east: meters * angle.sin(), north: meters * angle.cos() }
}

pub fn Offset.plus(self, step: Offset, times: F64) -> Offset {
  Offset { east: @east + step.east * times, north: @north + step.north * times }
}

pub fn Offset.dot(self, other: Offset) -> F64 { @east * other.east + @north * other.north }

pub fn Offset.length(self) -> F64 { @dot(self).sqrt() }

// Follows the great circle.
pub fn Position.meters_to(self, other: Position) -> F64 {
  (east, north, up) = @direction_of(other)
  earth_radius_meters * east.hypot(north).atan2(up)
}

pub fn Position.bearing_to(self, other: Position) -> F64 {
  (east, north, _) = @direction_of(other)
  east.atan2(north).to_degrees()
}

// Returns the unit vector from the earth's center to `other`, as east, north and up from here.
fn Position.direction_of(self, other: Position) -> (F64, F64, F64) {
  here = @latitude.to_radians()
  there = other.latitude.to_radians()
  across = (other.longitude - @longitude).to_radians()
  east = there.cos() * across.sin()
  north = here.cos() * there.sin() - here.sin() * there.cos() * across.cos()
  up = here.sin() * there.sin() + here.cos() * there.cos() * across.cos()
  (east, north, up)
}

// A unit vector from the earth's center.
pub data Direction { x: F64, y: F64, z: F64 }

pub fn Position.direction(self) -> Direction {
  (north, east) = (@latitude.to_radians(), @longitude.to_radians())
  around = north.cos()
  Direction { x: around * east.cos(), y: around * east.sin(), z: north.sin() }
}

pub inline fn Direction.dot(self, other: Direction) -> F64 {
  @x * other.x + @y * other.y + @z * other.z
}

// The map around one position. It places many points far faster than `meters_to` and `bearing_to`
// do, and agrees with them to a ten-billionth, but not to the last bit.
pub data Frame { middle: Position, east: Direction, north: Direction, up: Direction }

pub fn Position.frame(self) -> Frame {
  Frame {
    middle: self,
    east: Position { latitude: 0.0, longitude: @longitude + 90.0 }.direction(),
    north: Position { latitude: @latitude + 90.0, longitude: @longitude }.direction(),
    up: @direction(),
  }
}

// `direction` is the position's.
pub inline fn Frame.offset_to(self, position: Position, direction: Direction) -> Offset {
  if @up.dot(direction) < 0.999 {
    return Offset.toward(@middle.bearing_to(position), @middle.meters_to(position))
  }

  // Within those 280 km, a short series gives the angle over its sine.
  (east, north) = (@east.dot(direction), @north.dot(direction))
  square = east * east + north * north
  stretch = 1.0 + square * (1.0 / 6.0 + square * (3.0 / 40.0 + square * (15.0 / 336.0)))
  meters = stretch * earth_radius_meters
  Offset { east: east * meters, north: north * meters }
}

// Returns points along a line, with both of its ends. `spacing` gives the meters from each point to
// the next, and has to be positive.
pub fn points_along(from: Position, to: Position, spacing: fn(Position) -> F64) -> List<Position> {
  claim result.size >= 2 and identical(result[0], from) and identical(result[result.size - 1], to)

  rise = to.latitude - from.latitude
  run = (to.longitude - from.longitude + 180.0).floor_mod(360.0) - 180.0  // Go the short way round.
  var points: List<Position> = [from]
  var done = 0.0
  loop {
    point = points[points.size - 1]
    degrees = rise.hypot(run * point.latitude.to_radians().cos())
    done += spacing(point) / (degrees.to_radians() * earth_radius_meters)
    if not (done < 1.0) { break }
    points.push(Position {
      latitude: from.latitude + rise * done,
      longitude: from.longitude + run * done,
    })
  }

  points.push(to)
  points
}
