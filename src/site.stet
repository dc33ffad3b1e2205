// The units, and every point at which their smoke is added up.
//
// Turning the wind clockwise is the same as turning the places counterclockwise around the fire. So
// each unit has its own view of the places in each wind, and one set of puffs serves them all.
import parallel
import ./geo { Direction, Frame, Offset, Position }
import ./places { Place }
import ./spread
import ./units { Unit }
import ./wide
import ./winds { Shift }

// This is per cubic meter. It's whole, so that comparisons with a limit are exact.
pub type Nanograms = Size

// Every point is within `radius` meters of the unit.
pub data View { unit: Unit, radius: F64 }

pub type Site {
  pub readonly places: List<Place>,
  pub readonly shifts: List<Shift>,
  pub readonly views: List<View>,
  pub readonly points: List<Point>,
}
  claim @views.size > 0 and @places.size > 0
  claim every point in @points { point.place < @places.size }
  claim every point in @points { identical(point.direction, point.position.direction()) }

  // No place is left out, and a road has both of its ends.
  claim every i, place in @places {
    has_point(@points, i, place.position)
      and (if place.end is some(end) { has_point(@points, i, end) })
  }

spec fn has_point(points: [Point], place: Int, position: Position) -> Bool {
  any point in points { point.place == place and identical(point.position, position) }
}

// Does it have these units, and each point at which they call for a place to be read?
pub spec fn Site.has_all_points(self, units: [Unit]) -> Bool {
  opaque

  frames = units.map(unit => unit.position().frame())
  identical(@views.map(view => view.unit), units) and every i, place in @places {
    (positions_of(place, units, frames) returns _)
      and every position in positions_of(place, units, frames) { has_point(@points, i, position) }
  }
}

pub data Point { place: Size, position: Position, direction: Direction }

pub fn Site.new(units: [Unit], take places: List<Place>, take shifts: List<Shift>) -> Site {
  require units.size > 0, places.size > 0
  claim identical(result.places, old places) and result.shifts == old shifts
  claim result.views.size == units.size
  claim every i, view in result.views { identical(view.unit, units[i]) }
  claim result.has_all_points(units)

  frames = units.map(unit => unit.position().frame())
  points = parallel
    .filled_by(places.size, place => {
      positions = positions_of(places[place], units, frames)
      positions.map(position => Point { place, position, direction: position.direction() })
    })
    .flatten()

  views = units.map(unit => View { unit, radius: farthest(unit.position(), points) })
  Site { places, shifts, views, points }
}

fn positions_of(place: Place, units: [Unit], frames: [Frame]) -> List<Position> {
  place.points(position => road_spacing(units, frames, position))
}

// Returns half the width of the narrowest puff that could reach here. One that crosses a road
// between two points then reads about 3% low at worst.
fn road_spacing(units: [Unit], frames: [Frame], position: Position) -> F64 {
  direction = position.direction()
  rough = List.filled_by(units.size, i => {
    first = units[i].first_width()
    growth = spread.width(:f, frames[i].offset_to(position, direction).length())
    first * first + growth * growth
  })

  // Only the units that look narrowest get the slow measurement.
  least = rough.min() else panic("a site has a unit")
  var narrowest = F64.infinity()
  for i, unit in units {
    if rough[i] > least * 1.000_001 { continue }
    growth = spread.width(:f, unit.position().meters_to(position))
    narrowest = min(narrowest, unit.first_width().hypot(growth))
  }

  narrowest / 2.0
}

// Only the points that look farthest get the slow measurement.
fn farthest(from: Position, points: [Point]) -> F64 {
  up = from.direction()
  var lowest = 1.0, meters = 0.0
  for point in points { lowest = wide.least(lowest, up.dot(point.direction)) }
  for point in points {
    if up.dot(point.direction) <= lowest + 1e-14 {
      meters = max(meters, from.meters_to(point.position))
    }
  }

  meters
}

// Returns the minutes from a start until its last unit is out.
pub fn Site.fire_minutes(self) -> Int {
  @views.map(view => view.unit.out_after_minutes()).max() else panic("a site has a unit")
}

// Returns each place's points, as positions in the site's list. A road's begin at its first end.
pub fn Site.points_by_place(self) -> List<List<Size>> {
  claim result.size == @places.size
  claim every index, point in @points { result[point.place].has(index) }
  claim every place, own in result {
    every j, index in own {
      index < @points.size and @points[index].place == place and every i in 0..j { own[i] < index }
    }
  }

  var by_place = List.filled(@places.size, List<Size>())
  for index, point in @points { by_place[point.place].push(index) }
  by_place
}

// A point is close to a unit if it's less than this many of its square's sides from its middle.
const close_sides = 1.25

// Returns each place and unit that are close to each other, as positions in the site's lists, in
// the order of the places and then of the units.
pub fn Site.close_pairs(self) -> List<(Size, Size)> {
  var pairs = Set<(Size, Size)>()
  for unit, view in @views {
    (frame, reach) = (view.unit.position().frame(), close_sides * view.unit.side_meters())
    for point in @points {
      meters = frame.offset_to(point.position, point.direction).length()
      if meters < reach { pairs.add((point.place, unit)) }
    }
  }

  pairs.keys().sorted()
}

// Returns where a point is from a unit, after the wind is shifted.
pub fn View.locate(self, point: Point, shift: Shift) -> Offset {
  from = @unit.position()
  Offset.toward(from.bearing_to(point.position) - F64(shift), from.meters_to(point.position))
}
