// Lays out every place, in every tested wind, as blocks of points for the hot loop.
//
// Turning the wind clockwise is the same as turning the places counterclockwise around the fire. So
// each unit gets a turned copy of the places for each wind, and one set of puffs serves them all.
import ./doses { Block, lanes }
import ./geo { Offset, Position }
import ./places { Place }
import ./spread
import ./units { Unit }
import ./winds { Shift }

// This is per cubic meter. It's whole, so that comparisons with a limit are exact.
pub type Nanograms = Size

// The points as one unit sees them, all within `radius` meters. In every unit's view, the same lane
// of the same block is the same point in the same wind.
pub data View { unit: Unit, radius: F64, blocks: List<Block> }

pub type Site {
  pub readonly places: List<Place>,
  pub readonly shifts: List<Shift>,
  pub readonly views: List<View>,
  pub readonly points: List<Point>,  // These are in the order of one wind's blocks.
}

pub data Point { place: Size, position: Position }

pub fn Site.new(units: [Unit], take places: List<Place>, take shifts: List<Shift>) -> Site {
  require units.size > 0, places.size > 0
  claim identical(result.places, old places) and result.shifts == old shifts
  claim result.views.size == units.size
  claim every i, view in result.views { identical(view.unit, units[i]) }

  var points = List<Point>()
  for index, place in places {
    for position in place.points(position => road_spacing(units, position)) {
      points.push(Point { place: index, position })
    }
  }

  group_neighbors(edit points)

  // The last block is filled with repeats, which can't change a place's peak.
  last = points[points.size - 1]
  points.grow_to(points.size.round_up(lanes), last)

  views = units.map(unit => view_from(unit, points, shifts))
  Site { places, shifts, views, points }
}

// Returns half the width of the narrowest puff that could reach here. One that crosses a road
// between two points then reads about 3% low at worst.
fn road_spacing(units: [Unit], position: Position) -> F64 {
  var narrowest = F64.infinity()
  for unit in units {
    growth = spread.width(:f, unit.position().meters_to(position))
    narrowest = min(narrowest, unit.first_width().hypot(growth))
  }

  narrowest / 2.0
}

// Orders the points so that each block covers little ground, by halving them along their longer
// side again and again. This only affects speed.
fn group_neighbors(edit points: [Point]) {
  if points.size <= lanes { return }
  height = extent(points.map(point => point.position.latitude))
  width = extent(points.map(point => point.position.longitude))
  is_tall = height > width * points[0].position.latitude.to_radians().cos()
  points.sort_by(point => if is_tall { point.position.latitude } else { point.position.longitude })

  middle = (points.size / 2).round_up(lanes)
  group_neighbors(edit points[..middle])
  group_neighbors(edit points[middle..])
}

fn extent(values: [F64]) -> F64 {
  var least = values[0], most = values[0]
  for value in values { (least, most) = (min(least, value), max(most, value)) }
  most - least
}

fn view_from(unit: Unit, points: [Point], shifts: [Shift]) -> View {
  bearings = points.map(point => unit.position().bearing_to(point.position))
  distances = points.map(point => unit.position().meters_to(point.position))
  var blocks = List<Block>()
  for shift in shifts {
    for first in 0..points.size by lanes {
      var turned = [Offset { east: 0.0, north: 0.0 }; lanes]
      for k in 0..lanes {
        turned[k] = Offset.toward(bearings[first + k] - F64(shift), distances[first + k])
      }

      blocks.push(Block.new(turned))
    }
  }

  View { unit, radius: distances.max() else panic("a site has a place"), blocks }
}

pub fn Site.block_count(self) -> Size { @shifts.size * (@points.size / lanes) }

// Takes the micrograms at each lane of each block. Returns, for each wind and then each place, the
// smoke at that place's worst point, rounded up.
pub fn Site.worst_points(self, micrograms: [[F64; lanes]]) -> List<List<Nanograms>> {
  claim result.size == @shifts.size
  claim every in_wind in result { in_wind.size == @places.size }

  var by_wind = List<List<Nanograms>>()
  for wind in 0..@shifts.size {
    var worst = List<Nanograms>.filled(@places.size, 0)
    for index, point in @points {
      at = wind * @points.size + index
      nanograms = (micrograms[at / lanes][at % lanes] * 1000.0).ceil()
      whole = nanograms.to_int(0, 1 << 56) else panic("smoke is a finite amount")
      worst[point.place] = max(worst[point.place], whole)
    }

    by_wind.push(worst)
  }

  by_wind
}
