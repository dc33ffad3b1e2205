import ./burns { any_unit }
import ./fixtures { home, meadow, near_meadow }

test "a road with a mistyped end doesn't take millions of points" {
  road = Place { ..home(300, 0), end: Position { latitude: 39.1, longitude: 96.6 } }
  site = Site.new([Unit { ..meadow(), acres: 0.1 }], [road], [0])
  expect site.points.size < 10_000
}

// This measures from every unit.
fn plain_spacing(units: [Unit], position: Position) -> F64 {
  widths = units.map(unit => {
    unit.first_width().hypot(spread.width(:f, unit.position().meters_to(position)))
  })

  (widths.min() else panic("there's a unit")) / 2.0
}

test "a road's points and a unit's radius are just what measuring everything gives" (
  ends: [i16; 4],
) {
  burn = [meadow(), meadow(), any_unit(), any_unit()]
  road = Place { ..home(ends[0], ends[1]), end: near_meadow(ends[2], ends[3]) }
  site = Site.new(burn, [road], [0])
  positions = road.points(position => plain_spacing(burn, position))
  expect site.points.map(point => point.position) == positions
  for view in site.views {
    expect view.radius == positions.map(position => view.unit.position().meters_to(position)).max()
  }
}

test "a place is close to 40 acres within 503 meters of their middle, in any direction" {
  homes = [home(504, 0), home(0, -502), home(-356, 356), home(-355, 355), home(0, 0)]
  expect Site.new([Unit { ..meadow(), acres: 40 }], homes, [0, -90, 90]).close_pairs()
    == [(1, 0), (3, 0), (4, 0)]
}

test "the close pairs are those that measuring every point gives, each once and in order" (
  ends: List<[i8; 4]>,
) {
  burn = [meadow(), any_unit(), meadow(), any_unit()]
  var nearby: List<Place> = [home(100, 0)]
  for end in ends.first_items(6) {
    place = home(Int(end[0]) * 9, Int(end[1]) * 9)
    nearby.extend([place, Place { ..place, end: near_meadow(Int(end[2]) * 9, Int(end[3]) * 9) }])
  }

  var expected = List<(Size, Size)>()
  for p, place in nearby {
    positions = place.points(position => plain_spacing(burn, position))
    for u, unit in burn {
      square_feet = F64(unit.acres.units) / 100.0 * 43_560.0
      side = square_feet.sqrt() * geo.meters_per_foot
      if positions.any(at => unit.position().meters_to(at) < side * 1.25) { expected.push((p, u)) }
    }
  }

  expect Site.new(burn, nearby, [0]).close_pairs() == expected
}
