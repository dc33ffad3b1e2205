import ./averages { Averages }
import ./burns { any_unit }
import ./doses { Sample }
import ./fixtures { home, meadow, near_meadow }

// Returns what each place reads in each wind, from one puff with 1,000 nanograms at its center.
fn readings(site: Site, center: Offset, width: F64) -> List<List<Nanograms>> {
  var rows = List.filled(site.block_count(), [F32(0); lanes])
  sample = Sample.new(center, width, 6.283 * width * width)
  doses.add([sample], site.blocks(site.views[0]), edit rows)

  var one_minute = Averages.new(site.block_count(), 1)
  one_minute.add_minute(rows)
  site.worst_points(one_minute.peaks())
}

test "a clockwise shift carries smoke that was going east to the south" {
  site = Site.new([meadow()], [home(1000, 0), home(0, -1000), home(0, 1000)], [0, -90, 90])
  expect readings(site, Offset { east: 1000.0, north: 0.0 }, 50.0)
    == [[1000, 0, 0], [0, 0, 1000], [0, 1000, 0]]
}

test "each place keeps its own smoke however the blocks are filled" {
  count = each(1, 32, 33, 150)
  homes = List.filled_by(count, i => home(i * 7 % 13 * 200, i / 13 * 200))
  site = Site.new([meadow()], homes, [0])
  for i in 0..count {
    center = Offset { east: F64(i * 7 % 13 * 200), north: F64(i / 13 * 200) }
    smoke = readings(site, center, 20.0)[0]
    expect smoke[i] > 990 and smoke.sum() == smoke[i]
  }
}

test "the narrowest puff can't slip between the points of a road" {
  unit = Unit { ..meadow(), acres: 0.1 }
  road = Place { ..home(300, -2000), end: near_meadow(300, 2000) }
  site = Site.new([unit], [road], [0])
  for north in -2000..=2000 by 7 {
    center = Offset { east: 300.0, north: F64(north) }
    width = unit.first_width().hypot(spread.width(:f, center.length()))
    expect readings(site, center, width)[0][0] >= 965
  }
}

test "a road with a mistyped end doesn't take millions of points" {
  road = Place { ..home(300, 0), end: Position { latitude: 39.1, longitude: 96.6 } }
  site = Site.new([Unit { ..meadow(), acres: 0.1 }], [road], [0])
  expect site.points.size < 10_000
}

// This measures from every unit.
fn plain_spacing(units: [Unit], position: Position) -> F64 {
  widths = units.map(unit => {
    unit.first_width().hypot(spread.width(:f, unit.position().meters_to(position)))
  })

  (widths.min() else panic("there's a unit")) / 2.0
}

test "a road's points and a unit's radius are just what measuring everything gives" (
  ends: [i16; 4],
) {
  burn = [meadow(), meadow(), any_unit(), any_unit()]
  road = Place { ..home(ends[0], ends[1]), end: near_meadow(ends[2], ends[3]) }
  site = Site.new(burn, [road], [0])
  positions = road.points(position => plain_spacing(burn, position))
  expect site.points.map(point => point.position) == positions
  for view in site.views {
    expect view.radius == positions.map(position => view.unit.position().meters_to(position)).max()
  }
}

test "a place is close to 40 acres within 503 meters of their middle, in any direction" {
  homes = [home(504, 0), home(0, -502), home(-356, 356), home(-355, 355), home(0, 0)]
  expect Site.new([Unit { ..meadow(), acres: 40 }], homes, [0, -90, 90]).close_pairs()
    == [(1, 0), (3, 0), (4, 0)]
}

test "the close pairs are those that measuring every point gives, each once and in order" (
  ends: List<[i8; 4]>,
) {
  burn = [meadow(), any_unit(), meadow(), any_unit()]
  var nearby: List<Place> = [home(100, 0)]
  for end in ends.first_items(6) {
    place = home(Int(end[0]) * 9, Int(end[1]) * 9)
    nearby.extend([place, Place { ..place, end: near_meadow(Int(end[2]) * 9, Int(end[3]) * 9) }])
  }

  var expected = List<(Size, Size)>()
  for p, place in nearby {
    positions = place.points(position => plain_spacing(burn, position))
    for u, unit in burn {
      square_feet = F64(unit.acres.units) / 100.0 * 43_560.0
      side = square_feet.sqrt() * geo.meters_per_foot
      if positions.any(at => unit.position().meters_to(at) < side * 1.25) { expected.push((p, u)) }
    }
  }

  expect Site.new(burn, nearby, [0]).close_pairs() == expected
}
