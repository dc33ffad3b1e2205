import ../fixtures { home, meadow, near_meadow }
import ../places { Place }
import ../spread
import ../units { Unit }
import ./averages { Averages }
import ./doses { Sample }

// Returns what each place reads in each wind, from one puff with 1,000 nanograms at its center.
fn readings(site: Site, center: Offset, width: F64) -> List<List<Nanograms>> {
  var smoke = List.filled(block_count(site), [F32(0); block_size])
  sample = Sample.new(center, width, 6.283 * width * width)
  doses.add([sample], blocks(site, site.views[0]), edit smoke)

  var one_minute = Averages.new(block_count(site), 1)
  one_minute.add_minute(smoke)
  worst_points(site, one_minute.peaks())
}

test "a clockwise shift carries smoke that was going east to the south" {
  site = Site.new([meadow()], [home(1000, 0), home(0, -1000), home(0, 1000)], [0, -90, 90])
  expect readings(site, Offset { east: 1000.0, north: 0.0 }, 50.0)
    == [[1000, 0, 0], [0, 0, 1000], [0, 1000, 0]]
}

test "each place keeps its own smoke however the blocks are filled" {
  count = each(1, 32, 33, 150)
  homes = List.filled_by(count, i => home(i * 7 % 13 * 200, i / 13 * 200))
  site = Site.new([meadow()], homes, [0])
  for i in 0..count {
    center = Offset { east: F64(i * 7 % 13 * 200), north: F64(i / 13 * 200) }
    smoke = readings(site, center, 20.0)[0]
    expect smoke[i] > 990 and smoke.sum() == smoke[i]
  }
}

test "the narrowest puff can't slip between the points of a road" {
  unit = Unit { ..meadow(), acres: 0.1 }
  road = Place { ..home(300, -2000), end: near_meadow(300, 2000) }
  site = Site.new([unit], [road], [0])
  for north in -2000..=2000 by 7 {
    center = Offset { east: 300.0, north: F64(north) }
    width = unit.first_width().hypot(spread.width(:f, center.length()))
    expect readings(site, center, width)[0][0] >= 965
  }
}
