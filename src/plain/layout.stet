// Lays out a site's points in each wind as blocks for the plain sum, and reads their smoke back.
import ../geo { Offset }
import ../site { Nanograms, Site, View }
import ./doses { Block, Doses, block_size }

// In every view, the same lane of the same block is the same point in the same wind.
pub fn blocks(site: Site, view: View) -> List<Block> {
  claim result.size == block_count(site)
  claim every wind, shift in site.shifts {
    every i, point in site.points {
      result[block_of(site, wind, i)].has_lane(i % block_size, view.locate(point, shift))
    }
  }

  per_wind = site.points.size.ceil_div(block_size)
  List.filled_by(block_count(site), b => block(site, view, b / per_wind, b % per_wind))
}

// The last block in a wind is filled with repeats.
fn block(site: Site, view: View, wind: Size, index: Size) -> Block {
  var turned = [Offset { east: 0.0, north: 0.0 }; block_size]
  for k in 0..block_size {
    turned[k] =
      view.locate(site.points[min(index * block_size + k, site.points.size - 1)], site.shifts[wind])
  }

  Block.new(turned)
}

fn block_of(site: Site, wind: Size, point: Size) -> Size {
  wind * site.points.size.ceil_div(block_size) + point / block_size
}

pub fn block_count(site: Site) -> Size { site.shifts.size * site.points.size.ceil_div(block_size) }

// Takes the micrograms at each lane of each block. Returns, for each wind and then each place, the
// smoke at that place's worst point, rounded up.
pub fn worst_points(site: Site, micrograms: [[F64; block_size]]) -> List<List<Nanograms>> {
  claim result.size == site.shifts.size
  claim every in_wind in result { in_wind.size == site.places.size }
  claim every wind, in_wind in result {
    are_worst(site, micrograms, wind, site.points.size, in_wind)
  }

  var by_wind = List<List<Nanograms>>()
  for wind in 0..site.shifts.size {
    var worst = List<Nanograms>.filled(site.places.size, 0)
    for index, point in site.points {
      invariant are_worst(site, micrograms, wind, index, worst)

      worst[point.place] = max(worst[point.place], smoke_at(site, micrograms, wind, index))
    }

    by_wind.push(worst)
  }

  by_wind
}

// Does each place have the highest smoke of its own points, among the first `count`?
spec fn are_worst(
  site: Site,
  micrograms: [[F64; block_size]],
  wind: Size,
  count: Int,
  worst: [Nanograms],
) -> Bool {
  worst.size == site.places.size
    and count <= site.points.size
    and (every i in 0..count {
      (smoke_at(site, micrograms, wind, i) returns _)
        and smoke_at(site, micrograms, wind, i) <= worst[site.points[i].place]
    })
    and every place, smoke in worst {
      smoke == 0 or any i in 0..count {
        site.points[i].place == place and smoke == smoke_at(site, micrograms, wind, i)
      }
    }
}

// Takes the micrograms at each lane of each block, and returns a point's highest in any wind.
pub fn in_worst_wind(site: Site, micrograms: [Doses], point: Size) -> F32 {
  by_wind = List.filled_by(
    site.shifts.size,
    wind => micrograms[block_of(site, wind, point)][point % block_size],
  )
  by_wind.max() else panic("a site has a wind")
}

fn smoke_at(site: Site, micrograms: [[F64; block_size]], wind: Size, point: Size) -> Nanograms {
  in_block = micrograms[block_of(site, wind, point)]
  (in_block[point % block_size] * 1000.0).ceil().to_int(0, 1 << 56)
    else panic("smoke is a finite amount")
}
