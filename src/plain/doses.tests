type Meters = Int where -3000 <= it <= 3000
type Width = Int where 4 <= it <= 500
data Puff { east: Meters, north: Meters, width: Width, amount: u16 }

fn Puff.sample(self) -> Sample {
  Sample.new(Offset { east: F64(@east), north: F64(@north) }, F64(@width), F64(@amount))
}

// This is the textbook's normal distribution in two dimensions.
fn Puff.textbook_dose(self, point: Offset) -> F64 {
  distance = (point.east - F64(@east)).hypot(point.north - F64(@north))
  sigma = F64(@width)
  F64(@amount) * (-distance * distance / (2.0 * sigma * sigma)).exp() / (tau * sigma * sigma)
}

fn patch(east: Int, north: Int) -> [Offset; block_size] {
  var points = [Offset { east: 0.0, north: 0.0 }; block_size]
  for k in 0..block_size {
    points[k] = Offset { east: F64(east + k % 8 * 20), north: F64(north + k / 8 * 30) }
  }

  points
}

fn doses_at(blocks: [Block], puffs: [Puff]) -> List<Doses> {
  var doses = List.filled(blocks.size, [F32(0); block_size])
  add(puffs.map(puff => puff.sample()), blocks, edit doses)
  doses
}

test "the vector sum matches the textbook's formula" (
  puffs: List<Puff>,
  corners: [(Meters, Meters); 3],
) {
  patches = corners.map(((east, north)) => patch(east, north))
  doses = doses_at(patches.map(points => Block.new(points)), puffs)

  var cut_off = 0.0
  for puff in puffs { cut_off += 1e-12 * F64(puff.sample().peak) }
  for b, points in patches {
    for k, point in points {
      var expected = 0.0
      for puff in puffs { expected += puff.textbook_dose(point) }
      expect F64(doses[b][k]).is_near(expected, expected * 2e-5 + cut_off)
    }
  }
}

test "skipping distant samples changes no bit" (puffs: List<Puff>, east: Meters, north: Meters) {
  block = Block.new(patch(east, north))
  everywhere = Block { ..block, bounds: Bounds { west: -1e9, east: 1e9, south: -1e9, north: 1e9 } }
  doses = doses_at([block, everywhere], puffs)
  expect doses[0] == doses[1]
}

test "a sample counts out to its cutoff, on every side" {
  block = Block.new([Offset { east: 0.0, north: 0.0 }; block_size])
  (east, north) = each((744, 0), (-744, 0), (0, 744), (0, -744))
  expect doses_at([block], [Puff { east, north, width: 100, amount: 1 }])[0][0] > 0.0
}

test "every sample is counted, however the last group is filled" {
  count = each(0..20)
  puffs = List.filled(count, Puff { east: 0, north: 0, width: 10, amount: 1 })
  dose = doses_at([Block.new(patch(0, 0))], puffs)[0][0]
  expect (F64(dose) * tau * 100.0).is_near(F64(count), 0.001)
}
