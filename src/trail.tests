import sim
import ./burns { any_weather }
import ./fixtures { west_wind }
import ./forecast { Weather }
import ./model

test "the curves are Briggs's" (stability: Stability, meters: u32) {
  x = F64(meters) / 100.0
  expect curves(stability).width(x).is_near(spread.width(stability, x), x * 1e-15)
  expect curves(stability).depth(x).is_near(spread.depth(stability, x), x * 1e-15)
}

test "a puff carries its place, its growth and its highest lid into the next hour" {
  day = Air.of(west_wind())
  night = Air.of(Weather { ..west_wind(), wind_mph: 0.0, stability: :f, mixing_height_feet: 300.0 })
  puffs = Trail.new(0, day, 40, 70).next(night, 50, 70)

  (center, traveled) = puffs.position(50, 65)
  expect center.east.is_near(2682.24, 1e-6) and traveled.is_near(2682.24 + 5.0 * 60.0, 1e-6)
  growth = puffs.puff(50, 60).extra_width + spread.width(:f, 2682.24)
  expect growth.is_near(spread.width(:c, 2682.24), 1e-6)
  expect puffs.puff(59, 60).lid == day.lid and puffs.puff(60, 60).lid == night.lid
  expect puffs.position(62, 65).1 == 180.0
}

test "a piece is the smoke that left at its own moment, through any weather" (index: u8) {
  hours = List.filled_by(2 + Sim.below(4), _ => any_weather())
  released = Sim.below(hours.size * 60 - 60)
  var puffs = Trail.new(0, Air.of(hours[0]), 0, 300)
  for weather in hours[1..] {
    puffs = puffs.next(Air.of(weather), min(released, puffs.hour), 300)
  }

  piece = puffs.behind(released, F64(index) / 256.0, puffs.hour)
  wisp = model.wisp_at(hours, F64(released) + F64(index) / 256.0, F64(puffs.hour))
  now = curves(puffs.air.stability)
  expect piece.east.is_near(wisp.x, 1e-6) and piece.north.is_near(wisp.y, 1e-6)
  expect (piece.extra_width + now.width(piece.traveled)).is_near(wisp.wider, 1e-6)
  expect (piece.extra_depth + now.depth(piece.traveled)).is_near(wisp.deeper, 1e-6)
}
