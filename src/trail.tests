import ./fixtures { west_wind }
import ./forecast { Weather }
import ./spread

test "the curves are Briggs's" (stability: Stability, meters: u32) {
  x = F64(meters) / 100.0
  expect curves(stability).width(x).is_near(spread.width(stability, x), x * 1e-15)
  expect curves(stability).depth(x).is_near(spread.depth(stability, x), x * 1e-15)
}

test "a puff carries its place, its growth and its highest lid into the next hour" {
  day = Air.of(west_wind())
  night = Air.of(Weather { ..west_wind(), wind_mph: 0.0, stability: :f, mixing_height_feet: 300.0 })
  puffs = Trail.new(0, day, 40, 70).next(night, 50, 70)

  (center, traveled) = puffs.position(50, 65)
  expect center.east.is_near(2682.24, 1e-6) and traveled.is_near(2682.24 + 5.0 * 60.0, 1e-6)
  growth = puffs.puff(50, 60).extra_width + spread.width(:f, 2682.24)
  expect growth.is_near(spread.width(:c, 2682.24), 1e-6)
  expect puffs.puff(59, 60).lid == day.lid and puffs.puff(60, 60).lid == night.lid
  expect puffs.position(62, 65).1 == 180.0
}
