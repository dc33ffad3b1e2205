import math { pi }
import ../fixtures { meadow, west_wind }

// Returns the samples of the last minute.
fn Plume.run(edit self, weather: Weather, minutes: Int) -> List<Sample> {
  var samples = List<Sample>()
  for _ in 0..minutes {
    samples.clear()
    @advance(weather, edit samples)
  }

  samples
}

fn smoke_at(samples: [Sample], east: F64, north: F64) -> F64 {
  var rows = [[F32(0); doses.block_size]]
  doses.add(samples, [doses.Block.new([Offset { east, north }; doses.block_size])], edit rows)
  F64(rows[0][0])
}

test "a steady fire in a steady wind matches the textbook's Gaussian plume" {
  stability = each(Stability.c, Stability.d, Stability.f)
  wind_mph = each(5.0, 40.0)
  rise_feet = each(0, 50)
  unit = Unit { ..meadow(), acres: 0.5, percent_lofted: 100, plume_rise_feet: rise_feet }
  var plume = Plume.new(unit, 2000.0)
  samples = plume.run(Weather { ..west_wind(), stability, wind_mph }, 30)

  // At 40 mph the puffs are a kilometer apart, and every place between them still gets its smoke.
  for x in [700.0, 850.0, 1000.0, 1234.0, 1900.0] {
    sigma_y = spread.width(stability, x).hypot(unit.first_width())
    sigma_z = spread.depth(stability, x).hypot(5.0)
    micrograms_per_second = F64(unit.grams()) * 1e6 / 3600.0
    lift = (-0.5 * (F64(rise_feet) * 0.3048 / sigma_z).powi(2)).exp()
    expected = micrograms_per_second * lift / (pi * wind_mph * 0.44704 * sigma_y * sigma_z)
    expect (smoke_at(samples, x, 0.0) / expected).is_near(1.0, 0.02)
    expect (smoke_at(samples, x, sigma_y) / expected).is_near(0.6065, 0.02)
    expect smoke_at(samples, -x, 0.0) == 0.0
  }
}

test "every gram is released, one puff a minute from when the unit is lit" {
  unit = Unit { ..meadow(), lit_after_minutes: 5, burn_minutes: each(1, 7, 60) }
  var plume = Plume.new(unit, 1000.0)
  _ = plume.run(west_wind(), 5)
  expect plume.puffs.is_empty()
  _ = plume.run(west_wind(), unit.burn_minutes)
  expect plume.puffs.sum(puff => puff.grams) == 244_940
  _ = plume.run(west_wind(), 5)
  expect plume.puffs.size == unit.burn_minutes
}

test "in a calm, smoke spreads all around the fire and doesn't pass" {
  calm = Weather { ..west_wind(), wind_mph: 0.0 }
  var plume = Plume.new(meadow(), 500.0)
  samples = plume.run(calm, 120)
  expect smoke_at(samples, 500.0, 0.0) > 10.0
  expect smoke_at(samples, 500.0, 0.0) == smoke_at(samples, 0.0, -500.0)
  expect not plume.has_passed(calm)
}

test "smoke hasn't passed while it's among the places, or blowing back to them" {
  var plume = Plume.new(meadow(), 5000.0)
  _ = plume.run(west_wind(), 75)
  expect not plume.has_passed(west_wind())
  _ = plume.run(west_wind(), 15)
  expect plume.has_passed(west_wind())
  expect not plume.has_passed(Weather { ..west_wind(), wind_from_degrees: 90.0 })
}

test "distant smoke has passed if a new wind would carry it wide of every place" {
  var plume = Plume.new(meadow(), 2000.0)
  _ = plume.run(west_wind(), 180)
  expect plume.has_passed(Weather { ..west_wind(), wind_from_degrees: each(20.0, 150.0) })
  expect not plume.has_passed(Weather { ..west_wind(), wind_from_degrees: each(80.0, 100.0) })
}

test "a low lid traps new smoke, but doesn't squeeze old smoke" {
  low = Weather { ..west_wind(), mixing_height_feet: 100.0 }
  var trapped = Plume.new(meadow(), 9000.0), free = Plume.new(meadow(), 9000.0)
  in_free_air = smoke_at(free.run(west_wind(), 40), 8000.0, 0.0)
  expect smoke_at(trapped.run(low, 40), 8000.0, 0.0) > 10.0 * in_free_air
  expect (smoke_at(free.run(low, 1), 8000.0, 0.0) / in_free_air).is_near(1.0, 0.001)
}
