import ./burns { any_weather }
import ./fixtures { west_wind }
import ./forecast { Weather }

// Returns the count for a puff 50 meters wide, from a west wind of 15 mph, which is 402 a minute.
fn count_in(wind_from_degrees: F64, wind_mph: F64, growth: F64 = 0.0) -> Size {
  first = Weather { ..west_wind(), wind_mph: 15.0 }
  Gap.of(Air.of(first), Air.of(Weather { ..first, wind_from_degrees, wind_mph }))
    .piece_count(50.0, growth)
}

test "a puff is cut when the wind turns or drops, and is whole again once it's wide" {
  expect [count_in(300.0, 15.0), count_in(90.0, 15.0), count_in(270.0, 0.0)] == [8, 16, 16]
  expect [100.0, 300.0, 600.0].map(growth => count_in(270.0, 0.0, growth)) == [8, 2, 1]
  expect count_in(274.0, 15.0) == 1 and count_in(270.0, 14.0) == 1 and count_in(270.0, 60.0) == 1
}

test "the narrowest puff in the strongest wind is cut into hundreds of pieces, and not thousands" {
  gale = Weather { ..west_wind(), wind_mph: 100.0, stability: :f }
  back = Weather { ..gale, wind_from_degrees: 90.0, stability: :a }
  expect Gap.of(Air.of(gale), Air.of(back)).piece_count(4.68, 0.0) == 512
}

test "while the wind holds, even the narrowest puff is whole" (_seed: u8) {
  first = any_weather()
  now = Weather {
    ..any_weather(),
    wind_from_degrees: first.wind_from_degrees,
    wind_mph: first.wind_mph,
  }

  expect Gap.of(Air.of(first), Air.of(now)).piece_count(4.0, 0.0) == 1
}
