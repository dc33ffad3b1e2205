const konza = Position { latitude: 39.1, longitude: -96.6 }

test "distances and bearings match known ones" {
  north = Position { ..konza, latitude: 39.11 }
  expect konza.meters_to(north).is_near(1111.95, 0.01)
  expect konza.bearing_to(north).is_near(0.0, 0.001)

  west = Position { ..konza, longitude: -96.61 }
  expect konza.meters_to(west).is_near(862.92, 0.01)
  expect konza.bearing_to(west).is_near(-90.0, 0.01)
  expect konza.meters_to(konza) == 0.0
}

test "a line's points are evenly spaced, and include its ends" {
  end = Position { latitude: 39.11, longitude: -96.61 }
  points = points_along(konza, end, _ => 100.0)
  expect points.size == 16
  expect points[0] == konza and points[15] == end
  for i in 1..15 {
    expect points[i - 1].meters_to(points[i]).is_near(100.0, 0.01)
  }
}

test "a line may have no length, or cross the date line" {
  expect points_along(konza, konza, _ => 100.0) == [konza, konza]

  west = Position { latitude: 0.0, longitude: 179.999 }
  expect points_along(west, Position { ..west, longitude: -179.999 }, _ => 100.0).size == 4
}

type Hundredths = Int where -9000 <= it <= 9000

test "a frame agrees with the slow measurements" (
  from: (Hundredths, Hundredths),
  step: (i16, i16),
) {
  scale = each(1e-6, 1e-4, 2e-3)
  here = Position { latitude: F64(from.0) / 100.0, longitude: F64(from.1) / 50.0 }
  there = Position {
    latitude: (here.latitude + F64(step.0) * scale).clamp(-90.0, 90.0),
    longitude: here.longitude + F64(step.1) * scale,
  }

  expected = Offset.toward(here.bearing_to(there), here.meters_to(there))
  miss = here.frame().offset_to(there, there.direction()).plus(expected, -1.0)
  expect miss.length() <= 1e-8 + 1e-10 * expected.length()
}
