// A slow, plain version of the smoke model, which shares no code with the real one. It takes one
// puff, one place and one wind at a time, turns the wind and not the places, and skips nothing.
import math { pi }
import ./forecast { Stability, Weather }
import ./geo { Position }
import ./units { Unit }

fn briggs(stability: Stability, x: F64) -> (F64, F64) {
  across = x * (1.0 + x / 10_000.0).pow(-0.5)
  match stability {
    :a => (0.22 * across, 0.20 * x)
    :b => (0.16 * across, 0.12 * x)
    :c => (0.11 * across, 0.08 * x * (1.0 + 2e-4 * x).pow(-0.5))
    :d => (0.08 * across, 0.06 * x * (1.0 + 15e-4 * x).pow(-0.5))
    :e => (0.06 * across, 0.03 * x / (1.0 + 3e-4 * x))
    :f => (0.04 * across, 0.016 * x / (1.0 + 3e-4 * x))
  }
}

fn normal(x: F64, sigma: F64) -> F64 {
  (-x * x / (2.0 * sigma * sigma)).exp() / ((2.0 * pi).sqrt() * sigma)
}

fn with_reflections(height: F64, sigma: F64, lid: F64) -> F64 {
  if sigma > 2.0 * lid { return 1.0 / lid }
  var total = 0.0
  for n in -6..=6 {
    total += 2.0 * normal(min(height, lid) + 2.0 * F64(n) * lid, sigma)
  }

  total
}

// Returns meters east and north, by the haversine formula.
fn locate(unit: Unit, place: Position) -> (F64, F64) {
  (a, b) = (unit.latitude.to_radians(), place.latitude.to_radians())
  gap = (place.longitude - unit.longitude).to_radians()
  haversine = ((b - a) / 2.0).sin().powi(2) + a.cos() * b.cos() * (gap / 2.0).sin().powi(2)
  meters = 2.0 * 6_371_000.0 * haversine.sqrt().asin()
  angle = gap.sin().atan2(a.cos() * b.tan() - a.sin() * gap.cos())
  (meters * angle.sin(), meters * angle.cos())
}

fn first_width(unit: Unit) -> F64 { (F64(unit.acres.units) * 40.468_564_224).sqrt() / 4.3 }

// Adds one puff's micrograms per cubic meter to each minute of `smoke`.
fn add_puff(unit: Unit, grams: Int, place: Position, winds: [Weather], edit smoke: [F64]) {
  lofted = F64(unit.percent_lofted) / 100.0
  (place_x, place_y) = locate(unit, place)
  var x = 0.0, y = 0.0, path = 0.0, wider = 0.0, deeper = 0.0, lid = 0.0
  for minute, wind in winds {
    speed = wind.wind_mph * 26.8224
    dx = -speed * wind.wind_from_degrees.to_radians().sin()
    dy = -speed * wind.wind_from_degrees.to_radians().cos()
    stretch = max(speed, 60.0)
    lid = max(lid, wind.mixing_height_feet * 0.3048)
    (y0, z0) = briggs(wind.stability, path)
    steps = (stretch / first_width(unit).hypot(wider)).ceil()
    var part = 0.5 / steps
    while part < 1.0 {
      (y1, z1) = briggs(wind.stability, path + stretch * part)
      sigma_y = first_width(unit).hypot(wider + y1 - y0)
      sigma_z = (deeper + z1 - z0).hypot(5.0)
      across = normal(x + dx * part - place_x, sigma_y) * normal(y + dy * part - place_y, sigma_y)
      high = with_reflections(F64(unit.plume_rise_feet) * 0.3048, sigma_z, lid)
      upward = lofted * high + (1.0 - lofted) * with_reflections(0.0, sigma_z, lid)
      smoke[minute] += F64(grams) * 1e6 * across * upward / steps
      part += 1.0 / steps
    }

    (y2, z2) = briggs(wind.stability, path + stretch)
    (x, y, path) = (x + dx, y + dy, path + stretch)
    (wider, deeper) = (wider + y2 - y0, deeper + z2 - z0)
  }
}

// Returns each minute's smoke at a place, in micrograms. `by_minute` has each minute's weather.
pub fn smoke_at(units: [Unit], place: Position, by_minute: [Weather], shift: Int) -> List<F64> {
  winds = by_minute.map(weather => {
    turned = (weather.wind_from_degrees + F64(shift + 360)).floor_mod(360.0)
    Weather { ..weather, wind_from_degrees: turned }
  })

  var smoke = List.filled(winds.size, 0.0)
  for unit in units {
    tons = F64(unit.acres.units * unit.fuel_tons_per_acre.units * unit.percent_burned) / 1e6
    var left = (tons * 9.071_847_4 * F64(unit.smoke_grams_per_kg.units)).ceil().to_int()
      else panic("a unit's grams fit")
    for puff in 0..unit.burn_minutes {
      grams = left.ceil_div(unit.burn_minutes - puff)
      left -= grams
      released = unit.lit_after_minutes + puff
      add_puff(unit, grams, place, winds[released..], edit smoke[released..])
    }
  }

  smoke
}

// Returns the highest average of those.
pub fn peak(units: [Unit], place: Position, by_minute: [Weather], shift: Int, span: Int) -> F64 {
  smoke = smoke_at(units, place, by_minute, shift)
  var highest = 0.0
  for end in 1..=smoke.size {
    var total = 0.0
    for amount in smoke[max(end - span, 0)..end] { total += amount }
    highest = max(highest, total / F64(span))
  }

  highest
}

// Is a puff that has been through these minutes four widths further from its unit than `farthest`,
// even where the last minute's wind would bring it nearest?
fn is_gone(unit: Unit, farthest: F64, winds: [Weather]) -> Bool {
  var x = 0.0, y = 0.0, path = 0.0, wider = 0.0
  for minute, wind in winds + winds.last_items(1) {
    speed = wind.wind_mph * 26.8224
    dx = -speed * wind.wind_from_degrees.to_radians().sin()
    dy = -speed * wind.wind_from_degrees.to_radians().cos()
    to_nearest = if speed == 0.0 { 0.0 } else { max(-(x * dx + y * dy) / (speed * speed), 0.0) }
    time = if minute < winds.size { 1.0 } else { to_nearest }
    stretch = max(speed, 60.0) * time
    wider += briggs(wind.stability, path + stretch).0 - briggs(wind.stability, path).0
    (x, y, path) = (x + dx * time, y + dy * time, path + stretch)
  }

  x.hypot(y) > farthest + 4.0 * first_width(unit).hypot(wider)
}

// Returns the weather in each minute that a start's smoke is followed, or none if one has none. The
// first of `hours` begins at minute 0. `corners` has each home, and each end of a road.
pub fn followed(
  units: [Unit],
  corners: [Position],
  hours: [Weather?],
  start: Int,
  follow: Int,
  horizon: Int,
) -> List<Weather>? {
  var winds = List<Weather>()
  loop {
    winds.push(try try hours.get((start + winds.size) / 60))
    has_more = hours.get((start + winds.size) / 60) is some(some(_))
    is_done = units.all(unit => {
      out = unit.lit_after_minutes + unit.burn_minutes
      distances = corners.map(corner => locate(unit, corner)).map(((x, y)) => x.hypot(y))
      farthest = distances.max() else panic("there's a place")
      releases = List.filled_by(unit.burn_minutes, younger => out - 1 - younger)
      winds.size >= out + follow
        and (winds.size >= out + horizon or not has_more)
        and releases.all(minute => is_gone(unit, farthest, winds[minute..]))
    })

    if is_done { return winds }
  }
}
