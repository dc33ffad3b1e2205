// The independent model, which checks the plain simulation and shares no code with it or with the
// command. It takes one puff, one place and one wind at a time, turns the wind and not the places,
// and skips nothing.
import math { pi }
import ./forecast { Stability, Weather }
import ./geo { Position }
import ./units { Unit }

fn briggs(stability: Stability, x: F64) -> (F64, F64) {
  across = x * (1.0 + x / 10_000.0).pow(-0.5)
  match stability {
    :a => (0.22 * across, 0.20 * x)
    :b => (0.16 * across, 0.12 * x)
    :c => (0.11 * across, 0.08 * x * (1.0 + 2e-4 * x).pow(-0.5))
    :d => (0.08 * across, 0.06 * x * (1.0 + 15e-4 * x).pow(-0.5))
    :e => (0.06 * across, 0.03 * x / (1.0 + 3e-4 * x))
    :f => (0.04 * across, 0.016 * x / (1.0 + 3e-4 * x))
  }
}

fn normal(x: F64, sigma: F64) -> F64 {
  (-x * x / (2.0 * sigma * sigma)).exp() / ((2.0 * pi).sqrt() * sigma)
}

fn with_reflections(height: F64, sigma: F64, lid: F64) -> F64 {
  if sigma > 2.0 * lid { return 1.0 / lid }
  var total = 0.0
  for n in -6..=6 {
    total += 2.0 * normal(min(height, lid) + 2.0 * F64(n) * lid, sigma)
  }

  total
}

// Returns meters east and north, by the haversine formula.
fn locate(unit: Unit, place: Position) -> (F64, F64) {
  (a, b) = (unit.latitude.to_radians(), place.latitude.to_radians())
  gap = (place.longitude - unit.longitude).to_radians()
  haversine = ((b - a) / 2.0).sin().powi(2) + a.cos() * b.cos() * (gap / 2.0).sin().powi(2)
  meters = 2.0 * 6_371_000.0 * haversine.sqrt().asin()
  angle = gap.sin().atan2(a.cos() * b.tan() - a.sin() * gap.cos())
  (meters * angle.sin(), meters * angle.cos())
}

fn first_width(unit: Unit) -> F64 { (F64(unit.acres.units) * 40.468_564_224).sqrt() / 4.3 }

fn grams_of(unit: Unit) -> F64 {
  tons = F64(unit.acres.units * unit.fuel_tons_per_acre.units * unit.percent_burned) / 1e6
  tons * 9.071_847_4 * F64(unit.smoke_grams_per_kg.units)
}

// The smoke that left a unit at one moment.
pub data Wisp {
  x: F64 = 0.0,
  y: F64 = 0.0,
  path: F64 = 0.0,
  wider: F64 = 0.0,
  deeper: F64 = 0.0,
  lid: F64 = 0.0,
}

fn stretch_of(wind: Weather) -> F64 { max(wind.wind_mph * 26.8224, 60.0) }

pub fn Wisp.after(self, wind: Weather, minutes: F64) -> Wisp {
  (way, path) = (wind.wind_mph * 26.8224 * minutes, @path + stretch_of(wind) * minutes)
  ((y0, z0), (y1, z1)) = (briggs(wind.stability, @path), briggs(wind.stability, path))
  Wisp {
    x: @x - way * wind.wind_from_degrees.to_radians().sin(),
    y: @y - way * wind.wind_from_degrees.to_radians().cos(),
    path,
    wider: @wider + y1 - y0,
    deeper: @deeper + z1 - z0,
    lid: max(@lid, wind.mixing_height_feet * 0.3048),
  }
}

pub fn Wisp.width(self, unit: Unit) -> F64 { first_width(unit).hypot(@wider) }

// Returns the micrograms per cubic meter that each of its grams adds at a place.
fn Wisp.dose(self, unit: Unit, place: (F64, F64)) -> F64 {
  (sigma_y, sigma_z, lofted) = (@width(unit), @deeper.hypot(5.0), F64(unit.percent_lofted) / 100.0)
  high = with_reflections(F64(unit.plume_rise_feet) * 0.3048, sigma_z, @lid)
  upward = lofted * high + (1.0 - lofted) * with_reflections(0.0, sigma_z, @lid)
  1e6 * normal(@x - place.0, sigma_y) * normal(@y - place.1, sigma_y) * upward
}

// Returns its average dose over some minutes, from this many evenly spaced looks.
fn Wisp.dose_over(
  self,
  unit: Unit,
  place: (F64, F64),
  wind: Weather,
  minutes: F64,
  looks: F64,
) -> F64 {
  var total = 0.0, look = 0.5
  while look < looks {
    total += @after(wind, minutes * look / looks).dose(unit, place)
    look += 1.0
  }

  total / looks
}

// Returns the meters that a puff's pieces have to fill, if it left in the first wind and is now in
// the second. That's 0 if a new puff is wide enough for the change.
fn to_fill(unit: Unit, first: Weather, now: Weather) -> F64 {
  (length, speed) = (first.wind_mph * 26.8224, now.wind_mph * 26.8224)
  turn = (now.wind_from_degrees - first.wind_from_degrees).to_radians()
  (along, across) = (length * turn.cos(), length * turn.sin())
  if (along - speed).hypot(across) < 1e-6 { return 0.0 }

  // A meter's growth gives each class's slope.
  slopes = (briggs(now.stability, 1.0).0 - briggs(first.stability, 1.0).0) * 1.0001.sqrt()
  gap = (along - along.clamp(0.0, speed)).hypot(across) + 2.0 * slopes.abs() * stretch_of(first)
  if gap > 0.7 * first_width(unit) { max(gap, length / 2.0) } else { 0.0 }
}

// Returns how many pieces a puff is in, in each minute from its release.
fn piece_counts(unit: Unit, winds: [Weather]) -> List<Int> {
  var counts: List<Int> = [1], last = Wisp {}
  for wind in winds[1..] {
    widths = to_fill(unit, winds[0], wind) / last.width(unit)
    needed = max(max(min(widths / 0.7, 32.0), widths / 2.0), 1.0)
    counts.push(needed.log2().ceil().exp2().round().to_int_clamped())
    last = last.after(wind, 1.0)
  }

  counts
}

// Adds one puff's micrograms per cubic meter to each minute of `smoke`.
fn add_puff(unit: Unit, grams: Int, place: Position, winds: [Weather], edit smoke: [F64]) {
  (at, counts) = (locate(unit, place), piece_counts(unit, winds))
  most = counts.max() else panic("it has a minute")
  for index in 0..most {
    last = counts.find_last_where(count => index * count % most == 0) else panic("it has a minute")
    var piece = Wisp {}
    for minute, wind in winds[..last + 1] {
      if index * counts[minute] % most == 0 {
        looks = (stretch_of(wind) / piece.width(unit)).ceil()
        dose = piece.dose_over(unit, at, wind, 1.0, looks)
        smoke[minute] += F64(grams) / F64(counts[minute]) * dose
      }

      piece = piece.after(wind, if minute == 0 { 1.0 - F64(index) / F64(most) } else { 1.0 })
    }
  }
}

// Returns each minute's smoke at a place, in micrograms. `by_minute` has each minute's weather.
pub fn smoke_at(units: [Unit], place: Position, by_minute: [Weather], shift: Int) -> List<F64> {
  winds = by_minute.map(weather => {
    turned = (weather.wind_from_degrees + F64(shift + 360)).floor_mod(360.0)
    Weather { ..weather, wind_from_degrees: turned }
  })

  var smoke = List.filled(winds.size, 0.0)
  for unit in units {
    var left = grams_of(unit).ceil().to_int() else panic("a unit's grams fit")
    for puff in 0..unit.burn_minutes {
      grams = left.ceil_div(unit.burn_minutes - puff)
      left -= grams
      released = unit.lit_after_minutes + puff
      add_puff(unit, grams, place, winds[released..], edit smoke[released..])
    }
  }

  smoke
}

// Returns the highest average of those.
pub fn peak(units: [Unit], place: Position, by_minute: [Weather], shift: Int, span: Int) -> F64 {
  highest_average(smoke_at(units, place, by_minute, shift), span)
}

pub fn highest_average(smoke: [F64], span: Int) -> F64 {
  var highest = 0.0
  for end in 1..=smoke.size {
    var total = 0.0
    for amount in smoke[max(end - span, 0)..end] { total += amount }
    highest = max(highest, total / F64(span))
  }

  highest
}

// Is a puff that has been through these minutes four widths further from its unit than `farthest`,
// even where the last minute's wind would bring it nearest? If it's too narrow there to be whole,
// it has to be a minute of its first wind further still.
fn is_gone(unit: Unit, farthest: F64, winds: [Weather]) -> Bool {
  var x = 0.0, y = 0.0, path = 0.0, wider = 0.0
  for minute, wind in winds + winds.last_items(1) {
    speed = wind.wind_mph * 26.8224
    dx = -speed * wind.wind_from_degrees.to_radians().sin()
    dy = -speed * wind.wind_from_degrees.to_radians().cos()
    to_nearest = if speed == 0.0 { 0.0 } else { max(-(x * dx + y * dy) / (speed * speed), 0.0) }
    time = if minute < winds.size { 1.0 } else { to_nearest }
    stretch = max(speed, 60.0) * time
    wider += briggs(wind.stability, path + stretch).0 - briggs(wind.stability, path).0
    (x, y, path) = (x + dx * time, y + dy * time, path + stretch)
  }

  width = first_width(unit).hypot(wider)
  is_whole = to_fill(unit, winds[0], winds[winds.size - 1]) <= 0.7 * width
  x.hypot(y) > farthest + 4.0 * width + (if is_whole { 0.0 } else { winds[0].wind_mph * 26.8224 })
}

// Returns the weather in each minute that a start's smoke is followed, or none if one has none. The
// first of `hours` begins at minute 0. `corners` has each home, and each end of a road.
pub fn followed(
  units: [Unit],
  corners: [Position],
  hours: [Weather?],
  start: Int,
  follow: Int,
  horizon: Int,
) -> List<Weather>? {
  var winds = List<Weather>()
  loop {
    winds.push(try try hours.get((start + winds.size) / 60))
    has_more = hours.get((start + winds.size) / 60) is some(some(_))
    is_done = units.all(unit => {
      out = unit.lit_after_minutes + unit.burn_minutes
      distances = corners.map(corner => locate(unit, corner)).map(((x, y)) => x.hypot(y))
      farthest = distances.max() else panic("there's a place")
      releases = List.filled_by(unit.burn_minutes, younger => out - 1 - younger)
      winds.size >= out + follow
        and (winds.size >= out + horizon or not has_more)
        and releases.all(minute => is_gone(unit, farthest, winds[minute..]))
    })

    if is_done { return winds }
  }
}

// Returns the smoke that left at one moment, as it is at a later one. The first of `hours` begins
// at minute 0.
pub fn wisp_at(hours: [Weather], left: F64, now: F64) -> Wisp {
  var wisp = Wisp {}
  for hour, wind in hours {
    (from, to) = (max(left, F64(hour * 60)), min(now, F64(hour * 60 + 60)))
    if from < to { wisp = wisp.after(wind, to - from) }
  }

  wisp
}

// Returns each minute's smoke at a place, from a unit that smokes evenly from the moment `lit`. It
// knows nothing of puffs, and takes wisps and looks far closer together than they are wide.
pub fn unbroken_smoke(unit: Unit, place: Position, hours: [Weather], lit: F64) -> List<F64> {
  (at, per_minute) = (locate(unit, place), grams_of(unit) / F64(unit.burn_minutes))
  var smoke = List.filled(hours.size * 60, 0.0)
  for half in 0..2 * unit.burn_minutes {
    first = lit + F64(half) / 2.0
    length = stretch_of(hours[first.to_int_clamped() / 60]) / 2.0
    for minute in first.to_int_clamped()..smoke.size {
      (wind, begins, ends) = (hours[minute / 60], F64(minute), F64(minute + 1))
      (oldest, width) =
        (wisp_at(hours, first, ends), wisp_at(hours, first + 0.5, begins).width(unit))
      reach = 8.0 * oldest.width(unit) + length + stretch_of(wind)
      if (oldest.x - at.0).hypot(oldest.y - at.1) > reach { continue }

      count = (2.0 * length / width).ceil().to_int_clamped() + 2
      for i in 0..count {
        left = first + 0.5 * (F64(i) + 0.5) / F64(count)
        (wisp, minutes) = (wisp_at(hours, left, begins), ends - max(left, begins))
        looks = (2.0 * stretch_of(wind) / wisp.width(unit)).ceil() + 2.0
        grams = per_minute * 0.5 / F64(count)
        smoke[minute] += grams * minutes * wisp.dose_over(unit, at, wind, minutes, looks)
      }
    }
  }

  smoke
}
