import sim
import ./air { Air }
import ./boxes { Box }
import ./burns { any_unit, any_weather }
import ./fixtures { hourly, meadow, west_wind }
import ./forecast { Weather }
import ./geo { Offset }
import ./plain/probe
import ./samples { quarter_minutes }
import ./trail { Trail }
import ./units { Unit }

fn trail_through(hours: [Weather]) -> Trail {
  var puffs = Trail.new(0, Air.of(hours[0]), 0, 121)
  for weather in hours[1..] { puffs = puffs.next(Air.of(weather), 0, 121) }
  puffs
}

// Returns the blur's smoke at a point in one minute, from the puffs released in `first..end`.
fn blurred(
  clump: Clump,
  breeze: Breeze,
  source: Source,
  first: Minute,
  end: Minute,
  minute: Int,
  at: Offset,
) -> F32 {
  var blurs = List<Blur>(), total = F32(0)
  add_blurs(clump, breeze, [source], edit blurs)
  (blur, middle) = (blurs[0], F32(first + end - 1 - 2 * clump.first) / 2.0)
  for index in 0..blur.copies {
    time = F32(minute) + (F32(index) + 0.5) / F32(blur.copies)
    east = clump.east + middle * clump.step_east + time * breeze.east
    north = clump.north + middle * clump.step_north + time * breeze.north
    gap = Box.at(F32(at.east), F32(at.north)).squared_gap_to(east, north)
    total += blur.peak(minute) * (gap * blur.steepness(minute) / F32(1 << 23)).exp2()
  }

  gain = Sweeps.of([clump], breeze, 0, F32(source.first_width)).part_gain[0]
  total * F32(end - first) * (if end - first < clump.end - clump.first { gain } else { 1.0 })
}

test "a clump's blur and its streak each cover any run of its puffs" (quarter: u8, bearing: u8) {
  hours = List.filled_by(2 + Sim.below(3), _ => any_weather())
  (puffs, whole) = (trail_through(hours), any_unit())
  begins = puffs.hour + quarter_minutes * (quarter % 4)
  clump = sim.one_of(clumps.divide(puffs, begins, 0, min(puffs.hour, 120), whole.first_width()))
  first = clump.first + Sim.below(clump.end - clump.first)
  end = clump.end - Sim.below(clump.end - first)
  unit = Unit { ..whole, lit_after_minutes: 0, burn_minutes: end - first }
  (breeze, source) = (Breeze.of(puffs.air), Source.of(unit))
  steepness = streaks([clump], breeze, [source])[0].steepness[0]

  // The point is up to 7 widths from the clump's path.
  width = F64(boxes.steepness(F32(0.5 / wide.ln_2)) / steepness).sqrt()
  away = Offset.toward(F64(bearing) * 1.4, width)
  at = puffs.position(first, begins + Sim.below(15)).0.plus(away, F64(Sim.below(70)) / 10.0)

  // If its puffs are in pieces, each of those has a blur and a streak for its own fraction.
  var pieces = List<Clump>(), by_blurs = zeros, by_streaks = zeros
  clump.add_to(edit pieces, puffs, begins, source.first_width)
  for one in pieces {
    (from, to) = (max(first, one.first), min(end, one.end))
    if from >= to { continue }
    row = streaks([one], breeze, [source])[0]
    gap = one.sweep(breeze).squared_gap_to(F32(at.east), F32(at.north))
    streak = boxes.most_added(row.peak[0] * F32(to - from), row.steepness[0], gap)
    fractions = one.portion.fractions(puffs, from, begins, source.first_width)
    for k in 0..quarter_minutes {
      by_blurs[k] += F32(fractions[k]) * blurred(one, breeze, source, from, to, k, at)
      by_streaks[k] += F32(fractions[k]) * streak
    }
  }

  forecast = hourly(hours.map(weather => some(weather)))
  plain = probe.smoke([(unit, at)], forecast, first, begins + quarter_minutes)
  for minute, smoke in plain[begins - first..] {
    expect by_blurs[minute] >= smoke and by_streaks[minute] >= smoke
  }
}

test "on a still night, a few clumps cover an hour's puffs closely" {
  night = Weather {
    ..west_wind(),
    wind_mph: each(0.0, 2.0),
    stability: :f,
    mixing_height_feet: 400.0,
  }

  hours = [night, night, Weather { ..night, wind_mph: 3.0, wind_from_degrees: 300.0 }]
  puffs = trail_through(hours)
  found = clumps.divide(puffs, 135, 0, 60, meadow().first_width())
  at = puffs.position(30, 142).0
  var total = F32(0)
  for clump in found {
    total += blurred(
      clump,
      Breeze.of(puffs.air),
      Source.of(meadow()),
      clump.first,
      clump.end,
      7,
      at,
    )
  }

  plain = probe.smoke([(meadow(), at)], hourly(hours.map(weather => some(weather))), 0, 150)
  expect found.size <= 15
  expect 1.0 <= total / plain[142] <= 1.3
}
