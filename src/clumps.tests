import sim
import ./burns { any_unit, any_weather }
import ./fixtures { meadow, west_wind }
import ./forecast { Weather }
import ./geo { Offset }
import ./plume { Plume }
import ./units { Unit }

fn trail_through(hours: [Weather]) -> Trail {
  var puffs = Trail.new(0, Air.of(hours[0]), 0, 120)
  for weather in hours[1..] { puffs = puffs.next(Air.of(weather), 0, 120) }
  puffs
}

// Returns each minute's smoke from the puffs released in `first..end`, by the plain plume.
fn plain_smoke(
  unit: Unit,
  hours: [Weather],
  first: Minute,
  begins: Minute,
  at: Offset,
) -> List<F32> {
  var plain = Plume.new(unit, at.length()), minutes = List<F32>()
  for now in first..begins + quarter_minutes {
    var added = List<doses.Sample>(), smoke = [[F32(0); doses.lanes]]
    plain.advance(hours[now / 60], edit added)
    if now < begins { continue }
    doses.add(added, [doses.Block.new([at; doses.lanes])], edit smoke)
    minutes.push(smoke[0][0])
  }

  minutes
}

fn blurred(rows: [Samples], minute: Int, at: Offset) -> F32 {
  var total = F32(0)
  for row in rows {
    gap = Box.at(row.east[minute], row.north[minute])
      .squared_gap(Box.at(F32(at.east), F32(at.north)))
    total += row.peak[minute] * (-gap * row.falloff[minute]).exp2()
  }

  total
}

test "a clump's blur and its streak each cover any run of its puffs" (quarter: u8, bearing: u8) {
  hours = List.filled_by(2 + Sim.below(3), _ => any_weather())
  (puffs, whole) = (trail_through(hours), any_unit())
  begins = puffs.hour + quarter_minutes * (quarter % 4)
  clump = sim.one_of(divide(puffs, begins, 0, min(puffs.hour, 120), whole.first_width()))
  first = clump.first + Sim.below(clump.end - clump.first)
  end = clump.end - Sim.below(clump.end - first)
  unit = Unit { ..whole, lit_after_minutes: 0, burn_minutes: end - first }
  (breeze, source) = (Breeze.of(puffs.air), Source.of(unit))
  var rows = List<Samples>()
  clump.blur(breeze, source, first, end, edit rows)
  streak = clump.shape.cover(breeze, source, 0.0, F32(quarter_minutes))

  // The point is up to 7 widths from the clump's path.
  widths = F64(Sim.below(70)) / 10.0
  at = puffs.position(first, begins + Sim.below(15)).0
    .plus(Offset.toward(F64(bearing) * 1.4, 1.0), widths / F64(streak.sharpness).sqrt())
  gap = clump.sweep(breeze).squared_gap(Box.at(F32(at.east), F32(at.north)))
  for minute, smoke in plain_smoke(unit, hours, first, begins, at) {
    expect blurred(rows, minute, at) >= smoke
    expect boxes.most_added(streak.peak * F32(end - first), streak.falloff(), gap) >= smoke
  }
}

test "on a still night, a few clumps cover an hour's puffs closely" {
  night = Weather {
    ..west_wind(),
    wind_mph: each(0.0, 2.0),
    stability: :f,
    mixing_height_feet: 400.0,
  }

  hours = [night, night, Weather { ..night, wind_mph: 3.0, wind_from_degrees: 300.0 }]
  puffs = trail_through(hours)
  clumps = divide(puffs, 135, 0, 60, meadow().first_width())
  var rows = List<Samples>()
  for clump in clumps {
    clump.blur(Breeze.of(puffs.air), Source.of(meadow()), clump.first, clump.end, edit rows)
  }

  at = puffs.position(30, 142).0
  expect rows.size <= 15
  expect 1.0 <= blurred(rows, 7, at) / plain_smoke(meadow(), hours, 0, 135, at)[7] <= 1.3
}
