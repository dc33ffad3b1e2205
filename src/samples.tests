import sim
import ./burns { any_unit, any_weather }
import ./clock { Minute }
import ./fixtures { hourly, meadow, west_wind }
import ./forecast { Weather }
import ./geo { Offset }
import ./plain/probe
import ./portions { Portion }
import ./trail { Trail }

// Compares the smoke at a point in each minute of a quarter in the second hour, from one puff.
fn expect_same_smoke(whole: Unit, hours: [Weather; 2], start: Minute, quarter: Minute, at: Offset) {
  unit = Unit { ..whole, lit_after_minutes: 0, burn_minutes: 1 }
  puffs = Trail.new(0, Air.of(hours[0]), 0, 60).next(Air.of(hours[1]), 0, 120)
  source = Source.of(unit)
  var rows = List<Samples>(), smoke = [F32(0); lanes]
  var all = List<Portion>()
  if start < 60 and portions.is_cut(puffs, start, quarter, source.first_width) {
    portions.each_piece(puffs, start, quarter, source.first_width, (piece, _) => all.push(piece))
  } else {
    all.push(:whole)
  }

  for portion in all {
    var micrograms = portion.fractions(puffs, start, quarter, source.first_width)
    for k in 0..lanes { micrograms[k] *= source.heavy }
    source.sample(puffs.air, portion.puff(puffs, start, quarter), micrograms, edit rows)
  }

  for row in rows {
    for k in 0..lanes {
      smoke[k] = row.peak[k].mul_add(row.fraction_at(k, F32(at.east), F32(at.north)), smoke[k])
    }
  }

  plain = probe.smoke([(unit, at)], hourly([hours[0], hours[1]]), start, quarter + quarter_minutes)
  expect smoke[..quarter_minutes] == plain[quarter - start..]
}

test "each minute's smoke is the plain plume's, bit for bit" (early: u8, meters: u16) {
  hours = [any_weather(), any_weather()]
  downwind = Offset.toward(hours[Sim.below(2)].wind_from_degrees + 180.0, F64(meters % 3000))
  quarter = 60 + quarter_minutes * Sim.below(4)
  expect_same_smoke(any_unit(), hours, quarter - Int(early % 60), quarter, downwind)
}

test "a wind that crosses a whole number of first widths takes as many steps as in the plain plume" {
  wind = Weather { ..west_wind(), wind_mph: each(7.5, 15.0, 30.0, 60.0) }
  unit = Unit { ..meadow(), acres: 0.1 }
  expect_same_smoke(unit, [wind, wind], 60, 60, Offset { east: 40.0, north: 0.0 })
}

test "a source's heavy and light puffs are the unit's" (_seed: u8) {
  unit = any_unit()
  source = Source.of(unit)
  for i, grams in unit.puff_grams() {
    is_heavy = source.lit_after + i < source.light_after
    expect F64(grams) * 1e6 == (if is_heavy { source.heavy } else { source.light })
  }
}
