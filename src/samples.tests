import sim
import ./burns { any_unit, any_weather }
import ./fixtures { meadow, west_wind }
import ./forecast { Weather }
import ./geo { Offset }
import ./plume { Air, Plume }

// Compares the smoke at a point in each minute of a quarter in the second hour.
fn expect_same_smoke(unit: Unit, hours: [Weather; 2], start: Minute, quarter: Minute, at: Offset) {
  first = start - lead
  puffs = Trail.new(0, Air.of(hours[0]), first, 60).next(Air.of(hours[1]), first, 120 + lanes)
  lit = start + unit.lit_after_minutes
  var rows = List<Samples>(), smoke = [F32(0); lanes]
  for released in lit - lead..min(lit + unit.burn_minutes, quarter + 1) {
    Source.of(unit).sample(puffs, start, quarter, released, edit rows)
  }

  for row in rows { row.add_at(F32(at.east), F32(at.north), edit smoke) }

  var plain = Plume.new(unit, at.length())
  for now in start..quarter + quarter_minutes {
    var samples = List<doses.Sample>(), expected = [[F32(0); doses.lanes]]
    plain.advance(hours[now / 60], edit samples)
    if now < quarter { continue }
    doses.add(samples, [doses.Block.new([at; doses.lanes])], edit expected)
    expect smoke[now - quarter] == expected[0][0]
  }
}

test "each minute's smoke is the plain plume's, bit for bit" (early: u8, meters: u16) {
  hours = [any_weather(), any_weather()]
  downwind = Offset.toward(hours[Sim.below(2)].wind_from_degrees + 180.0, F64(meters % 3000))
  quarter = 60 + quarter_minutes * Sim.below(4)
  expect_same_smoke(any_unit(), hours, 59 - Int(early % 40), quarter, downwind)
}

test "a wind that crosses a whole number of first widths takes as many steps as in the plain plume" {
  wind = Weather { ..west_wind(), wind_mph: each(7.5, 15.0, 30.0, 60.0) }
  unit = Unit { ..meadow(), acres: 0.1, burn_minutes: 8 }
  expect_same_smoke(unit, [wind, wind], 55, 60, Offset { east: 40.0, north: 0.0 })
}
