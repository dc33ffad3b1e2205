// Decides how long a start's smoke has to be followed, without adding any of it up.
import ./clock { Minute }
import ./plume { Air }
import ./simulation { Scenario }
import ./trail { Trail }
import ./wide { lanes }

pub type Following = followed(minutes: Size) | no_forecast(hour: Minute)

// Ends as `Scenario.run` does.
pub fn follow(scenario: Scenario, start: Minute) -> Following {
  views = scenario.site.views
  fire_minutes =
    views.map(view => view.unit.out_after_minutes()).max() else panic("a site has a unit")
  fire_end = start + fire_minutes
  earliest_end = fire_end + scenario.follow_minutes

  first_hour = clock.start_of_hour(start)
  weather = scenario.forecast.at(first_hour) else return :no_forecast(first_hour)
  var puffs = Trail.new(first_hour, Air.of(weather), start, fire_end)
  fires = views.map(view => Fire {
    first_width: view.unit.first_width(),
    radius: view.radius,
    lit: view.unit.lit_after_minutes,
    out: view.unit.out_after_minutes(),
  })

  var straggler = Straggler { fire: 0, row: 0 }
  loop {
    next_hour = puffs.hour + 60
    for now in max(earliest_end, puffs.hour + 1)..next_hour + 1 {
      straggler = find_straggler(fires, puffs, now, straggler) else return :followed(now - start)
    }

    next = scenario.forecast.at(next_hour) else return :no_forecast(next_hour)
    puffs.advance(Air.of(next))
  }
}

// A unit's puffs are the trail's `lit..out`, and every place is within `radius` of it.
data Fire { first_width: F64, radius: F64, lit: Size, out: Size }

// A row with a puff that hadn't passed the places. `row` counts back from its fire's last.
data Straggler { fire: Size, row: Size }

// Returns one that hasn't passed when the minute `now` begins. The search goes round from the last
// one that was found, since that's nearly always still there.
simd fn find_straggler(fires: [Fire], puffs: Trail, now: Minute, last: Straggler) -> Straggler? {
  var index = last.fire
  for turn in 0..fires.size + 1 {
    fire = fires[index]
    (oldest, youngest) = (fire.lit / lanes, (fire.out - 1) / lanes)
    from = if turn == 0 { last.row } else { 0 }
    for row in from..(if turn == fires.size { last.row } else { youngest + 1 - oldest }) {
      if not has_passed(puffs, youngest - row, now, fire) { return Straggler { fire: index, row } }
    }

    index = if index + 1 == fires.size { 0 } else { index + 1 }
  }

  none
}

// Are the fire's puffs in this row all beyond the places, and would they stay beyond if this
// weather went on?
inline fn has_passed(puffs: Trail, index: Size, now: Minute, fire: Fire) -> Bool {
  (row, drift, curves) = (puffs.rows[index], puffs.air.drift, trail.curves(puffs.air.stability))
  (into_hour, oldest) = (F64(now - puffs.hour), F64(now - puffs.first - index * lanes))
  per_square = 1.0 / drift.dot(drift)
  var nearest = [0.0; lanes], traveled = [0.0; lanes], passed = [0.0; lanes]
  for k in 0..lanes {
    minutes = wide.least(into_hour, oldest - F64(k))
    (east, north) =
      (drift.east.mul_add(minutes, row.east[k]), drift.north.mul_add(minutes, row.north[k]))
    approach = -east.mul_add(drift.east, north * drift.north)
    more = if approach > 0.0 { approach * per_square } else { 0.0 }
    (across, up) = (drift.east.mul_add(more, east), drift.north.mul_add(more, north))
    nearest[k] = across.mul_add(across, up * up)
    traveled[k] = puffs.air.stirring.mul_add(minutes + more, row.traveled[k])
  }

  for k in 0..lanes {
    growth = row.extra_width[k] + curves.width(traveled[k])
    variance = growth.mul_add(growth, fire.first_width * fire.first_width)
    passed[k] = (variance * wide.inverse_root(variance)).mul_add(plume.passing_widths, fire.radius)
  }

  (lit, out) = (F64(fire.lit - index * lanes), F64(fire.out - index * lanes))
  not wide.any_lane(
    k => (lit <= F64(k)) & (F64(k) < out) & (not (nearest[k] > passed[k] * passed[k]))
  )
}
