// Decides how long a start's smoke has to be followed, without adding any of it up.
import ./air { Air }
import ./clock { Minute }
import ./scenario { Following, Scenario }
import ./site { View }
import ./thinning
import ./trail { Trail }
import ./wide { Wide, lanes }

// Ends as `simulation.run` does.
pub fn follow(scenario: Scenario, start: Minute) -> Following {
  claim if result is :followed(minutes) {
    scenario.covers_burn(start) and scenario.forecast.covers_all(start, start + minutes)
  }

  claim if result is :followed(minutes) { scenario.uses_forecast(start, start + minutes) }
  claim if result is :no_forecast(hour) { scenario.forecast.is_first_missing_hour(start, hour) }

  // It only stops when no puff of any unit is left to pass the places.
  claim if result is :followed(minutes) { last find_straggler(now: start + minutes) returned none }
  claim before find_straggler(fires, puffs, now, _) {
    are_fires_of(scenario.site.views, fires)
      and puffs.first == start
      and puffs.hour < now <= puffs.hour + 60
  }

  views = scenario.site.views
  fire_end = start + scenario.site.fire_minutes()
  earliest_end = fire_end + scenario.follow_minutes
  horizon = fire_end + scenario.horizon_minutes

  first_hour = clock.start_of_hour(start)
  weather = scenario.forecast.at(first_hour) else return :no_forecast(first_hour)
  var puffs = Trail.new(first_hour, Air.of(weather), start, fire_end)
  fires = views.map(view => Fire {
    first_width: view.unit.first_width(),
    radius: view.radius,
    lit: view.unit.lit_after_minutes,
    out: view.unit.out_after_minutes(),
  })

  var straggler = Straggler { fire: 0, row: 0 }
  loop {
    invariant puffs.first == start and puffs.hour % 60 == 0 and puffs.hour >= first_hour
    invariant scenario.forecast.covers_all(start, puffs.hour + 60)
    invariant straggler.is_among(fires)

    next_hour = puffs.hour + 60
    next = scenario.forecast.at(next_hour)
    may_end = max(earliest_end, if next is none { min(horizon, next_hour) } else { horizon })
    for now in max(may_end, puffs.hour + 1)..next_hour + 1 {
      straggler = find_straggler(fires, puffs, now, straggler) else return :followed(now - start)
    }

    puffs.advance(Air.of(next else return :no_forecast(next_hour)))
  }
}

// A unit's puffs are the trail's `lit..out`, and every place is within `radius` of it.
data Fire { first_width: F64, radius: F64, lit: Size, out: Size }

spec fn are_fires_of(views: [View], fires: [Fire]) -> Bool {
  fires.size == views.size and every i, view in views {
    fires[i].lit == view.unit.lit_after_minutes
      and fires[i].out == view.unit.lit_after_minutes + view.unit.burn_minutes
      and identical(fires[i].radius, view.radius)
      and identical(fires[i].first_width, view.unit.first_width())
  }
}

// A row with a puff that hadn't passed the places. `row` counts back from its fire's last.
data Straggler { fire: Size, row: Size }

spec fn Straggler.is_among(self, fires: [Fire]) -> Bool {
  @fire < fires.size and @row < fires[@fire].row_count()
}

spec fn Fire.last_row(self) -> Int { (@out - 1) / lanes }
spec fn Fire.row_count(self) -> Int { @last_row() + 1 - @lit / lanes }

// Have all of the fire's puffs in these rows passed? They count back from its last.
spec fn have_passed(puffs: Trail, from: Int, end: Int, now: Minute, fire: Fire) -> Bool {
  every puff in fire.lit..fire.out {
    if from <= fire.last_row() - puff / lanes < end { is_beyond(puffs, puff, now, fire) }
  }
}

spec fn is_beyond(puffs: Trail, puff: Size, now: Minute, fire: Fire) -> Bool {
  (clearances(puffs, puff / lanes, now, fire) returns _)
    and clearances(puffs, puff / lanes, now, fire)[puff % lanes] > 0.0
}

// Returns one that hasn't passed when the minute `now` begins. The search goes round from the last
// one that was found, since that's nearly always still there.
simd fn find_straggler(fires: [Fire], puffs: Trail, now: Minute, last: Straggler) -> Straggler? {
  proved require last.is_among(fires)
  claim if result is some(found) { found.is_among(fires) }
  claim (result is none) == every fire in fires {
    every puff in fire.lit..fire.out { is_beyond(puffs, puff, now, fire) }
  }

  var index = last.fire
  for turn in 0..fires.size + 1 {
    invariant turn > fires.size
      or index == last.fire + turn
      or index == last.fire + turn - fires.size
    invariant every i, fire in fires {
      if last.fire < i < last.fire + turn or i + fires.size < last.fire + turn {
        have_passed(puffs, 0, fire.row_count(), now, fire)
      }
    }

    invariant turn == 0
      or have_passed(puffs, last.row, fires[last.fire].row_count(), now, fires[last.fire])

    fire = fires[index]
    (oldest, youngest) = (fire.lit / lanes, (fire.out - 1) / lanes)
    from = if turn == 0 { last.row } else { 0 }
    for row in from..(if turn == fires.size { last.row } else { youngest + 1 - oldest }) {
      invariant have_passed(puffs, from, row, now, fire)

      if not has_passed(puffs, youngest - row, now, fire) { return Straggler { fire: index, row } }
    }

    index = if index + 1 == fires.size { 0 } else { index + 1 }
  }

  none
}

// Have all of the fire's puffs in this row passed the places?
inline fn has_passed(puffs: Trail, index: Size, now: Minute, fire: Fire) -> Bool {
  claim result == every puff in fire.lit..fire.out {
    if puff / lanes == index { is_beyond(puffs, puff, now, fire) }
  }

  (lit, out) = (fire.lit - index * lanes, fire.out - index * lanes)
  clear = clearances(puffs, index, now, fire)
  prove every k in 0..lanes {
    is_beyond(puffs, index * lanes + k, now, fire) == (clear[k] > 0.0)
  }

  not wide.any_lane(k => (lit <= k) & (k < out) & (not (clear[k] > 0.0)))
}

// A lane is above 0 if its puff and any pieces are beyond the places, even where this wind would
// bring it nearest.
inline fn clearances(puffs: Trail, index: Size, now: Minute, fire: Fire) -> Wide {
  (row, drift, curves) = (puffs.rows[index], puffs.air.drift, trail.curves(puffs.air.stability))
  (into_hour, oldest) = (F64(now - puffs.hour), F64(now - puffs.first - index * lanes))
  per_square = 1.0 / drift.dot(drift)
  var nearest = [0.0; lanes], traveled = [0.0; lanes], passed = [0.0; lanes]
  for k in 0..lanes {
    minutes = wide.least(into_hour, oldest - F64(k))
    (east, north) =
      (drift.east.mul_add(minutes, row.east[k]), drift.north.mul_add(minutes, row.north[k]))
    approach = -east.mul_add(drift.east, north * drift.north)
    more = if approach > 0.0 { approach * per_square } else { 0.0 }
    (across, up) = (drift.east.mul_add(more, east), drift.north.mul_add(more, north))
    nearest[k] = across.mul_add(across, up * up)
    traveled[k] = puffs.air.stirring.mul_add(minutes + more, row.traveled[k])
  }

  // The row's puffs were released in two hours at most.
  first = puffs.first + index * lanes
  (older, younger) = (puffs.gap(first), puffs.gap(first + lanes - 1))
  for k in 0..lanes {
    growth = row.extra_width[k] + curves.width(traveled[k])
    variance = growth.mul_add(growth, fire.first_width * fire.first_width)
    width = variance * wide.inverse_root(variance)
    gap = if first.floor_mod(60) + k < 60 { older } else { younger }
    passed[k] =
      width.mul_add(thinning.passing_widths, fire.radius) + gap.behind(fire.first_width, width)
  }

  for k in 0..lanes { nearest[k] -= passed[k] * passed[k] }
  nearest
}
