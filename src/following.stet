// Decides how long a start's smoke has to be followed, without adding any of it up.
import ./clock { Minute }
import ./plume { Air }
import ./simulation { Scenario }
import ./site { View }
import ./spread
import ./trail { Trail }

pub type Following = followed(minutes: Size) | no_forecast(hour: Minute)

// Ends as `Scenario.run` does.
pub fn follow(scenario: Scenario, start: Minute) -> Following {
  views = scenario.site.views
  fire_minutes =
    views.map(view => view.unit.out_after_minutes()).max() else panic("a site has a unit")
  fire_end = start + fire_minutes
  earliest_end = fire_end + scenario.follow_minutes

  first_hour = clock.start_of_hour(start)
  weather = scenario.forecast.at(first_hour) else return :no_forecast(first_hour)
  var puffs = Trail.new(first_hour, Air.of(weather), start, fire_end)
  var straggler = Straggler { view: 0, puff: 0 }
  loop {
    next_hour = puffs.hour + 60
    for now in max(earliest_end, puffs.hour + 1)..next_hour + 1 {
      straggler = find_straggler(views, puffs, now, straggler) else return :followed(now - start)
    }

    next = scenario.forecast.at(next_hour) else return :no_forecast(next_hour)
    puffs = puffs.next(Air.of(next), start, fire_end)
  }
}

// A puff that hadn't passed the places. `puff` counts back from its unit's last.
data Straggler { view: Size, puff: Size }

// Returns a puff that hasn't passed when the minute `now` begins. The search goes round from the
// last one that was found, since that's nearly always still there.
fn find_straggler(views: [View], puffs: Trail, now: Minute, last: Straggler) -> Straggler? {
  for turn in 0..views.size + 1 {
    index = (last.view + turn) % views.size
    view = views[index]
    first_width = view.unit.first_width()
    youngest = puffs.first + view.unit.out_after_minutes() - 1
    from = if turn == 0 { last.puff } else { 0 }
    to = if turn == views.size { last.puff } else { view.unit.burn_minutes }
    for puff in from..to {
      if not has_passed(puffs, youngest - puff, now, first_width, view.radius) {
        return Straggler { view: index, puff }
      }
    }
  }

  none
}

// Is the puff beyond `radius`, and would it stay beyond if this weather went on?
fn has_passed(puffs: Trail, released: Minute, now: Minute, first_width: F64, radius: F64) -> Bool {
  air = puffs.air
  (center, traveled) = puffs.position(released, now)
  approach = -center.dot(air.drift)
  to_nearest = if approach > 0.0 { approach / air.drift.dot(air.drift) } else { 0.0 }
  distance = center.plus(air.drift, to_nearest).length()
  if distance <= radius { return false }

  growth = puffs.extra_width[released - puffs.first]
    + spread.width(air.stability, traveled + air.stirring * to_nearest)
  distance > radius + plume.passing_widths * (first_width * first_width + growth * growth).sqrt()
}
