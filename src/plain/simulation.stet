// The plain simulation, which defines the answer. It follows the smoke from one starting time,
// until it's gone and a day has passed, or until the forecast runs out.
//
// The command runs nothing in this folder. It runs `following`, `search` and `survey` instead, and
// the tests compare them with this.
import ../clock { Minute }
import ../forecast { Weather }
import ../places { Limit }
import ../scenario { Following, Scenario }
import ../site { Nanograms }
import ./averages { Averages }
import ./doses { Sample, block_size }
import ./layout
import ./plume { Plume }

// `peaks` has the highest average for each wind and then each place.
pub type Outcome = followed(minutes: Size, peaks: List<List<Nanograms>>) | no_forecast(hour: Minute)

pub fn Outcome.following(self) -> Following {
  match self {
    :followed(minutes, _) => :followed(minutes)
    :no_forecast(hour) => :no_forecast(hour)
  }
}

pub fn run(scenario: Scenario, start: Minute) -> Outcome {
  claim if result is :followed(minutes, _) { scenario.uses_forecast(start, start + minutes) }
  claim if result is :followed(minutes, peaks) {
    scenario.covers_burn(start)
      and scenario.forecast.covers_all(start, start + minutes)
      and peaks.size == scenario.site.shifts.size
      and (every in_wind in peaks { in_wind.size == scenario.site.places.size })
  }

  claim if result is :no_forecast(hour) { scenario.forecast.is_first_missing_hour(start, hour) }

  // It only stops once every gram of every unit is in the air, and has passed the places.
  claim if result is :followed(_, _) { last have_passed returned true }
  claim before have_passed(plumes, _) {
    plumes.size == scenario.site.views.size
      and every i, view in scenario.site.views { plumes[i].grams_in_air() == view.unit.grams() }
  }

  site = scenario.site
  fire_minutes = site.fire_minutes()
  var plumes = site.views.map(view => Plume.new(view.unit, view.radius))
  blocks = site.views.map(view => layout.blocks(site, view))
  var averages = Averages.new(layout.block_count(site), scenario.average_minutes)
  var smoke = List.filled(layout.block_count(site), [F32(0); block_size])
  var samples = List<Sample>(), minutes: Size = 0
  loop {
    invariant every minute in start..start + minutes { scenario.forecast.covers(minute) }
    invariant every i, view in site.views { plumes[i].is_of(view.unit, minutes) }

    now = start + minutes
    weather = scenario.forecast.at(now) else return :no_forecast(clock.start_of_hour(now))
    smoke.fill([0.0; block_size])
    for i in 0..site.views.size {
      invariant every j, view in site.views {
        plumes[j].is_of(view.unit, if j < i { minutes + 1 } else { minutes })
      }

      samples.clear()
      plumes[i].advance(weather, edit samples)
      doses.add(samples, blocks[i], edit smoke)
    }

    averages.add_minute(smoke)
    minutes += 1
    if minutes < fire_minutes + scenario.follow_minutes { continue }

    // Smoke that has passed can come back, so go on while there's a forecast to show it.
    if minutes < fire_minutes + scenario.horizon_minutes
        and scenario.forecast.at(now + 1) is not none {
      continue
    }

    prove every i, view in site.views { plumes[i].grams_in_air() == view.unit.grams() } by {
      plume.all_is_released(plumes[i], view.unit, minutes)
    }

    if have_passed(plumes, weather) {
      return :followed(minutes, layout.worst_points(site, averages.peaks()))
    }
  }
}

// Returns, for each of the minutes from the start and then for each point, whether that minute's
// smoke is above the notice or the place's limit, in any wind. The command runs `survey` instead.
pub fn smoky(scenario: Scenario, start: Minute, minutes: Size, notice: Limit) -> List<List<Bool>> {
  site = scenario.site
  var plumes = site.views.map(view => Plume.new(view.unit, view.radius))
  blocks = site.views.map(view => layout.blocks(site, view))
  var by_minute = List<List<Bool>>()
  for now in start..start + minutes {
    weather = scenario.forecast.at(now) else panic("the smoke has been followed")
    var smoke = List.filled(layout.block_count(site), [F32(0); block_size])
    for i, edit plume in plumes {
      var samples = List<Sample>()
      plume.advance(weather, edit samples)
      doses.add(samples, blocks[i], edit smoke)
    }

    by_minute.push(List.filled_by(site.points.size, point => {
      most = layout.in_worst_wind(site, smoke, point)
      most > F32(notice) or most > F32(site.places[site.points[point].place].limit)
    }))
  }

  by_minute
}

fn have_passed(plumes: [Plume], weather: Weather) -> Bool {
  plumes.all(one => one.has_passed(weather))
}
