// The trails and streaks that neighboring starts share. It holds just the hours of the latest start
// that it was asked for, since earlier starts are finished.
import ./clock { Minute }
import ./plume { Air }
import ./samples { Source, lead, quarter_minutes }
import ./simulation { Scenario }
import ./streaks { Ages, Streaks }
import ./trail { Trail }
import ./wide { lanes }

// A trail has this many puffs to spare at each end, so that any row can be loaded whole.
const spare = 2 * lanes

// A quarter's streaks, for groups of 16 ages. The oldest begins with the puff released at `first`.
pub type Quarter {
  pub readonly begins: Minute,
  pub readonly first: Minute,
  pub readonly groups: Size,
  pub readonly rows: List<Streaks>,
  // This has where the rows begin, for each group and then each unit.
  pub readonly bounds: List<u32>,
}

pub type Sky {
  pub readonly sources: List<Source>,
  pub readonly quarters: Deque<Quarter> = Deque(),
  trails: Deque<Trail> = Deque(),
  radius: F64,
  widest_source: F64,
  releases_end: Minute,
}

pub fn Sky.new(scenario: Scenario, last_start: Minute) -> Sky {
  var sky = Sky { sources: [], radius: 0.0, widest_source: 0.0, releases_end: last_start }
  for view in scenario.site.views {
    sky.sources.push(Source.of(view.unit))
    sky.radius = max(sky.radius, view.radius)
    sky.widest_source = max(sky.widest_source, view.unit.first_width())
    sky.releases_end = max(sky.releases_end, last_start + view.unit.out_after_minutes())
  }

  sky
}

// Makes the first quarter the one that has `start`, and adds quarters until there's one for every
// minute before `end`. Starts have to come in order, and those minutes need a forecast.
pub fn Sky.cover(edit self, scenario: Scenario, start: Minute, end: Minute) {
  while @trails.first() is some(puffs) and puffs.hour + 60 <= start { @trails.pop_front() }
  while @quarters.first() is some(one) and one.begins + quarter_minutes <= start {
    @quarters.pop_front()
  }

  first_quarter = start - start.floor_mod(quarter_minutes)
  for begins in first_quarter + quarter_minutes * @quarters.size..end by quarter_minutes {
    if not (@trails.last() is some(puffs) and begins < puffs.hour + 60) {
      @add_trail(scenario, start, clock.start_of_hour(begins))
    }

    @quarters.push_back(@streaks_in(begins, start))
  }
}

fn Sky.add_trail(edit self, scenario: Scenario, start: Minute, hour: Minute) {
  air = Air.of(scenario.forecast.at(hour) else panic("the smoke has been followed"))
  (first, end) = (start - spare, min(hour + 60, @releases_end) + spare)
  puffs = if @trails.last() is some(last) {
    last.next(air, first, end)
  } else {
    Trail.new(hour, air, first, end)
  }

  @trails.push_back(puffs)
}

pub fn Sky.trail_at(self, minute: Minute) -> read Trail { @trails[(minute - @trails[0].hour) / 60] }

fn Sky.streaks_in(self, begins: Minute, start: Minute) -> Quarter {
  puffs = @trail_at(begins)
  end = min(begins + 1, @releases_end)
  groups = (end - (start - lead)).ceil_div(lanes)
  var quarter = Quarter { begins, first: end - groups * lanes, groups, rows: [], bounds: [0] }
  for released in quarter.first..end by lanes {
    ages = Ages.of(puffs, begins, released)
    is_in_reach = ages.can_reach(puffs.air, @radius, @widest_source)
    for source in @sources {
      if is_in_reach { ages.add_streaks(puffs.air, source, edit quarter.rows) }
      quarter.bounds.push(u32(quarter.rows.size))
    }
  }

  quarter
}
