// The trails, fresh puffs and clumps that neighboring starts share. It holds just the hours of the
// latest start that it was asked for, since earlier starts are finished.
import ./air { Air }
import ./blurs { Blur, Streaks, Sweeps }
import ./clock { Minute }
import ./clumps { Breeze, Clump }
import ./fresh { Fresh }
import ./samples { Source, quarter_minutes }
import ./scenario { Scenario }
import ./trail { Trail }
import ./wide { lanes }

pub data Hour {
  puffs: Trail,
  breeze: Breeze,
  fresh: List<Fresh>,
  fresh_bounds: List<Size>,  // Each unit's table is between two of these.
}

// Up to 16 clumps. `streaks` has a row for each unit. `blurs` has one for each clump and then each
// unit, or none until they're needed.
pub data Group {
  sweeps: Sweeps,
  streaks: List<Streaks>,
  clumps: List<Clump>,
  blurs: List<Blur> = [],
}

pub data Quarter { begins: Minute, groups: List<Group> = [] }

pub type Sky {
  pub readonly sources: List<Source>,
  pub readonly quarters: Deque<Quarter> = Deque(),
  hours: Deque<Hour> = Deque(),
  radius: F64 = 0.0,
  narrowest: F64 = F64.infinity(),
  widest: F64 = 0.0,
  latest_start: Minute,
  releases_end: Minute,
}

pub fn Sky.new(scenario: Scenario, last_start: Minute) -> Sky {
  claim result.sources.size == scenario.site.views.size
  claim every i, view in scenario.site.views { result.sources[i].is_of(view.unit) }
  claim every source in result.sources { last_start + source.out_after <= result.releases_end }

  // Clumps are sized and dropped for all the units at once, by these extremes.
  claim every i, source in result.sources {
    not (source.first_width < result.narrowest
      or source.first_width > result.widest
      or scenario.site.views[i].radius > result.radius)
  }

  var sky = Sky { sources: [], latest_start: last_start, releases_end: last_start }
  for view in scenario.site.views {
    source = Source.of(view.unit)
    sky.radius = max(sky.radius, view.radius)
    sky.narrowest = min(sky.narrowest, source.first_width)
    sky.widest = max(sky.widest, source.first_width)
    sky.releases_end = max(sky.releases_end, last_start + source.out_after)
    sky.sources.push(source)
  }

  sky
}

// Makes the first quarter the one that has `start`, and adds quarters until there's one for every
// minute before `end`. Those minutes need a forecast.
pub fn Sky.cover(edit self, scenario: Scenario, start: Minute, end: Minute) {
  // What's here has no puffs from before the latest start.
  if start < @latest_start { (@hours, @quarters) = (Deque(), Deque()) }
  @latest_start = start
  while @hours.first() is some(hour) and hour.puffs.hour + 60 <= start { @hours.pop_front() }
  while @quarters.first() is some(one) and one.begins + quarter_minutes <= start {
    @quarters.pop_front()
  }

  for edit quarter in @quarters {
    quarter.groups.retain(group => group.clumps[group.clumps.size - 1].end > start)
  }

  first_quarter = start - start.floor_mod(quarter_minutes)
  for begins in first_quarter + quarter_minutes * @quarters.size..end by quarter_minutes {
    if not (@hours.last() is some(hour) and begins < hour.puffs.hour + 60) {
      @add_hour(scenario, start, clock.start_of_hour(begins))
    }

    @quarters.push_back(@quarter(begins, start))
  }
}

pub inline fn Sky.hour_of(self, minute: Minute) -> read Hour {
  @hours[(minute - @hours[0].puffs.hour) / 60]
}

fn Sky.add_hour(edit self, scenario: Scenario, start: Minute, begins: Minute) {
  air = Air.of(scenario.forecast.at(begins) else panic("the smoke has been followed"))

  // The trail has one more puff than is released, which goes as the last of the smoke does.
  end = min(begins + 60, @releases_end + 1)
  puffs = if @hours.last() is some(last) {
    last.puffs.next(air, start, end)
  } else {
    Trail.new(begins, air, start, end)
  }

  var hour = Hour { puffs, breeze: Breeze.of(air), fresh: [], fresh_bounds: [0] }
  for source in @sources {
    if begins < @releases_end { fresh.add_table(source, air, @radius, edit hour.fresh) }
    hour.fresh_bounds.push(hour.fresh.size)
  }

  @hours.push_back(hour)
}

fn Sky.quarter(self, begins: Minute, start: Minute) -> Quarter {
  Hour { puffs, breeze, .. } = @hour_of(begins)
  end = min(puffs.hour, @releases_end)
  if start >= end { return Quarter { begins } }
  var near = List<Clump>()
  for clump in clumps.divide(puffs, begins, start, end, @narrowest) {
    clump.add_to(edit near, puffs, begins, @narrowest)
  }

  near.retain(clump => clump.can_reach(breeze, F32(@radius), F32(@widest)))
  groups = near.chunks(lanes).map(group => Group {
    sweeps: Sweeps.of(group, breeze, begins, F32(@narrowest)),
    streaks: @streaks(group, begins),
    clumps: group,
  })

  Quarter { begins, groups }
}

fn Sky.streaks(self, group: [Clump], begins: Minute) -> List<Streaks> {
  Hour { puffs, breeze, .. } = @hour_of(begins)
  var streaks = blurs.streaks(group, breeze, @sources)
  for k, clump in group {
    for unit, source in @sources {
      largest = clump.portion.largest_fraction(puffs, clump.first, begins, source.first_width)
      streaks[unit].peak[k] *= F32(largest)
    }
  }

  streaks
}

pub inline fn Sky.need_blurs(edit self, quarter: Int, group: Int) {
  if @quarters[quarter].groups[group].blurs.is_empty() { @add_blurs(quarter, group) }
}

fn Sky.add_blurs(edit self, quarter: Int, index: Int) {
  begins = @quarters[quarter].begins
  Hour { puffs, breeze, .. } = @hour_of(begins)
  var all = List<Blur>()
  all.reserve(lanes * @sources.size)
  for i, clump in @quarters[quarter].groups[index].clumps {
    blurs.add_blurs(clump, breeze, @sources, edit all)
    for unit, source in @sources {
      fractions = clump.portion.fractions(puffs, clump.first, begins, source.first_width)
      all[i * @sources.size + unit].keep(fractions)
    }
  }

  @quarters[quarter].groups[index].blurs = all
}
