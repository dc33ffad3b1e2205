// The terms in which the search is proved to leave out no point in any wind.
part of search

spec fn Search.settles_all(self, share: Size) -> Bool {
  every point in 0..@scenario.site.points.size {
    every wind in 0..@scenario.site.shifts.size {
      any spot in 0..@tree.spot_count() {
        @tree.is_spot(spot, point, wind) and @is_retired(spot, share)
      }
    }
  }
}

// Was the spot settled with no more than this share? `retire` requires that of each node it's
// given.
spec fn Search.is_retired(self, spot: Int, share: Size) -> Bool {
  any it in @retired { it.node.has(spot) and it.share <= share }
}

spec fn Search.retires_all_of(self, before: Search) -> Bool {
  every it in before.retired { @retired.has(it) }
}

// Has nothing been left undone that could show more than this share at the spot? Each quarter is
// under a bound that's no higher, or else it's among those of a suspect that has been cleared.
spec fn Search.is_settled(self, spot: Int, share: Size) -> Bool {
  every quarter in 0..@smoke.parts.size {
    (any lead in @dropped {
      covers(lead, spot, quarter) and not is_above(lead.share, share)
    })
      or (0 <= spot <= u32.max_value()
        and @has_seen(spot, quarter)
        and @is_cleared(u32(spot), share))
  }
}

spec fn is_above(bound: F32, share: Size) -> Bool { F64(bound) > F64(share) }

// Is a suspect's highest average bounded by this share, or summed exactly and found to be within
// it?
spec fn Search.is_cleared(self, spot: u32, share: Size) -> Bool {
  window = @window_at(spot) else return false
  ((share_of(@tree, spot, window) returns _) and not is_above(share_of(@tree, spot, window), share))
    or (@is_summed(spot, window) and @is_within(spot, window, share))
}

// This is a suspect's highest average.
spec fn Search.window_at(self, spot: u32) -> Window? {
  suspect = try @suspects.get(spot)
  span = @scenario.average_minutes
  if suspect.highest(span) returns _ { suspect.highest(span) } else { none }
}

spec fn Search.is_summed(self, spot: u32, window: Window) -> Bool {
  every quarter in window.first..min(window.end, @smoke.parts.size) {
    has_stage(@suspects, spot, quarter, :summed)
  }
}

// Is the average within this share of the limit of the spot's own place?
spec fn Search.is_within(self, spot: u32, window: Window, share: Size) -> Bool {
  site = @scenario.site
  (@tree.spot(spot) returns _)
    and site.points.get(@tree.spot(spot).point) is some(point)
    and (window.average * 1000.0).ceil().to_int(0, 1 << 56) is some(nanograms)
    and nanograms <= share * site.places[point.place].limit
}

spec fn covers(lead: Lead, spot: Int, quarter: Int) -> Bool {
  lead.node.has(spot) and lead.quarter is some(own) and own == quarter
}

// Is it a suspect, with a bound on every quarter that could share an average with this one?
spec fn Search.has_seen(self, spot: Int, middle: Int) -> Bool {
  every quarter in 0..@smoke.parts.size {
    nearest_minutes = ((quarter - middle).abs() - 1) * quarter_minutes + 1
    if nearest_minutes < @scenario.average_minutes { is_seen(@suspects, spot, quarter) }
  }
}

spec fn is_seen(suspects: Map<u32, Suspect>, spot: Int, quarter: Int) -> Bool {
  0 <= spot <= u32.max_value()
    and suspects.get(u32(spot)) is some(suspect)
    and 0 <= quarter < suspect.stages.size
    and suspect.stages[quarter] is not :unseen
}

spec fn has_stage(suspects: Map<u32, Suspect>, spot: u32, quarter: Int, least: Stage) -> Bool {
  suspects.get(spot) is some(suspect)
    and 0 <= quarter < suspect.stages.size
    and Int(suspect.stages[quarter]) >= Int(least)
}

spec fn has_seen_all_of(suspects: Map<u32, Suspect>, before: Map<u32, Suspect>) -> Bool {
  every spot: Int {
    every quarter: Int {
      if is_seen(before, spot, quarter) { is_seen(suspects, spot, quarter) }
    }
  }
}

// Partway through a search, a spot's quarter may also be under a lead that's still in the queue.
spec fn Search.is_traced(self, spot: Int, quarter: Int) -> Bool {
  @has_seen(spot, quarter)
    or (any lead in @dropped { covers(lead, spot, quarter) })
    or (any lead in @leads.all() { covers(lead, spot, quarter) })
}

spec fn Search.traces(self, lead: Lead) -> Bool {
  every spot in 0..@tree.spot_count() {
    every quarter in 0..@smoke.parts.size {
      if covers(lead, spot, quarter) { @is_traced(spot, quarter) }
    }
  }
}

spec fn Search.traces_all_of(self, before: Search) -> Bool {
  every spot in 0..@tree.spot_count() {
    every quarter in 0..@smoke.parts.size {
      if before.is_traced(spot, quarter) { @is_traced(spot, quarter) }
    }
  }
}

spec fn Search.share_so_far(self) -> Size { @worst?.reading.share() else 0 }

// Is it a suspect's lead, with the share that the suspect has now?
spec fn Search.is_latest(self, lead: Lead) -> Bool {
  lead.quarter is none
    and @window_at(lead.node.index) is some(window)
    and (share_of(@tree, lead.node.index, window) returns _)
    and identical(lead.share, share_of(@tree, lead.node.index, window))
    and lead.tenths == tenths_above(window.average)
}

// Until a suspect is cleared, its latest lead is in the queue.
spec fn Search.is_watched(self, spot: u32) -> Bool {
  not @suspects.has(spot)
    or @is_cleared(spot, @share_so_far())
    or any lead in @leads.all() { lead.node.index == spot and @is_latest(lead) }
}

spec fn Search.watches_all(self) -> Bool {
  every spot: u32 { @is_watched(spot) }
}

// The same goes for every suspect but the one whose latest lead has just been taken.
spec fn Search.watches_all_but(self, taken: Lead) -> Bool {
  every spot: u32 {
    @is_watched(spot) or (taken.node.index == spot and @is_latest(taken))
  }
}

spec fn Search.watches_all_of(self, before: Search) -> Bool {
  every spot: u32 {
    if before.is_watched(spot) { @is_watched(spot) }
  }
}

spec fn differ_only_at(spot: u32, suspects: Map<u32, Suspect>, before: Map<u32, Suspect>) -> Bool {
  every other: u32 {
    other == spot or identical(suspects.get(other), before.get(other))
  }
}

proof fn stays_cleared(search: Search, spot: u32, share: Size, higher: Size) {
  require share <= higher
  claim if search.is_cleared(spot, share) { search.is_cleared(spot, higher) }
}
