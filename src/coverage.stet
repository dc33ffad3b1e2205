// The terms in which the search is proved to leave out no point in any wind.
part of search

// Has each quarter of the spot's smoke been ruled out by a bound of at most this share, or else
// been looked at for the spot itself?
spec fn Search.is_settled(self, spot: Int, share: Size) -> Bool {
  every quarter in 0..@smoke.parts.size {
    @has_seen(spot, quarter) or any lead in @dropped {
      covers(lead, spot, quarter) and not (F64(lead.share) > F64(share))
    }
  }
}

spec fn covers(lead: Lead, spot: Int, quarter: Int) -> Bool {
  lead.node.has(spot) and lead.quarter is some(own) and own == quarter
}

// Is it a suspect, with a bound on every quarter that could share an average with this one?
spec fn Search.has_seen(self, spot: Int, middle: Int) -> Bool {
  every quarter in 0..@smoke.parts.size {
    nearest_minutes = ((quarter - middle).abs() - 1) * quarter_minutes + 1
    if nearest_minutes < @scenario.average_minutes { is_seen(@suspects, spot, quarter) }
  }
}

spec fn is_seen(suspects: Map<u32, Suspect>, spot: Int, quarter: Int) -> Bool {
  0 <= spot <= u32.max_value()
    and suspects.get(u32(spot)) is some(suspect)
    and 0 <= quarter < suspect.stages.size
    and suspect.stages[quarter] is not :unseen
}

spec fn has_seen_all_of(suspects: Map<u32, Suspect>, before: Map<u32, Suspect>) -> Bool {
  every spot: Int {
    every quarter: Int {
      if is_seen(before, spot, quarter) { is_seen(suspects, spot, quarter) }
    }
  }
}

// Partway through a search, a spot's quarter may also be under a lead that's still in the queue.
spec fn Search.is_traced(self, spot: Int, quarter: Int) -> Bool {
  @has_seen(spot, quarter)
    or (any lead in @dropped { covers(lead, spot, quarter) })
    or (any lead in @leads.all() { covers(lead, spot, quarter) })
}

spec fn Search.traces(self, lead: Lead) -> Bool {
  every spot in 0..@tree.spot_count() {
    every quarter in 0..@smoke.parts.size {
      if covers(lead, spot, quarter) { @is_traced(spot, quarter) }
    }
  }
}

spec fn Search.traces_all_of(self, before: Search) -> Bool {
  every spot in 0..@tree.spot_count() {
    every quarter in 0..@smoke.parts.size {
      if before.is_traced(spot, quarter) { @is_traced(spot, quarter) }
    }
  }
}
