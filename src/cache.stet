// What a search has worked out about the puffs themselves. That's the same wherever the places are,
// so one cache serves a run of starts, or a run of places.
import ./clock { Minute }
import ./scenario { Scenario }
import ./sky { Sky }
import ./sums { Sums }

pub data Cache { sky: Sky, sums: Sums }

pub fn Cache.for_starts(scenario: Scenario, last_start: Minute) -> Cache {
  Cache { sky: Sky.new(scenario, last_start), sums: Sums.new(scenario.average_minutes) }
}

// This serves a search of any of the scenario's places, for one start.
pub fn Cache.for_places(scenario: Scenario, start: Minute) -> Cache {
  Cache { sky: Sky.new(scenario, start), sums: Sums.roomy() }
}
