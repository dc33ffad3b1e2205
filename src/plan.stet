// Chooses the starting times to try, rates them all and ranks them.
import time
import ./clock { Minute }
import ./forecast { Forecast }
import ./plain/judging
import ./rating { Rating, Reading }
import ./scenario { Scenario }
import ./search
import ./workers

pub type Interval = Int where 1 <= it <= 1440

// Each day's starts are this many minutes apart, from `earliest` through `latest`.
pub data Schedule { earliest: time.TimeOfDay, latest: time.TimeOfDay, every_minutes: Interval }

// Is this minute one of its day's starts? The first is the first whole minute from `earliest` on.
spec fn Schedule.has(self, minute: Int) -> Bool {
  opaque

  ms = minute.floor_mod(24 * 60) * 60_000
  @earliest.ms_since_midnight() <= ms <= @latest.ms_since_midnight()
    and (ms - @earliest.ms_since_midnight()) / 60_000 % @every_minutes == 0
}

spec fn Schedule.are_all_in(self, starts: [Minute], from: Int, end: Int) -> Bool {
  every minute in from..end {
    if @has(minute) { starts.has(minute) }
  }
}

spec fn is_rising(starts: [Minute]) -> Bool {
  every j in 0..starts.size {
    every i in 0..j { starts[i] < starts[j] }
  }
}

// Returns, in order, the starts that fall in an hour that the forecast has a row for.
pub fn Schedule.starts(self, forecast: Forecast) -> List<Minute> {
  claim is_rising(result)
  claim every start in result { @has(start) and forecast.lists(start) }
  claim every hour, _ in forecast.hours { @are_all_in(result, hour, hour + 60) }

  hours = forecast.hours.keys().sorted()
  var starts = List<Minute>()
  for done, hour in hours {
    invariant every start in starts {
      @has(start) and forecast.lists(start) and done > 0 and start < hours[done - 1] + 60
    }

    for minute in hour..hour + 60 {
      invariant every start in starts { @has(start) and forecast.lists(start) and start < minute }
      invariant every i in 0..done { @are_all_in(starts, hours[i], hours[i] + 60) }
      invariant @are_all_in(starts, hour, minute)

      if @is_start(minute) { starts.push(minute) }
    }
  }

  starts
}

fn Schedule.is_start(self, minute: Minute) -> Bool {
  claim result == @has(minute)

  first = @earliest.ms_since_midnight().ceil_div(60_000)
  last = @latest.ms_since_midnight() / 60_000
  of_day = clock.since_midnight(minute)
  first <= of_day <= last and (of_day - first) % @every_minutes == 0
}

pub data Ranked { start: Minute, worst: Reading }
pub data Unrated { start: Minute, missing_hour: Minute }

// `ranked` has the best start first, and a tie keeps the order of the starts.
pub data Plan { ranked: List<Ranked>, unrated: List<Unrated> }

pub fn make(scenario: Scenario, starts: [Minute]) -> Plan {
  // Only tests try this, so the command doesn't run the plain simulation.
  tested claim every entry in result.ranked {
    judging.rate(scenario, entry.start) == :rated(entry.worst)
  }

  claim every entry in result.ranked {
    search.is_founded(scenario, entry.start, :rated(entry.worst))
  }

  claim every entry in result.unrated {
    scenario.forecast.is_first_missing_hour(entry.start, entry.missing_hour)
  }

  claim has_each(result.ranked, result.unrated, starts)
  claim is_best_first(result.ranked, starts)

  rank(starts, workers.rate_all(scenario, starts))
}

spec fn has_each(ranked: [Ranked], unrated: [Unrated], starts: [Minute]) -> Bool {
  ranked.size + unrated.size == starts.size and every start in starts {
    (any entry in ranked { entry.start == start })
      or (any entry in unrated { entry.start == start })
  }
}

// Do smaller shares come first? If the starts were in order of time, so are those that tie.
spec fn is_best_first(ranked: [Ranked], starts: [Minute]) -> Bool {
  every j in 0..ranked.size {
    every i in 0..j {
      (earlier, later) = (ranked[i].worst.share(), ranked[j].worst.share())
      earlier < later
        or (earlier == later and if is_rising(starts) { ranked[i].start < ranked[j].start })
    }
  }
}

// Each start keeps its own rating.
pub fn rank(starts: [Minute], ratings: [Rating]) -> Plan {
  require ratings.size == starts.size
  claim has_each(result.ranked, result.unrated, starts)
  claim is_best_first(result.ranked, starts)
  claim every entry in result.ranked {
    any i, start in starts { entry.start == start and ratings[i] == :rated(entry.worst) }
  }

  claim every entry in result.unrated {
    any i, start in starts {
      entry.start == start and ratings[i] == :no_forecast(entry.missing_hour)
    }
  }

  var ranked = List<Ranked>(), unrated = List<Unrated>()
  for i, start in starts {
    invariant if is_rising(starts) {
      every k in 0..ranked.size {
        every j in 0..k { ranked[j].start < ranked[k].start }
      }
    }

    match ratings[i] {
      :rated(worst) => ranked.push(Ranked { start, worst })
      :no_forecast(missing_hour) => unrated.push(Unrated { start, missing_hour })
    }
  }

  ranked.sort_by(entry => entry.worst.share())
  Plan { ranked, unrated }
}
