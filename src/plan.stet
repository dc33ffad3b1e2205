// Chooses the starting times to try, rates them all and ranks them.
import time
import ./clock { Minute }
import ./forecast { Forecast }
import ./rating { Reading }
import ./search
import ./simulation { Scenario }

pub type Interval = Int where 1 <= it <= 1440

// Each day's starts are this many minutes apart, from `earliest` through `latest`.
pub data Schedule { earliest: time.TimeOfDay, latest: time.TimeOfDay, every_minutes: Interval }

// Returns, in order, the starts that fall in an hour that the forecast has a row for.
pub fn Schedule.starts(self, forecast: Forecast) -> List<Minute> {
  first = @earliest.ms_since_midnight().ceil_div(60_000)
  last = @latest.ms_since_midnight() / 60_000
  var starts = List<Minute>()
  for hour in forecast.hours.keys().sorted() {
    for minute in hour..hour + 60 {
      of_day = clock.since_midnight(minute)
      if first <= of_day <= last and (of_day - first) % @every_minutes == 0 { starts.push(minute) }
    }
  }

  starts
}

pub data Ranked { start: Minute, worst: Reading }
pub data Unrated { start: Minute, missing_hour: Minute }

// `ranked` has the best start first, and a tie keeps the order of the starts.
pub data Plan { ranked: List<Ranked>, unrated: List<Unrated> }

pub fn make(scenario: Scenario, starts: [Minute]) -> Plan {
  tested claim every entry in result.ranked {
    rating.rate(scenario, entry.start) == :rated(entry.worst)
  }

  claim every i in 1..result.ranked.size {
    result.ranked[i - 1].worst.share() <= result.ranked[i].worst.share()
  }

  claim result.ranked.size + result.unrated.size == starts.size
  claim every start in starts {
    (any entry in result.ranked { entry.start == start })
      or (any entry in result.unrated { entry.start == start })
  }

  ratings = search.rate_all(scenario, starts)
  var ranked = List<Ranked>(), unrated = List<Unrated>()
  for i, start in starts {
    match ratings[i] {
      :rated(worst) => ranked.push(Ranked { start, worst })
      :no_forecast(missing_hour) => unrated.push(Unrated { start, missing_hour })
    }
  }

  ranked.sort_by(entry => entry.worst.share())
  Plan { ranked, unrated }
}
