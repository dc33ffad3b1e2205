// Works out what goes on the sheet for one start.
import ./clock { Minute }
import ./following
import ./rating { Reading }
import ./search
import ./simulation { Scenario }

// Its smoke was followed until `end`.
pub data Briefing { start: Minute, end: Minute, worst: Reading }

pub type Outcome = rated(Briefing) | no_forecast(start: Minute, hour: Minute)

pub fn make(scenario: Scenario, start: Minute) -> Outcome {
  // This is the ranking's own search, so that the two agree.
  worst = match search.rate_all(scenario, [start])[0] {
    :rated(reading) => reading
    :no_forecast(hour) => return :no_forecast(start, hour)
  }

  :followed(minutes) = following.follow(scenario, start) else panic("a rated start was followed")
  :rated(Briefing { start, end: start + minutes, worst })
}
