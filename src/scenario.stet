// What the user asks about: the burn, the places, the winds, the forecast and the options. The
// command and the plain simulation both start from this.
import ./clock { Minute }
import ./forecast { Forecast }
import ./site { Site }

// These are in minutes.
pub type Span = Int where 1 <= it <= 1440
pub type Follow = Int where 0 <= it <= 1440

pub data Scenario {
  site: Site,
  forecast: Forecast,
  average_minutes: Span,
  follow_minutes: Follow,  // Smoke is followed for at least this long after the last unit is out.

  // It's followed for this long if the forecast lasts, since it may come back.
  horizon_minutes: Follow = 24 * 60,
}

// A start's smoke is followed to its end in so many minutes, or else runs into a missing hour.
pub type Following = followed(minutes: Size) | no_forecast(hour: Minute)

// Is there a forecast from the start until every unit is out, and for the time to follow after it?
pub spec fn Scenario.covers_burn(self, start: Int) -> Bool {
  every view in @site.views {
    out = start + view.unit.lit_after_minutes + view.unit.burn_minutes
    every minute in start..out + @follow_minutes { @forecast.covers(minute) }
  }
}

// Does `start..end` have every minute that the forecast reaches without a gap, up to the horizon?
pub spec fn Scenario.uses_forecast(self, start: Int, end: Int) -> Bool {
  every view in @site.views {
    out = start + view.unit.lit_after_minutes + view.unit.burn_minutes
    every minute in start..out + @horizon_minutes {
      if @forecast.covers_all(start, minute + 1) { minute < end }
    }
  }
}

// Is there a forecast from the start until 24 hours after every unit is out?
pub spec fn Scenario.covers_day_after(self, start: Int) -> Bool {
  every view in @site.views {
    out = start + view.unit.lit_after_minutes + view.unit.burn_minutes
    @forecast.covers_all(start, out + 1440)
  }
}

// Returns a start's first missing hour, if that begins less than a day after its last unit is out.
pub fn Scenario.missing_hour_within_day(self, start: Minute) -> Minute? {
  claim (result is none) == @covers_day_after(start)
  claim if result is some(hour) { @forecast.is_first_missing_hour(start, hour) }

  @forecast.first_missing_hour(start, start + @site.fire_minutes() + clock.minutes_per_day)
}
