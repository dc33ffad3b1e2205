// A spot that may have a start's worst reading, and the most that its smoke can be in each minute.
// Those bounds come down a quarter at a time, until its highest average is exact.
import ./boxes { Box }
import ./samples { quarter_minutes }
import ./scenario { Span }
import ./wide { Row, least }

// How well a quarter is known. An unseen one counts as clean air.
pub type Stage = unseen | bounded | estimated | summed

// Some minutes' average, in micrograms, and the quarters that those minutes are in.
pub data Window { average: F64, first: Size, end: Size }

pub type Suspect {
  pub position: List<Box> = [],  // This is from each unit, once it has been measured.
  pub readonly minutes: List<F32>,
  pub readonly stages: List<Stage>,
  first_seen: Size,
  seen_end: Size = 0,
}

pub fn Suspect.new(quarters: Size) -> Suspect {
  Suspect {
    minutes: List.filled(quarters * quarter_minutes, F32(0)),
    stages: List.filled(quarters, Stage.unseen),
    first_seen: quarters,
  }
}

// Sets a quarter's smoke, which is exact if it's `:summed` and otherwise a bound.
pub fn Suspect.learn(edit self, quarter: Size, stage: Stage, smoke: Row) {
  is_first = @stages[quarter] is :unseen or stage is :summed
  for k, edit minute in @minutes.chunk(quarter, quarter_minutes) {
    minute = if is_first { smoke[k] } else { least(minute, smoke[k]) }
  }

  @stages[quarter] = stage
  (@first_seen, @seen_end) = (min(@first_seen, quarter), max(@seen_end, quarter + 1))
}

// Returns the highest running average. If every quarter is summed, it's that of `Averages`, bit for
// bit, since the running total is kept in the same way.
pub fn Suspect.highest(self, span: Span) -> Window {
  minutes = @minutes[min(@first_seen, @seen_end) * quarter_minutes..@seen_end * quarter_minutes]
  var total = 0.0, highest = 0.0, last = 0
  for i, smoke in minutes {
    total += F64(smoke) - (if i >= span { F64(minutes[i - span]) } else { 0.0 })
    if total > highest { (highest, last) = (total, i) }
  }

  Window {
    average: highest / F64(span),
    first: @first_seen + max(last + 1 - span, 0) / quarter_minutes,
    end: @first_seen + last / quarter_minutes + 1,
  }
}
