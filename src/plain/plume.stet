// One unit's puffs, as they drift and grow a minute at a time. Lengths are in meters, and positions
// are from the middle of the unit.
import ../air { Air }
import ../forecast { Stability, Weather }
import ../geo { Offset }
import ../pieces { Gap }
import ../spread { first_depth }
import ../thinning
import ../units { Unit }
import ./doses { Sample }

// How much a puff has grown since it was released.
data Growth { width: F64 = 0.0, depth: F64 = 0.0 }

// The smoke that left the unit at one moment.
data Wisp {
  center: Offset = Offset { east: 0.0, north: 0.0 },
  traveled: F64 = 0.0,
  growth: Growth = Growth {},
  lid: F64 = 0.0,  // This never falls, since a lower mixing height doesn't squeeze old smoke.
}

// Returns the growth after `meters` more. Only the stretch ahead follows this stability's curves,
// so a change of weather doesn't make a puff jump or shrink.
fn Wisp.growth_after(self, stability: Stability, meters: F64) -> Growth {
  to = @traveled + meters
  Growth {
    width: @growth.width + spread.width(stability, to) - spread.width(stability, @traveled),
    depth: @growth.depth + spread.depth(stability, to) - spread.depth(stability, @traveled),
  }
}

fn Wisp.after(self, air: Air, minutes: F64) -> Wisp {
  Wisp {
    center: @center.plus(air.drift, minutes),
    traveled: @traveled + air.stirring * minutes,
    growth: @growth_after(air.stability, air.stirring * minutes),
    lid: max(@lid, air.lid),
  }
}

// Some minutes in which the air was the same.
data Lapse { air: Air, minutes: Size }

// A minute's smoke. While it's whole, all of it is taken to be where its first is.
type Puff {
  grams: Size,
  first: Wisp = Wisp {},
  last: Wisp = Wisp {},
  past: List<Lapse> = [],  // This is all that it has been through.
}

fn Puff.advance(edit self, air: Air) {
  @first = @first.after(air, 1.0)
  if not @past.is_empty() { @last = @last.after(air, 1.0) }
  if edit @past.last() is some(lapse) and lapse.air == air {
    lapse.minutes += 1
  } else {
    @past.push(Lapse { air, minutes: 1 })
  }
}

fn Puff.gap(self, air: Air) -> Gap { Gap.of(@past.first()?.air else air, air) }

// Returns the smoke that left this part of a minute after its first.
fn Puff.piece(self, lag: F64) -> Wisp {
  if lag == 0.0 { return @first }
  var wisp = Wisp {}
  for i, lapse in @past {
    wisp = wisp.after(lapse.air, F64(lapse.minutes) - (if i == 0 { lag } else { 0.0 }))
  }

  wisp
}

// What all of a unit's puffs have in common. Every place is within `radius` of the unit.
data Source { first_width: F64, lofted: F64, rise: F64, radius: F64 }

fn Source.width(self, growth: Growth) -> F64 {
  (@first_width * @first_width + growth.width * growth.width).sqrt()
}

// Returns the share of a puff's smoke that's in the lowest meter of air.
fn Source.ground_share(self, growth: Growth, lid: F64) -> F64 {
  depth = (first_depth * first_depth + growth.depth * growth.depth).sqrt()
  low = spread.ground_share(0.0, depth, lid)
  if @lofted == 0.0 { return low }
  (1.0 - @lofted) * low + @lofted * spread.ground_share(min(@rise, lid), depth, lid)
}

fn Source.piece_count(self, puff: Puff, air: Air) -> Size {
  puff.gap(air).piece_count(@first_width, puff.last.growth.width)
}

fn Source.sample(self, puff: Puff, air: Air, edit samples: List<Sample>) {
  // Its pieces are sampled once each, and share its grams equally.
  claim Source.sample_piece.calls.size == @piece_count(puff, air) >= 1
  claim before Source.sample_piece(grams: shared) {
    identical(shared, F64(puff.grams) / F64(@piece_count(puff, air)))
  }

  count = @piece_count(puff, air)
  for index in 0..count {
    piece = puff.piece(F64(index) / F64(count))
    @sample_piece(piece, F64(puff.grams) / F64(count), air, edit samples)
  }
}

// A puff can cross a whole farm in a minute, so it's sampled at least once in each of its widths.
// Together, the samples give the minute's average, in micrograms per cubic meter.
fn Source.sample_piece(self, piece: Wisp, grams: F64, air: Air, edit samples: List<Sample>) {
  lid = max(piece.lid, air.lid)
  widths_crossed = (air.stirring / @width(piece.growth)).ceil()
  steps = widths_crossed.to_int() else panic("a puff has some width")
  for step in 0..steps {
    share = (F64(step) + 0.5) / F64(steps)
    center = piece.center.plus(air.drift, share)
    growth = piece.growth_after(air.stability, air.stirring * share)
    width = @width(growth)
    if center.length() > @radius + thinning.reach_in_widths * width { continue }
    micrograms = grams * 1e6 / F64(steps)
    samples.push(Sample.new(center, width, micrograms * @ground_share(growth, lid)))
  }
}

pub type Plume {
  source: Source,
  lit_after: Int,
  puff_grams: List<Size>,
  puffs: List<Puff> = [],
  minutes: Size = 0,
}
  // A puff has been released in each minute of the burn so far, and none is ever lost.
  claim @puffs.size == (@minutes - @lit_after).clamp(0, @puff_grams.size)
  claim @lit_after >= 0 and every i, puff in @puffs { puff.grams == @puff_grams[i] }

// Is it this unit's plume, this many minutes after the start?
pub spec fn Plume.is_of(self, unit: Unit, minutes: Int) -> Bool {
  @minutes == minutes
    and @lit_after == unit.lit_after_minutes
    and (unit.puff_grams() returns _)
    and @puff_grams == unit.puff_grams()
}

pub spec fn Plume.grams_in_air(self) -> Int { @puffs.sum(puff => puff.grams) }

pub proof fn all_is_released(plume: Plume, unit: Unit, minutes: Int) {
  require plume.is_of(unit, minutes), minutes >= unit.lit_after_minutes + unit.burn_minutes
  claim plume.grams_in_air() == unit.grams()

  prove plume.puffs.map(puff => puff.grams) == unit.puff_grams()
}

// Every place has to be within `radius` of the unit.
pub fn Plume.new(unit: Unit, radius: F64) -> Plume {
  claim result.is_of(unit, 0)

  source = Source {
    first_width: unit.first_width(),
    lofted: F64(unit.percent_lofted) / 100.0,
    rise: F64(unit.plume_rise_feet) * geo.meters_per_foot,
    radius,
  }

  Plume { source, lit_after: unit.lit_after_minutes, puff_grams: unit.puff_grams() }
}

// Lets a minute go by, and adds that minute's samples to the list.
pub fn Plume.advance(edit self, weather: Weather, edit samples: List<Sample>) {
  claim @minutes == old @minutes + 1
    and @lit_after == old @lit_after
    and @puff_grams == old @puff_grams

  // Each puff is sampled in turn, with all of its grams.
  claim Source.sample.calls.size == @puffs.size
  claim before Source.sample(puff: sampled) {
    (old @puff_grams).get(Source.sample.calls.size) == sampled.grams
  }

  if @puff_grams.get(@minutes - @lit_after) is some(grams) { @puffs.push(Puff { grams }) }
  @minutes += 1

  air = Air.of(weather)
  for edit puff in @puffs {
    @source.sample(puff, air, edit samples)
    puff.advance(air)
  }
}

// Is every puff beyond the farthest place, with any pieces, even where this wind would bring it
// nearest?
pub fn Plume.has_passed(self, weather: Weather) -> Bool {
  air = Air.of(weather)
  @puffs.all(puff => {
    nearest = puff.first.after(air, puff.first.minutes_to_nearest(air))
    width = @source.width(nearest.growth)
    behind = puff.gap(air).behind(@source.first_width, width)
    nearest.center.length() > @source.radius + thinning.passing_widths * width + behind
  })
}

// Returns how long this wind would take to bring it as near to the unit as it will come.
fn Wisp.minutes_to_nearest(self, air: Air) -> F64 {
  approach = -@center.dot(air.drift)
  if approach > 0.0 { approach / air.drift.dot(air.drift) } else { 0.0 }
}
