// Finds a start's worst reading, without adding up the smoke where it can't be the worst.
//
// A high average needs a minute that's at least as high. So the search bounds each quarter's smoke
// in each node of the tree, and opens the node with the highest bound, until none could match what
// it has found. The spots that it reaches get an estimate, and the few that could still be the
// worst get the plain simulation's own sum. Shares are in thousandths of a limit.
import masks
import ./averages
import ./clock { Minute }
import ./geo { Offset }
import ./rating { Reading }
import ./samples { quarter_minutes }
import ./series
import ./simulation { Scenario }
import ./site { Nanograms }
import ./sky { Sky }
import ./smoke { Smoke }
import ./boxes { Box }
import ./tree { Family, Node, Spot, Tree }
import ./wide { lanes }

// No minute of this quarter has a larger share anywhere in this node.
data Lead { share: F32, quarter: u32, node: Node }

fn is_stronger(a: Lead, b: Lead) -> Bool { a.share > b.share }

// A spot that may be the worst. A quarter that hasn't been estimated has zeros.
data Suspect {
  index: u32,
  is_estimated: List<Bool>,
  low: List<F32>,
  high: List<F32>,
  least_share: F64 = 0.0,
  most_share: F64 = 0.0,
}

pub type Search {
  sky: Sky,
  doubt: F32,  // Rounding can't move a bound or an estimate by this much of itself.
  smoke: Smoke = Smoke.new(),
  leads: Heap<Lead> = Heap.of([], is_stronger),
  suspects: Map<u32, Suspect> = Map(),
  floor: F64 = 0.0,  // A share that's no larger than this can't tie with the worst.
  boxes: List<Box> = [],
  family: Family = Family { boxes: [], weights: [0.0; lanes] },
}

pub fn Search.new(scenario: Scenario, last_start: Minute) -> Search {
  // An F32's rounding adds up over the puffs, and blurs a distant point's position.
  var doubt = 5e-4
  for view in scenario.site.views {
    doubt += 1e-7 * F64(view.unit.burn_minutes) + 1e-9 * view.radius
  }

  Search { sky: Sky.new(scenario, last_start), doubt: F32(doubt) }
}

// The smoke is followed for `minutes`. Starts have to come in order.
pub fn Search.worst_reading(
  edit self,
  scenario: Scenario,
  tree: Tree,
  start: Minute,
  minutes: Size,
) -> Reading {
  @sky.cover(scenario, start, start + minutes)
  @smoke.begin(@sky, start, start + minutes)
  @floor = 0.0
  @leads.clear()
  @suspects.clear()
  for quarter, part in @smoke.parts {
    share = part.peaks * tree.weight(tree.root()) * (1.0 + @doubt)
    @leads.push(Lead { share, quarter: u32(quarter), node: tree.root() }, is_stronger)
  }

  while @leads.pop(is_stronger) is some(lead) and F64(lead.share) > @floor {
    if lead.node.level > 0 { @open(tree, lead) } else { @estimate(scenario, tree, lead) }
  }

  @worst_suspect(scenario, tree)
}

// Returns the smoke from one streak that can be left out, so that all of them come to at most this
// part of a lead.
fn Search.negligible(self, tree: Tree, lead: Lead, quarter: Int, part: F32) -> F32 {
  lead.share / tree.weight(lead.node) * part / F32(@smoke.parts[quarter].count + 1)
}

inline fn Search.look_at(edit self, tree: Tree, node: Node) {
  @boxes.clear()
  for unit in 0..@sky.sources.size { @boxes.push(tree.box(node, unit)) }
}

fn Search.open(edit self, tree: Tree, lead: Lead) {
  @look_at(tree, lead.node)
  negligible = @negligible(tree, lead, lead.quarter, 0.1)
  most = if lead.node.level > 2 {
    tree.load_children(lead.node, edit @family)
    @smoke.roughly(@sky, lead.quarter, @boxes, @family.boxes, negligible)
  } else {
    minutes = @smoke.by_minute(@sky, lead.quarter, @boxes, negligible)
    scale = tree.weight(lead.node) * (1.0 + @doubt)
    wanted = masks.bitmask_x16(k => F64(minutes[k] * scale) > @floor)
    if wanted == 0 { return }
    tree.load_children(lead.node, edit @family)
    @smoke.closely(@sky, lead.quarter, wanted, @family.boxes, lead.node.level == 1)
  }

  for k, weight in @family.weights {
    share = wide.least(most[k] * weight * (1.0 + @doubt), lead.share)
    if F64(share) > @floor {
      @leads.push(Lead { share, quarter: lead.quarter, node: lead.node.child(k) }, is_stronger)
    }
  }
}

// The least and the most that each minute of a quarter can be.
data Estimate { low: wide.Row, high: wide.Row }

fn Search.estimate_quarter(edit self, tree: Tree, lead: Lead, quarter: Int) -> Estimate {
  sum = @smoke.sum_at(@sky, quarter, @boxes, @negligible(tree, lead, quarter, 1e-3))

  // The point's position is rough, so a sample at its cutoff may be on the wrong side of that.
  at_cutoff = @smoke.parts[quarter].peaks * 2e-12
  var estimate = Estimate { low: sum.minutes, high: sum.minutes }
  for k in 0..lanes {
    estimate.low[k] = wide.most(sum.minutes[k] * (1.0 - @doubt) - at_cutoff, 0.0)
    estimate.high[k] = (sum.minutes[k] + sum.left_out) * (1.0 + @doubt) + at_cutoff
  }

  estimate
}

// Estimates each of a spot's averages that has any minute of the lead's quarter.
fn Search.estimate(edit self, scenario: Scenario, tree: Tree, lead: Lead) {
  @look_at(tree, lead.node)
  (index, weight, span) = (lead.node.index, F64(tree.weight(lead.node)), scenario.average_minutes)
  var own: Estimate? = none
  if not @suspects.has(index) {
    first = @estimate_quarter(tree, lead, lead.quarter)
    if F64(wide.highest(first.high)) * weight <= @floor { return }
    own = first
  }

  zeros = List.filled(@smoke.parts.size * quarter_minutes, F32(0))
  var suspect = @suspects.swap_remove(index) else Suspect {
    index,
    is_estimated: List.filled(@smoke.parts.size, false),
    low: zeros,
    high: zeros,
  }

  reach = (span - 1).ceil_div(quarter_minutes)
  (from, to) =
    (max(Int(lead.quarter) - reach, 0), min(Int(lead.quarter) + reach + 1, @smoke.parts.size))
  for quarter in from..to {
    if suspect.is_estimated[quarter] { continue }
    found = if quarter == lead.quarter and own is some(first) {
      first
    } else {
      @estimate_quarter(tree, lead, quarter)
    }

    suspect.low.chunk(quarter, quarter_minutes).copy_from(found.low[..quarter_minutes])
    suspect.high.chunk(quarter, quarter_minutes).copy_from(found.high[..quarter_minutes])
    suspect.is_estimated[quarter] = true
  }

  (first_minute, end) = (from * quarter_minutes, to * quarter_minutes)
  least = series.highest_average(suspect.low[first_minute..end], span) * weight
  most = series.highest_average(suspect.high[first_minute..end], span) * weight
  suspect.least_share = max(suspect.least_share, least)
  suspect.most_share = max(suspect.most_share, most)
  @floor = max(@floor, least.ceil() - 1.0)
  @suspects[index] = suspect
}

// Of two readings, the one whose key is lower is worse, or wins their tie.
fn order(share: F64, spot: Spot, scenario: Scenario) -> (F64, u32, Size) {
  (-share, spot.wind, scenario.site.points[spot.point].place)
}

fn Search.worst_suspect(edit self, scenario: Scenario, tree: Tree) -> Reading {
  site = scenario.site
  var worst = Reading { place: 0, shift: site.shifts[0], smoke: 0, limit: site.places[0].limit }
  var worst_order = (0.0, u32(0), Size(0))
  var suspects = List<Suspect>()
  for _, suspect in @suspects {
    if suspect.most_share > @floor { suspects.push(suspect) }
  }

  suspects.sort_by(one => order(one.most_share.ceil(), tree.spots[one.index], scenario))
  for suspect in suspects {
    spot = tree.spots[suspect.index]
    if order(suspect.most_share.ceil(), spot, scenario) > worst_order { break }
    place = site.points[spot.point].place
    smoke = @peak(scenario, tree, suspect)
    reading = Reading {
      place,
      shift: site.shifts[spot.wind],
      smoke,
      limit: site.places[place].limit,
    }

    next = order(F64(reading.share()), spot, scenario)
    if next < worst_order or (next == worst_order and smoke > worst.smoke) {
      (worst, worst_order) = (reading, next)
    }
  }

  worst
}

// Returns a suspect's highest average, just as the plain simulation works it out.
fn Search.peak(edit self, scenario: Scenario, tree: Tree, suspect: Suspect) -> Nanograms {
  (spot, span) = (tree.spots[suspect.index], scenario.average_minutes)
  @boxes.clear()
  for view in scenario.site.views {
    (from, to) = (view.unit.position(), scenario.site.points[spot.point].position)
    at = Offset.toward(
      from.bearing_to(to) - F64(scenario.site.shifts[spot.wind]),
      from.meters_to(to),
    )
    @boxes.push(Box {
      west: F32(at.east),
      east: F32(at.east),
      south: F32(at.north),
      north: F32(at.north),
    })
  }

  weight = F64(tree.weight(Node { level: 0, index: suspect.index }))
  least_total = max(suspect.least_share, @floor) / weight * F64(span)
  var is_needed = List.filled(@smoke.parts.size, false)
  series.each_total(suspect.high, span, (last, total) => {
    if total >= least_total {
      is_needed[max(last + 1 - span, 0) / quarter_minutes..last / quarter_minutes + 1].fill(true)
    }
  })

  var nanograms = @average_over(is_needed, span) * 1000.0

  // A running total keeps a trace of rounding from every earlier minute, which counts just here.
  if nanograms.is_near(nanograms.round(), nanograms * 1e-13) {
    nanograms = @average_over(List.filled(@smoke.parts.size, true), span) * 1000.0
  }

  nanograms.ceil().to_int(0, 1 << 56) else panic("smoke is a finite amount")
}

fn Search.average_over(edit self, quarters: [Bool], span: averages.Span) -> F64 {
  var minutes = List.filled(quarters.size * quarter_minutes, F32(0))
  for quarter, is_needed in quarters {
    if not is_needed { continue }
    sum = @smoke.sum_at(@sky, quarter, @boxes, 0.0)
    minutes.chunk(quarter, quarter_minutes).copy_from(sum.minutes[..quarter_minutes])
  }

  series.highest_average(minutes, span)
}
