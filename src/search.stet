// Finds a start's worst reading, without adding up the smoke where it can't be the worst.
//
// A high average needs a minute that's at least as high. So the search bounds each quarter's smoke
// in each node of the tree, and follows the lead with the highest bound, until none could match
// what it has found. A spot that it reaches becomes a suspect, whose bound comes down in stages,
// and the few that stay on top get the plain simulation's own sum. Shares are in thousandths of a
// limit.
import masks
import ./bounds { Nearby }
import ./boxes { Box }
import ./clock { Minute }
import ./rating { Reading }
import ./simulation { Scenario }
import ./sky { Sky }
import ./smoke { Smoke }
import ./samples { quarter_minutes }
import ./sums { Sums }
import ./suspect { Stage, Suspect, Window }
import ./tree { Family, Node, Spot, Tree }
import ./wide { Row, lanes }

// With a quarter, no minute of it has a larger share anywhere in the node. Without one, the node is
// a suspect, and that's the share of its highest average.
data Lead { share: F32, node: Node, quarter: u32? }

fn is_stronger(a: Lead, b: Lead) -> Bool { a.share > b.share }

// Of two readings, the one with the lower rank is worse, or wins their tie.
type Rank = (F64, u32, Size)

fn rank(share: F64, spot: Spot, scenario: Scenario) -> Rank {
  (-share.ceil(), spot.wind, scenario.site.points[spot.point].place)
}

// Where a reading was, and the first minute of the quarter in which its average began.
data Finding { reading: Reading, rank: Rank, node: Node, begins: Minute }

pub type Search {
  sky: Sky,
  doubt: F32,  // Rounding can't move a bound or an estimate by this much of itself.
  smoke: Smoke = Smoke.new(),
  nearby: Nearby = Nearby.new(),
  sums: Sums = Sums.new(),
  leads: Heap<Lead> = Heap.of([], is_stronger),
  suspects: Map<u32, Suspect> = Map(),
  worst: Finding? = none,
  bar: F64 = 0.0,  // A share that's no larger than this isn't followed.
  boxes: List<Box>,
  spots: Family,
}

pub fn Search.new(scenario: Scenario, last_start: Minute) -> Search {
  views = scenario.site.views
  puffs = views.sum(view => view.unit.burn_minutes)
  Search {
    sky: Sky.new(scenario, last_start),
    doubt: 5e-4 + 1e-7 * F32(puffs),
    boxes: views.map(_ => Box.at(0.0, 0.0)),
    spots: Family.empty(views.size),
  }
}

// The smoke is followed for `minutes`. Starts have to come in order.
pub fn Search.worst_reading(
  edit self,
  scenario: Scenario,
  tree: Tree,
  start: Minute,
  minutes: Size,
) -> Reading {
  @sky.cover(scenario, start, start + minutes)
  @smoke.begin(@sky, start, start + minutes)
  @sums.clear()
  @suspects.clear()

  // A good guess saves most of the work, and one that's too high costs a second search.
  guess = if @worst.take() is some(last) { @guess(scenario, tree, last) } else { 0.0 }
  @search_above(scenario, tree, guess)
  if @floor() < guess { @search_above(scenario, tree, @floor()) }

  site = scenario.site
  @worst?.reading
    else Reading { place: 0, shift: site.shifts[0], smoke: 0, limit: site.places[0].limit }
}

// Returns the largest share that can't tie with the worst so far.
fn Search.floor(self) -> F64 {
  if @worst is some(worst) { -worst.rank.0 - 1.0 } else { 0.0 }
}

// Returns a share that this start most likely exceeds, where the last start was worst.
fn Search.guess(edit self, scenario: Scenario, tree: Tree, last: Finding) -> F64 {
  quarter = (last.begins - @sky.quarters[0].begins) / quarter_minutes
  if not (0 <= quarter + 1 < @smoke.parts.size) { return 0.0 }
  lead = Lead { share: F32(last.reading.share()), node: last.node, quarter: none }
  @bound_around(scenario, tree, lead, quarter + 1) * 0.85
}

fn Search.search_above(edit self, scenario: Scenario, tree: Tree, bar: F64) {
  @bar = bar
  @leads.clear()
  for quarter in 0..@smoke.parts.size {
    share = @smoke.parts[quarter].peaks * @scale(tree, tree.root())
    @add_lead(F64(share), tree.root(), u32(quarter))
  }

  while @leads.pop(is_stronger) is some(lead) and F64(lead.share) > @bar {
    match lead.quarter {
      some(quarter) if lead.node.level > 0 => @open(tree, lead, quarter)
      some(quarter) => @add_lead(@bound_around(scenario, tree, lead, quarter), lead.node, none)
      none => @examine(scenario, tree, lead)
    }
  }
}

inline fn Search.add_lead(edit self, share: F64, node: Node, quarter: u32?) {
  if share > @bar {
    @leads.push(Lead { share: F32(share * 1.000_000_2), node, quarter }, is_stronger)
  }
}

// Returns what turns a bound in micrograms into one on the node's share.
fn Search.scale(self, tree: Tree, node: Node) -> F32 { tree.weight(node) * (1.0 + @doubt) }

// Returns the smoke from one streak that can be left out, so that all of them come to at most this
// part of the share that's in question.
fn Search.negligible(self, tree: Tree, lead: Lead, quarter: Int, part: F32) -> F32 {
  share = max(F32(@bar), lead.share / 8.0)
  share / tree.weight(lead.node) * part / F32(@smoke.parts[quarter].count + 1)
}

simd fn Search.open(edit self, tree: Tree, lead: Lead, quarter: u32) {
  tree.load_boxes(lead.node, edit @boxes)
  @nearby.find(@sky, @smoke, quarter, @boxes, @negligible(tree, lead, quarter, 1.0))
  bar = F32(@bar * 0.999_999)
  var most = [F32(0); lanes]
  if lead.node.level > 2 {
    most = @nearby.roughly(@sky, @smoke, tree.children(lead.node).boxes)
  } else {
    minutes = @nearby.by_minute(@sky, @smoke, @boxes)
    scale = @scale(tree, lead.node)
    wanted = masks.bitmask_x16(k => minutes[k] * scale > bar)
    if wanted == 0 { return }
    if lead.node.level == 1 {
      tree.load_spots(lead.node, edit @spots)
      most = @nearby.closely(@sky, @smoke, wanted, @spots.boxes, true)
    } else {
      most = @nearby.closely(@sky, @smoke, wanted, tree.children(lead.node).boxes, false)
    }
  }

  weights = if lead.node.level == 1 { @spots.weights } else { tree.children(lead.node).weights }
  var shares = [F32(0); lanes]
  for k in 0..lanes {
    shares[k] = wide.least(most[k] * weights[k] * (1.0 + @doubt), lead.share)
  }

  wide.each_lane(masks.bitmask_x16(k => shares[k] > bar), k => {
    @leads.push(Lead { share: shares[k], node: lead.node.child(k), quarter }, is_stronger)
  })
}

// Bounds each of a spot's averages that has any minute of this quarter, and returns the largest
// share that it has so far.
fn Search.bound_around(edit self, scenario: Scenario, tree: Tree, lead: Lead, middle: Int) -> F64 {
  tree.load_boxes(lead.node, edit @boxes)
  (span, count) = (scenario.average_minutes, @smoke.parts.size)
  if not @suspects.has(lead.node.index) { @suspects[lead.node.index] = Suspect.new(count) }
  reach = (span - 1).ceil_div(quarter_minutes)
  for quarter in max(middle - reach, 0)..min(middle + reach + 1, count) {
    if @suspects[lead.node.index].stages[quarter] is not :unseen { continue }
    @nearby.find(@sky, @smoke, quarter, @boxes, @negligible(tree, lead, quarter, 0.2))
    minutes = @nearby.by_minute(@sky, @smoke, @boxes)
    @suspects[lead.node.index].learn(quarter, :bounded, @with_doubt(minutes, 0.0))
  }

  @suspects[lead.node.index].highest(span).average * F64(tree.weight(lead.node))
}

fn Search.with_doubt(self, take minutes: Row, left_out: F32) -> Row {
  for edit smoke in minutes { smoke = (smoke + left_out) * (1.0 + @doubt) }
  minutes
}

// Takes a suspect's highest average one stage further, or notes its reading if that's exact.
fn Search.examine(edit self, scenario: Scenario, tree: Tree, lead: Lead) {
  (index, span, site) = (lead.node.index, scenario.average_minutes, scenario.site)
  (spot, weight) = (tree.spot(index), F64(tree.weight(lead.node)) * 1.000_000_2)
  window = @suspects[index].highest(span)
  share = window.average * weight

  // A suspect can have several leads, and all but the latest are out of date.
  if share < F64(lead.share) * 0.999_99 { return }
  if @worst is some(worst) and rank(share, spot, scenario) > worst.rank { return }

  for unit, view in site.views {
    at = view.locate(site.points[spot.point], site.shifts[spot.wind])
    @boxes[unit] = Box.at(F32(at.east), F32(at.north))
  }

  stages = @suspects[index].stages[window.first..window.end]
  if stages.all(stage => stage is :summed) { return @note(scenario, tree, lead, window) }
  next: Stage = if stages.any(stage => stage is :unseen | :bounded) { :estimated } else { :summed }
  @refine(tree, lead, window.first, window.end, next)
  @add_lead(@suspects[index].highest(span).average * weight, lead.node, none)
}

// Brings each of these quarters up to a stage, at the point in `boxes`.
fn Search.refine(edit self, tree: Tree, lead: Lead, first: Int, end: Int, stage: Stage) {
  for quarter in first..end {
    if Int(@suspects[lead.node.index].stages[quarter]) >= Int(stage) { continue }
    negligible = if stage is :summed { F32(0) } else { @negligible(tree, lead, quarter, 0.005) }
    sum = @sums.at(@sky, @smoke, quarter, @boxes, negligible)
    minutes = if stage is :summed { sum.minutes } else { @with_doubt(sum.minutes, sum.left_out) }
    @suspects[lead.node.index].learn(quarter, stage, minutes)
  }
}

fn Search.note(edit self, scenario: Scenario, tree: Tree, lead: Lead, window: Window) {
  // A running total keeps a trace of rounding from every earlier minute, which counts just here.
  var nanograms = window.average * 1000.0
  if nanograms.is_near(nanograms.round(), nanograms * 1e-12) {
    @refine(tree, lead, 0, @smoke.parts.size, :summed)
    nanograms = @suspects[lead.node.index].highest(scenario.average_minutes).average * 1000.0
  }

  (site, spot) = (scenario.site, tree.spot(lead.node.index))
  place = site.points[spot.point].place
  smoke = nanograms.ceil().to_int(0, 1 << 56) else panic("smoke is a finite amount")
  reading = Reading { place, shift: site.shifts[spot.wind], smoke, limit: site.places[place].limit }
  next = rank(F64(reading.share()), spot, scenario)
  if @worst is some(worst) and (next, -smoke) >= (worst.rank, -worst.reading.smoke) { return }
  @worst = Finding {
    reading,
    rank: next,
    node: lead.node,
    begins: @sky.quarters[window.first].begins,
  }

  @bar = max(@bar, @floor())
}
