// Finds a start's worst reading, without adding up the smoke where it can't be the worst.
//
// A high average needs a minute that's at least as high. So the search bounds each quarter's smoke
// in each node of the tree, and follows the lead with the highest bound, until none could match
// what it has found. A spot that it reaches becomes a suspect, whose bound comes down in stages,
// and the few that stay on top get the plain simulation's exact sum. Shares are in thousandths of a
// limit, rounded up.
//
// Where too many spots nearly tie to keep them all, it settles one part of the tree at a time.
part coverage

import masks
import ./bounds { Nearby }
import ./boxes { Box }
import ./cache { Cache }
import ./clock { Minute }
import ./following
import ./leads { Lead, Leads, tenths_above }
import ./rating { Rating, Reading, tenths }
import ./samples { quarter_minutes }
import ./scenario { Scenario }
import ./severity
import ./site { Nanograms, Site }
import ./smoke { Smoke }
import ./suspect { Stage, Suspect, Window }
import ./tree { Family, Node, Tree }
import ./wide { Row, lanes }

// A search has room for this many suspects at once, each with all of its start's minutes. A long
// average makes far more of them, which are slow to work out again, so it gets up to 8 times that.
const usual_room = 2048
const leads_per_suspect = 128

type Room = Int where 1 <= it <= 8 * usual_room

// Is a rated start's smoke followed to its end through hours that all have a forecast, and is its
// reading at one of the places? Does any other start really run into a missing hour? This doesn't
// say that the reading has the right smoke, or that it's the worst.
pub spec fn is_founded(scenario: Scenario, start: Minute, rated: Rating) -> Bool {
  match rated {
    :rated(worst) => worst.is_at(scenario.site)
      and scenario.covers_burn(start)
      and (following.follow(scenario, start) returns _)
      and following.follow(scenario, start) is :followed(minutes)
      and scenario.forecast.covers_all(start, start + minutes)
      and scenario.uses_forecast(start, start + minutes)
    :no_forecast(hour) => scenario.forecast.is_first_missing_hour(start, hour)
  }
}

// The worst reading so far. Its average began in the quarter that begins at `begins`.
data Finding { reading: Reading, wind: Size, tie: u32, node: Node, begins: Minute }

spec fn Finding.is_at(self, site: Site) -> Bool {
  @reading.is_at(site)
    and @wind < site.shifts.size
    and @reading.shift == site.shifts[@wind]
    and @tie == @wind * site.places.size + @reading.place
}

// The larger share is named. A tie goes to more smoke as it's printed, then to the earlier wind,
// then to the earlier place, and then to a road's smokier point.
spec fn Finding.displaces(self, other: Finding) -> Bool {
  (mine, theirs) = (@reading, other.reading)
  if mine.share() != theirs.share() { return mine.share() > theirs.share() }
  if tenths(mine.smoke) != tenths(theirs.smoke) { return mine.smoke > theirs.smoke }
  if @wind != other.wind { return @wind < other.wind }
  if mine.place != theirs.place { return mine.place < theirs.place }
  mine.smoke > theirs.smoke
}

// A road's points can tie in everything else, and then the smokier one counts.
fn Finding.badness(self) -> ((Size, Size, u32), Nanograms) {
  (severity.key(@reading.share(), tenths(@reading.smoke), @tie), @reading.smoke)
}

// Is there smoke, within the lead's share, its tenths and its tie? A float is exact only up to
// 2^53.
spec fn is_covered(found: Finding, lead: Lead) -> Bool {
  0 < found.reading.share() < 1 << 53
    and F64(found.reading.share()) <= F64(lead.share)
    and tenths(found.reading.smoke) <= lead.tenths
    and found.tie >= lead.tie
}

pub type Search {
  scenario: read Scenario,
  tree: read Tree,
  cache: Cache,
  doubt: F32,
  room: Room,

  // These are for the present start.
  smoke: Smoke = Smoke.new(),
  dilution: F32 = 1.0,  // An average is at most this many times the bound on its highest minute.
  leads: Leads = Leads.new(),
  suspects: Map<u32, Suspect> = Map(),
  worst: Finding? = none,
  worst_share: F64 = 0.0,
  dropped: ProofOnly<List<Lead>> = proof_only([]),  // These weren't worth following.
  retired: ProofOnly<List<Retired>> = proof_only([]),

  // These are for the present lead.
  nearby: Nearby = Nearby.new(),
  boxes: List<Box>,
  spots: Family,
}
  claim @tree.is_of(@scenario.site)  // It's given every point in every wind.
  claim if @worst is some(worst) { worst.is_at(@scenario.site) and worst.reading.smoke > 0 }
  claim identical(
    @worst_share,
    if @worst is some(worst) { F64(worst.reading.share()) } else { 0.0 },
  )

  claim every lead in @dropped { not (F64(lead.share) > @worst_share) }
  claim every it in @retired {
    it.share <= if @worst is some(worst) { worst.reading.share() } else { 0 }
  }

// Every spot under the node has been settled, with no more than this share.
data Retired { node: Node, share: Size }

pub fn Search.new(scenario: Scenario, tree: Tree, take cache: Cache) -> Search {
  proved require tree.is_of(scenario.site)

  views = scenario.site.views
  Search {
    scenario,
    tree,
    cache,
    doubt: bounds.doubt(scenario.site),
    room: usual_room * min(scenario.average_minutes.ceil_div(60), 8),
    boxes: views.map(_ => Box.at(0.0, 0.0)),
    spots: Family.empty(views.size),
  }
}

pub fn Search.into_cache(take self) -> Cache { take @cache }

pub fn Search.rate(edit self, start: Minute) -> Rating {
  claim is_founded(@scenario, start, result)

  // Every point in every wind has a bound or an exact reading that's no higher than the rating's.
  // That the bounds are true and the sums are right is only tested.
  claim if result is :rated(worst) { @settles_all(worst.share()) }

  match following.follow(@scenario, start) {
    :followed(minutes) => :rated(@worst_reading(start, minutes))
    :no_forecast(hour) => :no_forecast(hour)
  }
}

// The start's smoke has been followed for `minutes`.
pub fn Search.worst_reading(edit self, start: Minute, minutes: Size) -> Reading {
  claim result.is_at(@scenario.site)
  claim @settles_all(result.share())

  previous = copy @worst
  @begin(start, minutes)

  // The spot where the last start was worst is usually bad again, and rules out much of the rest.
  if previous is some(last) {
    quarter = (last.begins - @cache.sky.quarters[0].begins) / quarter_minutes + 1
    lead = Lead {
      share: F32(last.reading.share()),
      tenths: tenths(last.reading.smoke),
      tie: last.tie,
      node: last.node,
      quarter: none,
    }

    if 0 <= quarter < @smoke.parts.size { @suspect(lead, quarter) }
    if not @follow_leads() { @forget() }
  }

  @settle(@tree.root())
  prove every spot in 0..@tree.spot_count() { @is_retired(spot, @share_so_far()) }
  prove every point in 0..@scenario.site.points.size {
    every wind in 0..@scenario.site.shifts.size {
      any spot in 0..@tree.spot_count() { @tree.is_spot(spot, point, wind) }
    }
  }

  site = @scenario.site
  @worst?.reading
    else Reading { place: 0, shift: site.shifts[0], smoke: 0, limit: site.places[0].limit }
}

fn Search.begin(edit self, start: Minute, minutes: Size) {
  @cache.sky.cover(@scenario, start, start + minutes)
  @smoke.begin(@cache.sky, start, start + minutes)
  @forget()

  // Most of the day that's followed has no smoke in reach, which thins a long average.
  smoky_minutes = @smoke.parts.sum(part => if part.count > 0 { Int(part.minutes) } else { 0 })
  @dilution = @doubt * min(F32(smoky_minutes) / F32(@scenario.average_minutes), 1.0)
  (@worst, @worst_share, @dropped, @retired) = (none, 0.0, proof_only([]), proof_only([]))
}

// Looks at every spot under the node. If it runs out of room, it starts again with each child in
// turn, and keeps only the worst reading so far.
fn Search.settle(edit self, node: Node) {
  proved require @watches_all()
  claim @watches_all() and @retires_all_of(old self)
  claim every spot in 0..@tree.spot_count() {
    if node.has(spot) { @is_retired(spot, @share_so_far()) }
  }

  @add_roots(node)
  if @follow_leads() { return @retire(node) }
  @forget()
  for k in 0..@tree.child_count(node) {
    invariant @watches_all() and @retires_all_of(old self)
    invariant every spot in 0..@tree.spot_count() {
      if node.has(spot) and tree.above(spot, node.level - 1) % lanes < k {
        @is_retired(spot, @share_so_far())
      }
    }

    @settle(node.child(k))
  }
}

fn Search.retire(edit self, node: Node) {
  proved require every spot in 0..@tree.spot_count() {
    if node.has(spot) { @is_settled(spot, @share_so_far()) }
  }

  @retired = proof_only(@retired + [Retired { node, share: @share_so_far() }])
  @forget()
}

fn Search.forget(edit self) {
  @suspects.clear()
  @leads.clear()
}

fn Search.add_roots(edit self, root: Node) {
  claim every spot in 0..@tree.spot_count() {
    every quarter in 0..@smoke.parts.size {
      if root.has(spot) { @is_traced(spot, quarter) }
    }
  }

  claim @watches_all_of(old self)

  for quarter in 0..@smoke.parts.size {
    invariant every spot in 0..@tree.spot_count() {
      every earlier in 0..quarter {
        if root.has(spot) { @is_traced(spot, earlier) }
      }
    }

    most = @smoke.parts[quarter].peaks * @dilution
    share = (most * @tree.weight(root)).ceil()
    @add(Lead { share, tenths: tenths_above(most), tie: 0, node: root, quarter: u32(quarter) })
  }
}

// However many spots nearly tie, a search takes on more only while it has room.
inline fn Search.has_room(self) -> Bool {
  @suspects.size <= @room and @leads.size() <= @room * leads_per_suspect + @smoke.parts.size
}

// Could it lead to a reading that's worse than the worst so far, or that wins their tie? A road's
// points tie with each other, and then the one with more smoke counts.
inline fn Search.is_worth(self, lead: Lead) -> Bool {
  claim if result { lead.share > 0.0 }

  // If a lead is dropped, no smoke within its bound would have been named.
  claim result or every found: Finding {
    if found.is_at(@scenario.site) and is_covered(found, lead) {
      @worst is some(worst) and not found.displaces(worst)
    }
  }

  worst = @worst else return F64(lead.share) > 0.0
  severity.key(F64(lead.share), lead.tenths, lead.tie)
    >= severity.key(@worst_share, tenths(worst.reading.smoke), worst.tie)
}

inline fn Search.add(edit self, lead: Lead) {
  claim @traces_all_of(old self) and @traces(lead)
  claim @watches_all_of(old self)
  claim if @is_latest(lead) { @is_watched(lead.node.index) }

  if @is_worth(lead) { @leads.push(lead) } else { @dropped = proof_only(@dropped + [lead]) }
}

// Returns false if it runs out of room before they've all been followed.
fn Search.follow_leads(edit self) -> Bool {
  claim @traces_all_of(old self) and if result { @leads.all().size == 0 }
  claim if (old self).watches_all() { @watches_all() }

  while @has_room() {
    invariant @traces_all_of(old self)
    invariant if (old self).watches_all() { @watches_all() }

    lead = @next_lead() else return true
    match lead.quarter {
      some(quarter) if lead.node.level > 0 => @open(lead, quarter)
      some(quarter) => @suspect(lead, quarter)
      none => @examine(lead)
    }
  }

  false
}

// Takes the strongest lead. If that isn't worth following, no other is, and they're all dropped.
inline fn Search.next_lead(edit self) -> Lead? {
  proved require @has_room()  // Following a lead adds one suspect or 16 leads at most.
  claim if result is some(lead) {
    is_permutation(@leads.all() + [lead], (old self).leads.all())
  }

  claim if result is none {
    every lead in (old self).leads.all() { not (old self).is_worth(lead) }
  }

  claim if result is none { @leads.all().size == 0 }
  claim every spot in 0..@tree.spot_count() {
    every quarter in 0..@smoke.parts.size {
      if (old self).is_traced(spot, quarter) {
        @is_traced(spot, quarter) or (result is some(lead) and covers(lead, spot, quarter))
      }
    }
  }

  claim if (old self).watches_all() {
    if result is some(lead) { @watches_all_but(lead) } else { @watches_all() }
  }

  lead = try @leads.pop()
  if @is_worth(lead) { return lead }
  @dropped = proof_only(@dropped + @leads.all() + [lead])
  @leads.clear()
  none
}

// Whatever a bound leaves out is added back as slack, so the numbers below change no reading. They
// only trade the work of a bound against how close it is, and each stage needs a closer one.
const slack_to_open: F32 = 1.0
const slack_to_suspect: F32 = 0.2
const slack_to_estimate: F32 = 0.01

// The worst reading so far may be nothing, or far too low to go by. So the smoke that's in question
// is never less than this part of a lead's bound, which is usually well above the real smoke.
const least_part_of_bound: F32 = 1.0 / 32.0

// Returns the smoke from one streak that can be left out, so that all of them come to at most this
// part of the smoke that's in question. Most of them are far smaller.
inline fn Search.negligible(self, lead: Lead, quarter: Int, part: F32) -> F32 {
  share = wide.most(F32(@worst_share), lead.share * least_part_of_bound)
  var smoke = share / @tree.weight(lead.node)

  // Under a high limit, the least share is a lot of smoke, and most ties are settled well below it.
  if share <= 1.0 {
    worst_tenths = F32(tenths(@worst?.reading.smoke else 0))
    tenths_to_beat = wide.most(worst_tenths, F32(lead.tenths) * least_part_of_bound)
    smoke = wide.least(smoke, 0.1 * tenths_to_beat)
  }

  smoke * part / F32(@smoke.parts[quarter].count + 1)
}

// Adds leads for the node's children. Those of the two lowest levels are small beside the way that
// smoke drifts in a quarter, so they're bounded minute by minute.
simd fn Search.open(edit self, lead: Lead, quarter: u32) {
  proved require lead.node.level > 0 and lead.quarter == quarter
  claim @traces_all_of(old self) and @traces(lead)
  claim @watches_all_of(old self)

  // Smoke up to the bar can't match the worst so far, and may be left out. So no bound is lower.
  (node, bar) = (lead.node, leads.bar_below(@worst_share))
  @tree.load_boxes(node, edit @boxes)
  @nearby.find(@cache.sky, @smoke, quarter, @boxes, @negligible(lead, quarter, slack_to_open))
  var wanted: u16 = 0
  if node.level <= 2 {
    (minutes, scale) =
      (@nearby.by_minute(edit @cache.sky, @smoke, @boxes), @tree.weight(node) * @dilution)
    wanted = masks.bitmask_x16(k => minutes[k] * scale > bar)
    if wanted == 0 { return @add(Lead { ..lead, share: bar }) }
  }

  if node.level == 1 { @tree.load_spots(node, edit @spots) }
  children = if node.level == 1 { @spots } else { @tree.children(node) }
  most = if node.level <= 2 {
    @nearby.closely(@cache.sky, @smoke, wanted, children.boxes, node.level == 1)
  } else {
    @nearby.roughly(@cache.sky, @smoke, children.boxes)
  }

  var shares = wide.zeros
  for k in 0..lanes {
    shares[k] = wide.least((most[k] * children.weights[k] * @dilution).ceil(), lead.share)
  }

  ties = copy children.ties
  for k in 0..lanes {
    invariant @traces_all_of(old self) and @watches_all_of(old self)
    invariant every spot in 0..@tree.spot_count() {
      if quarter < @smoke.parts.size
          and node.has(spot)
          and tree.above(spot, node.level - 1) % lanes < k {
        @is_traced(spot, quarter)
      }
    }

    @add(Lead {
      share: wide.most(shares[k], bar),
      tenths: min(tenths_above(most[k] * @dilution), lead.tenths),
      tie: ties[k],
      node: node.child(k),
      quarter,
    })
  }
}

// Bounds each of a spot's averages that has any minute of this quarter.
fn Search.suspect(edit self, lead: Lead, middle: Int) {
  require 0 <= middle < @smoke.parts.size
  claim @traces_all_of(old self) and @has_seen(lead.node.index, middle)
  claim @watches_all_of(old self)

  (index, count) = (lead.node.index, @smoke.parts.size)
  if not @suspects.has(index) { @suspects[index] = Suspect.new(count) }
  reach = (@scenario.average_minutes - 1).ceil_div(quarter_minutes)
  (first, end) = (max(middle - reach, 0), min(middle + reach + 1, count))

  // If there's nothing new to learn, the spot has had its lead already.
  if @suspects[index].stages[first..end].all(stage => stage is not :unseen) { return }
  @tree.load_boxes(lead.node, edit @boxes)
  for quarter in first..end {
    invariant has_seen_all_of(@suspects, old @suspects)
    invariant differ_only_at(index, @suspects, old @suspects)
    invariant every earlier in first..quarter { is_seen(@suspects, index, earlier) }

    if @suspects[index].stages[quarter] is not :unseen { continue }
    @nearby.find(@cache.sky, @smoke, quarter, @boxes, @negligible(lead, quarter, slack_to_suspect))
    minutes = @nearby.by_minute(edit @cache.sky, @smoke, @boxes)
    @suspects[index].learn(quarter, :bounded, @with_doubt(minutes, 0.0))
  }

  @add(@weigh(lead).0)
}

fn Search.with_doubt(self, take minutes: Row, left_out: F32) -> Row {
  for edit smoke in minutes { smoke = (smoke + left_out) * @doubt }
  minutes
}

// Returns a suspect's highest average, and the lead that it makes now.
fn Search.weigh(self, lead: Lead) -> (Lead, Window) {
  window = @suspects[lead.node.index].highest(@scenario.average_minutes)
  share = share_of(@tree, lead.node.index, window)
  (Lead { ..lead, share, tenths: tenths_above(window.average), quarter: none }, window)
}

inline fn share_of(tree: Tree, spot: u32, window: Window) -> F32 {
  leads.share_above(window.average, tree.weight(Node { level: 0, index: spot }))
}

// Takes a suspect's highest average one stage further, or notes its reading if that's exact.
fn Search.examine(edit self, lead: Lead) {
  claim @traces_all_of(old self)
  claim if (old self).watches_all_but(lead) { @watches_all() }

  // A suspect can have several leads, and all but the latest are out of date.
  (latest, window) = @weigh(lead)
  if latest.share < lead.share or latest.tenths < lead.tenths { return }

  stages = @suspects[lead.node.index].stages[window.first..window.end]
  if stages.all(stage => stage is :summed) { return @note(lead, window) }
  next: Stage = if stages.any(stage => stage is :unseen | :bounded) { :estimated } else { :summed }
  @refine(lead, window.first, window.end, next)
  @add(@weigh(lead).0)
}

// Brings each of these quarters up to a stage, from the samples at the spot's exact position.
fn Search.refine(edit self, lead: Lead, first: Int, end: Int, stage: Stage) {
  claim has_seen_all_of(@suspects, old @suspects)
  claim differ_only_at(lead.node.index, @suspects, old @suspects)
  claim every quarter in first..end { has_stage(@suspects, lead.node.index, quarter, stage) }

  index = lead.node.index
  if @suspects[index].position.is_empty() {
    @suspects[index].position = @tree.spot(index).position(@scenario.site)
  }

  for quarter in first..end {
    invariant has_seen_all_of(@suspects, old @suspects)
    invariant differ_only_at(index, @suspects, old @suspects)

    if Int(@suspects[index].stages[quarter]) >= Int(stage) { continue }
    negligible = if stage is :summed {
      F32(0)
    } else {
      @negligible(lead, quarter, slack_to_estimate)
    }

    sum = @cache.sums.at(@cache.sky, @smoke, quarter, @suspects[index].position, negligible)
    minutes = if stage is :summed { sum.minutes } else { @with_doubt(sum.minutes, sum.left_out) }
    @suspects[index].learn(quarter, stage, minutes)
  }
}

fn Search.note(edit self, lead: Lead, window: Window) {
  proved require identical(@window_at(lead.node.index), some(window))
  proved require @is_summed(lead.node.index, window)
  claim has_seen_all_of(@suspects, old @suspects)
  claim @is_cleared(lead.node.index, @share_so_far())
  claim @watches_all_of(old self)

  // A running total keeps a trace of rounding from every earlier minute, which counts just here.
  var nanograms = window.average * 1000.0
  if nanograms.is_near(nanograms.round(), nanograms * 1e-12) {
    @refine(lead, 0, @smoke.parts.size, :summed)
    nanograms = @weigh(lead).1.average * 1000.0
  }

  (site, spot) = (@scenario.site, @tree.spot(lead.node.index))
  place = site.points[spot.point].place
  smoke = nanograms.ceil().to_int(0, 1 << 56) else panic("smoke is a finite amount")
  prove every other: u32 {
    if other != lead.node.index and (old self).is_watched(other) { @is_watched(other) }
  }

  if smoke == 0 { return }
  reading = Reading { place, shift: site.shifts[spot.wind], smoke, limit: site.places[place].limit }
  tie = severity.tie(spot.wind, u32(place), u32(site.places.size))
  begins = @cache.sky.quarters[window.first].begins
  @keep_worse(Finding { reading, wind: spot.wind, tie, node: lead.node, begins })
}

fn Search.keep_worse(edit self, found: Finding) {
  proved require found.is_at(@scenario.site) and found.reading.smoke > 0
  claim @worst == if old @worst is some(was) and not found.displaces(was) { was } else { found }
  claim @watches_all_of(old self)
  claim every spot: u32 {
    if (old self).is_cleared(spot, found.reading.share()) { @is_cleared(spot, @share_so_far()) }
  }

  if @worst is some(worst) and found.badness() <= worst.badness() {
    prove every spot: u32 {
      if @is_cleared(spot, found.reading.share()) { @is_cleared(spot, @share_so_far()) }
    } by {
      stays_cleared(self, spot, found.reading.share(), @share_so_far())
    }

    return
  }

  prove every spot: u32 {
    if @is_cleared(spot, @share_so_far()) { @is_cleared(spot, found.reading.share()) }
  } by {
    stays_cleared(self, spot, @share_so_far(), found.reading.share())
  }

  // The worst share only rises, so each lead that was dropped stays below it.
  prove @share_so_far() <= found.reading.share()
  prove @worst_share <= F64(found.reading.share())
  (@worst, @worst_share) = (found, F64(found.reading.share()))
}
