import sim
import ./burns { any_long_scenario, any_scenario }
import ./fixtures { home, hourly, meadow, meadow_site, scenario_of, west_wind }
import ./forecast { Weather }
import ./geo { Offset }
import ./places { Place }
import ./plain/judging
import ./plain/simulation
import ./scenario
import ./site { Site }
import ./units { Unit }
import ./winds { Shift }
import ./workers

fn expect_plain_readings(scenario: Scenario, starts: [Minute]) {
  expect workers.rate_all(scenario, starts) == starts.map(start => judging.rate(scenario, start))
}

test "the search finds the plain simulation's worst reading, to the nanogram" (gap: u8) {
  first = Sim.below(120)
  expect_plain_readings(any_scenario(), [first, max(first + gap % 90 - 20, 0)])
}

test "a search that keeps running out of room still finds the plain reading" (start: u8) {
  (scenario, first) = (any_scenario(), Int(start) % 100)
  spots = Tree.new(scenario.site)
  var search = Search {
    ..Search.new(scenario, spots, Cache.for_starts(scenario, first + 10)),
    room: sim.one_of([1, 3, 20]),
  }

  for minute in [first, first + 10] { expect search.rate(minute) == judging.rate(scenario, minute) }
}

test "more homes at one address than there's room for have the plain reading" {
  var homes = List.filled(2 * usual_room, home(1000, 0))
  homes[each(0, usual_room + 5, 2 * usual_room - 1)].limit = 34
  site = meadow_site(20, homes, [0, -5, 5])
  expect_plain_readings(scenario_of(site, [west_wind(), west_wind()]), [0])
}

test "places that tie go by smoke, then by wind and then by place, however many there are" {
  limit = each(35, 1_000_000)
  homes = List.filled_by(40, i => Place { ..home(1000 + i % 3, i % 2 * 90), limit })
  site = meadow_site(20, homes, [0, -5, 5])
  expect_plain_readings(scenario_of(site, [west_wind(), west_wind()]), [0])
}

// Returns the place and the shift that limit a puff in a west wind. One of the homes has by far the
// lowest limit, and is straight downwind after this shift.
fn limiting(shifts: [Shift], shift: Shift, home_count: Size, lowest: Size) -> (Size, Shift) {
  var homes = List.filled_by(home_count, i => {
    Place { ..home(1000 + i % 20 * 100, i / 20 * 100 - 700), limit: 1_000_000 }
  })

  at = Offset.toward(90.0 + F64(shift), 2000.0)
  homes[lowest] = Place { ..home(at.east.to_int_clamped(), at.north.to_int_clamped()), limit: 1 }
  site = Site.new([Unit { ..meadow(), burn_minutes: 1 }], homes, shifts)
  scenario = scenario_of(site, [west_wind(), west_wind()])
  :rated(worst) = workers.rate_all(scenario, [0])[0] else panic("the puff has passed")
  (worst.place, worst.shift)
}

test "any of the winds can be the one that limits a start" {
  shifts = winds.shifts(each(8, 20, 179), 1)
  for shift in shifts { expect limiting(shifts, shift, 2, 1) == (1, shift) }
}

test "any of the places can be the one that limits a start, in a tree of four levels" {
  shifts = winds.shifts(20, 1)
  for place in 0..123 {
    shift = shifts[place % shifts.size]
    expect limiting(shifts, shift, 123, place) == (place, shift)
  }
}

test "the search finds the plain reading with a wind at every degree" (start: u8) {
  scenario = any_scenario()
  burn = scenario.site.views.map(view => view.unit)
  site = Site.new(burn, scenario.site.places.first_items(3), winds.shifts(20, 1))
  expect_plain_readings(Scenario { ..scenario, site }, [Int(start) % 120])
}

test "a place that's barely reached, or not at all, has the plain reading" {
  upwind = each(-250, -330, -345, -400, -5000)
  site = meadow_site(20, [home(-2000, 900), home(upwind, 0)], [0, -5, 5])
  expect_plain_readings(scenario_of(site, [west_wind(), west_wind()]), [7])
}

// A float that large is a whole number of nanograms, so any trace of earlier rounding shows.
test "very thick smoke is rounded up as the plain running total rounds it" {
  trapped = Weather { ..west_wind(), wind_mph: F64(each(2..8)), mixing_height_feet: 10.0 }
  unit = Unit { ..meadow(), fuel_tons_per_acre: 100, smoke_grams_per_kg: 100, burn_minutes: 20 }
  site = Site.new([unit, Unit { ..unit, lit_after_minutes: 45, acres: 11 }], [home(400, 0)], [0])
  expect_plain_readings(scenario_of(site, [trapped, trapped], average_minutes: each(1, 2, 4)), [0])
}

test "smoke that stays aloft, or only just comes down, has the plain reading" {
  unit = Unit {
    ..meadow(),
    percent_lofted: 100,
    plume_rise_feet: each(600, 1000, 1300, 3000),
    burn_minutes: 5,
  }

  homes = List.filled_by(40, i => home(2000 - i * 40, i % 5 * 100))
  stable = Weather { ..west_wind(), stability: :e }
  expect_plain_readings(scenario_of(Site.new([unit], homes, [0, -5, 5]), [stable, stable]), [0, 10])
}

// Opens every node that's worth it, and adds up no smoke. Returns each spot's highest lead.
fn Search.bound_every_spot(edit self) -> Map<u32, Lead> {
  var highest = Map<u32, Lead>()
  @add_roots(@tree.root())
  while @leads.pop() is some(lead) {
    quarter = lead.quarter else panic("no spot has become a suspect")
    if lead.node.level > 0 {
      @open(lead, quarter)
    } else if not (highest.get(lead.node.index) is some(other)
        and (other.share, other.tenths) >= (lead.share, lead.tenths)) {
      highest[lead.node.index] = lead
    }
  }

  highest
}

// Takes a spot through every stage, and returns its exact highest average. An estimate only lowers
// a minute's bound, so neither was too low if what's left of them isn't.
fn Search.expect_stages(edit self, lead: Lead) -> F64 {
  for quarter in 0..@smoke.parts.size { @suspect(lead, quarter) }
  @leads.clear()
  @refine(lead, 0, @smoke.parts.size, :estimated)
  most = copy @suspects[lead.node.index].minutes
  @refine(lead, 0, @smoke.parts.size, :summed)
  for minute, exact in @suspects[lead.node.index].minutes { expect most[minute] >= exact }
  @weigh(lead).1.average
}

// Returns a finding with this share and the least smoke that has it, at the last place in the last
// wind.
fn last_in_ties(site: Site, share: Size, node: Node) -> Finding {
  (wind, place) = (site.shifts.size - 1, site.places.size - 1)
  limit = site.places[place].limit
  reading = Reading { place, shift: site.shifts[wind], smoke: (share - 1) * limit + 1, limit }
  Finding { reading, wind, tie: u32(wind * site.places.size + place), node, begins: 0 }
}

// A low bound only changes a rating if it's at the worst place, so this looks at all of them. It
// allows nothing for rounding, which is the search's own job.
fn expect_every_bound(scenario: Scenario, start: Minute) {
  :followed(minutes, peaks) = simulation.run(scenario, start) else return
  (site, spots) = (scenario.site, Tree.new(scenario.site))
  var search = Search.new(scenario, spots, Cache.for_starts(scenario, start))
  var found = peaks.map(in_wind => in_wind.map(_ => Size(0)))
  var ranks = Map<u32, (Size, Size)>()
  search.begin(start, minutes)
  for index, lead in search.bound_every_spot() {
    summed = search.expect_stages(lead)
    spot = spots.spot(index)
    place = site.points[spot.point].place
    smoke = (summed * 1000.0).ceil().to_int() else panic("it's finite")
    (share, printed) = (smoke.ceil_div(site.places[place].limit), smoke.ceil_div(100))
    ranks[index] = (share, printed)
    for bound in [lead, search.weigh(lead).0] {
      expect F64(bound.share) >= F64(share) and bound.tenths >= printed
    }

    found[spot.wind][place] = max(found[spot.wind][place], smoke)
  }

  expect found == peaks

  // A spot is still reached once there's a reading that it only just displaces.
  for (share, _) in ranks.values().filter(rank => rank.0 > 0).sorted().last_items(8) {
    bar = last_in_ties(site, share, spots.root())
    search.begin(start, minutes)
    search.keep_worse(bar)
    reached = search.bound_every_spot()
    expect ranks.all(
      (index, rank) => rank < (share, tenths(bar.reading.smoke)) or reached.has(index)
    )
  }
}

test "no bound or estimate is below the smoke, at any place in any wind" (start: u8) {
  set_time_limit(120s)
  expect_every_bound(any_scenario(), Int(start) % 120)
}

test "no bound or estimate is below the smoke of a long burn" (start: u8) {
  set_time_limit(120s)
  expect_every_bound(any_long_scenario(), Int(start) % 60)
}

test "rounding doesn't take a bound or an estimate below very thick smoke" {
  trapped = Weather { ..west_wind(), wind_mph: each(3.0, 10.0), mixing_height_feet: 100.0 }
  unit = Unit { ..meadow(), fuel_tons_per_acre: 100, smoke_grams_per_kg: 100, burn_minutes: 30 }
  homes = List.filled_by(60, i => Place { ..home(100 + i * 17, i % 7 * 10), limit: 1 })
  expect_every_bound(
    scenario_of(Site.new([unit], homes, [0]), [trapped, trapped], average_minutes: each(1, 15)),
    0,
  )
}

test "no bound is below a long average that takes in smoke on its way out and on its way back" {
  east_wind = Weather { ..west_wind(), wind_from_degrees: 90.0 }
  site = meadow_site(20, [home(1000, 0), home(-1000, 0)], [0, -5, 5])
  scenario = scenario_of(site, [west_wind(), west_wind()], average_minutes: each(100, 240, 1440))
  forecast = hourly([west_wind(), west_wind(), east_wind, east_wind, east_wind, east_wind])
  expect simulation.run(scenario, 0) is :followed(_, near) and near[0][1] == 0
  expect simulation.run(Scenario { ..scenario, forecast }, 0) is :followed(_, both)
    and both[0][1] > 0
  expect_every_bound(Scenario { ..scenario, forecast }, 0)
}

// Here the bounds have least to spare.
test "no bound is below the smoke at the very center of a still puff" {
  calm = Weather { ..west_wind(), wind_mph: 0.0, stability: :f, mixing_height_feet: 10.0 }
  site = Site.new([Unit { ..meadow(), acres: 160, burn_minutes: 1 }], [home(0, 0)], [0])
  scenario = scenario_of(site, [calm, west_wind(), west_wind()], average_minutes: 1)
  expect_every_bound(scenario, each(0, 59))
}
