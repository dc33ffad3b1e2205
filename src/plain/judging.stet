// Rates a start from the plain simulation's peaks. The command runs `search` in its place.
import ../clock { Minute }
import ../rating { Rating, Reading, tenths }
import ../scenario { Scenario }
import ../site { Nanograms, Site }
import ./simulation

spec fn is_within_every_limit(site: Site, peaks: [List<Nanograms>]) -> Bool {
  every wind in 0..site.shifts.size {
    every place in 0..site.places.size { peaks[wind][place] <= site.places[place].limit * 1000 }
  }
}

// Is this the reading of the place that it names, in this wind? And does each one with its share,
// in an earlier wind or at an earlier place, print as less smoke?
spec fn is_first_so_high(site: Site, peaks: [List<Nanograms>], wind: Int, worst: Reading) -> Bool {
  worst.is_at(site)
    and 0 <= wind < site.shifts.size
    and worst.shift == site.shifts[wind]
    and worst.smoke == peaks[wind][worst.place]
    and are_at_most(site, peaks, wind, worst.place, worst.share(), tenths(worst.smoke) - 1)
}

// Is every share that comes before this wind and place at most `share`? And does each one that ties
// with it print as at most this many tenths of a microgram?
spec fn are_at_most(
  site: Site,
  peaks: [List<Nanograms>],
  wind: Int,
  place: Int,
  share: Int,
  most_tenths: Int,
) -> Bool {
  every w in 0..site.shifts.size {
    every p in 0..site.places.size {
      if w < wind or (w == wind and p < place) {
        peaks[w][p] <= share * site.places[p].limit
          and (peaks[w][p] <= (share - 1) * site.places[p].limit
            or peaks[w][p] <= most_tenths * 100)
      }
    }
  }
}

// Is this a real reading, with none that has a larger share, or the same share and more smoke? And
// is it the first of any that still tie?
spec fn is_worst(site: Site, peaks: [List<Nanograms>], worst: Reading) -> Bool {
  (any wind in 0..site.shifts.size { is_first_so_high(site, peaks, wind, worst) })
    and are_at_most(site, peaks, site.shifts.size, 0, worst.share(), tenths(worst.smoke))
}

pub fn rate(scenario: Scenario, start: Minute) -> Rating {
  claim result.is_favorable()
    == (simulation.run(scenario, start) is :followed(_, peaks)
      and is_within_every_limit(scenario.site, peaks))
  claim if result is :rated(_) { scenario.covers_burn(start) }
  claim if result is :rated(worst) {
    simulation.run(scenario, start) is :followed(_, peaks) and is_worst(scenario.site, peaks, worst)
  }

  match simulation.run(scenario, start) {
    :followed(_, peaks) => :rated(worst_reading(scenario.site, peaks))
    :no_forecast(hour) => :no_forecast(hour)
  }
}

// Returns the reading with the largest share of its limit. A tie goes to more smoke as it's
// printed, then to the earlier wind, and then to the earlier place.
pub fn worst_reading(site: Site, peaks: [List<Nanograms>]) -> Reading {
  require peaks.size == site.shifts.size
  require every in_wind in peaks { in_wind.size == site.places.size }
  claim is_worst(site, peaks, result)

  // Whatever its limit, the place that's named has no wind that would print as more smoke.
  claim every in_wind in peaks { in_wind[result.place] <= tenths(result.smoke) * 100 }

  var worst = reading(site, peaks, 0, 0)
  spec var worst_wind = 0
  for wind in 0..peaks.size {
    // It's the first reading with its share and its smoke,
    invariant is_first_so_high(site, peaks, worst_wind, worst)

    // and none so far is worse.
    invariant are_at_most(site, peaks, wind, 0, worst.share(), tenths(worst.smoke))

    for place in 0..site.places.size {
      // The same goes for the places so far in this wind.
      invariant is_first_so_high(site, peaks, worst_wind, worst)
      invariant are_at_most(site, peaks, wind, place, worst.share(), tenths(worst.smoke))

      next = reading(site, peaks, wind, place)
      if (next.share(), tenths(next.smoke)) > (worst.share(), tenths(worst.smoke)) {
        worst = next
        spec worst_wind = wind
      }
    }
  }

  worst
}

fn reading(site: Site, peaks: [List<Nanograms>], wind: Size, place: Size) -> Reading {
  Reading {
    place,
    shift: site.shifts[wind],
    smoke: peaks[wind][place],
    limit: site.places[place].limit,
  }
}
