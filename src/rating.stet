// A start's worst reading, and how it compares with the user's limit.
import ./clock { Minute }
import ./places { Limit }
import ./site { Nanograms, Site }
import ./winds { Shift }

// The peak at one place in one wind. `place` is a position in the site's list.
pub data Reading { place: Size, shift: Shift, smoke: Nanograms, limit: Limit }

// Returns the smoke in thousandths of the limit. It's rounded up, so any excess takes it past
// 1,000.
pub fn Reading.share(self) -> Size {
  claim (result - 1) * @limit < @smoke <= result * @limit

  @smoke.ceil_div(@limit)
}

// Returns the smoke as it's printed, in tenths of a microgram. Rounding up keeps a slight excess in
// sight.
pub fn tenths(smoke: Nanograms) -> Size {
  claim (result - 1) * 100 < smoke <= result * 100

  smoke.ceil_div(100)
}

pub fn Reading.is_within_limit(self) -> Bool { @share() <= 1000 }

// A start that has a whole forecast is rated by its worst reading.
pub type Rating = rated(worst: Reading) | no_forecast(hour: Minute)

pub fn Rating.is_favorable(self) -> Bool { self is :rated(worst) and worst.is_within_limit() }

// Does it name one of the places, with that place's own limit, and one of the tested winds?
pub spec fn Reading.is_at(self, site: Site) -> Bool {
  @place < site.places.size and @limit == site.places[@place].limit and site.shifts.has(@shift)
}

// Is it at this place, with that place's own limit, and in one of these winds?
pub spec fn Reading.is_of(self, site: Site, place: Size, shifts: [Shift]) -> Bool {
  @place == place < site.places.size and @limit == site.places[place].limit and shifts.has(@shift)
}
