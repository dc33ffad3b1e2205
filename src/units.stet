// Burn units: how much smoke each one makes, and how that's divided among its puffs.
import csv
import ./csv_file { Name }
import ./geo { Latitude, Longitude, Position }

pub type Hundredths = Decimal(2)
pub type Acres = Hundredths where 0.1 <= it <= 100_000, "must be from 0.1 to 100000"
pub type Fuel = Hundredths where 0 < it <= 100, "must be above 0, and at most 100"
pub type Yield = Hundredths where 0 < it <= 100, "must be above 0, and at most 100"
pub type Burned = Int where 1 <= it <= 100, "must be from 1 to 100"
pub type Lofted = Int where 0 <= it <= 100, "must be from 0 to 100"
pub type Rise = Int where 0 <= it <= 30_000, "must be from 0 to 30000"
pub type Delay = Int where 0 <= it <= 1440, "must be from 0 to 1440"
pub type BurnMinutes = Int where 1 <= it <= 1440, "must be from 1 to 1440"

const square_meters_per_acre = 4046.856_422_4

pub data Unit {
  name: Name,
  latitude: Latitude,  // This is the middle of the unit.
  longitude: Longitude,
  acres: Acres,
  fuel_tons_per_acre: Fuel,
  percent_burned: Burned,
  smoke_grams_per_kg: Yield,
  percent_lofted: Lofted,  // This much of the smoke rises, and the rest stays at the ground.
  plume_rise_feet: Rise,
  lit_after_minutes: Delay,  // This is counted from the starting time.
  burn_minutes: BurnMinutes,
}

pub Unit is csv.Csv

pub fn read(text: Str) -> List<Unit> {
  var units = List<Unit>()
  csv_file.each_row<Unit>(text, (unit, _) => units.push(unit))
  units
}

pub fn Unit.position(self) -> Position { Position { latitude: @latitude, longitude: @longitude } }

pub fn Unit.out_after_minutes(self) -> Int { @lit_after_minutes + @burn_minutes }

// The unit is taken as a square.
pub fn Unit.side_meters(self) -> F64 {
  square_meters = F64(@acres.units) / 100.0 * square_meters_per_acre
  square_meters.sqrt()
}

// A side is 4.3 standard deviations of a new puff. That's the EPA's rule for a volume source.
pub fn Unit.first_width(self) -> F64 { @side_meters() / 4.3 }

// Returns the unit's smoke, rounded up to a whole gram.
pub fn Unit.grams(self) -> Size {
  claim (result - 1) * parts_per_gram < exact_parts(self) <= result * parts_per_gram

  // Each of these four is in hundredths, and a US ton is exactly 907.18474 kg.
  product = @acres.units * @fuel_tons_per_acre.units * @percent_burned * @smoke_grams_per_kg.units
  product.mul_div(90_718_474, 100_000_000 * 100_000, :ceiling)
    else panic("the ranges keep it small")
}

const parts_per_gram = 10_000_000_000_000

spec fn exact_parts(unit: Unit) -> Int {
  burned = unit.acres.units * unit.fuel_tons_per_acre.units * unit.percent_burned
  burned * 90_718_474 * unit.smoke_grams_per_kg.units
}

// Returns the grams in each of the unit's puffs. It releases one in each minute that it burns.
pub fn Unit.puff_grams(self) -> List<Size> {
  claim result.size == @burn_minutes
  claim result.sum() == @grams()
  claim every a in result {
    every b in result { a - b <= 1 }
  }

  claim every i, grams in result {
    grams == @grams() / @burn_minutes + if i < @grams() % @burn_minutes { 1 } else { 0 }
  }

  total = @grams()
  share = total / @burn_minutes
  left_over = total % @burn_minutes
  var puffs = List<Size>()
  for minute in 0..@burn_minutes {
    invariant puffs.sum() == share * minute + min(minute, left_over)

    puffs.push(if minute < left_over { share + 1 } else { share })
  }

  puffs
}
