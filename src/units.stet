// Burn units: how much smoke each one makes, and how that's divided among its puffs.
import csv
import ./sheet { Name }

type Hundredths = Decimal(2)
pub type Acres = Hundredths where 0.1 <= it <= 100_000, "must be from 0.1 to 100000"
pub type Fuel = Hundredths where 0 < it <= 100, "must be above 0, and at most 100"
pub type Yield = Hundredths where 0 < it <= 100, "must be above 0, and at most 100"
pub type Burned = Int where 1 <= it <= 100, "must be from 1 to 100"
pub type Delay = Int where 0 <= it <= 1440, "must be from 0 to 1440"
pub type BurnMinutes = Int where 1 <= it <= 1440, "must be from 1 to 1440"

pub data Unit {
  name: Name,
  acres: Acres,
  fuel_tons_per_acre: Fuel,
  percent_burned: Burned,
  smoke_grams_per_kg: Yield,
  lit_after_minutes: Delay,  // This is counted from the starting time.
  burn_minutes: BurnMinutes,
}

pub Unit is csv.Csv

pub fn read(text: Str) -> List<Unit> {
  var units = List<Unit>()
  sheet.each_row<Unit>(text, (unit, _) => units.push(unit))
  units
}

// Returns the unit's smoke, rounded up to a whole gram.
pub fn Unit.grams(self) -> Size {
  claim (result - 1) * parts_per_gram < exact_parts(self) <= result * parts_per_gram

  // Each of these four is in hundredths, and a US ton is exactly 907.18474 kg.
  product = @acres.units * @fuel_tons_per_acre.units * @percent_burned * @smoke_grams_per_kg.units
  product.mul_div(90_718_474, 100_000_000 * 100_000, :ceiling)
    else panic("the ranges keep it small")
}

const parts_per_gram = 10_000_000_000_000

spec fn exact_parts(unit: Unit) -> Int {
  burned = unit.acres.units * unit.fuel_tons_per_acre.units * unit.percent_burned
  burned * 90_718_474 * unit.smoke_grams_per_kg.units
}

// Returns the grams in each of the unit's puffs. It releases one in each minute that it burns.
pub fn Unit.puff_grams(self) -> List<Size> {
  claim result.size == @burn_minutes
  claim result.sum() == @grams()
  claim every a in result {
    every b in result { a - b <= 1 }
  }

  total = @grams()
  share = total / @burn_minutes
  left_over = total % @burn_minutes
  var puffs = List<Size>()
  for minute in 0..@burn_minutes {
    invariant puffs.sum() == share * minute + min(minute, left_over)

    puffs.push(if minute < left_over { share + 1 } else { share })
  }

  puffs
}
