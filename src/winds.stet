// The winds that each start is tested in.

// This is in degrees, clockwise from the forecast's wind.
pub type Shift = Int where -180 <= it <= 180
pub type Widest = Int where 0 <= it <= 180
pub type Step = Int where 1 <= it <= 180

// A tie goes to the smaller shift, and then to the counterclockwise one.
pub spec fn comes_before(a: Int, b: Int) -> Bool { a.abs() < b.abs() or (a == -b and a < 0) }

pub spec fn are_in_order(tested: [Shift]) -> Bool {
  every j in 0..tested.size {
    every i in 0..j { comes_before(tested[i], tested[j]) }
  }
}

// Returns where a shift comes among the winds, if every degree is tested.
pub fn position(shift: Shift) -> u32 {
  u32(if shift < 0 { -2 * shift - 1 } else { 2 * shift })
}

// Returns the forecast's own wind, and then each step either way, out to the widest shift.
pub fn shifts(widest: Widest, step: Step) -> List<Shift> {
  claim result.has(0) and result.has(-widest) and result.has(widest)
  claim every degrees in 1..widest {
    if degrees % step == 0 { result.has(-degrees) and result.has(degrees) }
  }

  claim every shift in result { -widest <= shift <= widest }
  claim are_in_order(result)

  var tested: List<Shift> = [0]
  for degrees in 1..widest + 1 {
    if degrees % step == 0 or degrees == widest { tested.extend([-degrees, degrees]) }
  }

  tested
}

expect shifts(0, 5) == [0]
expect shifts(10, 5) == [0, -5, 5, -10, 10]
expect shifts(12, 10) == [0, -10, 10, -12, 12]
expect shifts(3, 5) == [0, -3, 3]
expect shifts(180, 1).map(shift => Int(position(shift))) == List.filled_by(361, i => i)
