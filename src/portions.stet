// What a puff adds in the fast code, whether it's whole or cut. `pieces` says when it's cut.
//
// The fast code works on portions of puffs, a quarter at a time. A portion adds what its whole puff
// would if that were in its place, times its fraction of the grams. No other module needs to know
// which kind it has.
//
// A puff's pieces are joined in pairs as it widens. So a piece's fraction doubles when it takes in
// its neighbor, and is 0 once it has been taken in. The fraction also depends on the unit, since
// one whose puffs begin wider has fewer of the same pieces.
import ./clock { Minute }
import ./samples { quarter_minutes }
import ./trail { Puff, Trail }
import ./wide { Wide, lanes }

pub type Portion = whole | piece(Piece)

// The smoke that left `index / count` of a minute after its puff. That's in its lowest terms, so
// it's one of the puff's pieces whenever there are at least `count`.
pub data Piece { index: u16, count: u16 }

fn Piece.of(index: Size, count: Size) -> Piece {
  common = index.gcd(count)
  Piece { index: u16(index / common), count: u16(count / common) }
}

// Returns its fraction of the puff's grams, while the puff is in this many pieces.
inline fn Piece.fraction(self, count: Size) -> F64 {
  if count >= @count { 1.0 / F64(count) } else { 0.0 }
}

// Is an earlier hour's puff in pieces as the quarter begins, if it began this wide?
pub inline fn is_cut(puffs: Trail, released: Minute, begins: Minute, first_width: F64) -> Bool {
  piece_count(puffs, released, begins, first_width) > 1
}

// Visits each of its pieces, with how many of the quarter's minutes that has any smoke in.
pub inline fn each_piece(
  puffs: Trail,
  released: Minute,
  begins: Minute,
  first_width: F64,
  visit: fn(Portion, Size),
) {
  counts = piece_counts(puffs, released, begins, first_width)
  for index in 0..counts[0] {
    piece = Piece.of(index, counts[0])
    visit(:piece(piece), counts[..quarter_minutes].count(count => count >= piece.count))
  }
}

// Returns where it is as the quarter begins, and how much it has grown.
pub inline fn Portion.puff(self, puffs: Trail, released: Minute, begins: Minute) -> Puff {
  match self {
    :whole => puffs.puff(released, begins)
    :piece(piece) => puffs.behind(released, F64(piece.index) / F64(piece.count), begins)
  }
}

// Returns its fraction of the grams in each of the quarter's minutes, which is 0 or a power of 2.
pub inline fn Portion.fractions(
  self,
  puffs: Trail,
  released: Minute,
  begins: Minute,
  first_width: F64,
) -> Wide {
  var fractions = [1.0; lanes]
  :piece(piece) = self else return fractions
  for k, count in piece_counts(puffs, released, begins, first_width) {
    fractions[k] = piece.fraction(count)
  }

  fractions
}

// Returns at least the largest of those. A piece has most just before it's joined to another.
pub inline fn Portion.largest_fraction(
  self,
  puffs: Trail,
  released: Minute,
  begins: Minute,
  first_width: F64,
) -> F64 {
  :piece(piece) = self else return 1.0
  piece.fraction(min(piece_count(puffs, released, begins, first_width), Int(piece.count)))
}

// Returns how many pieces an earlier hour's puff is in, during the minute `now`. Its last smoke
// goes as the next minute's puff does, which the trail has to have.
inline fn piece_count(puffs: Trail, released: Minute, now: Minute, first_width: F64) -> Size {
  last = puffs.puff(released + 1, now)
  traveled = puffs.air.stirring.mul_add(last.minutes, last.traveled)
  growth = last.extra_width + trail.curves(puffs.air.stability).width(traveled)
  puffs.gap(released).piece_count(first_width, growth)
}

// Returns that for each minute from `now`.
fn piece_counts(puffs: Trail, released: Minute, now: Minute, first_width: F64) -> [Size; lanes] {
  var counts = [Size(1); lanes]
  for k in 0..lanes {
    counts[k] = piece_count(puffs, released, now + k, first_width)
    if counts[k] == 1 { break }  // A puff only widens.
  }

  counts
}

test "however many of a puff's pieces are left, their fractions add up to exactly 1" {
  most = 1 << each(0..12)
  all = List.filled_by(most, index => Piece.of(index, most))
  for halvings in 0..most.bit_width() {
    var total = 0.0
    for piece in all { total += piece.fraction(most >> halvings) }
    expect total == 1.0
  }
}
