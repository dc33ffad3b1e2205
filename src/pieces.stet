// When a puff has to be cut into pieces, so that no clean air opens between it and the next.
//
// A puff stands for a minute's smoke, which really lies along the whole of that minute's wind.
// While the wind holds, all of it passes where the puff does. After a turn or a drop it goes side
// by side, and a puff that's narrow beside that gap is cut into equal pieces. Each is the smoke
// that left the unit at one moment of the minute, and the first is where the whole puff would be.
// Lengths are in meters.
//
// The plain simulation and the fast code share this rule. `portions` has what the fast code adds.
import ./air { Air }
import ./spread

// Pieces go at most this many of their widths apart. A puff that's left whole can then still be
// four widths from a place, and give it three quarters of its minute's smoke.
const widths_apart = 0.7

// Once there are many, the first and the last hardly count, and the rest can be further apart.
// Their smoke is still even to 2%.
const many = 32
const widths_apart_of_many = 2.0

// `across` is how far apart the paths of a minute's first and last smoke are, in the present wind.
// `length` is how far apart they are themselves.
pub data Gap { across: F64 = 0.0, length: F64 = 0.0 }

// Returns the gap in the air of `now`, behind a puff that was released into `first`.
pub fn Gap.of(first: Air, now: Air) -> Gap {
  if first.drift.plus(now.drift, -1.0).length() < 1e-6 { return Gap {} }

  // The last smoke can make up as much as a minute of the present wind.
  ahead = first.drift.dot(now.drift)
  minutes = if ahead > 0.0 { min(ahead / now.drift.dot(now.drift), 1.0) } else { 0.0 }
  apart = first.drift.plus(now.drift, -minutes).length()

  // In another class it also gets there with another width, which counts for more at the edges.
  widening = (spread.widening(now.stability) - spread.widening(first.stability)).abs()
  Gap { across: apart + 2.0 * widening * first.stirring, length: first.drift.length() }
}

// Is a puff in pieces, if it began `first_width` wide and its last smoke has widened to `width`?
// Once it is, it stays so until it's wide beside its length too, since joining moves its smoke.
inline fn Gap.is_open(self, first_width: F64, width: F64) -> Bool {
  (@across > widths_apart * first_width) & (@to_fill() > widths_apart * width)
}

inline fn Gap.to_fill(self) -> F64 { max(@across, 0.5 * @length) }

// Returns how far behind a puff of this width its pieces can be.
pub inline fn Gap.behind(self, first_width: F64, width: F64) -> F64 {
  if @is_open(first_width, width) { @length } else { 0.0 }
}

// Returns how many pieces it's in, if its last smoke has grown by `growth`. That's a power of 2, so
// that each has exactly its part of the grams, and every other one is left as the puff widens.
pub inline fn Gap.piece_count(self, first_width: F64, growth: F64) -> Size {
  claim result >= 1

  width = growth.mul_add(growth, first_width * first_width).sqrt()
  if not @is_open(first_width, width) { return 1 }
  var count: Size = 2
  while count < many and @to_fill() > widths_apart * width * F64(count) { count *= 2 }
  while @to_fill() > widths_apart_of_many * width * F64(count) { count *= 2 }
  count
}
