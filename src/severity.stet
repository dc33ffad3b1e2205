// The one order of readings. It decides which limits a start, how a sheet's places are listed and
// which lead a search follows first. The claims and the plain simulation each spell it out for
// themselves, so that a slip here can't go unnoticed.

// The worse reading has the greater key. That's the one with the larger share of its limit, then
// the one with more smoke as it's printed, in tenths of a microgram, and then the lower tie.
pub inline fn key<Share: Plain>(share: Share, tenths: Size, tie: u32) -> (Share, Size, u32) {
  (share, tenths, ~tie)
}

// An earlier wind has a lower tie, and within a wind, so has an earlier place.
pub inline fn tie(wind: u32, place: u32, place_count: u32) -> u32 { wind * place_count + place }

expect key(2, 1, 9) > key(1, 9, 0) > key(1, 8, 0) > key(1, 8, 1)
expect tie(0, 0, 3) < tie(0, 2, 3) < tie(1, 0, 3)
