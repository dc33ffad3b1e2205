// The leads that a search has yet to follow, strongest first.
import ./severity
import ./tree { Node }
import ./wide

// With a quarter, no average that needs a minute of it has a larger share anywhere in the node.
// Without one, the node is a suspect, and that's the share of its highest average so far.
// `tenths` does the same for the smoke, as it's printed.
pub data Lead { share: F32, tenths: Size, tie: u32, node: Node, quarter: u32? }

// Rounding to an F32 changes a number by up to 6 parts in 100 million. A lead has to stay on the
// safe side of the exact reading, so these margins outweigh a few such roundings.
const rounding_up = 1.000_000_2
const rounding_down = 0.999_999

// Rounds a bound on the smoke up, from micrograms to tenths. No reading is as high as the clamp.
pub inline fn tenths_above(micrograms: F64) -> Size {
  (micrograms * (10.0 * rounding_up)).ceil().to_int_clamped(0, 1 << 56)
}

// Rounds it up to a share. Both the spot's weight and the result have been rounded to F32s.
pub inline fn share_above(micrograms: F64, weight: F32) -> F32 {
  F32((micrograms * F64(weight) * rounding_up).ceil())
}

// Returns a bar for smoke that can't match this whole share. Shares are rounded up, so it's 1 less.
// Both the bar and the weighted smoke that's compared with it have been rounded to F32s.
pub inline fn bar_below(share: F64) -> F32 { F32(wide.most(share - 1.0, 0.0) * rounding_down) }

pub spec fn Lead.comes_before(self, other: Lead) -> Bool {
  (mine, theirs) = (F64(@share), F64(other.share))
  mine > theirs
    or (mine == theirs
      and (@tenths > other.tenths or (@tenths == other.tenths and @tie < other.tie)))
}

// The bits of a positive float are in the same order as its value.
inline fn Lead.strength(self) -> (u32, Size, u32) { severity.key(@share.bits(), @tenths, @tie) }

inline fn is_stronger(a: Lead, b: Lead) -> Bool {
  claim if a.share > 0.0 and b.share > 0.0 { result == a.comes_before(b) } by {
    widening_keeps_order(a.share, b.share)
    widening_keeps_order(b.share, a.share)
  }

  a.strength() > b.strength()
}

proof fn widening_keeps_order(low: F32, high: F32) {
  claim if 0.0 < low < high { F64(low) < F64(high) }

  if 0.0 < low < high {
    if high <= F32.max_value() {
      prove 0.0 < F64(low) <= 1e39 and 0.0 < F64(high) <= 1e39
    } else {
      prove high == F32.infinity()
      prove F64(high) == F64.infinity()
      prove low <= F32.max_value()
      prove F64(low) <= 1e39
    }
  }
}

pub type Leads { heap: Heap<Lead> }
  claim is_heap(@heap.items(), is_stronger)
  claim every lead in @heap.items() { lead.share > 0.0 }

pub spec fn Leads.all(self) -> [Lead] { @heap.items() }

pub fn Leads.new() -> Leads { Leads { heap: Heap.of([], is_stronger) } }

pub inline fn Leads.size(self) -> Size { @heap.size }

pub inline fn Leads.push(edit self, lead: Lead) {
  proved require lead.share > 0.0
  claim is_permutation(@all(), (old self).all() + [lead])

  @heap.push(lead, is_stronger)
}

pub inline fn Leads.pop(edit self) -> Lead? {
  claim (result is none) == ((old self).all().size == 0)
  claim if result is some(first) {
    is_permutation(@all() + [first], (old self).all())
      and first.share > 0.0
      and every lead in (old self).all() { lead.share > 0.0 and not lead.comes_before(first) }
  }

  @heap.pop(is_stronger)
}

pub inline fn Leads.clear(edit self) { @heap.clear() }
