// The highest running average of the smoke at each point.
import ../scenario { Span }
import ./doses { Doses, block_size }

pub type Averages {
  recent: List<List<Doses>>,  // This is a ring of the last span's minutes.
  oldest: Size = 0,
  totals: List<[F64; block_size]>,  // These are F64s so that adding and subtracting doesn't drift.
  highest: List<[F64; block_size]>,
}

// The air is clean before the first minute.
pub fn Averages.new(block_count: Size, span: Span) -> Averages {
  Averages {
    recent: List.filled(span, List.filled(block_count, [F32(0); block_size])),
    totals: List.filled(block_count, [0.0; block_size]),
    highest: List.filled(block_count, [0.0; block_size]),
  }
}

pub simd fn Averages.add_minute(edit self, smoke: [Doses]) {
  require smoke.size == @totals.size

  edit leaving = @recent[@oldest]
  for b, block in smoke {
    edit total = @totals[b]
    edit highest = @highest[b]
    for k in 0..block_size {
      total[k] += F64(block[k]) - F64(leaving[b][k])
      highest[k] = max(highest[k], total[k])
    }

    leaving[b] = block
  }

  @oldest = (@oldest + 1) % @recent.size
}

pub fn Averages.peaks(self) -> List<[F64; block_size]> {
  var peaks = copy @highest
  for edit block in peaks {
    for edit total in block { total /= F64(@recent.size) }
  }

  peaks
}

test "the peak is the highest average of any run of minutes" (smoke: List<u16>, extra: u8) {
  span = Int(extra % 8) + 1
  var averages = Averages.new(1, span), expected = 0
  for i, amount in smoke {
    averages.add_minute([[F32(amount); block_size]])
    expected = max(expected, smoke[max(i + 1 - span, 0)..i + 1].sum(each_one => Int(each_one)))
  }

  expect averages.peaks() == [[F64(expected) / F64(span); block_size]]
}
