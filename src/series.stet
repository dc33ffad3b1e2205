// The smoke at one spot in each minute, and its running averages.
import ./averages { Span }
import ./doses
import ./wide

// Passes `visit` each minute's position, and the total of the span that ends with it. The air is
// clean before the first minute. This rounds just as `Averages` does.
pub inline fn each_total(minutes: [F32], span: Span, visit: fn(Size, F64)) {
  var total = 0.0
  for i, smoke in minutes {
    total += F64(smoke) - (if i >= span { F64(minutes[i - span]) } else { 0.0 })
    visit(i, total)
  }
}

pub fn highest_average(minutes: [F32], span: Span) -> F64 {
  var highest = 0.0
  each_total(minutes, span, (_, total) => { highest = wide.most(highest, total) })
  highest / F64(span)
}

test "the highest average is the plain one's, bit for bit" (smoke: List<u32>, extra: u8) {
  span = Int(extra % 8) + 1
  minutes = smoke.map(amount => F32(amount).powi(3) * 1e-20)
  var plain = averages.Averages.new(1, span)
  for amount in minutes { plain.add_minute([[amount; doses.lanes]]) }
  expect highest_average(minutes, span) == plain.peaks()[0][0]
}
