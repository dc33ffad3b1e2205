import ./plain/averages
import ./plain/doses
import ./wide { lanes }

test "the highest average is the plain one's, bit for bit" (rows: List<[u32; lanes]>, extra: u8) {
  span = Int(extra % 40) + 1
  var suspect = Suspect.new(rows.size), plain = averages.Averages.new(1, span)
  for quarter, row in rows {
    var smoke = [F32(0); lanes]
    for k in 0..quarter_minutes {
      smoke[k] = F32(row[k]).powi(3) * 1e-20
      plain.add_minute([[smoke[k]; doses.block_size]])
    }

    suspect.learn(quarter, :summed, smoke)
  }

  expect suspect.highest(span).average == plain.peaks()[0][0]
}

test "a bound only comes down, and the highest average moves to where it's still high" {
  var suspect = Suspect.new(9)
  suspect.learn(5, :bounded, [30.0; lanes])
  suspect.learn(3, :bounded, [20.0; lanes])
  expect suspect.highest(15) == Window { average: 30.0, first: 5, end: 6 }
  suspect.learn(5, :estimated, [10.0; lanes])
  suspect.learn(3, :estimated, [25.0; lanes])
  expect suspect.highest(15) == Window { average: 20.0, first: 3, end: 4 }
  expect suspect.highest(45) == Window { average: 10.0, first: 3, end: 6 }
}
