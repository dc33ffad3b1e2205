// The site has five points, and the place has the middle three.
fn spells_of(smoky_at: [(Size, Size)]) -> List<Spell> {
  var smoky = List.filled(200, List.filled(5, false))
  for (minute, point) in smoky_at { smoky[minute][point] = true }
  find(smoky, [1, 2, 3])
}

test "a new spell begins after 60 minutes that aren't smoky, and not after 59" {
  expect spells_of([(0, 1), (60, 1), (121, 1), (199, 1)]).map(spell => (spell.from, spell.end))
    == [(0, 61), (121, 122), (199, 200)]
}

test "each spell has its own stretch, which takes in all of its minutes and no other place's" {
  expect spells_of([(5, 3), (6, 1), (7, 2), (50, 4), (100, 2), (101, 0)]) == [
    Spell { from: 5, end: 8, first: 0, last: 2 },
    Spell { from: 100, end: 101, first: 1, last: 1 },
  ]
  expect spells_of([(5, 0), (5, 4)]) == []
}

test "signs go one point further each way, but not past a road's ends" {
  expect Spell { from: 0, end: 1, first: 2, last: 3 }.signs(6) == (1, 4)
  expect Spell { from: 0, end: 1, first: 0, last: 5 }.signs(6) == (0, 5)
}
