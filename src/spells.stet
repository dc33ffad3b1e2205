// Gathers a place's smoky minutes into spells.

// A new spell begins after this many minutes that aren't smoky.
const clear_minutes = 60

// It has the minutes `from..end`. Of the place's points, none before `first` or after `last` is
// smoky in them.
pub data Spell { from: Size, end: Size, first: Size, last: Size }

pub spec fn Spell.has(self, minute: Int, index: Int) -> Bool {
  @from <= minute < @end and @first <= index <= @last
}

spec fn Spell.takes_in(self, other: Spell) -> Bool {
  @from <= other.from and other.end <= @end and @first <= other.first and other.last <= @last
}

pub spec fn is_smoky(smoky: [List<Bool>], minute: Int, point: Int) -> Bool {
  0 <= minute < smoky.size and 0 <= point < smoky[minute].size and smoky[minute][point]
}

spec fn is_any_smoky(smoky: [List<Bool>], minute: Int, points: [Size]) -> Bool {
  any point in points { is_smoky(smoky, minute, point) }
}

// Is each smoky minute before `end`, at each of the points, in one of the spells?
pub spec fn have_all(spells: [Spell], smoky: [List<Bool>], end: Int, points: [Size]) -> Bool {
  every minute in 0..end {
    every index, point in points {
      if is_smoky(smoky, minute, point) {
        any spell in spells { spell.has(minute, index) }
      }
    }
  }
}

// Are its first and last minutes smoky, with no 60 in a row between them that aren't? And are its
// first and last points smoky at some time in it?
spec fn Spell.is_tight(self, smoky: [List<Bool>], points: [Size]) -> Bool {
  @from < @end
    and @first <= @last < points.size
    and is_any_smoky(smoky, @from, points)
    and is_any_smoky(smoky, @end - 1, points)
    and (every begins in @from..@end {
      any minute in begins..min(begins + 60, @end) { is_any_smoky(smoky, minute, points) }
    })
    and (any minute in @from..@end { is_smoky(smoky, minute, points[@first]) })
    and (any minute in @from..@end { is_smoky(smoky, minute, points[@last]) })
}

// `smoky` has each minute and then each of the site's points, and `points` are the place's own, in
// order along it.
pub fn find(smoky: [List<Bool>], points: [Size]) -> List<Spell> {
  claim have_all(result, smoky, smoky.size, points)
  claim every spell in result { spell.is_tight(smoky, points) }
  claim every i in 1..result.size { result[i].from - result[i - 1].end >= 60 }

  var spells = List<Spell>()
  for minute, now in smoky {
    invariant have_all(spells, smoky, minute, points)

    first = points.find_where(point => now[point]) else continue
    last = points.find_last_where(point => now[point]) else panic("one of them is smoky")
    spec before = spells
    if spells.last() is some(was) and minute - was.end < clear_minutes {
      spells[spells.size - 1] = Spell {
        from: was.from,
        end: minute + 1,
        first: min(was.first, first),
        last: max(was.last, last),
      }
    } else {
      spells.push(Spell { from: minute, end: minute + 1, first, last })
    }

    // Each earlier spell has only grown, and the last has all of this minute.
    prove every i, spell in before { spells[i].takes_in(spell) }
    prove have_all(spells, smoky, minute, points)
    prove every index, point in points {
      if is_smoky(smoky, minute, point) { spells[spells.size - 1].has(minute, index) }
    }
  }

  spells
}

// Returns the points to put signs at, among a road's `count`. Smoke may reach nearly to the clear
// point on either side.
pub fn Spell.signs(self, count: Size) -> (Size, Size) {
  require @first <= @last < count
  claim result.0 == (if @first == 0 { 0 } else { @first - 1 })
  claim result.1 == (if @last == count - 1 { @last } else { @last + 1 })

  (max(@first - 1, 0), min(@last + 1, count - 1))
}
