// Gathers a place's smoky minutes into spells.

// A new spell begins after this many minutes that aren't smoky.
const clear_minutes = 60

// It has the minutes `from..end`. Of the place's points, none before `first` or after `last` is
// smoky in them.
pub data Spell { from: Size, end: Size, first: Size, last: Size }

// `smoky` has each minute and then each of the site's points, and `points` are the place's own, in
// order along it.
pub fn find(smoky: [List<Bool>], points: [Size]) -> List<Spell> {
  var spells = List<Spell>()
  for minute, now in smoky {
    first = points.find_where(point => now[point]) else continue
    last = points.find_last_where(point => now[point]) else panic("one of them is smoky")
    if spells.last() is some(was) and minute - was.end < clear_minutes {
      spells[spells.size - 1] = Spell {
        from: was.from,
        end: minute + 1,
        first: min(was.first, first),
        last: max(was.last, last),
      }
    } else {
      spells.push(Spell { from: minute, end: minute + 1, first, last })
    }
  }

  spells
}

// Returns the points to put signs at, among a road's `count`. Smoke may reach nearly to the clear
// point on either side.
pub fn Spell.signs(self, count: Size) -> (Size, Size) {
  require @first <= @last < count

  (max(@first - 1, 0), min(@last + 1, count - 1))
}
