import sim

data Note { name: Text, count: Int }

Note is csv.Csv

// Returns the names that were read, each with its line, or else the mistake.
fn read_back(text: Str) -> Text {
  var rows = List<(Text, Int)>()
  each_row<Note>(text, (note, line) => rows.push((note.name, line))) catch e { return e.message }
  "{rows}"
}

// Each is given as it's written, and as it's read.
const sound_cells: List<(Text, Text)> = [
  ("Olsen", "Olsen"),
  (`"Lee, J."`, "Lee, J."),
  (`"Lee ""Doc"""`, `Lee "Doc"`),
  (`""""`, `"`),
]

// None of these is a whole cell on one line.
const broken_cells: List<Text> = [
  `"`,
  `"Lee`,
  `"""`,
  "\"a\nb\"",
  "\"a\r\nb\"",
  "\"a\rb\"",
  "\"7\n\"",
]

test "each line is read as a row of its own, or the first one that can't be is named" (
  seed: u8,
  has_crs: Bool,
) {
  // The last column is the user's own, and nothing reads it.
  var rows: List<List<Text>> = [["name", "count", "remarks"]]
  var expected = List<(Text, Int)>()
  for line in 2..4 + seed % 5 {
    (written, name) = sim.one_of(sound_cells)
    rows.push([written, "7", sim.one_of(sound_cells).0])
    expected.push((name, line))
  }

  ending = if has_crs { "\r\n" } else { "\n" }
  expect read_back(rows.map(cells => cells.join(",")).join(ending)) == "{expected}"

  // Any later line may be spoiled too, most often in the same way.
  (first, column, cell) = (Sim.below(rows.size), Sim.below(3), sim.one_of(broken_cells))
  rows[first][column] = cell
  for edit later in rows[first + 1..] {
    if Sim.below(2) == 0 { later[sim.one_of([column, 0, 2])] = sim.one_of([cell, `"`]) }
  }

  refusal = read_back(rows.map(cells => cells.join(",")).join(ending))
  expect refusal.contains(", on line {first + 1}")
}
