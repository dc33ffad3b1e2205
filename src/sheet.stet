// Reads the user's CSV files, and words what's wrong with them.
import csv

pub type Name = Text where not it.is_blank(), "can't be blank"

// A mistake in a file. The message gives the line, if there is one.
pub data Mistake { message: Text }

pub fn mistake_at(line: Int, problem: Str) -> Mistake {
  Mistake { message: "{problem}, on line {line}" }
}

// A spreadsheet may save an accent in another encoding, which isn't guessed at.
pub fn text_of(bytes: [u8]) -> Str {
  if bytes.utf8() is some(text) { return text }
  line = bytes.split('\n').list().find_where(row => row.utf8() is none) else panic("one isn't text")
  fail mistake_at(line + 1, "it isn't UTF-8 text")
}

// Passes each row to `handle`, with its line number. There has to be at least one. Every column is
// required, even if its cells may be empty, so that a misspelled heading can't go unnoticed.
pub fn each_row<T: csv.Csv + Owned>(text: Str, handle: fn(T, Int) fails Mistake) {
  options = csv.RecordOptions { trim_cells: true }
  var reader = csv.named_reader(text, ',') catch e { fail Mistake { message: "{e}" } }
  heading_line = reader.line
  var is_empty = true
  while (reader.next() catch e { fail Mistake { message: "{e}" } }) {
    row = reader.decode<T>(options) catch e {
      // A missing column comes to light at the first row, but it's the heading's mistake.
      line = if reader.names.has(e.column) { e.line } else { heading_line }
      fail Mistake { message: csv.RecordError { ..e, line }.text() }
    }

    handle(row, reader.line)
    is_empty = false
  }

  if is_empty { fail Mistake { message: "there are no rows" } }
}
