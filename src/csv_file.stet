// Reads the user's CSV files, and words what's wrong with them.
import csv

pub type Name = Text where not it.is_blank(), "can't be blank"

// A mistake in a file. The message gives the line, if there is one.
pub data Mistake { message: Text }

pub fn mistake_at(line: Int, problem: Str) -> Mistake {
  Mistake { message: "{problem}, on line {line}" }
}

// A spreadsheet may save an accent in another encoding, which isn't guessed at.
pub fn text_of(bytes: [u8]) -> Str {
  if bytes.utf8() is some(text) { return text }
  line = bytes.split('\n').list().find_where(row => row.utf8() is none) else panic("one isn't text")
  fail mistake_at(line + 1, "it isn't UTF-8 text")
}

// Passes each row to `handle`, with its line number. There has to be at least one. Every column is
// required, even if its cells may be empty, so that a misspelled heading can't go unnoticed. A row
// has to be on one line, so that none can vanish into another's quotes.
pub fn each_row<T: csv.Csv + Owned>(text: Str, handle: fn(T, Int) fails Mistake) {
  options = csv.RecordOptions { trim_cells: true }
  var reader = csv.named_reader(text, ',') catch e { fail malformed(text, e) }
  heading_line = reader.line
  refuse_line_breaks(reader.names, heading_line)
  var is_empty = true
  while (reader.next() catch e { fail malformed(text, e) }) {
    refuse_line_breaks(reader.row, reader.line)
    row = reader.decode<T>(options) catch e {
      // A missing column comes to light at the first row, but it's the heading's mistake.
      line = if reader.names.has(e.column) { e.line } else { heading_line }
      fail Mistake { message: csv.RecordError { ..e, line }.text() }
    }

    handle(row, reader.line)
    is_empty = false
  }

  if is_empty { fail Mistake { message: "there are no rows" } }
}

fn refuse_line_breaks(cells: [Text], line: Int) {
  if cells.any(cell => cell.has('\n') or cell.has('\r')) { fail line_break_at(line) }
}

fn line_break_at(line: Int) -> Mistake {
  hint = "a quote opens a cell, so it can't be a ditto mark"
  Mistake { message: "a cell has a line break in it, on line {line} ({hint})" }
}

// If an earlier line left a quote open, that's the mistake, and the reader only tripped further on.
fn malformed(text: Str, error: csv.ParseError) -> Mistake {
  earlier = text.split('\n').list().first_items(error.line - 1)
  if earlier.find_where(line => line.count(`"`) % 2 == 1) is some(i) { return line_break_at(i + 1) }
  Mistake { message: "{error}" }
}
