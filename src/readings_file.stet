// Reads meter readings from CSV. README.md describes the format.
import csv
import ./decibels
import ./local_time { Span, StatedSpan, StatedTime }
import ./series { Reading }

// A row with an empty level is a gap, which has a span but no reading. Any other row has the same
// span in both places, and both have to stay, as the library's callers may read either.
pub data Entry { line: Int, site: Text, span: StatedSpan, reading: Reading? }

pub table Fault | message: Str {
  bad_header    | "the first row must name the columns site, start, seconds and level"
  line_break    | "a cell can't have a line break, so look for a stray quote"
  bad_start     | "start must be a local time such as 2026-09-25 22:00:00"
  bad_seconds   | "seconds must be 1 or more"
  too_long      | "the reading runs past the year 9998"
  bad_level     | "level must be above 0 and at most 200, or empty if nothing was measured"
}

pub data InvalidRow { line: Int, fault: Fault }

pub InvalidRow is Shown {
  fn text(self) -> Text { "line {@line}: {@fault.message}" }
}

data Row is csv.Csv { site: Text, start: Text, seconds: Int, level: Text? }

// Returns the rows in the file's order. Every step keeps each row on its own line, so a mistake is
// named at the line where the user typed it. A step that has nothing to do is skipped for speed,
// which spares most files any copy of their text.
pub fn parse(text: Str) -> List<Entry> {
  has_quotes = text.has('"')

  // This comes first, since a quote opens a cell only once the spaces before it are gone.
  trimmed: Str = if has_quotes { trim_around_quotes(text) } else { text }

  // Only a quoted cell can hold a line break. Outside quotes, an LF ends the row, and the CSV
  // reader refuses a CR that's by itself.
  if has_quotes { refuse_line_breaks(trimmed) }

  // Each line is now one row, so a blank row can be told from its line alone.
  emptied: Str = if has_blank_row(trimmed) { empty_blank_rows(trimmed) } else { trimmed }
  read_entries(emptied)
}

// The CSV reader would refuse a space or a tab beside a quoted cell.
fn trim_around_quotes(text: Str) -> Text {
  csv.repair(text, ',', csv.Leniency { trim_around_quotes: true })
}

// Two stray quotes would make one cell of the rows between them, and can't be told from a note of
// several lines. This isn't left to the CSV reader, which may blame a later line or the number of
// cells.
fn refuse_line_breaks(text: Str) {
  if text.lines().find_where(has_broken_cell) is some(index) {
    fail InvalidRow { line: index + 1, fault: :line_break }
  }
}

// Says if a cell on this line runs on past its end, or holds a CR, which some programs end lines
// with. Any other mistake is left for `read_entries` to find.
fn has_broken_cell(line: Str) -> Bool {
  // For speed, a line isn't parsed if its quotes are in pairs and it has no CR.
  if line.count(`"`) % 2 == 0 and not line.has('\r') { return false }
  rows = csv.rows(line, ',') catch e { return e.kind == :unclosed_quote }
  rows.any(row => row.any(cell => cell.has('\r')))
}

fn has_blank_row(text: Str) -> Bool { text.split_inclusive('\n').any(is_blank_row) }

// The CSV reader skips an empty line and still counts it, but holds any other to the header's
// width.
fn empty_blank_rows(text: Str) -> Text {
  text.split_inclusive('\n').map(line => if is_blank_row(line) { "\n" } else { line }).join("")
}

// A line that isn't CSV is left for `read_entries` to refuse.
fn is_blank_row(line: Str) -> Bool {
  // For speed, a line isn't parsed if it has a digit, as every reading does.
  if line.bytes.any(byte => byte.is_digit()) { return false }
  rows = csv.rows(line, ',') catch _ { return false }
  rows.all(row => row.all(cell => cell.is_blank()))
}

fn read_entries(text: Str) -> List<Entry> {
  var rows = csv.named_reader(text, ','), entries = List<Entry>()
  rows.rename_columns(name => name.trim().lower_ascii())
  if not csv.column_names<Row>().all(name => rows.names.has(name)) {
    fail InvalidRow { line: rows.line, fault: :bad_header }
  }

  while rows.next() {
    row = rows.decode<Row>(csv.RecordOptions { trim_cells: true })
    entry = row.entry(rows.line) catch fault { fail InvalidRow { line: rows.line, fault } }
    entries.push(entry)
  }

  entries
}

fn Row.entry(take self, line: Int) -> Entry {
  start = local_time.parse(@start) else fail Fault.bad_start
  if @seconds < 1 { fail Fault.bad_seconds }
  end = StatedTime.of(i128(start) + @seconds) else fail Fault.too_long
  span = Span { start, end }
  level = @level.map(cell => decibels.parse(cell) else fail Fault.bad_level)
  Entry { line, site: @site, span, reading: level.map(known => Reading { span, level: known }) }
}
