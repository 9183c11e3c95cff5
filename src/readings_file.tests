import ./decibels { Level }
import ./helpers { span_of }
import ./local_time { StatedSpan }

const header = "site,start,seconds,level\n"

test "columns are found by name, as a spreadsheet may save them" {
  text = "\u{feff}Level, Site ,Start,Seconds,Notes\r\n,,,,\r\n 88.26 ,\"Dadar, West\",2026-09-25T23:59:30,90,dhol\r\n"
  reading = Reading { span: span_of("2026-09-25 23:59:30", "2026-09-26 00:01"), level: 88.3 }
  expect parse(text) == [Entry { line: 3, site: "Dadar, West", span: reading.span, reading }]
}

test "a row with an empty level is a gap" {
  span = span_of("2026-09-25 22:00", "2026-09-25 22:01")
  expect parse("{header}Park,2026-09-25 22:00,60,{each("", " ")}\n")
    == [Entry { line: 2, site: "Park", span, reading: none }]
}

test "a bad row is refused, with its line" {
  (row, fault) = each(
    ("Park,22:00,60,50", Fault.bad_start),
    ("Park,,60,50", Fault.bad_start),
    ("Park,22:00,60,", Fault.bad_start),
    ("Park,2026-09-25 22:00,0,50", Fault.bad_seconds),
    ("Park,2026-09-25 22:00,0,", Fault.bad_seconds),
    ("Park,9998-12-31 23:59,61,50", Fault.too_long),
    ("Park,2026-09-25 22:00,9223372036854775807,50", Fault.too_long),
    ("Park,2026-09-25 22:00,60,0", Fault.bad_level),
    ("Park,2026-09-25 22:00,60,loud", Fault.bad_level),
  )
  _ = parse(header + row) catch InvalidRow(invalid) {
    expect invalid == InvalidRow { line: 2, fault }
    return
  }

  panic("the row was accepted")
}

test "a file without the columns is refused, even if it has no other rows" {
  expect parse(each("", "site,start,level\n", "Park,2026-09-25 22:00,60,50\n")) fails InvalidRow {
    line: 1,
    fault: :bad_header,
  }
}

test "a row that was cut short isn't taken for a gap" {
  expect parse("{header}Park,2026-09-25 22:00,60") fails csv.ParseError { line: 2, .. }
}

table Site | cell: Str                          | spelled: Str {
  park     | "Park"                             | "Park"
  quoted   | `"Dadar, West"`                    | "Dadar, West"
  padded   | " \t\"Dadar, \"\" , \"\"West\"\t " | `Dadar, " , "West`
  spaced   | " park  lane "                     | "park  lane"
  unnamed  | ""                                 | ""
}

type Copies = Int where 1 <= it <= 2
data Written { site: Site, span: StatedSpan, level: Level?, copies: Copies, follows_blank: Bool }

// A row that was dropped would pass for a gap, and a repeated one is for the survey to refuse.
test "every row is read back, with its own line" (rows: List<Written>) {
  var lines: List<Text> = ["site,start,seconds,level,notes"], expected = List<Entry>()
  for row in rows {
    if row.follows_blank { lines.push(",,,,") }
    level_cell = if row.level is some(level) { "{level}" } else { "" }
    reading = row.level.map(level => Reading { span: row.span, level })
    for _ in 0..row.copies {
      seconds = row.span.end - row.span.start
      lines.push("{row.site.cell},{local_time.format(row.span.start)},{seconds},{level_cell},")
      expected.push(Entry { line: lines.size, site: row.site.spelled, span: row.span, reading })
    }
  }

  expect parse(lines.join("\n")) == expected
}

table Key | typed: Str {
  word    | "dhol"
  space   | " "
  quote   | `"`
  comma   | ","
}

type Keys = List<Key> where it.size <= 3

fn note_text(keys: Keys) -> Text { keys.map(key => key.typed).join("") }

// The header and each row have a note on either side of their own cells.
test "whatever is typed as a note, each line is read or the file is refused" (
  notes: List<(Keys, Keys)>,
) {
  var text = ""
  for index, (before, after) in notes {
    cells = if index == 0 { header.trim() } else { "Park,2026-09-25 22:00,60,50" }
    text += "{note_text(before)},{cells},{note_text(after)}\n"
  }

  entries = parse(text) catch _ { return }
  expect entries.map(entry => entry.line) == List.filled_by(notes.size - 1, index => index + 2)
}

table Break | cell: Str {
  lf        | "\"a\nb\""
  crlf      | "\"a\r\nb\""
  cr        | "\"a\rb\""
  only_lf   | "\"\n\""
  unclosed  | `"`
  escaped   | `"12""`
  then_text | "\"a\nb\"c"
  then_cell | "\"a\nb\",c"
}

// Lines 1 and 4 are blank, line 2 is the header, and line 5 is a spreadsheet's blank row.
test "a line break in any cell is refused, at the line where its row begins" {
  row = "Park,2026-09-25 22:00,60,50,"
  var lines: List<Text> = [
    "",
    "site,start,seconds,level,notes",
    row,
    "",
    ",,,,",
    row + `"dhol"`,
    row,
  ]
  line = each(2, 3, 5, 7)
  var cells = lines[line - 1].split(',').map(cell => Text(cell))
  padding = each("", " \t")
  cells[each(0..5)] = "{padding}{each(Break.all).cell}{padding}"
  lines[line - 1] = cells.join(",")
  _ = parse(lines.join(each("\n", "\r\n"))) catch e {
    expect "{e}" == "line {line}: a cell can't have a line break, so look for a stray quote"
    return
  }

  panic("the file was accepted")
}

test "a quote that doesn't start a cell is refused for what it is" {
  expect parse("{header}Park 12\",2026-09-25 22:00,60,50\n") fails csv.ParseError {
    line: 2,
    kind: :bare_quote,
  }
}

test "spaces don't join a quoted cell to what follows it" {
  level = each(`"7" 0`, `"7" "0"`, ` "7" "0" `)
  expect parse("{header}Park,2026-09-25 22:00,60,{level}\n") fails csv.ParseError {
    line: 2,
    kind: :text_after_quote,
  }
}

table Blank | cell: Str {
  empty     | ""
  space     | " "
  tab       | "\t"
  no_break  | "\u{a0}"
  quoted    | `""`
  padded    | ` " " `
}

// Some of these are made only of the characters that a blank row has.
table Filled | cell: Str {
  word       | "dhol"
  marathi    | "ढोल"
  comma      | `","`
  quote      | `""""`
}

type Blanks = List<Blank> where 1 <= it.size <= 7

// A stray line is blank but for one cell, so it's no row of any width.
type Line = row | blank(Blanks) | stray(Blanks, Filled, at: u8)

fn Line.typed(self) -> Text {
  match self {
    :row => "Park,2026-09-25 22:00,60,50"
    :blank(cells) => cells.map(one => one.cell).join(",")
    :stray(blanks, filled, at) => {
      var cells = blanks.map(one => one.cell)
      cells[Int(at) % cells.size] = filled.cell
      cells.join(",")
    }
  }
}

test "blank rows are skipped wherever they are, and every other line is read or refused" (
  above: List<Blanks>,
  below: List<Line>,
  is_from_windows: Bool,
  ends_last_line: Bool,
) {
  lines = above.map(cells => Line.blank(cells).typed())
    + [Text(header.trim())]
    + below.map(line => line.typed())
  (mark, ending) = if is_from_windows { ("\u{feff}", "\r\n") } else { ("", "\n") }
  text = mark + lines.join(ending) + (if ends_last_line { ending } else { "" })

  first_below = above.size + 2
  stray = below.find_where(line => line is :stray(_, _, _)).map(index => first_below + index)
  entries = parse(text) catch e {
    expect stray == match e {
      InvalidRow(invalid) => invalid.line
      csv.ParseError(malformed) => malformed.line
      csv.RecordError(undecoded) => undecoded.line
    }

    return
  }

  expect stray is none
  expect entries.map(entry => entry.line)
    == List
      .filled_by(below.size, index => first_below + index)
      .filter(line => below[line - first_below] == :row)
}

test "a CR in a cell is refused, even in a row that's otherwise blank" {
  row = each("\r,", " \r ", "\r\r", "\"\r\"", ",,, \"\r\" ", "Park,2026-09-25 22:00,60,50\r\r")
  _ = parse("{header}{row}\n") catch e {
    expect "{e}".contains("line 2")
    return
  }

  panic("the file was accepted")
}
