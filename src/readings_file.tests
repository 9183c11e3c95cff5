import ./helpers { span_of }

const header = "site,start,seconds,level\n"

test "columns are found by name, as a spreadsheet may save them" {
  text = "\u{feff}Level, Site ,Start,Seconds,Notes\r\n,,,,\r\n 88.26 ,\"Dadar, West\",2026-09-25T23:59:30,90,dhol\r\n"
  reading = Reading { span: span_of("2026-09-25 23:59:30", "2026-09-26 00:01"), level: 88.3 }
  expect parse(text) == [Entry { line: 3, site: "Dadar, West", reading }]
}

test "a row with an empty level is a gap" {
  expect parse("{header}Park,2026-09-25 22:00,60,{each("", " ")}\n")
    == [Entry { line: 2, site: "Park", reading: none }]
}

test "a bad row is refused, with its line" {
  (row, fault) = each(
    ("Park,22:00,60,50", Fault.bad_start),
    ("Park,2026-09-25 22:00,0,50", Fault.bad_seconds),
    ("Park,9998-12-31 23:59,61,50", Fault.too_long),
    ("Park,2026-09-25 22:00,9223372036854775807,50", Fault.too_long),
    ("Park,2026-09-25 22:00,60,0", Fault.bad_level),
    ("Park,2026-09-25 22:00,60,loud", Fault.bad_level),
  )
  _ = parse(header + row) catch InvalidRow(invalid) {
    expect invalid == InvalidRow { line: 2, fault }
    return
  }

  panic("the row was accepted")
}

test "a file without the columns is refused, even if it has no other rows" {
  expect parse(each("", "site,start,level\n", "Park,2026-09-25 22:00,60,50\n")) fails InvalidRow {
    line: 1,
    fault: :bad_header,
  }
}

test "a row that was cut short isn't taken for a gap" {
  expect parse("{header}Park,2026-09-25 22:00,60") fails csv.ParseError { line: 2, .. }
}
