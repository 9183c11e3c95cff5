import json

// The command's tests cover the rest of this module.
test "a caller can read levels, and write a report's times" {
  expect parse_level("55.05") == 55.1
  expect parse_time("2026-09-25 24:00").map(at => format_time(at)) == "2026-09-26 00:00"
}

// Names that are made of these often differ only in ways that a reader might tidy away.
table Piece | spelled: Str {
  upper     | "Dadar"
  lower     | "dadar"
  marathi   | "दादर"
  space     | " "
  tab       | "\t"
  no_break  | "\u{a0}"
  newline   | "\n"
  cr        | "\r"
  comma     | ","
  quote     | `"`
}

type Name = List<Piece> where it.size <= 3

test "a row that spells a site as an accepted plan does goes to that site" (drawn: List<Name>) {
  names = Set.of(drawn.map(name => name.map(piece => piece.spelled).join(""))).keys()
  sites = json.encode(Map.of(names, name => (name, Text("homes"))))
  zones = `{"homes": {"day": 55, "night": 45}}`
  plan = parse_plan(
    `{"extensions_per_year": 0, "zones": ` + zones + `, "sites": ` + sites + "}"
  ) catch _ {
    expect names.any(name => name != name.trim() or name.has('\n') or name.has('\r'))
    return
  }

  // Each site's reading has a length of its own.
  var rows = csv.Writer.for_programs(','), measured = Survey(plan)
  rows.write_row(["site", "start", "seconds", "level"])
  for index, name in names {
    rows.write_row([name, "2026-09-25 22:00", "{index + 1}", "50"])
  }

  for entry in parse_readings(rows.take_text()) {
    measured.add(entry.site, entry.reading else panic("each row has a level"))
  }

  expect measured.report().sites.map(one => (one.name, one.findings.measured_seconds()))
    == List.filled_by(names.size, index => (names[index], index + 1))
}
