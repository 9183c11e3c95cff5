import json

// The command's tests cover the rest of this module.
test "a caller can read levels, and write a report's times" {
  expect parse_level("55.05") == 55.1
  expect parse_time("2026-09-25 24:00").map(at => format_time(at)) == "2026-09-26 00:00"
}

// Names that are made of these often differ only in ways that a reader might tidy away.
table Piece | spelled: Str {
  upper     | "Dadar"
  lower     | "dadar"
  marathi   | "दादर"
  space     | " "
  tab       | "\t"
  no_break  | "\u{a0}"
  newline   | "\n"
  cr        | "\r"
  comma     | ","
  quote     | `"`
}

type Name = List<Piece> where it.size <= 3

test "a row that spells a site as an accepted plan does goes to that site" (drawn: List<Name>) {
  names = Set.of(drawn.map(name => name.map(piece => piece.spelled).join(""))).keys()
  sites = json.encode(Map.of(names, name => (name, Text("homes"))))
  zones = `{"homes": {"day": 55, "night": 45}}`
  plan = parse_plan(
    `{"extensions_per_year": 0, "zones": ` + zones + `, "sites": ` + sites + "}"
  ) catch _ {
    expect names.any(name => name != name.trim() or name.has('\n') or name.has('\r'))
    return
  }

  // Each site's reading has a length of its own.
  var rows = csv.Writer.for_programs(','), measured = Survey(plan)
  rows.write_row(["site", "start", "seconds", "level"])
  for index, name in names {
    rows.write_row([name, "2026-09-25 22:00", "{index + 1}", "50"])
  }

  for entry in parse_readings(rows.take_text()) {
    measured.add(entry.site, entry.reading else panic("each row has a level"))
  }

  expect measured.report().sites.map(one => (one.name, one.findings.measured_seconds()))
    == List.filled_by(names.size, index => (names[index], index + 1))
}

const example_plan: [u8] = embed "example/plan.json"

fn time_at(text: Str) -> StatedTime { parse_time("2026-09-{text}") else panic("not a time") }

fn span_of(start: Str, end: Str) -> StatedSpan { Span { start: time_at(start), end: time_at(end) } }

fn drums_at_the_park() -> Survey {
  var drums = Survey(parse_plan(example_plan.utf8_lossy()))
  rows: List<(Str, Str, Level)> = [
    ("25 23:59:30", "26 00:01", 70),
    ("26 02:00", "26 02:00:30", 60),
    ("26 02:00:30", "26 02:00:40", 44),
    ("26 02:00:40", "26 02:01:05", 62),
  ]
  for (start, end, level) in rows {
    drums.add("Shivaji Park", Reading { span: span_of(start, end), level })
  }

  drums
}

test "a caller chooses the dip, and gets each site's episodes, short ones included" {
  sites = drums_at_the_park().episodes(dip: 10)
  expect sites.map(one => (one.site.name, one.episodes.size))
    == [("Lalbaug Market", 0), ("Shivaji Park", 3), ("KEM Hospital", 0)]

  found = sites[1].episodes
  expect found.map(one => (one.period.kind, one.span, one.limit, one.period_verdict)) == [
    (:extension, span_of("25 23:59:30", "26 00:00"), 55, none),
    (:night, span_of("26 00:00", "26 00:01"), 45, none),
    (:night, span_of("26 02:00", "26 02:01:05"), 45, none),
  ]
  expect found.map(one => (one.level, one.loudest, one.loudest_at, one.seconds_above)) == [
    (70, 70, time_at("25 23:59:30"), 30),
    (70, 70, time_at("26 00:00"), 60),
    (60.3, 62, time_at("26 02:00:40"), 55),
  ]

  expect drums_at_the_park().episodes() == sites
  expect drums_at_the_park().episodes(dip: 9)[1].episodes.size == 4
}

test "a caller can write the episodes in both forms" {
  sites = drums_at_the_park().episodes()
  expect format_episodes(sites).contains("Short episodes not listed: 2, with 1.42 minutes above")
  expect not format_episodes(sites, shortest: 0).contains("Short episodes")
  expect format_episodes_csv(sites).lines().map(line => line.cut(',').0)
    == ["site", "Shivaji Park", "Shivaji Park", "Shivaji Park"]
}

fn with_two_shifts(take survey: Survey) -> Survey {
  survey.add("KEM Hospital", Reading { span: span_of("25 22:00", "26 02:05"), level: 38 })
  survey.add("KEM Hospital", Reading { span: span_of("26 02:00", "26 06:00"), level: 44 })
  survey
}

test "a caller who asks for handovers gets the report, and each site's overlap" {
  shifts = with_two_shifts(Survey(parse_plan(example_plan.utf8_lossy()), handover: true))
  expect shifts.report().sites[2].findings.periods == [
    Assessment {
      period: Period { kind: :night, span: span_of("25 22:00", "26 06:00") },
      limit: 40,
      measured_seconds: 8 * 3600,
      seconds_above: 240 * 60,
      level: 42,
      verdict: :over,
    },
  ]
  expect shifts.episodes()[2].episodes.map(one => one.span) == [span_of("26 02:00", "26 06:00")]
  expect shifts.overlaps()
    == Map.of_pairs([("Lalbaug Market", 0), ("Shivaji Park", 0), ("KEM Hospital", 300)])
}

test "a caller who doesn't ask for handovers is refused" {
  shifts = with_two_shifts(Survey(parse_plan(example_plan.utf8_lossy())))
  expect shifts.report() fails :measured_twice("KEM Hospital", _)
  expect shifts.episodes() fails :measured_twice("KEM Hospital", _)
}

test "a caller can check a site's name before adding to it" {
  empty = Survey(parse_plan(example_plan.utf8_lossy()))
  expect empty.check_site("KEM Hospital") succeeds
  empty.check_site("Juhu") catch problem {
    expect "{problem}" == `the site "Juhu" isn't in the plan`
    return
  }

  panic("the site was accepted")
}

test "a caller whose report is refused for an overlap still gets the overlap" {
  var meters = Survey(parse_plan(example_plan.utf8_lossy()))
  meters.add("KEM Hospital", Reading { span: span_of("25 23:00", "25 23:01"), level: 70 })
  meters.add("KEM Hospital", Reading { span: span_of("25 23:00:30", "25 23:01:30"), level: 50 })
  expect meters.overlaps()["KEM Hospital"] == 30
  expect meters.overlap_details()["KEM Hospital"]
    == OverlapDetails { seconds: 30, longest_stretch: span_of("25 23:00:30", "25 23:01") }
  _ = meters.report() catch problem {
    expect "{problem}" == `two readings at "KEM Hospital" both cover 2026-09-25 23:00:30`
    return
  }

  panic("the readings were accepted")
}

test "a caller's plan is refused if an extension ends after its night" {
  plan = parse_plan(example_plan.utf8_lossy().replace("2026-11-08 24:00", "2026-11-09 12:00"))
  _ = Survey(plan) catch problem {
    expect "{problem}" == `the extension "Diwali" runs on after its night ends (midnight is 24:00)`
    return
  }

  panic("the plan was accepted")
}

test "a caller's survey takes any number of readings that start together" {
  var meters = Survey(parse_plan(example_plan.utf8_lossy()), handover: true)
  rows = "KEM Hospital,2026-09-25 23:00,60,70\n".repeat(3)
  for entry in parse_readings("site,start,seconds,level\n" + rows) {
    meters.add(entry.site, entry.reading else panic("each row has a level"))
  }

  expect meters.report().sites[2].findings.level == 70
}

test "a caller gets each site's longest stretch, beside its overlap" {
  var shifts = Survey(parse_plan(example_plan.utf8_lossy()), handover: true)
  rows: List<(Str, Str, Level)> = [
    ("26 05:50", "26 06:00", 70),
    ("26 05:55", "26 06:05", 44),
    ("26 06:00", "26 06:10", 50),
    ("26 08:00", "26 08:10", 60),
    ("26 08:00", "26 08:10", 60),
  ]
  first = each(0..rows.size)
  for (start, end, level) in rows[first..] + rows[..first] {
    shifts.add("Shivaji Park", Reading { span: span_of(start, end), level })
  }

  details = shifts.overlap_details()
  expect details["Shivaji Park"]
    == OverlapDetails { seconds: 1200, longest_stretch: span_of("26 05:55", "26 06:05") }
  expect details["KEM Hospital"] == OverlapDetails { seconds: 0, longest_stretch: none }
  expect shifts.overlaps()["Shivaji Park"] == 1200
}
