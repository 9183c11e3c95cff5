// These tests use the library as a caller does, through the names in noise_limits.stet.
import json
import ./src/helpers { dated_readings, span_of, time_at }

const example_plan: Str = embed "example/plan.json"
const example_drums: Str = embed "example/drums.csv"
const example_shifts: Str = embed "example/shifts.csv"

// Adds the rows of a readings file that has no gaps.
fn add_rows(edit survey: Survey, text: Str) {
  for entry in parse_readings(text) {
    survey.add(entry.site, entry.reading else panic("each row has a level"))
  }
}

fn example_survey(readings: Str, handover: Bool = false) -> Survey {
  var survey = Survey(parse_plan(example_plan), handover)
  add_rows(edit survey, readings)
  survey
}

test "a caller can read levels, and write a report's times" {
  expect parse_level("55.05") == 55.1
  expect parse_time("2026-09-25 24:00").map(at => format_time(at)) == "2026-09-26 00:00"
}

test "a caller's plan is refused if an extension ends after its night" {
  plan = parse_plan(example_plan.replace("2026-11-08 24:00", "2026-11-09 12:00"))
  _ = Survey(plan) catch problem {
    expect "{problem}" == `the extension "Diwali" runs on after its night ends (midnight is 24:00)`
    return
  }

  panic("the plan was accepted")
}

test "a caller can check a site's name before adding to it" {
  empty = Survey(parse_plan(example_plan))
  expect empty.check_site("KEM Hospital") succeeds
  empty.check_site("Juhu") catch problem {
    expect "{problem}" == `the site "Juhu" isn't in the plan`
    return
  }

  panic("the site was accepted")
}

// Names that are made of these often differ only in ways that a reader might tidy away.
table Piece | spelled: Str {
  upper     | "Dadar"
  lower     | "dadar"
  marathi   | "दादर"
  space     | " "
  tab       | "\t"
  no_break  | "\u{a0}"
  newline   | "\n"
  cr        | "\r"
  comma     | ","
  quote     | `"`
}

type Name = List<Piece> where it.size <= 3

test "a row that spells a site as an accepted plan does goes to that site" (drawn: List<Name>) {
  names = Set.of(drawn.map(name => name.map(piece => piece.spelled).join(""))).keys()
  sites = json.encode(Map.of(names, name => (name, Text("homes"))))
  zones = `{"homes": {"day": 55, "night": 45}}`
  plan = parse_plan(
    `{"extensions_per_year": 0, "zones": ` + zones + `, "sites": ` + sites + "}"
  ) catch _ {
    expect names.any(name => name != name.trim() or name.has('\n') or name.has('\r'))
    return
  }

  // Each site's reading has a length of its own.
  var rows = csv.Writer.for_programs(','), measured = Survey(plan)
  rows.write_row(["site", "start", "seconds", "level"])
  for index, name in names {
    rows.write_row([name, "2026-09-25 22:00", "{index + 1}", "50"])
  }

  add_rows(edit measured, rows.take_text())
  expect measured.report().sites.map(one => (one.name, one.findings.measured_seconds()))
    == List.filled_by(names.size, index => (names[index], index + 1))
}

test "a caller chooses the dip, and gets each site's episodes, short ones included" {
  drums = example_survey(example_drums)
  sites = drums.episodes(dip: 10)
  expect sites.map(one => (one.site.name, one.episodes.size))
    == [("Lalbaug Market", 0), ("Shivaji Park", 3), ("KEM Hospital", 0)]

  found = sites[1].episodes
  expect found.map(one => (one.period.kind, one.span, one.limit, one.period_verdict)) == [
    (:extension, span_of("2026-09-25 23:59:30", "2026-09-26 00:00"), 55, none),
    (:night, span_of("2026-09-26 00:00", "2026-09-26 00:01"), 45, none),
    (:night, span_of("2026-09-26 02:00", "2026-09-26 02:01:05"), 45, none),
  ]
  expect found.map(one => (one.level, one.loudest, one.loudest_at, one.seconds_above)) == [
    (70, 70, time_at("2026-09-25 23:59:30"), 30),
    (70, 70, time_at("2026-09-26 00:00"), 60),
    (60.3, 62, time_at("2026-09-26 02:00:40"), 55),
  ]

  expect drums.episodes() == sites
  expect drums.episodes(dip: 9)[1].episodes.size == 4
}

test "a caller can write the episodes in both forms" {
  sites = example_survey(example_drums).episodes()
  expect format_episodes(sites).contains("Short episodes not listed: 2, with 1.42 minutes above")
  expect not format_episodes(sites, shortest: 0).contains("Short episodes")
  expect format_episodes_csv(sites).lines().map(line => line.cut(',').0)
    == ["site", "Shivaji Park", "Shivaji Park", "Shivaji Park"]
}

test "a caller who asks for handovers gets the report, and each site's overlap" {
  shifts = example_survey(example_shifts, handover: true)
  expect shifts.report().sites[2].findings.periods == [
    Assessment {
      period: Period { kind: :night, span: span_of("2026-09-25 22:00", "2026-09-26 06:00") },
      limit: 40,
      measured_seconds: 8 * 3600,
      seconds_above: 240 * 60,
      level: 42,
      verdict: :over,
    },
  ]
  expect shifts.episodes()[2].episodes.map(one => one.span)
    == [span_of("2026-09-26 02:00", "2026-09-26 06:00")]
  expect shifts.overlaps()
    == Map.of_pairs([("Lalbaug Market", 0), ("Shivaji Park", 0), ("KEM Hospital", 300)])
}

test "a caller who doesn't ask for handovers is refused" {
  shifts = example_survey(example_shifts)
  expect shifts.report() fails :measured_twice("KEM Hospital", _)
  expect shifts.episodes() fails :measured_twice("KEM Hospital", _)
}

test "a caller whose report is refused for an overlap still gets the overlap" {
  meters = example_survey("""
    site,start,seconds,level
    KEM Hospital,2026-09-25 23:00,60,70
    KEM Hospital,2026-09-25 23:00:30,60,50
    """)
  expect meters.overlaps()["KEM Hospital"] == 30
  expect meters.overlap_details()["KEM Hospital"] == OverlapDetails {
    seconds: 30,
    longest_stretch: span_of("2026-09-25 23:00:30", "2026-09-25 23:01"),
  }

  _ = meters.report() catch problem {
    expect "{problem}" == `two readings at "KEM Hospital" both cover 2026-09-25 23:00:30`
    return
  }

  panic("the readings were accepted")
}

test "a caller's survey takes any number of readings that start together" {
  rows = "KEM Hospital,2026-09-25 23:00,60,70\n".repeat(3)
  meters = example_survey("site,start,seconds,level\n" + rows, handover: true)
  expect meters.report().sites[2].findings.level == 70
}

test "a caller gets each site's longest stretch, beside its overlap" {
  var shifts = Survey(parse_plan(example_plan), handover: true)
  readings = dated_readings([
    ("2026-09-26 05:50", "2026-09-26 06:00", 70),
    ("2026-09-26 05:55", "2026-09-26 06:05", 44),
    ("2026-09-26 06:00", "2026-09-26 06:10", 50),
    ("2026-09-26 08:00", "2026-09-26 08:10", 60),
    ("2026-09-26 08:00", "2026-09-26 08:10", 60),
  ])
  first = each(0..readings.size)
  for reading in readings[first..] + readings[..first] { shifts.add("Shivaji Park", reading) }

  details = shifts.overlap_details()
  expect details["Shivaji Park"] == OverlapDetails {
    seconds: 1200,
    longest_stretch: span_of("2026-09-26 05:55", "2026-09-26 06:05"),
  }

  expect details["KEM Hospital"] == OverlapDetails { seconds: 0, longest_stretch: none }
  expect shifts.overlaps()["Shivaji Park"] == 1200
}
