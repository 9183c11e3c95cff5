import ./helpers { span_of, time_at, usual_hours }

fn visarjan(zones: [Text], until: Str = "2026-09-25 24:00") -> Extension {
  Extension { name: "Visarjan", zones, span: span_of("2026-09-25 22:00", until) }
}

fn plan() -> Plan {
  Plan {
    hours: usual_hours,
    zones: Map.of_pairs([
      ("residential", Limits { day: 55, night: 45, extension: 55 }),
      ("silence", Limits { day: 50, night: 40, extension: 50 }),
    ]),
    sites: Map.of_pairs([("Park", "residential"), ("Hospital", "silence")]),
    extensions: [visarjan(["residential"])],
    extensions_per_year: 15,
    min_coverage: 25,
  }
}

fn late_reading() -> Reading {
  Reading { span: span_of("2026-09-25 22:00", "2026-09-25 24:00"), level: 48 }
}

test "the same sound is within an extension at one site, and over the night limit at another" {
  var survey = Survey(plan())
  survey.add("Hospital", late_reading())
  survey.add("Park", late_reading())
  report = survey.report()
  expect report.sites.map(one => one.name) == ["Park", "Hospital"]
  expect report.sites.flat_map(
    one => one.findings.periods.map(row => (row.period.kind, row.limit, row.verdict))
  ) == [(:extension, 55, :within), (:night, 40, :over)]
}

test "an extension is used even if nobody measured that night" {
  expect Survey(plan()).report().years.map(year => (year.year, year.used)) == [(2026, 1)]
}

test "a plan that doesn't fit together is refused" {
  expect Survey(Plan { ..plan(), sites: Map.of_pairs([("Dock", "port")]) }) fails :unknown_zone(
    "port",
    "Dock",
  )
  expect Survey(Plan { ..plan(), extensions: [visarjan(["homes"])] }) fails :unknown_zone(
    "homes",
    "Visarjan",
  )
  expect Survey(Plan { ..plan(), extensions: [visarjan([])] }) fails :no_zones("Visarjan")
  expect Survey(Plan {
    ..plan(),
    extensions: [visarjan(["silence"], "2026-09-26 24:00")],
  }) fails :not_one_night("Visarjan")
}

test "a gap needs a site in the plan, and adds periods to that site alone" {
  var survey = Survey(plan())
  expect survey.add_gap("Beach", late_reading().span) fails :unknown_site("Beach")
  survey.add_gap("Park", late_reading().span)
  survey.add_gap("Park", late_reading().span)
  expect survey.report().sites
      .map(one => one.findings.periods.map(row => (row.period.kind, row.level, row.verdict)))
    == [[(:extension, none, none)], []]
}

test "the limit on days is for each site, and a refusal has its earliest start and latest end" {
  var survey = Survey(plan())
  survey.add("Park", late_reading())
  survey.add("Hospital", Reading {
    span: span_of("2062-09-25 22:00", "2062-09-25 23:00"),
    level: 48,
  })

  expect survey.report().sites.map(one => one.findings.periods.size) == [1, 1]

  survey.add_gap("Hospital", late_reading().span)
  survey.add_gap("Hospital", span_of("2062-09-24 22:00", "2062-09-27 22:00"))
  survey.add_gap("Hospital", span_of("2026-09-19 22:00", "2026-09-19 23:00"))
  _ = survey.report() catch problem {
    expect problem
      == :too_many_days("Hospital", time_at("2026-09-19 22:00"), time_at("2062-09-27 22:00"))
    return
  }

  panic("the rows were accepted")
}

test "one row that lasts too many days is refused, whatever it overlaps" {
  span = span_of("0001-01-01 00:00", "9998-12-31 24:00")
  var survey = Survey(plan())
  survey.add("Park", late_reading())
  if each(true, false) {
    survey.add_gap("Park", span)
  } else {
    survey.add("Park", Reading { span, level: 48 })
  }

  expect survey.report() fails :too_many_days("Park", _, _)
}

test "a reading needs a site in the plan, and seconds of its own" {
  var survey = Survey(plan())
  expect survey.add("Beach", late_reading()) fails :unknown_site("Beach")
  survey.add("Park", late_reading())
  survey.add("Park", late_reading())
  expect survey.report() fails :measured_twice("Park", _)
}

test "the end of a period ends an episode, even if the next has the same limit" {
  var survey = Survey(plan())
  survey.add("Park", Reading { span: span_of("2026-09-25 21:59", "2026-09-25 22:01"), level: 70 })
  expect survey.episodes()[0].episodes.map(one => (one.period.kind, one.limit, one.span)) == [
    (:day, 55, span_of("2026-09-25 21:59", "2026-09-25 22:00")),
    (:extension, 55, span_of("2026-09-25 22:00", "2026-09-25 22:01")),
  ]
}

test "episodes are refused for the report's reasons" {
  var survey = Survey(plan())
  survey.add("Park", late_reading())
  survey.add("Park", late_reading())
  expect survey.episodes() fails :measured_twice("Park", _)
  survey.add_gap("Hospital", span_of("2026-09-25 22:00", "2062-09-25 22:00"))
  expect survey.episodes() fails :too_many_days("Hospital", _, _)
}

test "with handovers, rows that span too many days are still refused" {
  var survey = Survey(plan(), handover: true)
  survey.add("Park", late_reading())
  survey.add("Park", Reading { span: span_of("2026-09-25 21:00", "2062-09-25 22:00"), level: 48 })
  expect survey.report() fails :too_many_days("Park", _, _)
  expect survey.episodes() fails :too_many_days("Park", _, _)
}
