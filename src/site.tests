import ./helpers { dated_readings, readings_of, span_of, usual_hours }

fn findings(readings: [(Str, Str, Level)], gaps: [StatedSpan] = []) -> Findings {
  series = Series(dated_readings(readings))
  timetable = Timetable {
    hours: usual_hours,
    extended: [span_of("2026-09-25 22:00", "2026-09-25 24:00")],
  }

  assess(series, gaps, timetable, Limits { day: 55, night: 45, extension: 55 }, 75)
}

test "one long reading is cut at every boundary that it crosses" {
  found = findings([("2026-09-25 21:00", "2026-09-26 06:30", 50)])
  expect found.periods.map(row => (row.period.kind, row.measured_seconds / 60, row.verdict))
    == [(:day, 60, none), (:extension, 120, :within), (:night, 360, :over), (:day, 30, none)]
  expect found.measured_seconds() == 570 * 60
  expect found.seconds_above() == 360 * 60
}

test "a period that was missed altogether is listed, and doesn't lower the site's level" {
  found = findings([
    ("2026-09-25 21:00", "2026-09-25 22:00", 50),
    ("2026-09-26 00:00", "2026-09-26 01:00", 90),
  ])
  expect found.periods.map(row => row.level) == [50, none, 90]
  expect found.level == 87.0
}

test "a site with no readings has no periods" {
  expect findings([]) == Findings { periods: [], level: none }
}

test "the extent runs from the earliest start to the latest end, in any order" {
  readings = readings_of([(40, 60, 50), (0, 10, 50), (60, 70, 50), (10, 30, 50)])
  expect extent_of(readings, []) == Span { start: 0, end: 70 }
  expect extent_of(readings, [Span { start: -5, end: 90 }, Span { start: 75, end: 80 }])
    == Span { start: -5, end: 90 }
  expect extent_of([], []) is none
}

test "gaps at the ends of the calendar have periods" {
  gap = each(
    span_of("0001-01-01 00:00", "0001-01-01 07:00"),
    span_of("9998-12-31 21:00", "9998-12-31 24:00"),
  )
  expect findings([], [gap]).periods.size == 2
}

test "readings at the ends of the calendar have periods" {
  expect findings([("0001-01-01 00:00", "0001-01-01 07:00", 50)]).periods.size == 2
  expect findings([("9998-12-31 21:00", "9998-12-31 24:00", 50)]).periods.size == 2
}
