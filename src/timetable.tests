import ./helpers { usual_hours }

// Hours count from one midnight, so 25 is 01:00 on the next date.
fn hours_span(start: Int, end: Int) -> Span { Span { start: start * 3600, end: end * 3600 } }

fn periods(extended: [(Int, Int)], start: Int = 22, end: Int = 30) -> Text {
  timetable = Timetable {
    hours: usual_hours,
    extended: extended.map(each => hours_span(each.0, each.1)),
  }

  timetable.periods_over(hours_span(start, end))
    .map(period => "{period.kind.name} {period.span.start / 3600}-{period.span.end / 3600}")
    .join(", ")
}

test "periods are whole, even if the span only reaches into them" {
  expect periods([], 21, 31) == "day 6-22, night 22-30, day 30-46"
  expect periods([(22, 24), (24, 26)], 25, 26) == "extension 22-26"
}

test "an extension takes its hours out of the night" {
  expect periods([(22, 24)]) == "extension 22-24, night 24-30"
  expect periods([(23, 25)]) == "night 22-23, extension 23-25, night 25-30"
  expect periods([(28, 30), (22, 24)]) == "extension 22-24, night 24-28, extension 28-30"
}

test "an extension leaves the day as it is" {
  expect periods([(18, 24)], 17, 25) == "day 6-22, extension 22-24, night 24-30"
  expect periods([(18, 33)], 17, 31) == "day 6-22, extension 22-30, day 30-46"
}

test "extensions that repeat, overlap, nest or touch make one period" {
  expected = "extension 22-25, night 25-30"
  expect periods([(22, 25), (22, 25)]) == expected
  expect periods([(23, 25), (22, 24)]) == expected
  expect periods([(23, 24), (22, 25)]) == expected
  expect periods([(24, 25), (22, 24)]) == expected
}
