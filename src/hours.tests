import ./helpers { date, span_of, time_at, usual_hours }

test "a boundary's own second belongs to what follows it" {
  expect usual_hours.day_or_night_at(time_at(each("2026-09-25 06:00", "2026-09-25 21:59:59")))
    == span_of("2026-09-25 06:00", "2026-09-25 22:00")
  expect usual_hours.day_or_night_at(time_at(each("2026-09-25 22:00", "2026-09-26 05:59:59")))
    == span_of("2026-09-25 22:00", "2026-09-26 06:00")
}

fn night_in(start: Str, end: Str) -> Date? { usual_hours.only_night_in(span_of(start, end)) }

test "a night is named by the evening that it began" {
  expect night_in("2026-09-25 22:00", "2026-09-26 01:00") == date("2026-09-25")
  expect night_in("2026-09-26 00:00", "2026-09-26 01:00") == date("2026-09-25")
  expect night_in("2027-01-01 00:00", "2027-01-01 01:00") == date("2026-12-31")
  expect night_in("0001-01-01 00:00", "0001-01-01 01:00") == date("0000-12-31")
}

test "the days on both sides of a night don't change which night it is" {
  expect night_in("2026-09-25 06:00", "2026-09-26 22:00") == date("2026-09-25")
}

test "a span with no night or with two has no only night" {
  expect night_in("2026-09-25 06:00", "2026-09-25 22:00") is none
  expect night_in("2026-09-25 05:59:59", "2026-09-25 23:00") is none
  expect night_in("2026-09-25 22:00", "2026-09-26 22:00:01") is none
}

test "a night may start at midnight" {
  late = Hours { ..usual_hours, night_starts: seconds_per_day }
  expect late.only_night_in(span_of("2026-09-25 23:00", "2026-09-26 01:00")) == date("2026-09-25")
}
