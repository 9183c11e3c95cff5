test "a time is read in each of its spellings" {
  expect parse("1970-01-02 00:01") == 86_460
  expect parse("1970-01-02T00:01:05") == 86_465
  expect parse("1969-12-31 23:59:59") == -1
  expect parse("1970-01-01 24:00") == 86_400
  expect parse("1970-01-01 24:00:00") == 86_400
  expect parse("1970-01-02T00:01:05.000000") == 86_465
}

test "a time that would have to be guessed at is refused" {
  expect parse(
    each(
      "",
      "2026-09-25",
      "2026-02-29 10:00",
      "2026-09-25 24:01",
      "2026-09-25 22:00:00.500",
      "2026-09-25 22:00:00.0004",
      "2026-09-25 22:00:00,500",
      "2026-09-25T22:00:00Z",
      "2026-09-25T22:00:00+05:30",
      "25/09/2026 22:00",
    )
  ) is none
}

test "stated times stop short of the calendar's ends" {
  expect parse("0000-12-31 23:59:59") is none
  expect parse("0001-01-01 00:00") == earliest_stated
  expect parse("9999-01-01 00:00") == latest_stated
  expect parse("9999-01-01 00:00:01") is none
}

test "seconds are written only when there are some" {
  expect format(86_460) == "1970-01-02 00:01"
  expect format(-1) == "1969-12-31 23:59:59"
}

test "a time that is written reads back the same" (at: StatedTime) {
  expect parse(format(at)) == at
}

test "spans that only touch don't overlap" {
  first = Span { start: 0, end: 10 }
  expect first.overlap(Span { start: 10, end: 20 }) is none
  expect first.overlap(Span { start: 9, end: 20 }) == Span { start: 9, end: 10 }
}
