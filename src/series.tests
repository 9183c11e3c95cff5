fn reading(start: Time, end: Time, level: Level) -> Reading {
  Reading { span: Span { start, end }, level }
}

test "readings are put in order, and cut at both ends of a span" {
  series =
    Series([reading(40, 60, 70), reading(0, 10, 50), reading(60, 70, 80), reading(10, 30, 60)])
  expect series.cut(Span { start: 25, end: 47 })
    == [Sound { level: 60, seconds: 5 }, Sound { level: 70, seconds: 7 }]
  expect series.cut(Span { start: 12, end: 14 }) == [Sound { level: 60, seconds: 2 }]
}

test "a gap has no sound" {
  series = Series([reading(0, 10, 50), reading(20, 30, 60)])
  expect series.cut(Span { start: 10, end: 20 }).is_empty()
}

test "a second that is measured twice is refused" {
  expect Series([reading(9, 20, 60), reading(0, 10, 50)]) fails Overlap { at: 9 }
  expect Series([reading(0, 10, 50), reading(0, 10, 50)]) fails Overlap { at: 0 }
  expect Series([reading(0, 90, 50), reading(95, 99, 50), reading(40, 41, 50)]) fails Overlap {
    at: 40,
  }
}

test "readings are refused only for a second that really is in two" (drawn: List<(u8, u8)>) {
  readings = drawn.map(((start, length)) => reading(start, Int(start) + length % 8 + 1, 50))
  _ = Series(readings) catch overlap {
    expect readings.count(one => one.span.has(overlap.at)) >= 2
    return
  }
}
