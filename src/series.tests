import ./helpers { readings_of }

test "readings are put in order, and cut at both ends of a span" {
  series = Series(readings_of([(40, 60, 70), (0, 10, 50), (60, 70, 80), (10, 30, 60)]))
  expect series.cut(Span { start: 25, end: 47 })
    == [Sound { level: 60, seconds: 5 }, Sound { level: 70, seconds: 7 }]
  expect series.cut(Span { start: 12, end: 14 }) == [Sound { level: 60, seconds: 2 }]
}

test "a gap has no sound" {
  series = Series(readings_of([(0, 10, 50), (20, 30, 60)]))
  expect series.cut(Span { start: 10, end: 20 }).is_empty()
}

test "a second that is measured twice is refused" {
  expect Series(readings_of([(9, 20, 60), (0, 10, 50)])) fails MeasuredTwice { at: 9 }
  expect Series(readings_of([(0, 10, 50), (0, 10, 50)])) fails MeasuredTwice { at: 0 }
  nested = readings_of([(0, 90, 50), (95, 99, 50), (40, 41, 50)])
  expect Series(nested) fails MeasuredTwice { at: 40 }
}

test "readings are refused only for a second that really is in two" (drawn: List<(u8, u8)>) {
  readings = readings_of(drawn.map(((start, length)) => (start, Int(start) + length % 8 + 1, 50)))
  _ = Series(readings) catch twice {
    expect readings.count(one => one.span.has(twice.at)) >= 2
    return
  }
}
