import ./decibels { Level }
import ./helpers { Drawn, crowded, readings_of }
import ./local_time { Time }

test "a second is in the overlap once, however many readings cover it" {
  expect overlap_in(readings_of([(0, 20, 80), (5, 25, 70), (15, 30, 76)])).seconds == 20
  expect overlap_in(readings_of([(0, 10, 70), (0, 10, 70), (0, 10, 70)])).seconds == 10
  expect overlap_in(readings_of([(40, 45, 60), (0, 90, 50), (10, 20, 70)])).seconds == 15
  expect overlap_in(readings_of([(0, 10, 70), (10, 20, 70)])).seconds == 0
  expect overlap_in([]).seconds == 0
}

test "the overlap is what a slow count finds" (drawn: List<Drawn>) {
  readings = crowded(drawn)
  times = List.filled_by(60, second => readings.count(one => one.span.has(second)))
  expect overlap_in(readings).seconds == times.count(count => count > 1)
}

fn longest_of(rows: [(Time, Time, Level)]) -> (Time, Time)? {
  overlap_in(readings_of(rows)).longest_stretch.map(span => (span.start, span.end))
}

test longest_of {
  [(0, 10, 70), (10, 20, 70)]                             => none
  [(0, 90, 50), (10, 20, 70), (20, 30, 70), (40, 55, 70)] => (10, 30)
  [(0, 90, 50), (10, 20, 70), (21, 31, 70)]               => (10, 20)
  [(0, 90, 50), (10, 20, 70), (21, 32, 70)]               => (21, 32)
  [(0, 90, 50), (10, 40, 70), (15, 20, 70), (40, 99, 70)] => (10, 90)
  [(0, 10, 70), (0, 10, 70), (10, 20, 70), (10, 20, 70)]  => (0, 20)
}
