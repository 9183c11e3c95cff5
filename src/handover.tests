import ./decibels { Level }
import ./helpers { Drawn, crowded, readings_of, span_of }
import ./local_time { Time }
import ./series { Series }

fn expect_parts(rows: [(Time, Time, Level)], parts: [(Time, Time, Level)]) {
  expect hand_over(readings_of(rows)) == readings_of(parts)
  expect hand_over(readings_of(rows).reversed()) == readings_of(parts)
}

test "the newer reading takes over, whether it's louder or quieter" {
  expect_parts([(0, 20, 80), (5, 25, 70), (15, 30, 76)], [(0, 5, 80), (5, 15, 70), (15, 30, 76)])
}

test "of readings that start together the quietest takes over, and identical ones count as one" {
  expect_parts([(0, 10, 70), (0, 10, 60), (0, 10, 60.1)], [(0, 10, 60)])
  expect_parts([(0, 10, 70), (0, 20, 60)], [(0, 20, 60)])
  expect_parts([(0, 10, 70), (0, 10, 70), (0, 10, 70)], [(0, 10, 70)])
  expect_parts([(0, 10, 70), (0, 20, 70)], [(0, 20, 70)])
}

test "a reading that outlasts the one that took over counts again" {
  expect_parts([(0, 90, 50), (10, 20, 70)], [(0, 10, 50), (10, 20, 70), (20, 90, 50)])
  expect_parts([(0, 90, 70), (0, 20, 50)], [(0, 20, 50), (20, 90, 70)])
}

test "when a reading ends, the newest that's still running takes over" {
  expect_parts(
    [(0, 90, 40), (10, 50, 80), (15, 25, 60), (20, 30, 70), (95, 99, 50)],
    [
      (0, 10, 40),
      (10, 15, 80),
      (15, 20, 60),
      (20, 30, 70),
      (30, 50, 80),
      (50, 90, 40),
      (95, 99, 50),
    ],
  )
}

test "readings may reach the ends of the calendar, or be none at all" {
  all_time = span_of("0001-01-01 00:00", "9998-12-31 24:00")
  expect_parts(
    [(all_time.start, all_time.end, 200), (0, 1, 0.1)],
    [(all_time.start, 0, 200), (0, 1, 0.1), (1, all_time.end, 200)],
  )
  expect_parts([], [])
}

test "each second has the level that a slow search finds" (drawn: List<Drawn>) {
  readings = crowded(drawn)
  parts = hand_over(readings)
  for second in -1..61 {
    covering = readings.filter(one => one.span.has(second))
    latest = covering.map(one => one.span.start).max()
    quietest = covering.filter(one => one.span.start == latest).map(one => one.level).min()
    counted = parts.filter(part => part.span.has(second))
    expect counted.size <= 1 and counted.first()?.level == quietest
  }
}

test "neither the order of the readings nor giving them twice changes the parts" (
  drawn: List<Drawn>,
) {
  readings = crowded(drawn)
  expect hand_over(readings.reversed()) == hand_over(readings)
  expect hand_over(readings + readings) == hand_over(readings)
}

test "readings that don't overlap are only put in order" (drawn: List<Drawn>) {
  var apart = List<Reading>()
  for reading in crowded(drawn) {
    if apart.all(other => other.span.overlap(reading.span) is none) { apart.push(reading) }
  }

  expect hand_over(apart) == Series(apart).readings
}
