import ./helpers { readings_of }
import ./local_time { Time }

const residential = Limits { day: 55, night: 45, extension: 65 }

// Assesses a period that runs from second 0 to second 1000, of which 75% has to be measured.
fn assessed(readings: [(Time, Time, Level)], kind: Kind = :night) -> Assessment {
  series = Series(readings_of(readings))
  assess(series, Period { kind, span: Span { start: 0, end: 1000 } }, residential, 75)
}

test "each kind of period has its own limit" {
  expect Kind.all.map(kind => assessed([], kind).limit) == [55, 45, 65]
  expect assessed([(0, 1000, 60)], :day).verdict == :over
  expect assessed([(0, 1000, 60)], :extension).verdict == :within
}

test "a level exactly at the limit is within it" {
  at_limit = assessed([(0, 333, 45), (333, 1000, 45)])
  expect at_limit.verdict == :within and at_limit.seconds_above == 0
  just_above = assessed([(0, 1000, 45.1)])
  expect just_above.verdict == :over and just_above.seconds_above == 1000
}

test "a short burst is time above the limit, and is over it only if it lifts the average" {
  mild = assessed([(0, 990, 40), (990, 1000, 50)])
  expect mild.level == 40.4 and mild.seconds_above == 10 and mild.verdict == :within
  drums = assessed([(0, 990, 40), (990, 1000, 100)])
  expect drums.level == 80.0 and drums.seconds_above == 10 and drums.verdict == :over
}

test "only the part of a reading that's inside the period counts" {
  cut = assessed([(-500, 100, 90), (900, 5000, 90)])
  expect cut.measured_seconds == 200 and cut.seconds_above == 200
}

// If the gap counted as silence, the level would be 44.5, and within the limit.
test "a gap doesn't lower the level" {
  gapped = assessed([(0, 400, 45.5), (600, 1000, 45.5)])
  expect gapped.level == 45.5 and gapped.verdict == :over
}

test "one second too little gets no verdict, however loud or quiet" {
  level: Level = each(30, 120)
  expect assessed([(0, 750, level)]).verdict is not none
  short = assessed([(0, 749, level)])
  expect short.verdict is none and short.level == level
}

test "a period with no readings has no level" {
  empty = assessed([(-10, 0, 50), (1000, 1010, 50)])
  expect empty.level is none and empty.verdict is none and empty.measured_seconds == 0
}
