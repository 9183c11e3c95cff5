import ./assessment { Limits }
import ./decibels { Decibels }
import ./helpers { readings_of }

// Finds the episodes of a night that runs from second 0 to second 100, with a limit of 45.
fn found(readings: [(Time, Time, Level)], dip: Size = 10) -> List<Episode> {
  series = Series(readings_of(readings))
  night = Period { kind: :night, span: Span { start: 0, end: 100 } }
  row = assessment.assess(series, night, Limits { day: 55, night: 45, extension: 65 }, 75)
  find_in(series, row, dip)
}

fn bounds(episodes: [Episode]) -> List<(Time, Time)> {
  episodes.map(one => (one.span.start, one.span.end))
}

test "a level equal to the limit isn't loud" {
  expect found([]).is_empty() and found([(0, 100, 45)]).is_empty()
  expect bounds(found([(0, 5, 45), (5, 6, 45.1), (6, 9, 45)])) == [(5, 6)]
}

test "a dip is measured over all its readings, and each dip by itself" {
  readings: List<(Time, Time, Level)> = [
    (0, 5, 70),
    (5, 11, 40),
    (11, 15, 45),
    (15, 20, 70),
    (20, 29, 30),
    (29, 30, 70),
  ]
  expect bounds(found(readings, 10)) == [(0, 30)]
  expect bounds(found(readings, 9)) == [(0, 5), (15, 30)]
  expect bounds(found(readings, 0)) == [(0, 5), (15, 20), (29, 30)]
}

test "one unmeasured second ends an episode, even in a dip" {
  expect bounds(found([(0, 5, 70), (6, 9, 70)], 100)) == [(0, 5), (6, 9)]
  expect bounds(found([(0, 5, 70), (5, 6, 40), (7, 8, 40), (8, 9, 70)], 100)) == [(0, 5), (8, 9)]
}

test "an episode has only its own period's part of a reading" {
  [only] = found([(-50, 10, 90), (10, 500, 60)]) else panic("there's one episode")
  expect only.span == Span { start: 0, end: 100 } and only.seconds_above == 100
  expect only.level == 80.0 and only.loudest == 90 and only.loudest_at == 0
  expect only.limit == 45 and only.period_verdict == :over
}

test "dips count toward the level, but not toward the time above" {
  [only] = found([(0, 1, 46), (1, 9, 20), (9, 10, 46)]) else panic("there's one episode")
  expect only.level == 39.1 and only.seconds_above == 2 and only.period_verdict is none
}

test "of equally loud readings, the first is the loudest" {
  expect found([(9, 12, 80), (0, 3, 70), (3, 6, 80), (6, 9, 70)]).map(one => one.loudest_at) == [3]
}

// A slow model, written from the rules under "Episodes" in README.md. It has a level, or none, for
// each second.

// Says if two seconds are loud, with nothing but an allowed dip between them.
fn are_joined(levels: [Int?], earlier: Int, later: Int, dip: Int) -> Bool {
  later - earlier - 1 <= dip and levels[earlier..later].all(level => level is not none)
}

// Returns each episode's start, end, level, loudest, loudest at and seconds above.
fn modeled(levels: [Int?], dip: Int) -> List<(Time, Time, Level, Level, Time, Int)> {
  var groups = List<List<Int>>()
  for second, level in levels {
    if not (level is some(known) and known > 45) { continue }
    if not (groups.last()?.last() is some(earlier) and are_joined(levels, earlier, second, dip)) {
      groups.push([])
    }

    groups[groups.size - 1].push(second)
  }

  groups.map(loud => {
    start = loud[0]
    heard = levels[start..loud[loud.size - 1] + 1].filter_map(level => level)
    var energy = 0.0
    for level in heard { energy += 10.0.pow(F64(level) / 10.0) / F64(heard.size) }
    tenths = (100.0 * energy.log10()).round().to_int() else panic("it's a number")
    loudest = heard.max() else panic("it has a second")
    offset = heard.find(loudest) else panic("it's one of them")
    (
      start,
      start + heard.size,
      Decibels.units(tenths),
      Decibels(loudest),
      start + offset,
      loud.size,
    )
  })
}

// Generated lists are often short, so the readings are drawn again and again until they have passed
// both ends of the night.
type Step = (u8, u8, u8)

test "a period's episodes agree with the model" (first: Step, others: List<Step>, drawn_dip: u8) {
  steps = [first] + others
  var readings = List<(Time, Time, Level)>(), levels = List<Int?>.filled(100, none), at = -10
  while at < 110 {
    (gap, length, loudness) = steps[readings.size % steps.size]
    start = at + if gap % 8 == 7 { 1 } else { 0 }
    at = start + 1 + Int(length) % 6
    level = [50, 45, 46, 30, 80, 44][loudness % 6]
    readings.push((start, at, Decibels(level)))
    for second in max(start, 0)..min(at, 100) { levels[second] = level }
  }

  dip = Int(drawn_dip) % 12
  expect found(readings.reversed(), dip).map(
    one => (one.span.start, one.span.end, one.level, one.loudest, one.loudest_at, one.seconds_above)
  ) == modeled(levels, dip)
}
