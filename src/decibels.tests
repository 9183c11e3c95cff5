fn average(sounds: [(Level, Size)]) -> Level? {
  energy_average(sounds.map(((level, seconds)) => Sound { level, seconds }))
}

test "levels are averaged by energy, and not directly" {
  expect average([(50, 60), (90, 60)]) == 87.0
  expect average([(60, 1), (70, 1), (80, 1)]) == 75.7
}

test "each level counts for as long as it lasted" {
  expect average([(100, 60), (40, 3540)]) == 82.2
  expect average([(100, 3540), (40, 60)]) == 99.9
}

test "nothing measured has no level" { expect average([]) is none }

// Otherwise a rounding error could put a street that's exactly at its limit over it.
test "a steady sound averages to exactly its own level" {
  for tenths in 1..=2000 {
    level = Level(Decibels.units(tenths))
    expect average([(level, 1), (level, 7), (level, 86_392)]) == level
  }
}

test "cutting a sound in two doesn't change the average" (
  others: List<Sound>,
  sound: Sound,
  at: u16,
) {
  if not (0 < at < sound.seconds) { return }
  halves = [Sound { ..sound, seconds: at }, Sound { ..sound, seconds: sound.seconds - at }]
  expect energy_average(others + halves) == energy_average(others + [sound])
}

test "a level is read to the nearest tenth" {
  expect parse("55") == 55.0
  expect parse("55.04999") == 55.0
  expect parse("55.05") == 55.1
  expect parse("200") == 200.0
}

test "a meter's code for no reading isn't a level" {
  expect parse(each("0", "0.04", "-99", "999", "200.1", "NaN", "-inf", "1e300", "---")) is none
}
