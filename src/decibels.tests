fn average(sounds: [(Level, Size)]) -> Level? {
  energy_average(sounds.map(((level, seconds)) => Sound { level, seconds }))
}

test "levels are averaged by energy, and not directly" {
  expect average([(50, 60), (90, 60)]) == 87.0
  expect average([(60, 1), (70, 1), (80, 1)]) == 75.7
}

test "each level counts for as long as it lasted" {
  expect average([(100, 60), (40, 3540)]) == 82.2
  expect average([(100, 3540), (40, 60)]) == 99.9
}

test "nothing measured has no level" { expect average([]) is none }

// Otherwise a rounding error could put a street that's exactly at its limit over it.
test "a steady sound averages to exactly its own level" {
  for tenths in 1..=2000 {
    level = Level(Decibels.units(tenths))
    expect average([(level, 1), (level, 7), (level, 86_392)]) == level
  }
}

test "cutting a sound in two doesn't change the average" (
  others: List<Sound>,
  sound: Sound,
  at: u16,
) {
  if not (0 < at < sound.seconds) { return }
  halves = [Sound { ..sound, seconds: at }, Sound { ..sound, seconds: sound.seconds - at }]
  expect energy_average(others + halves) == energy_average(others + [sound])
}

// The energy of a level that's given in hundredths of a decibel, by another route than the code's.
fn energy_of(hundredths: Int) -> F64 { (F64(hundredths) * 10.0.ln() / 1000.0).exp() }

// This puts the answer back into the definition of Leq, over the whole range of levels and lengths.
test "the average carries the energy that was measured, to the nearest tenth" (
  first: Sound,
  others: List<Sound>,
) {
  sounds = [first] + others
  level = energy_average(sounds) else panic("some sound has a level")
  var measured = 0.0, seconds = 0.0
  for sound in sounds {
    measured += energy_of(sound.level.units * 10) * F64(sound.seconds)
    seconds += F64(sound.seconds)
  }

  rounding = 1e-9
  expect energy_of(level.units * 10 - 5) * seconds <= measured * (1.0 + rounding)
  expect energy_of(level.units * 10 + 5) * seconds >= measured * (1.0 - rounding)
}

test "a level is read to the nearest tenth" {
  expect parse("55") == 55.0
  expect parse("55.04999") == 55.0
  expect parse("55.05") == 55.1
  expect parse("200") == 200.0
}

test "a meter's code for no reading isn't a level" {
  expect parse(each("0", "0.04", "-99", "999", "200.1", "NaN", "-inf", "1e300", "---")) is none
}
