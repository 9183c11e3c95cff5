// Sound levels, and their average by energy.

// Decibels to the tenth, as sound level meters show them.
pub type Decibels = Decimal(1)

// Air can't carry 200 dB and no street is at 0 dB. Meters write numbers such as 0, -99 and 999 when
// they have measured nothing, and those must not be averaged in.
pub type Level = Decibels where 0 < it <= 200

// A level that lasted for some time.
pub data Sound { level: Level, seconds: Size } where seconds > 0

// Reads a level, rounded to the nearest tenth, since phone apps often write many more digits.
pub fn parse(text: Str) -> Level? { nearest_level(try text.to_float()) }

fn nearest_level(decibels: F64) -> Level? { Level.of(try Decibels.from_float(decibels, :half_up)) }

// Returns the steady level that would carry the same energy in the same time (Leq), to the nearest
// tenth. If nothing was measured there is no level, rather than a quiet one.
pub fn energy_average(sounds: [Sound]) -> Level? {
  claim (result is none) == sounds.is_empty()

  // It's never quieter than the quietest sound, or louder than the loudest.
  tested claim if result is some(average) {
    sounds.any(sound => sound.level <= average) and sounds.any(sound => sound.level >= average)
  }

  if sounds.is_empty() { return none }
  var energy = 0.0, seconds = 0.0
  for sound in sounds {
    energy += 10.0.pow(F64(sound.level) / 10.0) * F64(sound.seconds)
    seconds += F64(sound.seconds)
  }

  nearest_level(10.0 * (energy / seconds).log10()) else panic("an average of levels is a level")
}
