// One site's meter readings, and cutting them at a period's boundaries.
import ./decibels { Level, Sound }
import ./local_time { Span, StatedSpan, Time }

// A meter's level over a span. It's taken to be steady, so each part of it has the same level.
pub data Reading { span: StatedSpan, level: Level }

internal fn Reading.part_in(self, span: Span) -> Sound? {
  // The part has the reading's level, for just the seconds that are in the span.
  claim (result is none) == (seconds_in(self, span) == 0)
  claim if result is some(sound) {
    sound.level == @level and sound.seconds == seconds_in(self, span)
  }

  part = try @span.overlap(span)
  Sound { level: @level, seconds: part.seconds() }
}

pub spec fn seconds_in(reading: Reading, span: Span) -> Int {
  max(0, min(reading.span.end, span.end) - max(reading.span.start, span.start))
}

// Two readings both cover the second `at`. Keeping both would count it twice, and nothing says
// which is right.
pub data MeasuredTwice { at: Time }

pub type Series { pub readonly readings: List<Reading> }
  claim are_in_sequence(@readings)

// The readings may be in any order.
pub fn Series.new(take readings: List<Reading>) -> Series {
  claim if succeeds { is_permutation(result.readings, old readings) }
  claim if succeeds { result.readings == in_order(old readings) }

  // Readings are refused just if some second is in two of them, and the failure names one that is.
  claim if succeeds { never_overlap(old readings) }
  claim if fails twice { times_measured(old readings, twice.at) >= 2 }

  readings.sort_by(reading => reading.span.start)
  for index in 1..readings.size {
    at = readings[index].span.start
    if at < readings[index - 1].span.end { fail MeasuredTwice { at } }
  }

  proof measured_once(readings)
  Series { readings }
}

pub spec fn in_order(readings: [Reading]) -> [Reading] {
  readings.sorted_by(reading => reading.span.start)
}

pub spec fn is_measured(readings: [Reading], second: Int) -> Bool {
  readings.any(reading => reading.span.has(second))
}

pub spec fn is_loud(readings: [Reading], limit: Level, second: Int) -> Bool {
  readings.any(reading => reading.span.has(second) and reading.level > limit)
}

pub spec fn times_measured(readings: [Reading], second: Int) -> Int {
  readings.count(reading => reading.span.has(second))
}

// No second is measured twice.
pub spec fn never_overlap(readings: [Reading]) -> Bool {
  every second: Int { times_measured(readings, second) <= 1 }
}

// The readings are in order, and don't overlap.
pub spec fn are_in_sequence(readings: [Reading]) -> Bool {
  every later in 0..readings.size {
    every earlier in 0..later { readings[earlier].span.end <= readings[later].span.start }
  }
}

// Returns the parts of the readings that lie in the span. A gap adds nothing.
pub fn Series.cut(self, span: Span) -> List<Sound> {
  claim result == @readings.filter_map(reading => reading.part_in(span))

  @reaching_into(span).filter_map(reading => reading.part_in(span))
}

// Returns the readings that have any seconds in the span. The first and last may stick out of it.
pub fn Series.reaching_into(self, span: Span) -> [Reading] {
  claim every reading in result { @readings.has(reading) and seconds_in(reading, span) > 0 }
  claim every reading in @readings { seconds_in(reading, span) == 0 or result.has(reading) }
  claim are_in_sequence(result)

  first = @readings.partition_point(reading => reading.span.end <= span.start)
  past = @readings.partition_point(reading => reading.span.start < span.end)
  @readings[first..past]
}

proof fn measured_once(readings: [Reading]) {
  require are_in_sequence(readings)
  claim never_overlap(readings)

  if not readings.is_empty() { measured_once(readings[..readings.size - 1]) }
}
