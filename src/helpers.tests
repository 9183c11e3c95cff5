// Shorthand for the other tests.
import time { Date }
import ./decibels { Decibels, Level }
import ./hours { Hours }
import ./local_time { Span, StatedSpan, StatedTime, Time }
import ./series { Reading }

pub const usual_hours = Hours { day_starts: 6 * 3600, night_starts: 22 * 3600 }

pub fn time_at(text: Str) -> StatedTime { local_time.parse(text) else panic("not a time") }

pub fn span_of(start: Str, end: Str) -> StatedSpan {
  Span { start: time_at(start), end: time_at(end) }
}

pub fn date(text: Str) -> Date { Date.parse(text) else panic("not a date") }

// Each row has a start and an end in seconds, and a level.
pub fn readings_of(rows: [(Time, Time, Level)]) -> List<Reading> {
  rows.map(((start, end, level)) => Reading { span: Span { start, end }, level })
}

// Each row has a start and an end such as "2026-09-25 22:00", and a level.
pub fn dated_readings(rows: [(Str, Str, Level)]) -> List<Reading> {
  readings_of(rows.map(((start, end, level)) => (time_at(start), time_at(end), level)))
}

// These are crowded into a minute, with few levels, so that they often overlap and tie.
pub data Drawn { start: u8, length: u8, level: u8 }

pub fn crowded(drawn: [Drawn]) -> List<Reading> {
  readings_of(drawn.map(one => {
    start = Int(one.start) % 40
    (start, start + 1 + one.length % 20, Decibels(50 + Int(one.level) % 3))
  }))
}
