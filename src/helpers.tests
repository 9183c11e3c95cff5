// Shorthand for the other tests.
import time { Date }
import ./hours { Hours }
import ./local_time { Span, StatedSpan, StatedTime }

pub const usual_hours = Hours { day_starts: 6 * 3600, night_starts: 22 * 3600 }

pub fn time_at(text: Str) -> StatedTime { local_time.parse(text) else panic("not a time") }

pub fn span_of(start: Str, end: Str) -> StatedSpan {
  Span { start: time_at(start), end: time_at(end) }
}

pub fn date(text: Str) -> Date { Date.parse(text) else panic("not a date") }
