// Times on the local wall clock, to the second. There are no time zones or clock changes here, as
// India has just one zone and no summer time.
import time { Date }

pub const seconds_per_day = 86_400

// Seconds since 1970-01-01 00:00. The range is that of a Date, the years 0 to 9999.
pub type Time = Int where -719_528 * seconds_per_day <= it < 2_932_897 * seconds_per_day

// A time that a reading or an extension may state, from 0001-01-01 to 9999-01-01. It keeps clear of
// the calendar's ends, so that the days and nights around it have dates too.
pub type StatedTime = Int where earliest_stated <= it <= latest_stated

const earliest_stated = -719_162 * seconds_per_day
const latest_stated = 2_932_532 * seconds_per_day

// Seconds since midnight, from 00:00 to 24:00.
pub type ClockTime = Int where 0 <= it <= seconds_per_day

// The seconds from `start` up to, but not including, `end`.
pub data Span { start: Time, end: Time } where start < end

pub type StatedSpan = Span where earliest_stated <= it.start and it.end <= latest_stated

pub fn Span.seconds(self) -> Int { @end - @start }

pub fn Span.has(self, second: Int) -> Bool {
  // A boundary's own second belongs to the span that starts there.
  claim result == any own in @start..@end { own == second }

  @start <= second < @end
}

// Returns the seconds that are in both spans, or none if there aren't any.
pub fn Span.overlap(self, other: Span) -> Span? {
  claim every second: Int {
    (result is some(both) and both.has(second)) == (@has(second) and other.has(second))
  }

  start = max(@start, other.start)
  end = min(@end, other.end)
  if start < end { Span { start, end } } else { none }
}

pub fn date_of(at: Time) -> Date { Date.from_day_number(at.floor_div(seconds_per_day)) }

// Reads HH:MM or HH:MM:SS. The midnight that ends a day may be written as 24:00.
pub fn parse_clock(text: Str) -> ClockTime? {
  if text == "24:00" or text == "24:00:00" { return seconds_per_day }
  clock = try time.TimeOfDay.parse(text)

  // This looks at the text, since `clock` has lost any digits past the third.
  (_, fraction) = text.cut('.')
  if fraction is some(digits) and digits.bytes.any(digit => digit != '0') { return none }
  clock.ms_since_midnight() / 1000
}

// Reads a date and a clock time with a space or a T between them, such as "2026-09-25 22:00".
pub fn parse(text: Str) -> StatedTime? {
  (date_text, clock_text) = if text.has('T') { text.cut('T') } else { text.cut(' ') }
  date = try Date.parse(date_text)
  clock = try parse_clock(try clock_text)
  StatedTime.of(date.day_number() * seconds_per_day + clock)
}

// Writes a time as `parse` reads it, leaving out the seconds when they are zero.
pub fn format(at: Time) -> Text {
  if at.floor_mod(60) == 0 { format_minute(at) } else { format_with_seconds(at) }
}

pub fn format_with_seconds(at: Time) -> Text {
  "{format_minute(at)}:{at.floor_mod(60).zero_pad(2)}"
}

fn format_minute(at: Time) -> Text {
  clock = at.floor_mod(seconds_per_day)
  "{date_of(at)} {(clock / 3600).zero_pad(2)}:{(clock / 60 % 60).zero_pad(2)}"
}
