// The ordinary day and night, before any extension.
import time { Date }
import ./local_time { ClockTime, Span, StatedSpan, StatedTime, seconds_per_day }

pub data Hours { day_starts: ClockTime, night_starts: ClockTime }
  where day_starts < night_starts < day_starts + seconds_per_day

pub fn Hours.is_day(self, second: Int) -> Bool {
  @day_starts <= second.floor_mod(seconds_per_day) < @night_starts
}

// Returns the number of the date on which this second's day or night began. So the small hours
// belong to the evening before.
pub fn Hours.day_number(self, second: Int) -> Int {
  is_before_dawn = second.floor_mod(seconds_per_day) < @day_starts
  second.floor_div(seconds_per_day) - (if is_before_dawn { 1 } else { 0 })
}

// Returns the whole day or the whole night that `at` is in.
pub fn Hours.day_or_night_at(self, at: StatedTime) -> Span {
  claim every second: Int {
    result.has(second)
      == (@is_day(second) == @is_day(at) and @day_number(second) == @day_number(at))
  }

  midnight = @day_number(at) * seconds_per_day
  dawn = midnight + @day_starts
  dusk = midnight + @night_starts
  if at < dusk {
    Span { start: dawn, end: dusk }
  } else {
    Span { start: dusk, end: dawn + seconds_per_day }
  }
}

// Returns the date of the night that the span reaches into, or none if it reaches into no night or
// into several.
pub fn Hours.only_night_in(self, span: StatedSpan) -> Date? {
  claim if result is some(night) {
    every second in span.start..span.end {
      @is_day(second) or @day_number(second) == night.day_number()
    }
  }

  day = @day_number(span.start)
  dusk = day * seconds_per_day + @night_starts
  if dusk < span.end <= dusk + seconds_per_day { Date.from_day_number(day) } else { none }
}
