// The ordinary day and night, before any extension.
import time { Date }
import ./local_time { ClockTime, Span, StatedSpan, StatedTime, seconds_per_day }

pub data Hours { day_starts: ClockTime, night_starts: ClockTime }
  where day_starts < night_starts < day_starts + seconds_per_day

// These two say what a day and a night are, for the claims. They count from the date's midnight,
// and share nothing with the code, which works back from a second.
pub spec fn Hours.is_in_day_of(self, date: Date, second: Int) -> Bool {
  midnight = date.day_number() * 24 * 3600
  midnight + @day_starts <= second < midnight + @night_starts
}

// A date's night runs from its evening, through midnight, until the next date's day starts.
pub spec fn Hours.is_in_night_of(self, date: Date, second: Int) -> Bool {
  midnight = date.day_number() * 24 * 3600
  midnight + @night_starts <= second < midnight + 24 * 3600 + @day_starts
}

// Every second that can be stated is in one date's day or night, and in no other.
pub proof fn days_and_nights_divide_time(hours: Hours, second: StatedTime) {
  claim any date: Date {
    hours.is_in_day_of(date, second) or hours.is_in_night_of(date, second)
  }

  claim every date: Date {
    every other: Date {
      if hours.is_in_night_of(date, second) {
        not hours.is_in_day_of(other, second)
          and hours.is_in_night_of(other, second) == (other == date)
      }
    }
  }

  spec own = Date.from_day_number(hours.day_number(second))
  prove hours.is_in_day_of(own, second) or hours.is_in_night_of(own, second)
}

pub fn Hours.is_day(self, second: Int) -> Bool {
  claim every date: Date {
    if @is_in_day_of(date, second) { result }
  }

  claim every date: Date {
    if @is_in_night_of(date, second) { not result }
  }

  @day_starts <= second.floor_mod(seconds_per_day) < @night_starts
}

// Returns the number of the date on which this second's day or night began. So the small hours
// belong to the evening before.
pub fn Hours.day_number(self, second: Int) -> Int {
  claim every date: Date {
    (result == date.day_number()) == (@is_in_day_of(date, second) or @is_in_night_of(date, second))
  }

  is_before_dawn = second.floor_mod(seconds_per_day) < @day_starts
  second.floor_div(seconds_per_day) - (if is_before_dawn { 1 } else { 0 })
}

// Returns the whole day or the whole night that `at` is in.
pub fn Hours.day_or_night_at(self, at: StatedTime) -> Span {
  claim every second: Int {
    result.has(second)
      == (@is_day(second) == @is_day(at) and @day_number(second) == @day_number(at))
  }

  midnight = @day_number(at) * seconds_per_day
  dawn = midnight + @day_starts
  dusk = midnight + @night_starts
  if at < dusk {
    Span { start: dawn, end: dusk }
  } else {
    Span { start: dusk, end: dawn + seconds_per_day }
  }
}

// Returns the date of the night that the span reaches into, or none if it reaches into no night or
// into several.
pub fn Hours.only_night_in(self, span: StatedSpan) -> Date? {
  claim if result is some(night) {
    every second in span.start..span.end { @is_day(second) or @is_in_night_of(night, second) }
  }

  // It finds a night just if the span has hours in that night and in no other.
  claim every night: Date { (result == night) == @is_only_night_in(span, night) }

  day = @day_number(span.start)
  dusk = day * seconds_per_day + @night_starts
  prove every date: Date {
    @reaches_night_of(date, span)
      == (day <= date.day_number()
        and date.day_number() * seconds_per_day + @night_starts < span.end)
  } by {
    first_night_second(self, date, span)
  }

  prove @reaches_night_of(Date.from_day_number(day), span) == (dusk < span.end)
  prove @reaches_night_of(Date.from_day_number(day + 1), span)
    == (dusk + seconds_per_day < span.end)
  if dusk < span.end <= dusk + seconds_per_day { Date.from_day_number(day) } else { none }
}

pub spec fn Hours.is_only_night_in(self, span: Span, night: Date) -> Bool {
  every date: Date { @reaches_night_of(date, span) == (date == night) }
}

pub spec fn Hours.reaches_night_of(self, date: Date, span: Span) -> Bool {
  any second in span.start..span.end { @is_in_night_of(date, second) }
}

// Says if the span's last second is in a day.
pub fn Hours.ends_in_daytime(self, span: StatedSpan) -> Bool {
  claim if @only_night_in(span) is not none { result == not @ends_by_dawn(span) }

  @is_day(span.end - 1)
}

// The span ends no later than any night that it has hours in.
pub spec fn Hours.ends_by_dawn(self, span: Span) -> Bool {
  every date: Date {
    if @reaches_night_of(date, span) {
      span.end <= (date.day_number() + 1) * 24 * 3600 + @day_starts
    }
  }
}

// If a span has any second of a night, it has the later of their two starts.
proof fn first_night_second(hours: Hours, date: Date, span: Span) {
  spec first = max(span.start, date.day_number() * seconds_per_day + hours.night_starts)
  claim hours.reaches_night_of(date, span)
    == (span.has(first) and hours.is_in_night_of(date, first))
}
