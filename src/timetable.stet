// One zone's time, divided into day, night and extension periods.
import ./hours { Hours }
import ./local_time { Span, StatedSpan, StatedTime, Time, seconds_per_day }

// The longest span that's cut into periods, since time and memory grow with it. A site whose rows
// span more has most likely had a year mistyped.
pub const max_days = 3660

pub type Kind = day | night | extension

// An unbroken stretch of one kind of time.
pub data Period { kind: Kind, span: Span }

// `extended` has the hours of the zone's extensions, which may overlap and be in any order.
pub data Timetable { hours: Hours, extended: List<Span> }

pub fn Timetable.kind_at(self, second: Int) -> Kind {
  // No extension changes the daytime.
  claim (result == :day) == @hours.is_day(second)

  if @hours.is_day(second) { return :day }
  if @extended.any(span => span.has(second)) { :extension } else { :night }
}

// Returns, in order, the whole periods that the span reaches into.
pub fn Timetable.periods_over(self, span: StatedSpan) -> List<Period> {
  proved require span.seconds() <= max_days * seconds_per_day
  claim every period in result { @is_period(period) }

  // Every second of the span is in exactly one of them.
  claim every second in span.start..span.end {
    result.count(period => period.span.has(second)) == 1
  }

  // Each begins where the last one ended, and none lies outside the span.
  claim every index in 1..result.size { result[index - 1].span.end == result[index].span.start }
  claim every period in result {
    period.span.start < span.end and span.start < period.span.end
  }

  var periods = List<Period>(), at: Time = span.start
  while at < span.end {
    // Each period ends where the kind changes, so the next can't reach back into it.
    invariant periods.is_empty() and at == span.start or @kind_at(at - 1) != @kind_at(at)
    invariant every period in periods { @is_period(period) and period.span.end <= at }
    invariant periods.is_empty() or periods[periods.size - 1].span.end == at

    next = @period_at(at)
    periods.push(next)
    at = next.span.end
  }

  periods
}

// A period has one kind of time throughout, and goes on for as long as that kind does.
pub spec fn Timetable.is_period(self, period: Period) -> Bool {
  @kind_at(period.span.start - 1) != period.kind
    and @kind_at(period.span.end) != period.kind
    and every second in period.span.start..period.span.end { @kind_at(second) == period.kind }
}

fn Timetable.period_at(self, at: StatedTime) -> Period {
  claim result.span.has(at) and @is_period(result)

  kind = @kind_at(at)
  whole = @hours.day_or_night_at(at)

  // Where extensions overlap or touch, the kind goes on past an edge.
  var start: Time = at, end: Time = at + 1
  while start > whole.start and @kind_at(start - 1) == kind {
    invariant whole.start <= start <= at
    invariant every second in start..at { @kind_at(second) == kind }

    start = @between_edges(whole, start - 1).start
  }

  while end < whole.end and @kind_at(end) == kind {
    invariant at < end <= whole.end

    end = @between_edges(whole, end).end
  }

  Period { kind, span: Span { start, end } }
}

// Returns the part of `whole` around `at` in which no extension starts or ends.
fn Timetable.between_edges(self, whole: Span, at: Time) -> Span {
  require whole.has(at)
  claim whole.start <= result.start <= at < result.end <= whole.end
  claim every span in @extended {
    not (result.start < span.start < result.end) and not (result.start < span.end < result.end)
  }

  var start = whole.start, end = whole.end
  for span in @extended {
    for edge in [span.start, span.end] {
      if edge <= at { start = max(start, edge) } else { end = min(end, edge) }
    }
  }

  Span { start, end }
}
