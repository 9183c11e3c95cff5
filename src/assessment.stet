// Judging one period at one site.
import ./decibels { Level }
import ./local_time { Span }
import ./series { Reading, Series, are_in_sequence, seconds_in }
import ./timetable { Kind, Period }

// The share of a period, in percent, that has to be measured before it gets a verdict.
pub type Coverage = Int where 1 <= it <= 100

pub data Limits { day: Level, night: Level, extension: Level }

pub fn Limits.during(self, kind: Kind) -> Level {
  match kind {
    :day => @day
    :night => @night
    :extension => @extension
  }
}

pub type Verdict = within | over

pub data Assessment {
  period: Period,
  limit: Level,
  measured_seconds: Int,
  seconds_above: Int,  // How long the readings were above the limit.
  level: Level?,       // The average of the measured seconds, or none if there aren't any.
  verdict: Verdict?,   // This is none if there's too little data.
}

pub fn assess(
  series: Series,
  period: Period,
  limits: Limits,
  min_coverage: Coverage,
) -> Assessment {
  claim result.period == period
  claim result.measures(series.readings)
  claim result.is_judged_by(limits, min_coverage)

  // No period is more than fully measured, or above its limit for longer than it was measured.
  claim 0 <= result.seconds_above <= result.measured_seconds <= period.span.end - period.span.start

  // A period that nobody measured never passes for a quiet one.
  claim if series.readings.all(reading => seconds_in(reading, period.span) == 0) {
    result.level is none and result.verdict is none
  }

  limit = limits.during(period.kind)
  sounds = series.cut(period.span)
  proof parts_add_up(series.readings, period.span, limit)
  proof fits_in_span(series.readings, period.span)
  prove sounds.sum(sound => if sound.level > limit { sound.seconds } else { 0 })
    <= sounds.sum(sound => sound.seconds)
  measured_seconds = sounds.sum(sound => sound.seconds)
  seconds_above = sounds.sum(sound => if sound.level > limit { sound.seconds } else { 0 })
  level = decibels.energy_average(sounds)
  is_covered = measured_seconds * 100 >= period.span.seconds() * min_coverage
  verdict = if is_covered and level is some(average) { judge(average, limit) } else { none }
  Assessment { period, limit, measured_seconds, seconds_above, level, verdict }
}

fn judge(level: Level, limit: Level) -> Verdict {
  if level > limit { :over } else { :within }
}

// The figures come from all the seconds that were measured in the period, and from no others.
pub spec fn Assessment.measures(self, readings: [Reading]) -> Bool {
  span = @period.span
  @measured_seconds == readings.sum(reading => seconds_in(reading, span))
    and @seconds_above
      == readings.sum(reading => if reading.level > @limit { seconds_in(reading, span) } else { 0 })
    and (@level is none) == (@measured_seconds == 0)
    and @level == decibels.energy_average(readings.filter_map(reading => reading.part_in(span)))
}

// A poorly covered period has no verdict, and any other is judged by the limit for its kind.
pub spec fn Assessment.is_judged_by(self, limits: Limits, min_coverage: Int) -> Bool {
  if not limits.has_for(@period.kind, @limit) { return false }
  if @measured_seconds * 100 < (@period.span.end - @period.span.start) * min_coverage {
    return @verdict is none
  }

  @level is some(level) and @verdict is some(verdict) and (verdict == :over) == (level > @limit)
}

// This doesn't call `during`, so that a slip there can't change the claims too.
pub spec fn Limits.has_for(self, kind: Kind, limit: Level) -> Bool {
  (kind == :day and limit == @day)
    or (kind == :night and limit == @night)
    or (kind == :extension and limit == @extension)
}

pub proof fn parts_add_up(readings: [Reading], span: Span, limit: Level) {
  spec parts = readings.filter_map(reading => reading.part_in(span))
  claim parts.sum(sound => sound.seconds) == readings.sum(reading => seconds_in(reading, span))
  claim parts.sum(sound => if sound.level > limit { sound.seconds } else { 0 })
    == readings.sum(reading => if reading.level > limit { seconds_in(reading, span) } else { 0 })

  if not readings.is_empty() { parts_add_up(readings[..readings.size - 1], span, limit) }
}

// Readings that don't overlap can't measure more of a span than has passed when the last one ends.
pub proof fn fits_in_span(readings: [Reading], span: Span) {
  require are_in_sequence(readings)

  spec until = if readings.last() is some(last) { min(last.span.end, span.end) } else { span.start }
  claim readings.sum(reading => seconds_in(reading, span)) <= max(0, until - span.start)

  if not readings.is_empty() { fits_in_span(readings[..readings.size - 1], span) }
}
