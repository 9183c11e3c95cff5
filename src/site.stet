// All the periods of one site, and their totals.
import ./assessment { Assessment, Coverage, Limits }
import ./decibels { Level, Sound }
import ./local_time { Span, StatedSpan }
import ./series { Reading, Series, is_measured, seconds_in }
import ./timetable { Timetable }

pub data Findings {
  // Each period from the site's earliest reading or gap to its latest, even if nobody measured it.
  periods: List<Assessment>,
  // The average of all that was measured. It mixes periods, so it has no limit and no verdict.
  level: Level?,
}

pub fn Findings.measured_seconds(self) -> Int { @periods.sum(period => period.measured_seconds) }

pub fn Findings.seconds_above(self) -> Int { @periods.sum(period => period.seconds_above) }

pub fn assess(
  series: Series,
  gaps: [StatedSpan],
  timetable: Timetable,
  limits: Limits,
  min_coverage: Coverage,
) -> Findings {
  proved require are_within_max_days(spans_of(series.readings, gaps))
  claim every row in result.periods {
    timetable.is_period(row.period)
      and row.measures(series.readings)
      and row.is_judged_by(limits, min_coverage)
  }

  claim result.counts_each_second_once(series.readings)
  claim result.runs_from_first_to_last(spans_of(series.readings, gaps))
  claim result.has_level_of(series.readings)

  extent = extent_of(series.readings, gaps) else return Findings { periods: [], level: none }
  periods = timetable.periods_over(extent)
    .map(period => assessment.assess(series, period, limits, min_coverage))
  proof periods_add_up(periods, series.readings)
  Findings { periods, level: decibels.energy_average(series.cut(extent)) }
}

// Returns the span from the earliest start to the latest end, or none if there are no rows.
pub fn extent_of(readings: [Reading], gaps: [StatedSpan]) -> StatedSpan? {
  spec spans = spans_of(readings, gaps)
  claim (result is none) == spans.is_empty()
  claim if result is some(extent) { is_extent_of(spans, extent.start, extent.end) }

  var extent: StatedSpan? = none
  for reading in readings { extent = widened(extent, reading.span) }
  for gap in gaps { extent = widened(extent, gap) }
  extent
}

fn widened(extent: StatedSpan?, span: StatedSpan) -> StatedSpan {
  known = extent else return span
  Span { start: min(known.start, span.start), end: max(known.end, span.end) }
}

// The span of each of a site's rows.
pub spec fn spans_of(readings: [Reading], gaps: [StatedSpan]) -> [StatedSpan] {
  readings.map(reading => reading.span) + gaps
}

pub spec fn is_extent_of(spans: [StatedSpan], start: Int, end: Int) -> Bool {
  spans.all(span => start <= span.start and span.end <= end)
    and spans.any(span => span.start == start)
    and spans.any(span => span.end == end)
}

// No span ends more than 3,660 days after any of them starts.
pub spec fn are_within_max_days(spans: [StatedSpan]) -> Bool {
  every first in spans {
    every last in spans { last.end - first.start <= 3660 * 24 * 3600 }
  }
}

// Every measured second falls in exactly one period, and no measured time is lost or invented.
pub spec fn Findings.counts_each_second_once(self, readings: [Reading]) -> Bool {
  @periods.sum(row => row.measured_seconds)
      == readings.sum(reading => reading.span.end - reading.span.start)
    and every reading in readings {
      every second in reading.span.start..reading.span.end {
        @periods.count(row => row.period.span.has(second)) == 1
      }
    }
}

// The periods follow one another with none left out, so one that nobody measured is still listed.
// They take in every second of the spans, and none is wholly before the first span or after the
// last.
pub spec fn Findings.runs_from_first_to_last(self, spans: [StatedSpan]) -> Bool {
  (every index in 1..@periods.size {
    @periods[index - 1].period.span.end == @periods[index].period.span.start
  })
    and (every span in spans {
      every second in span.start..span.end {
        @periods.count(row => row.period.span.has(second)) == 1
      }
    })
    and every row in @periods {
      spans.any(span => span.start < row.period.span.end)
        and spans.any(span => row.period.span.start < span.end)
    }
}

// The site's level is the average of all its readings, each for its whole length, and of no gap.
pub spec fn Findings.has_level_of(self, readings: [Reading]) -> Bool {
  (@level is none) == readings.is_empty()
    and @level == decibels.energy_average(readings.map(reading => Sound {
      level: reading.level,
      seconds: reading.span.end - reading.span.start,
    }))
}

// Readings that measure the same seconds span the same days and periods, however they're cut up.
pub proof fn parts_keep_within_days(parts: [Reading], readings: [Reading], gaps: [StatedSpan]) {
  require every second: Int { is_measured(parts, second) == is_measured(readings, second) }
  require are_within_max_days(spans_of(readings, gaps))
  claim are_within_max_days(spans_of(parts, gaps))

  covered_by(parts, readings, gaps)
}

pub proof fn parts_have_same_periods(
  findings: Findings,
  parts: [Reading],
  readings: [Reading],
  gaps: [StatedSpan],
) {
  require every second: Int { is_measured(parts, second) == is_measured(readings, second) }
  require findings.runs_from_first_to_last(spans_of(parts, gaps))
  claim findings.runs_from_first_to_last(spans_of(readings, gaps))

  covered_by(parts, readings, gaps)
}

proof fn covered_by(parts: [Reading], readings: [Reading], gaps: [StatedSpan]) {
  spec spans = spans_of(readings, gaps)

  require every second: Int {
    if is_measured(parts, second) { is_measured(readings, second) }
  }

  claim every span in spans_of(parts, gaps) {
    spans.any(other => other.has(span.start))
      and spans.any(other => other.has(span.end - 1))
      and every second in span.start..span.end { spans.any(other => other.has(second)) }
  }
}

proof fn periods_add_up(rows: [Assessment], readings: [Reading]) {
  require every row in rows {
    row.measured_seconds == readings.sum(reading => seconds_in(reading, row.period.span))
  }

  require every reading in readings {
    every second in reading.span.start..reading.span.end {
      rows.count(row => row.period.span.has(second)) == 1
    }
  }

  claim rows.sum(row => row.measured_seconds)
    == readings.sum(reading => reading.span.end - reading.span.start)

  prove every reading in readings {
    rows.sum(row => seconds_in(reading, row.period.span)) == reading.span.end - reading.span.start
  } by {
    stretch_adds_up(rows, reading.span.start, reading.span.end)
  }

  sum_by_rows_or_columns(
    rows,
    readings,
    (row, reading) => seconds_in(reading, row.period.span),
    row => row.measured_seconds,
    reading => reading.span.end - reading.span.start,
  )
}

// Each second that a stretch grows by adds one to exactly one period's share of it.
proof fn stretch_adds_up(rows: [Assessment], start: Int, end: Int) {
  require start <= end
  require every second in start..end { rows.count(row => row.period.span.has(second)) == 1 }
  claim rows.sum(row => share(row, start, end)) == end - start
  decreases end - start

  if start < end {
    stretch_adds_up(rows, start, end - 1)
    one_more_second(rows, start, end - 1)
  }
}

proof fn one_more_second(rows: [Assessment], start: Int, second: Int) {
  require start <= second
  claim rows.sum(row => share(row, start, second + 1))
    == rows.sum(row => share(row, start, second)) + rows.count(row => row.period.span.has(second))

  if not rows.is_empty() { one_more_second(rows[..rows.size - 1], start, second) }
}

spec fn share(row: Assessment, start: Int, end: Int) -> Int {
  max(0, min(end, row.period.span.end) - max(start, row.period.span.start))
}
