// Finding the noisy episodes in a site's periods. A second is loud if its reading is above the
// period's limit, and a dip is a run of measured seconds that aren't loud.
import ./assessment { Assessment, Verdict }
import ./decibels { Level }
import ./local_time { Span, Time }
import ./series { Series }
import ./timetable { Period }

// A stretch of one period that starts and ends with a loud second, and was measured throughout.
pub data Episode {
  span: Span,
  level: Level,        // The average of all its seconds, dips included.
  loudest: Level,      // Its highest reading.
  loudest_at: Time,    // Its first second with that level.
  seconds_above: Int,  // How many of its seconds are loud.
  // These are the period's, as the report gives them. An episode has no verdict of its own.
  period: Period,
  limit: Level,
  period_verdict: Verdict?,
}

pub fn Episode.is_short(self, shortest: Size) -> Bool { @seconds_above < shortest }

// Drums pause for about this many seconds.
pub const default_dip = 10

// Returns the periods' episodes, earliest first. `dip` is the longest that one carries on through.
pub fn find(series: Series, rows: [Assessment], dip: Size) -> List<Episode> {
  rows.flat_map(row => find_in(series, row, dip))
}

fn find_in(series: Series, row: Assessment, dip: Size) -> List<Episode> {
  loud_spans(series, row.period.span, row.limit, dip).map(span => describe(series, row, span))
}

// This goes by readings and not by seconds, so that a long reading costs no more than a short one.
fn loud_spans(series: Series, period: Span, limit: Level, dip: Size) -> List<Span> {
  // The latest stretch that was measured without a break.
  var measured_from = period.start, measured_until = period.start
  var spans = List<Span>()
  for reading in series.reaching_into(period) {
    part = reading.span.overlap(period) else panic("the reading reaches into the period")
    if part.start > measured_until { measured_from = part.start }
    measured_until = part.end
    if reading.level <= limit { continue }

    if spans.last() is some(last) and measured_from <= last.end and part.start - last.end <= dip {
      spans[spans.size - 1] = Span { start: last.start, end: part.end }
    } else {
      spans.push(part)
    }
  }

  spans
}

fn describe(series: Series, row: Assessment, span: Span) -> Episode {
  sounds = series.cut(span)

  // Of equally loud readings, `max_by` returns the first.
  loudest = series.reaching_into(span).max_by(reading => reading.level)
    else panic("an episode was measured")
  Episode {
    span,
    level: decibels.energy_average(sounds) else panic("an episode was measured"),
    loudest: loudest.level,
    loudest_at: max(loudest.span.start, span.start),
    seconds_above: sounds.sum(sound => if sound.level > row.limit { sound.seconds } else { 0 }),
    period: row.period,
    limit: row.limit,
    period_verdict: row.verdict,
  }
}
