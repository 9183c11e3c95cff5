// Finding the noisy episodes in a site's periods. A second is loud if its reading is above the
// period's limit, and a dip is a run of measured seconds that aren't loud.
import ./assessment { Assessment, Verdict }
import ./decibels { Level }
import ./local_time { Span, Time }
import ./series { Reading, Series, is_loud, is_measured, seconds_in }
import ./timetable { Period }

// A stretch of one period that starts and ends with a loud second, and was measured throughout.
pub data Episode {
  span: Span,
  level: Level,        // The average of all its seconds, dips included.
  loudest: Level,      // Its highest reading.
  loudest_at: Time,    // Its first second with that level.
  seconds_above: Int,  // How many of its seconds are loud.
  // These are the period's, as the report gives them. An episode has no verdict of its own.
  period: Period,
  limit: Level,
  period_verdict: Verdict?,
}

pub fn Episode.is_short(self, shortest: Size) -> Bool { @seconds_above < shortest }

// Drums pause for about this many seconds.
pub const default_dip = 10

// Returns the periods' episodes, earliest first. `dip` is the longest that one carries on through.
pub fn find(series: Series, rows: [Assessment], dip: Size) -> List<Episode> {
  proved require every row in rows { row.measures(series.readings) }
  proved require every later in 1..rows.size {
    rows[later - 1].period.span.end == rows[later].period.span.start
  }

  claim are_site_episodes(result, rows, series.readings, dip)

  var episodes = List<Episode>()
  for index, row in rows {
    invariant are_site_episodes(episodes, rows[..index], series.readings, dip)

    found = find_in(series, row, dip)
    proof one_more_period(episodes, found, rows[..index], row, series.readings, dip)
    prove rows[..index + 1] == rows[..index] + [row]
    episodes += found
  }

  episodes
}

fn find_in(series: Series, row: Assessment, dip: Size) -> List<Episode> {
  proved require row.measures(series.readings)
  claim are_episodes_of(result, row, series.readings, dip) and are_in_order(result)

  spans = loud_spans(series, row.period.span, row.limit, dip)
  episodes = spans.map(span => describe(series, row, span))
  prove episodes.map(one => one.span) == spans
  proof episodes_add_up(episodes, row, series.readings)
  prove every second in row.period.span.start..row.period.span.end {
    if is_loud(series.readings, row.limit, second) {
      episodes.count(one => one.span.has(second)) == 1
    }
  } by {
    in_at_most_one(episodes, second)
  }

  episodes
}

// This goes by readings and not by seconds, so that a long reading costs no more than a short one.
fn loud_spans(series: Series, period: Span, limit: Level, dip: Size) -> List<Span> {
  spec readings = series.readings
  claim every span in result { period.start <= span.start and span.end <= period.end }
  claim every span in result { is_unbroken(span, readings, limit, dip) }
  claim are_apart(result, readings, dip)
  claim every reading in readings {
    if reading.level > limit and seconds_in(reading, period) > 0 {
      result.any(span => takes_in(span, reading, period))
    }
  }

  // The latest stretch that was measured without a break.
  var measured_from = period.start, measured_until = period.start
  var spans = List<Span>()
  inside = series.reaching_into(period)
  for index, reading in inside {
    invariant measured_until
      == if index == 0 { period.start } else { min(inside[index - 1].span.end, period.end) }
    invariant period.start <= measured_from <= measured_until
    invariant every second in measured_from..measured_until { is_measured(readings, second) }
    invariant measured_from == period.start or not is_measured(readings, measured_from - 1)
    invariant every span in spans { period.start <= span.start and span.end <= measured_until }
    invariant every span in spans { is_unbroken(span, readings, limit, dip) }
    invariant are_apart(spans, readings, dip)
    invariant every earlier in inside[..index] {
      if earlier.level > limit { spans.any(span => takes_in(span, earlier, period)) }
    }

    part = reading.span.overlap(period) else panic("the reading reaches into the period")
    if part.start > measured_until { measured_from = part.start }
    measured_until = part.end
    if reading.level <= limit { continue }

    if spans.last() is some(last) and measured_from <= last.end and part.start - last.end <= dip {
      spans[spans.size - 1] = Span { start: last.start, end: part.end }
    } else {
      spans.push(part)
    }
  }

  spans
}

fn describe(series: Series, row: Assessment, span: Span) -> Episode {
  proved require row.period.span.start <= span.start and span.end <= row.period.span.end
  proved require is_measured(series.readings, span.start)
  claim result.span == span and result.is_in(row) and result.measures(series.readings)

  sounds = series.cut(span)
  proof assessment.parts_add_up(series.readings, span, row.limit)
  proof assessment.fits_in_span(series.readings, span)

  // Of equally loud readings, `max_by` returns the first.
  loudest = series.reaching_into(span).max_by(reading => reading.level)
    else panic("an episode was measured")
  Episode {
    span,
    level: decibels.energy_average(sounds) else panic("an episode was measured"),
    loudest: loudest.level,
    loudest_at: max(loudest.span.start, span.start),
    seconds_above: sounds.sum(sound => if sound.level > row.limit { sound.seconds } else { 0 }),
    period: row.period,
    limit: row.limit,
    period_verdict: row.verdict,
  }
}

// The episodes are in order, each is from one of the periods, and each period has just its own.
pub spec fn are_site_episodes(
  episodes: [Episode],
  rows: [Assessment],
  readings: [Reading],
  dip: Int,
) -> Bool {
  are_in_order(episodes)
    and (every one in episodes { rows.any(row => one.is_in(row)) })
    and every row in rows {
      are_episodes_of(during(episodes, row.period), row, readings, dip)
    }
}

pub spec fn during(episodes: [Episode], period: Period) -> [Episode] {
  episodes.filter(one => one.period == period)
}

// The episodes are the period's own. Each of its loud seconds is in exactly one, and they add up to
// its time above the limit.
pub spec fn are_episodes_of(
  episodes: [Episode],
  row: Assessment,
  readings: [Reading],
  dip: Int,
) -> Bool {
  period = row.period.span
  (every one in episodes {
    one.is_in(row) and is_unbroken(one.span, readings, row.limit, dip) and one.measures(readings)
  })
    and are_apart(episodes.map(one => one.span), readings, dip)
    and episodes.sum(one => one.seconds_above) == row.seconds_above
    and every second in period.start..period.end {
      if is_loud(readings, row.limit, second) { episodes.count(one => one.span.has(second)) == 1 }
    }
}

// The span starts and ends loud, was measured throughout, and has no dip that's too long.
pub spec fn is_unbroken(span: Span, readings: [Reading], limit: Level, dip: Int) -> Bool {
  is_loud(readings, limit, span.start)
    and is_loud(readings, limit, span.end - 1)
    and (every second in span.start..span.end { is_measured(readings, second) })
    and every second in span.start..span.end { is_loud_within(readings, limit, second, dip) }
}

spec fn is_loud_within(readings: [Reading], limit: Level, second: Int, dip: Int) -> Bool {
  readings.any(
    reading => reading.level > limit
      and second < reading.span.end
      and reading.span.start <= second + dip
  )
}

// The spans are in order, and between any two is an unmeasured second or more time than a dip.
pub spec fn are_apart(spans: [Span], readings: [Reading], dip: Int) -> Bool {
  every later in 0..spans.size {
    every earlier in 0..later {
      is_break(spans[earlier].end, spans[later].start, readings, dip)
    }
  }
}

spec fn is_break(start: Int, end: Int, readings: [Reading], dip: Int) -> Bool {
  end - start > dip or any second in start..end { not is_measured(readings, second) }
}

spec fn takes_in(span: Span, reading: Reading, period: Span) -> Bool {
  span.start <= max(reading.span.start, period.start)
    and min(reading.span.end, period.end) <= span.end
}

pub spec fn are_in_order(episodes: [Episode]) -> Bool {
  every later in 0..episodes.size {
    every earlier in 0..later { episodes[earlier].span.end <= episodes[later].span.start }
  }
}

// The episode lies within the period, and shows the period's limit and verdict.
pub spec fn Episode.is_in(self, row: Assessment) -> Bool {
  row.period.span.start <= @span.start
    and @span.end <= row.period.span.end
    and @period == row.period
    and @limit == row.limit
    and @period_verdict == row.verdict
}

// The figures come from all the episode's seconds, and from no others.
pub spec fn Episode.measures(self, readings: [Reading]) -> Bool {
  @seconds_above == readings.sum(reading => if reading.level > @limit {
    seconds_in(reading, @span)
  } else {
    0
  })
    and decibels.energy_average(readings.filter_map(reading => reading.part_in(@span))) == @level
    and @span.has(@loudest_at)
    and readings.any(reading => reading.span.has(@loudest_at) and reading.level == @loudest)
    and every reading in readings {
      seconds_in(reading, @span) == 0
        or reading.level < @loudest
        or (reading.level == @loudest and @loudest_at <= max(reading.span.start, @span.start))
    }
}

proof fn one_more_period(
  episodes: [Episode],
  found: [Episode],
  rows: [Assessment],
  row: Assessment,
  readings: [Reading],
  dip: Int,
) {
  require are_site_episodes(episodes, rows, readings, dip)
  require are_episodes_of(found, row, readings, dip) and are_in_order(found)
  require every earlier in rows { earlier.period.span.end <= row.period.span.start }
  claim are_site_episodes(episodes + found, rows + [row], readings, dip)

  prove during(episodes + found, row.period) == found
  prove every earlier in rows {
    during(episodes + found, earlier.period) == during(episodes, earlier.period)
  }
}

proof fn in_at_most_one(episodes: [Episode], second: Int) {
  require are_in_order(episodes)
  claim episodes.count(one => one.span.has(second)) <= 1

  if not episodes.is_empty() { in_at_most_one(episodes[..episodes.size - 1], second) }
}

proof fn episodes_add_up(episodes: [Episode], row: Assessment, readings: [Reading]) {
  spec period = row.period.span

  require row.measures(readings) and are_in_order(episodes)
  require every one in episodes { one.is_in(row) and one.measures(readings) }

  require every reading in readings {
    if reading.level > row.limit and seconds_in(reading, period) > 0 {
      episodes.any(one => takes_in(one.span, reading, period))
    }
  }

  claim episodes.sum(one => one.seconds_above) == row.seconds_above

  sum_by_rows_or_columns(
    episodes,
    readings,
    (one, reading) => if reading.level > row.limit { seconds_in(reading, one.span) } else { 0 },
    one => one.seconds_above,
    reading => if reading.level > row.limit { seconds_in(reading, period) } else { 0 },
  )
}
