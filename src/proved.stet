// The spec's rules, claimed of a whole use of the library: make a Survey, add readings and gaps,
// and ask for its report or its episodes. These claims name only what a caller gives and gets. The
// command doesn't use this.
import time { Date }
import ./calendar { Calendar, YearUsage }
import ./decibels { Level }
import ./episode { are_site_episodes, during }
import ./handover { counted, hand_over, same_parts_in_any_order }
import ./local_time { StatedSpan }
import ./overlap { OverlapDetails, same_overlap_in_any_order, seconds_measured_twice }
import ./series { Reading, in_order, is_loud, is_measured, never_overlap }
import ./site { are_within_max_days, spans_of }
import ./survey { Plan, Report, SiteEpisodes, SiteReport, Survey }
import ./timetable { Period }
import ./allowance

// A reading, or a gap if it has no level.
pub data Submitted { site: Text, span: StatedSpan, level: Level? }

pub fn report_on(plan: Plan, submitted: [Submitted], handover: Bool) -> Report {
  // Sound input always gets a report, and no other input does.
  claim succeeds == (plan.fits_together() and fit_plan(submitted, plan, handover))

  // No report goes by an extension that ends later than its night.
  claim if succeeds {
    every extension in plan.extensions { plan.hours.ends_by_dawn(extension.span) }
  }

  // No site is dropped, renamed or moved to another zone.
  claim if succeeds { result.sites.map(one => one.name) == plan.sites.keys() }
  claim if succeeds {
    every one in result.sites { plan.sites.get(one.name) == one.zone }
  }

  // Every measured second falls in exactly one period of its own site.
  claim if succeeds {
    every one in result.sites {
      one.findings.counts_each_second_once(counted_at(submitted, one.name, handover))
    }
  }

  // So does every second of a gap. A site's periods run from its earliest row to its latest.
  claim if succeeds {
    every one in result.sites {
      one.findings.runs_from_first_to_last(spans_at(submitted, one.name))
    }
  }

  // A site's figures come from its own measured seconds, and never from a gap or another site.
  claim if succeeds {
    every one in result.sites {
      readings = in_order(counted_at(submitted, one.name, handover))
      one.findings.has_level_of(readings)
        and every row in one.findings.periods { row.measures(readings) }
    }
  }

  // A poorly covered period gets no verdict, and any other is judged by its own zone's limit.
  claim if succeeds {
    every one in result.sites {
      plan.zones.get(one.zone) is some(limits)
        and every row in one.findings.periods { row.is_judged_by(limits, plan.min_coverage) }
    }
  }

  // No period has a second that belongs under another limit. So an extension never covers a zone or
  // an hour that it doesn't name, and a granted one is never held to the night limit.
  claim if succeeds {
    every one in result.sites {
      every row in one.findings.periods { has_right_kind(plan, result, one.zone, row.period) }
    }
  }

  // A night is listed once if any extension has hours in it, on either side of midnight, and
  // otherwise not at all. It's listed under the year in which it began.
  claim if succeeds { result.years.all_distinct(usage => usage.year) }
  claim if succeeds {
    every usage in result.years {
      usage.nights.all_distinct(night => night.date)
        and usage.nights.all(night => night.date.year == usage.year)
    }
  }

  claim if succeeds {
    every date: Date {
      is_listed(result, date)
        == plan.extensions.any(extension => plan.hours.reaches_night_of(date, extension.span))
    }
  }

  // Each granted night uses one extension, and no year uses more than the plan allows. A night is
  // refused only when they have all gone to earlier nights.
  claim if succeeds {
    every usage in result.years {
      usage.used == usage.nights.count(night => night.is_granted)
        and usage.used <= plan.extensions_per_year
        and usage.allowed == plan.extensions_per_year
    }
  }

  claim if succeeds {
    every usage in result.years { refuses_only_when_used_up(usage) }
  }

  survey = survey_of(plan, submitted, handover)
  report = survey.report()
  prove every name, _ in plan.sites {
    are_within_max_days(spans_of(survey.readings_at(name), survey.gaps_at(name)))
  }

  prove every one in report.sites {
    plan.sites.has(one.name) and survey.readings_at(one.name) == readings_at(submitted, one.name)
  }

  prove every one in report.sites {
    one.findings.counts_each_second_once(counted_at(submitted, one.name, handover))
  } by {
    order_is_ignored(one, counted_at(submitted, one.name, handover))
  }

  prove every one in report.sites {
    one.findings.runs_from_first_to_last(spans_at(submitted, one.name))
  } by {
    prove survey.gaps_at(one.name) == gaps_at(submitted, one.name)
    periods_cover_given_rows(submitted, one, survey.readings_at(one.name))
  }

  spec calendar = survey.own_calendar()
  prove every date: Date { is_granted(report, date) == calendar.granted.has(date) }
  prove every one in report.sites {
    every row in one.findings.periods { has_right_kind(plan, report, one.zone, row.period) }
  } by {
    kinds_follow_the_plan(plan, report, calendar, one.zone, row.period)
  }

  prove every usage in report.years { refuses_only_when_used_up(usage) } by {
    refused_nights_come_last(calendar, usage)
  }

  report
}

// These are the harms that would sink a complaint, whatever the rule for joining loud seconds is.
pub fn episodes_on(
  plan: Plan,
  submitted: [Submitted],
  handover: Bool,
  dip: Size,
) -> List<SiteEpisodes> {
  // Episodes are found for just the input that gets a report, and for every site.
  claim succeeds == (plan.fits_together() and fit_plan(submitted, plan, handover))
  claim if succeeds { result.map(found => found.site.name) == plan.sites.keys() }

  // No loud second is left out or sworn to twice.
  claim if succeeds {
    every found in result {
      has_each_loud_second_once(found, counted_at(submitted, found.site.name, handover))
    }
  }

  // A complaint never disagrees with the report about a period's time above the limit.
  claim if succeeds {
    every found in result {
      every row in found.site.findings.periods {
        during(found.episodes, row.period).sum(one => one.seconds_above) == row.seconds_above
      }
    }
  }

  // No episode has a second that nobody measured at that site, or one from another period.
  claim if succeeds {
    every found in result {
      has_only_own_seconds(found, counted_at(submitted, found.site.name, handover))
    }
  }

  survey = survey_of(plan, submitted, handover)
  sites = survey.episodes(dip)

  prove every found in sites {
    plan.sites.has(found.site.name)
      and survey.readings_at(found.site.name) == readings_at(submitted, found.site.name)
  }

  prove every found in sites {
    readings = counted_at(submitted, found.site.name, handover)
    has_each_loud_second_once(found, readings) and has_only_own_seconds(found, readings)
  } by {
    no_second_is_wrong(
      found,
      counted_at(submitted, found.site.name, handover),
      in_order(counted(survey.readings_at(found.site.name), handover)),
      dip,
    )
  }

  sites
}

// What a survey's `overlaps` and `overlap_details` return.
pub data Overlaps { seconds: Map<Text, Int>, details: Map<Text, OverlapDetails> }

pub fn overlaps_on(plan: Plan, submitted: [Submitted], handover: Bool) -> Overlaps {
  claim succeeds == (plan.fits_together() and submitted.all(one => plan.sites.has(one.site)))
  claim if succeeds {
    result.seconds.keys() == plan.sites.keys() and result.details.keys() == plan.sites.keys()
  }

  // No overlap goes untold, and none is told of the wrong site or of a gap.
  claim if succeeds {
    every name, _ in plan.sites {
      result.seconds.get(name) == seconds_measured_twice(readings_at(submitted, name))
    }
  }

  // Every second of a site's stretch was measured more than once there, and it has no longer one.
  claim if succeeds {
    every name, _ in plan.sites {
      result.details.get(name) is some(found) and found.describes(readings_at(submitted, name))
    }
  }

  survey = survey_of(plan, submitted, handover)
  Overlaps { seconds: survey.overlaps(), details: survey.overlap_details() }
}

// In whatever order the rows are given, a site's figures go by the same readings, with handovers
// or without, and it has the same overlap.
pub proof fn any_order_counts_the_same(given: [Submitted], shuffled: [Submitted], name: Str) {
  spec readings = readings_at(given, name)
  spec others = readings_at(shuffled, name)

  require given.size <= Size.max_items() and is_permutation(given, shuffled)

  claim hand_over(readings) == hand_over(others)
  claim if never_overlap(readings) { in_order(readings) == in_order(others) }
  claim seconds_measured_twice(readings) == seconds_measured_twice(others)

  prove every reading in readings + others {
    readings.count_of(reading) == others.count_of(reading)
  } by {
    // Both orders have a reading as many times as it was given.
    times_given(given, name, reading)
    times_given(shuffled, name, reading)
  }

  same_parts_in_any_order(readings, others)
  same_overlap_in_any_order(readings, others)
}

fn survey_of(plan: Plan, submitted: [Submitted], handover: Bool) -> Survey {
  claim succeeds == (plan.fits_together() and submitted.all(one => plan.sites.has(one.site)))
  claim if succeeds { result.follows(plan, handover) }
  claim if succeeds {
    every name, _ in plan.sites {
      result.readings_at(name) == readings_at(submitted, name)
        and result.gaps_at(name) == gaps_at(submitted, name)
        and are_within_max_days(spans_of(result.readings_at(name), result.gaps_at(name)))
          == are_within_max_days(spans_at(submitted, name))
    }
  }

  var survey = Survey(plan, handover)
  for index, one in submitted {
    invariant survey.follows(plan, handover)
    invariant every earlier in submitted[..index] { plan.sites.has(earlier.site) }
    invariant every name, _ in plan.sites {
      survey.readings_at(name) == readings_at(submitted[..index], name)
    }

    invariant every name, _ in plan.sites {
      survey.gaps_at(name) == gaps_at(submitted[..index], name)
    }

    match one.level {
      some(level) => survey.add(one.site, Reading { span: one.span, level })
      none => survey.add_gap(one.site, one.span)
    }
  }

  prove every name, _ in plan.sites {
    are_within_max_days(spans_of(survey.readings_at(name), survey.gaps_at(name)))
      == are_within_max_days(spans_at(submitted, name))
  } by {
    kept_rows_span_given_days(submitted, name)
  }

  survey
}

pub spec fn has_each_loud_second_once(found: SiteEpisodes, readings: [Reading]) -> Bool {
  every row in found.site.findings.periods {
    every second in row.period.span.start..row.period.span.end {
      if is_loud(readings, row.limit, second) {
        found.episodes.count(one => one.span.has(second)) == 1
      }
    }
  }
}

pub spec fn has_only_own_seconds(found: SiteEpisodes, readings: [Reading]) -> Bool {
  every one in found.episodes {
    found.site.findings.periods.any(row => row.period == one.period)
      and every second in one.span.start..one.span.end {
        is_measured(readings, second) and one.period.span.has(second)
      }
  }
}

pub spec fn has_right_kind(plan: Plan, report: Report, zone: Str, period: Period) -> Bool {
  every second in period.span.start..period.span.end {
    is_named = plan.extensions.any(extension => extension.names(zone, second))
    every date: Date {
      if plan.hours.is_in_day_of(date, second) {
        period.kind == :day
      } else if plan.hours.is_in_night_of(date, second) {
        period.kind == if is_named and is_granted(report, date) { :extension } else { :night }
      }
    }
  }
}

pub spec fn refuses_only_when_used_up(usage: YearUsage) -> Bool {
  every night in usage.nights {
    night.is_granted
      or (usage.used == usage.allowed
        and usage.nights.all(other => not other.is_granted or other.date < night.date))
  }
}

pub spec fn is_listed(report: Report, date: Date) -> Bool {
  report.years.any(usage => usage.nights.any(night => night.date == date))
}

pub spec fn is_granted(report: Report, date: Date) -> Bool {
  report.years.any(usage => usage.nights.any(night => night.date == date and night.is_granted))
}

pub spec fn readings_at(submitted: [Submitted], name: Str) -> [Reading] {
  submitted
    .filter(one => one.site == name)
    .filter_map(one => one.level.map(level => Reading { span: one.span, level }))
}

// With handovers, these are the parts that `hand_over` returns, and its claims say which those are.
pub spec fn counted_at(submitted: [Submitted], name: Str, handover: Bool) -> [Reading] {
  counted(readings_at(submitted, name), handover)
}

pub spec fn gaps_at(submitted: [Submitted], name: Str) -> [StatedSpan] {
  submitted.filter(one => one.site == name and one.level is none).map(one => one.span)
}

pub spec fn spans_at(submitted: [Submitted], name: Str) -> [StatedSpan] {
  submitted.filter(one => one.site == name).map(one => one.span)
}

// Each row is for a site in the plan. No site's rows span too long, or measure a second twice
// without handovers.
pub spec fn fit_plan(submitted: [Submitted], plan: Plan, handover: Bool) -> Bool {
  submitted.all(one => plan.sites.has(one.site)) and every name, _ in plan.sites {
    are_within_max_days(spans_at(submitted, name))
      and (handover or never_overlap(readings_at(submitted, name)))
  }
}

proof fn times_given(submitted: [Submitted], name: Str, reading: Reading) {
  claim readings_at(submitted, name).count_of(reading) == submitted.count(
    one => one.site == name and one.span == reading.span and one.level == reading.level
  )

  if not submitted.is_empty() { times_given(submitted[..submitted.size - 1], name, reading) }
}

proof fn order_is_ignored(one: SiteReport, readings: [Reading]) {
  require one.findings.counts_each_second_once(in_order(readings))
  claim one.findings.counts_each_second_once(readings)
}

proof fn no_second_is_wrong(found: SiteEpisodes, readings: [Reading], sorted: [Reading], dip: Int) {
  spec rows = found.site.findings.periods

  require is_permutation(sorted, readings)
  require are_site_episodes(found.episodes, rows, sorted, dip)

  claim has_each_loud_second_once(found, readings)
  claim has_only_own_seconds(found, readings)

  prove every second: Int { is_measured(sorted, second) == is_measured(readings, second) }
  prove every one in found.episodes {
    rows.any(row => one.is_in(row) and during(found.episodes, row.period).has(one))
  }
}

spec fn have_same_spans(some_spans: [StatedSpan], others: [StatedSpan]) -> Bool {
  some_spans.all(span => others.has(span)) and others.all(span => some_spans.has(span))
}

// Each of a site's rows is either one of its readings or one of its gaps.
proof fn each_row_is_kept(submitted: [Submitted], name: Str) {
  spec readings = readings_at(submitted, name)
  spec gaps = gaps_at(submitted, name)
  claim have_same_spans(spans_of(readings, gaps), spans_at(submitted, name))

  prove every one in submitted {
    if one.site == name {
      if one.level is some(level) {
        readings.has(Reading { span: one.span, level })
      } else {
        gaps.has(one.span)
      }
    }
  }
}

proof fn kept_rows_span_given_days(submitted: [Submitted], name: Str) {
  spec kept = spans_of(readings_at(submitted, name), gaps_at(submitted, name))
  claim are_within_max_days(kept) == are_within_max_days(spans_at(submitted, name))

  each_row_is_kept(submitted, name)
}

proof fn periods_cover_given_rows(submitted: [Submitted], one: SiteReport, sorted: [Reading]) {
  spec readings = readings_at(submitted, one.name)
  spec gaps = gaps_at(submitted, one.name)

  require is_permutation(sorted, readings)
  require one.findings.runs_from_first_to_last(spans_of(sorted, gaps))

  claim one.findings.runs_from_first_to_last(spans_at(submitted, one.name))

  each_row_is_kept(submitted, one.name)
  prove have_same_spans(spans_of(sorted, gaps), spans_of(readings, gaps))
  prove have_same_spans(spans_of(sorted, gaps), spans_at(submitted, one.name))
}

proof fn kinds_follow_the_plan(
  plan: Plan,
  report: Report,
  calendar: Calendar,
  zone: Str,
  period: Period,
) {
  require calendar.hours == plan.hours and calendar.extensions == plan.extensions
  require every date: Date { is_granted(report, date) == calendar.granted.has(date) }
  require calendar.is_period(zone, period)
  claim has_right_kind(plan, report, zone, period)
}

proof fn refused_nights_come_last(calendar: Calendar, usage: YearUsage) {
  require calendar.is_year_usage(usage)
  claim refuses_only_when_used_up(usage)

  prove every night in usage.nights {
    night.is_granted
      or allowance.is_used_up_before(calendar.granted, night.date, calendar.nights_per_year)
  }
}
