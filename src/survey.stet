// The heart of the library. Make a Survey from a Plan, add the readings and the gaps, and ask for
// its Report or its episodes.
import ./assessment { Coverage, Limits }
import ./calendar { Calendar, Extension, NotOneNight, RunsPastNight, YearUsage }
import ./episode { Episode, are_site_episodes, default_dip }
import ./handover { counted, hand_over }
import ./hours { Hours }
import ./local_time { StatedSpan, Time, seconds_per_day }
import ./overlap { OverlapDetails, overlap_in, seconds_measured_twice }
import ./series { Reading, Series, in_order, is_measured, never_overlap, times_measured }
import ./site { Findings, are_within_max_days, is_extent_of, spans_of }
import ./timetable { max_days }

pub data Plan {
  hours: Hours,
  zones: Map<Text, Limits>,
  sites: Map<Text, Text>,  // The zone of each site.
  extensions: List<Extension>,
  extensions_per_year: Size,
  min_coverage: Coverage,
}

pub data Report { sites: List<SiteReport>, years: List<YearUsage> }

pub data SiteReport { name: Text, zone: Text, findings: Findings }

// A site's part of the report, and all of its episodes, earliest first.
pub data SiteEpisodes { site: SiteReport, episodes: List<Episode> }

pub type Problem =
  | unknown_zone(zone: Text, named_by: Text)
  | no_zones(extension: Text)
  | not_one_night(extension: Text)
  | unknown_site(site: Text)
  | measured_twice(site: Text, at: Time)
  | too_many_days(site: Text, start: Time, end: Time)
  | runs_past_night(extension: Text)

pub Problem is Shown {
  fn text(self) -> Text {
    match self {
      :unknown_zone(zone, named_by) =>
        "\"{named_by}\" names the zone \"{zone}\", which has no limits"
      :no_zones(extension) => "the extension \"{extension}\" names no zones"
      :not_one_night(extension) =>
        "the extension \"{extension}\" must have hours in exactly one night"
      :runs_past_night(extension) =>
        "the extension \"{extension}\" runs on after its night ends (midnight is 24:00)"
      :unknown_site(name) => "the site \"{name}\" isn't in the plan"
      :measured_twice(name, at) => "two readings at \"{name}\" both cover {local_time.format(at)}"
      :too_many_days(name, start, end) =>
        "the rows at \"{name}\" span more than {max_days.with_commas()} days, "
          + "from {local_time.format(start)} to {local_time.format(end)}"
    }
  }
}

pub type Survey {
  calendar: Calendar,
  min_coverage: Coverage,
  handover: Bool,
  sites: Map<Text, Site>,
}

type Site { zone: Text, limits: Limits, readings: List<Reading> = [], gaps: List<StatedSpan> = [] }

// With `handover`, readings at a site may overlap. Each second then goes to the newest reading that
// covers it, or to the quietest of those that started together.
pub fn Survey.new(plan: Plan, handover: Bool = false) -> Survey fails Problem {
  claim terminates
  claim never panics
  claim succeeds == plan.fits_together()
  claim if succeeds { result.follows(plan, handover) }
  claim if succeeds {
    every _, entry in result.sites { entry.readings.is_empty() and entry.gaps.is_empty() }
  }

  // An extension for no zone, or a misspelled one, would use up a night and permit nothing.
  for extension in plan.extensions {
    if extension.zones.is_empty() { fail :no_zones(extension.name) }
    for zone in extension.zones {
      if not plan.zones.has(zone) { fail :unknown_zone(zone, extension.name) }
    }
  }

  calendar = Calendar(plan.hours, plan.extensions_per_year, plan.extensions) catch e {
    match e {
      NotOneNight(refused) => fail :not_one_night(refused.extension)
      RunsPastNight(refused) => fail :runs_past_night(refused.extension)
    }
  }

  var sites = Map<Text, Site>()
  for name, zone in plan.sites {
    limits = plan.zones.get(zone) else fail :unknown_zone(zone, name)
    sites[name] = Site { zone, limits }
  }

  Survey { calendar, min_coverage: plan.min_coverage, handover, sites }
}

// Readings may be added in any order, so it's `report` that deals with any that overlap, or that
// span too many days.
pub fn Survey.add(edit self, site_name: Str, reading: Reading) fails Problem {
  claim terminates
  claim never panics
  claim succeeds == (old @sites).has(site_name)
  claim if fails { identical(self, old self) }

  // The reading goes to the site that's named, and nothing else changes.
  claim identical(self, Survey { ..old self, sites: @sites })
  claim @sites.keys() == (old @sites).keys()
  claim every name, before in old @sites {
    @sites.get(name) is some(after)
      and after.zone == before.zone
      and after.limits == before.limits
      and after.gaps == before.gaps
      and after.readings
        == if name == site_name { before.readings + [reading] } else { before.readings }
  }

  edit found = @sites.get(site_name) else fail :unknown_site(site_name)
  found.readings.push(reading)
}

// Records that nothing was measured, so that the span's periods are reported. It may overlap other
// gaps, and readings, which still count.
pub fn Survey.add_gap(edit self, site_name: Str, gap: StatedSpan) fails Problem {
  claim terminates
  claim never panics
  claim succeeds == (old @sites).has(site_name)
  claim if fails { identical(self, old self) }

  // The gap goes to the site that's named, and nothing else changes.
  claim identical(self, Survey { ..old self, sites: @sites })
  claim @sites.keys() == (old @sites).keys()
  claim every name, before in old @sites {
    @sites.get(name) is some(after)
      and after.zone == before.zone
      and after.limits == before.limits
      and after.readings == before.readings
      and after.gaps == if name == site_name { before.gaps + [gap] } else { before.gaps }
  }

  edit found = @sites.get(site_name) else fail :unknown_site(site_name)
  found.gaps.push(gap)
}

// Refuses a name that `add` and `add_gap` would refuse. The command doesn't need this, but it has
// to stay for the library's callers.
pub fn Survey.check_site(self, site_name: Str) fails Problem {
  claim terminates
  claim never panics
  claim succeeds == @sites.has(site_name)

  if not @sites.has(site_name) { fail :unknown_site(site_name) }
}

// Reports on every site, in the plan's order.
pub fn Survey.report(self) -> Report fails Problem {
  // Only the floating-point average isn't proved to stay in range.
  claim terminates
  claim never panics except [decibels.energy_average]

  // It's refused just if a site's rows span too many days, or measure a second twice without
  // handovers, and the failure says where.
  claim if succeeds {
    every _, entry in @sites {
      are_within_max_days(spans_of(entry.readings, entry.gaps))
        and (@handover or never_overlap(entry.readings))
    }
  }

  claim if fails problem {
    match problem {
      :measured_twice(name, at) => not @handover and times_measured(@readings_at(name), at) >= 2
      :too_many_days(name, start, end) => {
        spans = spans_of(@readings_at(name), @gaps_at(name))
        is_extent_of(spans, start, end) and not are_within_max_days(spans)
      }
      else => false
    }
  }

  claim if succeeds { result.sites.map(one => one.name) == @sites.keys() }
  claim if succeeds {
    every one in result.sites { @is_site_report(one) }
  }

  claim if succeeds { @calendar.is_usage(result.years) }

  // This has a loop of its own, so that a mistyped year is refused before any site is worked on.
  for name, entry in @sites {
    extent = site.extent_of(entry.readings, entry.gaps) else continue
    if extent.seconds() > max_days * seconds_per_day {
      fail :too_many_days(name, extent.start, extent.end)
    }
  }

  var sites = List<SiteReport>()
  for name, entry in @sites {
    invariant every one in sites { @is_site_report(one) }

    series = @series_of(entry.readings) catch twice { fail :measured_twice(name, twice.at) }
    timetable = @calendar.timetable(entry.zone)
    proof site.parts_keep_within_days(series.readings, entry.readings, entry.gaps)
    findings = site.assess(series, entry.gaps, timetable, entry.limits, @min_coverage)
    proof site.parts_have_same_periods(findings, series.readings, entry.readings, entry.gaps)
    prove @is_site_report(SiteReport { name, zone: entry.zone, findings })
    sites.push(SiteReport { name, zone: entry.zone, findings })
  }

  Report { sites, years: @calendar.usage() }
}

// Finds every site's episodes, short ones included, in the plan's order. An episode carries on
// through up to `dip` measured seconds that aren't loud. This refuses just what `report` does.
pub fn Survey.episodes(self, dip: Size = default_dip) -> List<SiteEpisodes> fails Problem {
  claim terminates
  claim never panics except [decibels.energy_average]
  claim succeeds == every _, entry in @sites {
    are_within_max_days(spans_of(entry.readings, entry.gaps))
      and (@handover or never_overlap(entry.readings))
  }

  claim if succeeds { result.map(found => found.site) == @report().sites }
  claim if succeeds { result.map(found => found.site.name) == @sites.keys() }
  claim if succeeds {
    every found in result { @is_site_episodes(found, dip) }
  }

  report = @report()
  var sites = List<SiteEpisodes>()
  for index, one in report.sites {
    invariant sites.map(found => found.site) == report.sites[..index]
    invariant every found in sites { @is_site_episodes(found, dip) }

    series = @series_of(@sites[one.name].readings) catch _ { panic("the report refuses overlaps") }
    episodes = episode.find(series, one.findings.periods, dip)
    sites.push(SiteEpisodes { site: one, episodes })
  }

  sites
}

// Returns how many seconds were measured more than once at each site, in the plan's order. A site
// with no overlap has 0. An overlap may be a handover, but it may also be a mistyped date or site.
pub fn Survey.overlaps(self) -> Map<Text, Int> {
  claim terminates
  claim never panics
  claim result.keys() == @sites.keys()
  claim every name, entry in @sites { result.get(name) == seconds_measured_twice(entry.readings) }

  Map.of(@overlap_details().entry_list(), entry => (entry.key, entry.value.seconds))
}

// Returns what `overlaps` does, with each site's longest stretch of those seconds.
pub fn Survey.overlap_details(self) -> Map<Text, OverlapDetails> {
  claim terminates
  claim never panics
  claim result.keys() == @sites.keys()
  claim every name, entry in @sites {
    result.get(name) is some(found) and found.describes(entry.readings)
  }

  var details = Map<Text, OverlapDetails>()
  for name, entry in @sites { details[name] = overlap_in(entry.readings) }
  details
}

fn Survey.series_of(self, readings: [Reading]) -> Series {
  claim if succeeds { result.readings == in_order(counted(readings, @handover)) }
  claim if succeeds {
    every second: Int {
      is_measured(result.readings, second) == is_measured(readings, second)
    }
  }

  claim if succeeds { @handover or never_overlap(readings) }
  claim if fails twice { not @handover and times_measured(readings, twice.at) >= 2 }

  if @handover { Series(hand_over(readings)) } else { Series(readings) }
}

// Every zone that's named has limits, and each extension has a zone and exactly one night, which it
// doesn't outlast.
pub spec fn Plan.fits_together(self) -> Bool {
  (every _, zone in @sites { @zones.has(zone) }) and every extension in @extensions {
    not extension.zones.is_empty()
      and extension.zones.all(zone => @zones.has(zone))
      and @hours.only_night_in(extension.span) is not none
      and @hours.ends_by_dawn(extension.span)
  }
}

// The survey has the plan's settings and all of its sites, each with the limits of its own zone.
internal spec fn Survey.follows(self, plan: Plan, handover: Bool) -> Bool {
  @calendar.hours == plan.hours
    and @calendar.nights_per_year == plan.extensions_per_year
    and @calendar.extensions == plan.extensions
    and @min_coverage == plan.min_coverage
    and @handover == handover
    and @sites.keys() == plan.sites.keys()
    and every name, entry in @sites {
      plan.sites.get(name) == entry.zone and plan.zones.get(entry.zone) == entry.limits
    }
}

internal spec fn Survey.own_calendar(self) -> Calendar { @calendar }

internal spec fn Survey.readings_at(self, name: Str) -> [Reading] {
  if @sites.get(name) is some(entry) { entry.readings } else { [] }
}

internal spec fn Survey.gaps_at(self, name: Str) -> [StatedSpan] {
  if @sites.get(name) is some(entry) { entry.gaps } else { [] }
}

// The findings come from the site's own readings, and are judged by its own zone's hours and
// limits. Its gaps only add periods.
internal spec fn Survey.is_site_report(self, report: SiteReport) -> Bool {
  entry = @sites.get(report.name) else return false
  readings = in_order(counted(entry.readings, @handover))
  report.zone == entry.zone
    and report.findings.counts_each_second_once(readings)
    and report.findings.runs_from_first_to_last(spans_of(entry.readings, entry.gaps))
    and report.findings.has_level_of(readings)
    and every row in report.findings.periods {
      @calendar.is_period(entry.zone, row.period)
        and row.measures(readings)
        and row.is_judged_by(entry.limits, @min_coverage)
    }
}

// The episodes are those of the site's own readings, in the periods of its report.
internal spec fn Survey.is_site_episodes(self, found: SiteEpisodes, dip: Int) -> Bool {
  readings = in_order(counted(@readings_at(found.site.name), @handover))
  @is_site_report(found.site)
    and are_site_episodes(found.episodes, found.site.findings.periods, readings, dip)
}
