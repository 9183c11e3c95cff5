// Reads a plan from JSON. README.md describes the format.
import json { Json }
import ./assessment { Coverage, Limits }
import ./calendar { Extension }
import ./decibels { Level }
import ./hours { Hours }
import ./local_time { ClockTime, Span, StatedTime, seconds_per_day }
import ./survey { Plan }

pub data InvalidPlan { message: Text }

pub InvalidPlan is Shown {
  fn text(self) -> Text { @message }
}

// The default hours are those of India's noise rules.
data PlanEntry is Json {
  day_starts: Text = "06:00",
  night_starts: Text = "22:00",
  min_coverage_percent: Coverage = 75,
  extensions_per_year: Size,
  zones: Map<Text, ZoneEntry>,
  sites: Map<Text, Text>,
  extensions: List<ExtensionEntry> = [],
}

data ZoneEntry { day: Level, night: Level, extension: Level? }
data ExtensionEntry { name: Text, zones: List<Text>, from: Text, until: Text }

pub fn parse(text: Str) -> Plan fails InvalidPlan {
  // It's read strictly, so that a misspelled setting doesn't quietly take its default.
  entry = json.decode_strict<PlanEntry>(text) catch e { fail InvalidPlan { message: "{e}" } }
  for name, _ in entry.sites { check_site_name(name) }
  Plan {
    hours: entry.hours(),
    zones: Map.of_pairs(entry.zones.map((name, zone) => (name, zone.limits()))),
    sites: entry.sites,
    extensions: entry.extensions.map(declared => declared.extension()),
    extensions_per_year: entry.extensions_per_year,
    min_coverage: entry.min_coverage_percent,
  }
}

// The readings' cells are trimmed and on one line, so a row for such a site would be refused, or go
// to another.
fn check_site_name(name: Str) {
  if name != name.trim() {
    fail InvalidPlan { message: "the site \"{name}\" can't have a space at either end of its name" }
  }

  if name.has('\n') or name.has('\r') {
    fail InvalidPlan { message: "the site \"{name}\" can't have a line break in its name" }
  }
}

fn PlanEntry.hours(self) -> Hours {
  day_starts = parse_clock(@day_starts)
  night_starts = parse_clock(@night_starts)
  if not (day_starts < night_starts < day_starts + seconds_per_day) {
    fail InvalidPlan { message: "night_starts must be after day_starts, by less than 24 hours" }
  }

  Hours { day_starts, night_starts }
}

fn ZoneEntry.limits(self) -> Limits {
  Limits { day: @day, night: @night, extension: @extension else @day }
}

fn ExtensionEntry.extension(self) -> Extension {
  start = parse_time(@from)
  end = parse_time(@until)
  if end <= start {
    fail InvalidPlan { message: "the extension \"{@name}\" must end after it starts" }
  }

  Extension { name: @name, zones: @zones, span: Span { start, end } }
}

fn parse_clock(text: Str) -> ClockTime {
  local_time.parse_clock(text)
    else fail InvalidPlan { message: "\"{text}\" isn't a time such as 22:00" }
}

fn parse_time(text: Str) -> StatedTime {
  local_time.parse(text)
    else fail InvalidPlan { message: "\"{text}\" isn't a local time such as 2026-09-25 22:00" }
}
