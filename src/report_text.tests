import ./calendar { LateNight }
import ./helpers { date, span_of }
import ./site { Findings }
import ./timetable { Kind, Period }

fn unmeasured(kind: Kind, start: Str, end: Str) -> Assessment {
  period = Period { kind, span: span_of("2026-09-{start}", "2026-09-{end}") }
  Assessment {
    period,
    limit: 45,
    measured_seconds: 0,
    seconds_above: 0,
    level: none,
    verdict: none,
  }
}

test "an unmeasured period shows no figures, and a run of them takes one row" {
  nearly_covered = Assessment {
    ..unmeasured(:night, "25 22:00", "26 06:00"),
    measured_seconds: 6 * 3600 - 1,
    seconds_above: 1,
    level: 44,
  }

  periods: List<Assessment> = [
    unmeasured(:day, "25 06:00", "25 22:00"),
    nearly_covered,
    unmeasured(:day, "26 06:00", "26 22:00"),
    unmeasured(:night, "26 22:00", "27 06:00"),
  ]
  park = SiteReport { name: "Park", zone: "homes", findings: Findings { periods, level: 44 } }
  expect site_section(park) == """
    Park (homes): 44.0 dB in 359.98 measured minutes, 0.02 of them above the limit
    Period     From              Until             Measured  Level  Limit  Minutes above  Verdict
    day        2026-09-25 06:00  2026-09-25 22:00        0%      -   45.0              -  too little data
    night      2026-09-25 22:00  2026-09-26 06:00       74%   44.0   45.0           0.02  too little data
    2 periods  2026-09-26 06:00  2026-09-27 06:00        0%      -      -              -  too little data

    """
}

test "a site with no readings says so, and its name can't control the terminal" {
  site = SiteReport {
    name: "Park\u{1b}",
    zone: "homes",
    findings: Findings { periods: [], level: none },
  }

  expect write(Report { sites: [site], years: [] })
    == "Park\u{fffd} (homes): no readings\n\nNo extensions were declared.\n"
}

test "a year lists its granted and refused nights" {
  nights: List<LateNight> = [
    LateNight { date: date("2026-09-25"), names: ["Visarjan", "Fair"], is_granted: true },
    LateNight { date: date("2026-11-08"), names: ["Diwali"], is_granted: false },
  ]
  expect year_section(YearUsage { year: 2026, used: 1, allowed: 1, nights }) == """
    Extensions in 2026: 1 of 1 used
    Night of 2026-09-25  granted             Visarjan, Fair
    Night of 2026-11-08  REFUSED, none left  Diwali

    """
}
