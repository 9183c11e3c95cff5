// Uses the library without the command: judges one night of readings at one site.
import noise_limits { Extension, Hours, Limits, Plan, Reading, Span, Survey }

const hour = 3600

fn main() {
  dusk = noise_limits.parse_time("2026-09-25 22:00") else panic("that's a time")
  until_midnight = Span { start: dusk, end: dusk + 2 * hour }
  var survey = Survey(Plan {
    hours: Hours { day_starts: 6 * hour, night_starts: 22 * hour },
    zones: Map.of_pairs([("residential", Limits { day: 55, night: 45, extension: 55 })]),
    sites: Map.of_pairs([("Shivaji Park", "residential")]),
    extensions: [Extension { name: "Visarjan", zones: ["residential"], span: until_midnight }],
    extensions_per_year: 15,
    min_coverage: 75,
  })

  survey.add("Shivaji Park", Reading {
    span: Span { start: dusk, end: dusk + 3 * hour },
    level: 52.5,
  })

  // The meter then failed, until an hour into the next day.
  survey.add_gap("Shivaji Park", Span { start: dusk + 3 * hour, end: dusk + 9 * hour })

  report = survey.report()
  for row in report.sites[0].findings.periods {
    verdict = if row.verdict is some(found) { found.name } else { "too little data" }
    Console.print("{row.period.kind.name}: {row.seconds_above} s above {row.limit} dB, {verdict}")
  }
}
