import ./helpers { span_of }
import ./site { Findings }
import ./timetable { Period }

test "a name is written as it's spelled, and quoted just for a comma, a quote or a line break" {
  (zone, cell) = each(
    ("शांतता क्षेत्र", "शांतता क्षेत्र"),
    (" #1; 'a'\t", " #1; 'a'\t"),
    ("=homes", "=homes"),
    ("", ""),
    ("a,b", `"a,b"`),
    (`12"`, `"12"""`),
    ("a\nb", "\"a\nb\""),
    ("a\rb", "\"a\rb\""),
  )
  span = span_of("2026-09-25 22:00", "2026-09-26 06:00")
  night = Episode {
    span,
    level: 50,
    loudest: 51.5,
    loudest_at: span.start + 1,
    seconds_above: 28_000,
    period: Period { kind: :night, span },
    limit: 45,
    period_verdict: :over,
  }

  site = SiteReport { name: "#2 gate", zone, findings: Findings { periods: [], level: none } }
  expect write([SiteEpisodes { site, episodes: [night] }]).cut('\n').1
    == "#2 gate,{cell},night,2026-09-25 22:00:00,2026-09-26 06:00:00,50.0,51.5,"
      + "2026-09-25 22:00:01,45.0,28000,OVER\n"
}
