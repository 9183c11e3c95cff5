// Writes the episodes for a spreadsheet.
import csv
import ./episode { Episode }
import ./local_time { format_with_seconds }
import ./report_text { verdict_text }
import ./survey { SiteEpisodes, SiteReport }

const header: List<Text> = [
  "site", "zone", "period", "from", "until", "level", "loudest", "loudest_at", "limit",
  "seconds_above", "period_verdict",
]

pub fn write(sites: [SiteEpisodes]) -> Text {
  // The writer for people would change some names, and quote cells that have no comma or quote.
  var rows = csv.Writer.for_programs(',', line_ending: :lf)
  rows.write_row(header)
  for found in sites {
    for one in found.episodes { rows.write_row(episode_row(found.site, one)) }
  }

  rows.take_text()
}

fn episode_row(site: SiteReport, one: Episode) -> List<Text> {
  [
    site.name,
    site.zone,
    one.period.kind.name,
    format_with_seconds(one.span.start),
    format_with_seconds(one.span.end),
    "{one.level}",
    "{one.loudest}",
    format_with_seconds(one.loudest_at),
    "{one.limit}",
    "{one.seconds_above}",
    verdict_text(one.period_verdict),
  ]
}
