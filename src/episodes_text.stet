// Writes the episodes for people to read.
import unicode
import ./episode { Episode }
import ./local_time
import ./report_text { first_line, minutes, verdict_text }
import ./survey { SiteEpisodes }

// An episode with fewer loud seconds than this, such as a car horn, isn't worth a row.
pub const default_shortest = 60

const headings: List<Text> = [
  "Period", "From", "Until", "Level", "Loudest", "Loudest at", "Limit", "Minutes above",
  "Period's verdict",
]

const alignments: List<unicode.Align> = [:left, :left, :left, :right, :right, :left, :right, :right]

pub fn write(sites: [SiteEpisodes], shortest: Size) -> Text {
  sites.map(one => site_section(one, shortest)).join("\n")
}

fn site_section(found: SiteEpisodes, shortest: Size) -> Text {
  listed = found.episodes.filter(one => not one.is_short(shortest))
  short = found.episodes.filter(one => one.is_short(shortest))
  first_line(found.site) + episodes_table(listed) + short_line(short)
}

fn episodes_table(episodes: [Episode]) -> Text {
  if episodes.is_empty() { return "" }
  unicode.format_table([headings] + episodes.map(episode_row), alignments)
}

fn episode_row(one: Episode) -> List<Text> {
  [
    one.period.kind.name,
    local_time.format(one.span.start),
    local_time.format(one.span.end),
    "{one.level}",
    "{one.loudest}",
    local_time.format(one.loudest_at),
    "{one.limit}",
    "{minutes(one.seconds_above)}",
    verdict_text(one.period_verdict),
  ]
}

fn short_line(short: [Episode]) -> Text {
  if short.is_empty() { return "" }
  seconds = short.sum(one => one.seconds_above)
  "Short episodes not listed: {short.size}, with {minutes(seconds)} minutes above\n"
}
