// Writes a report for people to read.
import printf
import unicode
import ./assessment { Assessment, Verdict }
import ./calendar { YearUsage }
import ./local_time
import ./survey { Report, SiteReport }

pub type Minutes = Decimal(2)

const headings: List<Text> = [
  "Period", "From", "Until", "Measured", "Level", "Limit", "Minutes above", "Verdict",
]

const alignments: List<unicode.Align> = [:left, :left, :left, :right, :right, :right, :right]

pub fn write(report: Report) -> Text {
  var sections = report.sites.map(site_section) + report.years.map(year_section)
  if report.years.is_empty() { sections.push("No extensions were declared.\n") }
  sections.join("\n")
}

fn site_section(site: SiteReport) -> Text {
  first_line(site) + periods_table(site.findings.periods)
}

pub fn first_line(site: SiteReport) -> Text {
  title = printf.replace_control_chars("{site.name} ({site.zone})")
  findings = site.findings
  summary = if findings.level is some(level) {
    "{level} dB in {minutes(findings.measured_seconds())} measured minutes, "
      + "{minutes(findings.seconds_above())} of them above the limit"
  } else {
    "no readings"
  }

  "{title}: {summary}\n"
}

fn periods_table(periods: [Assessment]) -> Text {
  if periods.is_empty() { return "" }
  var rows: List<List<Text>> = [headings]
  for run in periods.chunks_by(period => period.level is none) {
    if run[0].level is none and run.size > 1 {
      rows.push(unmeasured_periods_row(run))
    } else {
      rows += run.map(period_row)
    }
  }

  unicode.format_table(rows, alignments)
}

fn period_row(row: Assessment) -> List<Text> {
  span = row.period.span
  [
    row.period.kind.name,
    local_time.format(span.start),
    local_time.format(span.end),
    // This rounds down, so that a period that's just short of enough data doesn't seem to have it.
    "{row.measured_seconds * 100 / span.seconds()}%",
    if row.level is some(level) { "{level}" } else { "-" },
    "{row.limit}",
    if row.level is none { "-" } else { "{minutes(row.seconds_above)}" },
    verdict_text(row.verdict),
  ]
}

// One row stands for a run of unmeasured periods, such as the weeks between two festivals.
fn unmeasured_periods_row(run: [Assessment]) -> List<Text> {
  start = local_time.format(run[0].period.span.start)
  end = local_time.format(run[run.size - 1].period.span.end)
  ["{run.size} periods", start, end, "0%", "-", "-", "-", verdict_text(none)]
}

pub table verdict_text(verdict: Verdict?) -> Str {
  some(:within) => "within"
  some(:over)   => "OVER"
  none          => "too little data"
}

// With two places, even one second shows.
pub fn minutes(seconds: Int) -> Minutes { Minutes(seconds).div(60, :half_up) }

fn year_section(usage: YearUsage) -> Text {
  rows: List<List<Text>> = usage.nights.map(night => [
    "Night of {night.date}",
    if night.is_granted { "granted" } else { "REFUSED, none left" },
    night.names.join(", "),
  ])

  "Extensions in {usage.year}: {usage.used} of {usage.allowed} used\n"
    + unicode.format_table(rows, [])
}
