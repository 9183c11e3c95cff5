// Judges street noise against each zone's day, night and festival limits. This is all that callers
// see. Make a Survey from a Plan, add the readings and the gaps, and ask for its Report or its
// episodes.
pub module

import csv
import ./src/assessment
import ./src/calendar
import ./src/decibels
import ./src/episode
import ./src/episodes_csv
import ./src/episodes_text
import ./src/hours
import ./src/local_time
import ./src/overlap
import ./src/plan_file
import ./src/readings_file
import ./src/report_text
import ./src/series
import ./src/site
import ./src/survey
import ./src/timetable

pub type Survey = survey.Survey
pub type Problem = survey.Problem

// What a caller gives.
pub type Plan = survey.Plan
pub type Hours = hours.Hours
pub type Limits = assessment.Limits
pub type Coverage = assessment.Coverage
pub type Extension = calendar.Extension
pub type Reading = series.Reading

// The seconds that `Survey.episodes` and `format_episodes` go by, unless they're given others.
pub const default_dip = episode.default_dip
pub const default_shortest = episodes_text.default_shortest

// What a caller gets.
pub type Report = survey.Report
pub type SiteReport = survey.SiteReport
pub type Findings = site.Findings
pub type Assessment = assessment.Assessment
pub type Period = timetable.Period
pub type Kind = timetable.Kind
pub type Verdict = assessment.Verdict
pub type YearUsage = calendar.YearUsage
pub type LateNight = calendar.LateNight
pub type SiteEpisodes = survey.SiteEpisodes
pub type Episode = episode.Episode
pub type OverlapDetails = overlap.OverlapDetails

// Levels and times.
pub type Decibels = decibels.Decibels
pub type Level = decibels.Level
pub type Time = local_time.Time
pub type StatedTime = local_time.StatedTime
pub type ClockTime = local_time.ClockTime
pub type Span = local_time.Span
pub type StatedSpan = local_time.StatedSpan

// Reads a local time such as "2026-09-25 22:00".
pub fn parse_time(text: Str) -> StatedTime? { local_time.parse(text) }

pub fn format_time(at: Time) -> Text { local_time.format(at) }

// Reads a level in dB, to the nearest tenth.
pub fn parse_level(text: Str) -> Level? { decibels.parse(text) }

// The command's formats, which README.md describes.
pub type InvalidPlan = plan_file.InvalidPlan
pub type Entry = readings_file.Entry
pub type InvalidRow = readings_file.InvalidRow
pub type Fault = readings_file.Fault

pub fn parse_plan(text: Str) -> Plan fails InvalidPlan { plan_file.parse(text) }

pub fn parse_readings(text: Str) -> List<Entry>
    fails InvalidRow | csv.ParseError | csv.RecordError {
  readings_file.parse(text)
}

pub fn format_report(report: Report) -> Text { report_text.write(report) }

// An episode with fewer than `shortest` loud seconds is counted, and not listed.
pub fn format_episodes(sites: [SiteEpisodes], shortest: Size = default_shortest) -> Text {
  episodes_text.write(sites, shortest)
}

// Writes a header, and a row for every episode, short or not.
pub fn format_episodes_csv(sites: [SiteEpisodes]) -> Text { episodes_csv.write(sites) }
