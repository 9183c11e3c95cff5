// noise [--handover] [--episodes [--dip SECONDS] [--shortest SECONDS | --csv]] PLAN READINGS...
//
// The command that drives the library. It's the only module that reads files or prints.
import cli
import io
import noise_limits { Entry, Survey, Time, default_dip, default_shortest, format_time }
import system

// Judges sound readings against each zone's day, night and festival limits.
data Options {
  plan: cli.File,   // a JSON file of zones, limits, sites and extensions
  readings: Files,  // CSV files with the columns site, start, seconds and level
  handover: Bool,   // where readings overlap, let the newer one take over
  episodes: Bool,   // list each site's noisy episodes, in place of the report
  dip: Uses,        // the longest pause within an episode, 10 by default
  shortest: Uses,   // the fewest loud seconds of a listed episode, 60 by default
  csv: Bool,        // write every episode as CSV, for a spreadsheet
}
  where episodes or dip.is_empty(), "--dip needs --episodes",
    episodes or shortest.is_empty(), "--shortest needs --episodes",
    episodes or not csv, "--csv needs --episodes",
    not csv or shortest.is_empty(), "--shortest can't be used with --csv, which has every episode"

type Files = List<cli.File> where it.size > 0
type Seconds = Int where 0 <= it <= 86_400

// An option's last use counts. With `Seconds?`, a wrong value in an earlier one would be ignored.
type Uses = List<Seconds>

Options is cli.Cli {
  plan as "PLAN", readings as "READINGS", dip as "--dip SECONDS", shortest as "--shortest SECONDS"
}

// The ways that a run can fail. Each one holds the message for the user.
type Failure = invalid_input(Text) | read_failed(Text) | write_failed(Text)

fn read_text(file: cli.File) -> Text {
  io.read_text(file.path()) catch e { fail Failure.read_failed(e.unquoted()) }
}

fn start_survey(file: cli.File, handover: Bool) -> Survey {
  text = read_text(file)
  Survey(noise_limits.parse_plan(text), handover) catch e {
    fail Failure.invalid_input("{file}: {e}")
  }
}

fn add_readings(edit survey: Survey, file: cli.File, handover: Bool) {
  text = read_text(file)
  entries = noise_limits.parse_readings(text) catch e { fail Failure.invalid_input("{file}: {e}") }
  for entry in entries {
    add_entry(edit survey, entry) catch e {
      fail Failure.invalid_input("{file}: line {entry.line}: {e}")
    }
  }

  if handover and third_at_one_start(entries) is some(entry) {
    fail Failure.invalid_input(
      "{file}: line {entry.line}: three readings at \"{entry.site}\" start at "
        + "{format_time(entry.span.start)}, so the starts may have lost their seconds"
    )
  }
}

// Finds the first reading that starts in the same second as two earlier ones at its site. If a
// spreadsheet has dropped the seconds, a handover would keep just each minute's quietest row.
fn third_at_one_start(entries: [Entry]) -> Entry? {
  var counts = Map<Text, Map<Time, Int>>()
  for entry in entries {
    if entry.reading is none { continue }
    edit at_site = counts.get_or_insert(entry.site, Map())
    edit count = at_site.get_or_insert(entry.span.start, 0)
    count += 1
    if count == 3 { return entry }
  }

  none
}

fn add_entry(edit survey: Survey, entry: Entry) {
  match entry.reading {
    some(reading) => survey.add(entry.site, reading)
    none => survey.add_gap(entry.site, entry.span)
  }
}

fn output(survey: Survey, options: Options) -> Text {
  if not options.episodes { return noise_limits.format_report(survey.report()) }
  sites = survey.episodes(options.dip.last() else default_dip)
  if options.csv { return noise_limits.format_episodes_csv(sites) }
  noise_limits.format_episodes(sites, options.shortest.last() else default_shortest)
}

fn run(options: Options) {
  var survey = start_survey(options.plan, options.handover)
  for file in options.readings { add_readings(edit survey, file, options.handover) }
  text = output(survey, options) catch e { fail Failure.invalid_input("{e}") }
  io.with_stdout(printer => printer(text)) catch e {
    fail Failure.write_failed("the output is incomplete: {e.text()}")
  }

  if options.handover { report_overlaps(survey) }
}

// An overlap may be a mistyped date or site, and not a handover.
fn report_overlaps(survey: Survey) {
  for name, overlap in survey.overlap_details() {
    stretch = overlap.longest_stretch else continue
    log(
      "seconds measured more than once at \"{name}\": {overlap.seconds}, "
        + "the longest stretch from {format_time(stretch.start)} until {format_time(stretch.end)}"
    )
  }
}

// Prints the message on standard error, with any control characters escaped.
fn log(message: Str) { Log.line("noise: {system.unquoted_line(message)}") }

fn report_error(exit_code: u8, message: Str) -> u8 {
  log(message)
  exit_code
}

fn main() -> u8 {
  options = cli.read<Options>("noise") catch e { return cli.report(e) }
  run(options) catch failure {
    return match failure {
      :invalid_input(message) => report_error(1, message)
      :read_failed(message) => report_error(2, message)
      :write_failed(message) => report_error(3, message)
    }
  }

  0
}
