// The command's tests run the real main on a simulated machine. Each subject has a file in this
// folder. This one has the fixtures and helpers that they share, and then the tests of a run as a
// whole.
import server/scenarios { CommandResult, run_command, start_command, write_file }

pub const example_plan: Str = embed "../../example/plan.json"
pub const example_readings: Str = embed "../../example/readings.csv"
pub const example_report: Str = embed "../../example/report.txt"
pub const example_episodes: Str = embed "../../example/episodes.txt"
pub const example_drums: Str = embed "../../example/drums.csv"
pub const example_shifts: Str = embed "../../example/shifts.csv"

pub const header = "site,start,seconds,level\n"

pub const csv_header =
  "site,zone,period,from,until,level,loudest,loudest_at,limit,seconds_above,period_verdict\n"

pub const quiet_night = "KEM Hospital,2026-09-25 22:00,28800,38\n"
pub const failed_extension = "Shivaji Park,2026-09-25 22:00,7200,\n"

// The sites of generated rows, in the plan's order.
pub table Place | spelled: Str {
  park          | "Shivaji Park"
  hospital      | "KEM Hospital"
}

// Runs the scene on a machine that has the example's plan.json and readings.csv.
pub fn with_tool(scene: fn()) {
  scenarios.run(main, autostart: false, () => {
    write_file("plan.json", example_plan)
    write_file("readings.csv", example_readings)
    scene()
  })
}

pub fn refused(exit_code: u8, message: Str) -> CommandResult {
  CommandResult { exit_code, stderr: "noise: {message}\n" }
}

// Runs the command on these readings, and checks that it succeeds. Only --handover may then have
// anything to say on standard error.
pub fn run_on(readings: Str, options: Str = "") -> CommandResult {
  write_file("readings.csv", readings)
  ran = run_command("plan.json readings.csv {options}".trim())
  expect ran.exit_code == 0 and (ran.stderr.is_empty() or options.contains("--handover"))
  ran
}

// Returns what was printed about one site.
pub fn section(ran: CommandResult, name: Str) -> Text {
  ran.stdout.split_text("\n\n").first_where(part => part.starts_with(name))
    else panic("no such site")
}

pub fn with_rows_reversed(readings: Str) -> Text {
  header + readings.lines()[1..].reversed().join("\n")
}

// The line on standard error for a site that has an overlap.
pub fn told(name: Str, seconds: Int, start: Str, end: Str) -> Text {
  "noise: seconds measured more than once at \"{name}\": {seconds}, "
    + "the longest stretch from {start} until {end}\n"
}

// Runs --handover on the readings, and checks that the order of their rows doesn't matter.
pub fn handed_over(readings: Str, options: Str = "") -> CommandResult {
  ran = run_on(readings, "--handover {options}")
  expect run_on(with_rows_reversed(readings), "--handover {options}") == ran
  ran
}

test "a missing file or operand exits with 2" with scenarios {
  with_tool(() => {
    expect run_command("plan.json x.csv") == refused(2, "x.csv: no such file or folder")
    expect run_command("plan.json").exit_code == 2
  })
}

test "options are checked before any file is read" with scenarios {
  with_tool(() => {
    expect run_command("--dip 5 missing.json missing.csv")
      == refused(2, "--dip needs --episodes (see --help)")
  })
}

// Changes one byte of a valid input, or truncates the input there.
test "damaged input gives either a whole report or a message" (
  is_plan: Bool,
  position: u16,
  new_byte: u8?,
) with scenarios {
  var input = if is_plan { copy example_plan.bytes } else { copy example_readings.bytes }
  index = Int(position) % input.size
  if new_byte is some(byte) { input[index] = byte } else { input.truncate(index) }
  with_tool(() => {
    write_file(if is_plan { "plan.json" } else { "readings.csv" }, input)
    ran = run_command("plan.json readings.csv")
    if ran.exit_code == 0 {
      expect ran.stdout.contains("Extensions in 2026") and ran.stderr.is_empty()
    } else {
      expect ran.exit_code == if input.utf8() is none { 2 } else { 1 }
      expect ran.stdout.is_empty() and ran.stderr.starts_with("noise: ")
    }
  })
}

test "a reader that goes away ends the tool with 141" with scenarios {
  with_tool(() => {
    process = start_command("plan.json readings.csv")
    process.close_output()
    expect process.wait_for_exit(1m) == 141
  })
}
