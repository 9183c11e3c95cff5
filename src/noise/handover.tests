// Which readings count with --handover, and which files it refuses.
import server/scenarios { CommandResult, run_command, write_file }
import ./main {
  Place, csv_header, example_episodes, example_report, example_shifts, handed_over, header, refused,
  section, told, with_rows_reversed, with_tool,
}

const two_at_one_start = header + """
  KEM Hospital,2026-09-25 23:00,1,80
  KEM Hospital,2026-09-25 23:00,1,
  Shivaji Park,2026-09-25 23:00,1,60
  KEM Hospital,2026-09-25 23:00,1,38

  """

fn lost_seconds(file: Str, line: Int, name: Str, start: Str) -> CommandResult {
  refused(
    1,
    "{file}: line {line}: three readings at \"{name}\" start at {start}, "
      + "so the starts may have lost their seconds",
  )
}

// Few values, so that rows often start together, or only a second or a day apart.
table Start | shown: Str            | also_typed: Str {
  midnight  | "2026-09-26 00:00"    | "2026-09-25 24:00"
  just_past | "2026-09-26 00:00:01" | "2026-09-26T00:00:01"
  next_day  | "2026-09-27 00:00"    | "2026-09-27 00:00:00"
}

type Few = Int where 1 <= it <= 3

// A row with no loudness is a gap.
data Logged { place: Place, start: Start, is_retyped: Bool, seconds: Few, loudness: Few? }

fn file_of(rows: [Logged]) -> Text {
  header
    + rows
      .map(row => {
        start = if row.is_retyped { row.start.also_typed } else { row.start.shown }
        level = if row.loudness is some(loudness) { "{30 * loudness}" } else { "" }
        "{row.place.spelled},{start},{row.seconds},{level}\n"
      })
      .join("")
}

fn has_three_together(rows: [Logged]) -> Bool {
  readings = rows.filter(row => row.loudness is not none)
  readings.group_by(row => (row.place, row.start)).any((_, together) => together.size >= 3)
}

// Which reading counts.

test "the next volunteer takes over with --handover, and is refused without it" with scenarios {
  with_tool(() => {
    ran = handed_over(example_shifts)
    expect section(ran, "KEM Hospital") == """
      KEM Hospital (silence): 42.0 dB in 480.00 measured minutes, 240.00 of them above the limit
      Period  From              Until             Measured  Level  Limit  Minutes above  Verdict
      night   2026-09-25 22:00  2026-09-26 06:00      100%   42.0   40.0         240.00  OVER
      """
    expect ran.stderr == told("KEM Hospital", 300, "2026-09-26 02:00", "2026-09-26 02:05")
    write_file("readings.csv", each(Text(example_shifts), with_rows_reversed(example_shifts)))
    expect run_command("plan.json readings.csv")
      == refused(1, `two readings at "KEM Hospital" both cover 2026-09-26 02:00`)
  })
}

test "an episode ends where a quieter reading takes over" with scenarios {
  readings = header + "Shivaji Park,2026-09-26 01:00,600,70\nShivaji Park,2026-09-26 01:05,600,44"
  with_tool(() => {
    ran = handed_over(readings, "--episodes")
    expect section(ran, "Shivaji Park") == """
      Shivaji Park (residential): 65.3 dB in 15.00 measured minutes, 5.00 of them above the limit
      Period  From              Until             Level  Loudest  Loudest at        Limit  Minutes above  Period's verdict
      night   2026-09-26 01:00  2026-09-26 01:05   70.0     70.0  2026-09-26 01:00   45.0           5.00  too little data
      """
    expect ran.stderr == told("Shivaji Park", 300, "2026-09-26 01:05", "2026-09-26 01:10")
  })
}

test "of two meters' one-second rows the quieter counts, whichever file is first" with scenarios {
  files = each("a.csv b.csv", "b.csv a.csv")
  with_tool(() => {
    write_file(
      "a.csv",
      header + """
        KEM Hospital,2026-09-25 23:00:00,1,70
        KEM Hospital,2026-09-25 23:00:01,1,72
        KEM Hospital,2026-09-25 23:00:02,1,74
        """,
    )
    write_file(
      "b.csv",
      header + """
        KEM Hospital,2026-09-25 23:00:01,1,71
        KEM Hospital,2026-09-25 23:00:02,1,75
        KEM Hospital,2026-09-25 23:00:03,1,76
        """,
    )
    expect run_command("--handover --episodes --csv plan.json {files}") == CommandResult {
      stdout: csv_header
        + "KEM Hospital,silence,night,2026-09-25 23:00:00,2026-09-25 23:00:04,73.4,76.0,"
        + "2026-09-25 23:00:03,40.0,4,too little data\n",
      stderr: told("KEM Hospital", 2, "2026-09-25 23:00:01", "2026-09-25 23:00:03"),
    }
  })
}

test "three readings hand over in turn, across a boundary" with scenarios {
  readings = header + """
    Lalbaug Market,2026-09-25 21:50,1200,80
    Lalbaug Market,2026-09-25 21:55,1200,70
    Lalbaug Market,2026-09-25 22:05,900,76.6
    """
  with_tool(() => {
    ran = handed_over(readings)
    expect section(ran, "Lalbaug Market") == """
      Lalbaug Market (commercial): 76.3 dB in 30.00 measured minutes, 25.00 of them above the limit
      Period     From              Until             Measured  Level  Limit  Minutes above  Verdict
      day        2026-09-25 06:00  2026-09-25 22:00        1%   77.4   65.0          10.00  too little data
      extension  2026-09-25 22:00  2026-09-26 01:00       11%   75.7   75.0          15.00  too little data
      """
    expect ran.stderr == told("Lalbaug Market", 1200, "2026-09-25 21:55", "2026-09-25 22:15")
  })
}

test "a one-minute check doesn't cost an all-night reading the rest of its night" with scenarios {
  (start, end) = each(("22:00", "22:01"), ("23:00", "23:01"))
  readings =
    header + "KEM Hospital,2026-09-25 22:00,28800,60\nKEM Hospital,2026-09-25 {start},60,38"
  with_tool(() => {
    ran = handed_over(readings)
    expect section(ran, "KEM Hospital") == """
      KEM Hospital (silence): 60.0 dB in 480.00 measured minutes, 479.00 of them above the limit
      Period  From              Until             Measured  Level  Limit  Minutes above  Verdict
      night   2026-09-25 22:00  2026-09-26 06:00      100%   60.0   40.0         479.00  OVER
      """
    expect ran.stderr == told("KEM Hospital", 60, "2026-09-25 {start}", "2026-09-25 {end}")
  })
}

test "a gap row takes over from nothing, and isn't an overlap" with scenarios {
  readings = header + "KEM Hospital,2026-09-25 23:00,120,70\nKEM Hospital,2026-09-25 23:01,120,"
  with_tool(() => {
    ran = handed_over(readings)
    expect section(ran, "KEM Hospital").lines()[0]
      == "KEM Hospital (silence): 70.0 dB in 2.00 measured minutes, 2.00 of them above the limit"
    expect ran.stderr.is_empty()
  })
}

test "the example's output is the same with --handover, however often it's given" with scenarios {
  (options, expected) =
    each(("--handover", example_report), ("--handover --episodes", example_episodes))
  times = each(1, 2, 3)
  overlaps = told("Lalbaug Market", 14400, "2026-09-25 21:30", "2026-09-26 01:30")
    + told("Shivaji Park", 53400, "2026-09-25 22:30", "2026-09-26 06:00")
    + told("KEM Hospital", 28800, "2026-09-25 22:00", "2026-09-26 06:00")
  with_tool(() => {
    expect run_command("{options} plan.json" + " readings.csv".repeat(times))
      == CommandResult { stdout: expected, stderr: if times > 1 { overlaps } else { "" } }
  })
}

// Which files are refused.

test "other mistakes are refused with --handover, and no overlap is told" with scenarios {
  row = each(
    "Juhu,2026-09-25 22:00,60,50",
    "KEM Hospital,2026-09-25 22:00,60,999",
    "KEM Hospital,2062-09-25 22:00,60,50",
  )
  with_tool(() => {
    write_file("more.csv", header + row)
    ran = run_command("--handover plan.json readings.csv readings.csv more.csv")
    expect ran.exit_code == 1 and ran == run_command("plan.json readings.csv more.csv")
  })
}

test "with --handover, a file with three readings that start together is refused" with scenarios {
  rows = two_at_one_start.replace(",38", each(",38", ",80"))
  options = each("--handover", "--handover --episodes", "--handover --episodes --csv")
  with_tool(() => {
    write_file("hour.csv", rows + "KEM Hospital,2026-09-25 23:00,1,80")
    expect run_command("{options} plan.json hour.csv")
      == lost_seconds("hour.csv", 6, "KEM Hospital", "2026-09-25 23:00")
    expect run_command("plan.json hour.csv")
      == refused(1, `two readings at "KEM Hospital" both cover 2026-09-25 23:00`)
  })
}

test "three readings with one start come after their file's other mistakes, and before the next's"
    with scenarios {
  three = header + "KEM Hospital,2026-09-25 23:00,1,80\n".repeat(3)
  juhu = "Juhu,2026-09-25 23:00,1,60\n"
  with_tool(() => {
    write_file("a.csv", three + juhu)
    expect run_command("--handover plan.json a.csv")
      == refused(1, `a.csv: line 5: the site "Juhu" isn't in the plan`)
    write_file("a.csv", three)
    write_file("b.csv", header + juhu)
    expect run_command("--handover plan.json a.csv b.csv")
      == lost_seconds("a.csv", 4, "KEM Hospital", "2026-09-25 23:00")
  })
}

// README.md gives this limit. The rows began 30 seconds apart.
test "30-second rows that have lost their seconds are accepted, and the quieter of each pair counts"
    with scenarios {
  readings = header + """
    KEM Hospital,2026-09-25 23:00,30,80
    KEM Hospital,2026-09-25 23:00,30,38
    KEM Hospital,2026-09-25 23:01,30,38
    KEM Hospital,2026-09-25 23:01,30,80
    """
  with_tool(() => {
    ran = handed_over(readings)
    expect section(ran, "KEM Hospital").lines()[0]
      == "KEM Hospital (silence): 38.0 dB in 1.00 measured minutes, 0.00 of them above the limit"
    expect ran.stderr == told("KEM Hospital", 60, "2026-09-25 23:00", "2026-09-25 23:00:30")
  })
}

test "two readings may start together in a file, however often it's given" with scenarios {
  times = each(1, 3)
  with_tool(() => {
    write_file("hour.csv", two_at_one_start)
    ran = run_command("--handover plan.json" + " hour.csv".repeat(times))
    expect ran.exit_code == 0
    expect section(ran, "KEM Hospital").lines()[0]
      == "KEM Hospital (silence): 38.0 dB in 0.02 measured minutes, 0.00 of them above the limit"
    expect ran.stderr.ends_with(told("KEM Hospital", 1, "2026-09-25 23:00", "2026-09-25 23:00:01"))
  })
}

test "with --handover, files are refused just if one has three readings that start together" (
  first: List<Logged>,
  second: List<Logged>,
) with scenarios {
  with_tool(() => {
    write_file("a.csv", file_of(first))
    write_file("b.csv", file_of(second))
    ran = run_command("--handover plan.json a.csv b.csv a.csv")
    for (file, rows) in [("a.csv", first), ("b.csv", second)] {
      for index, row in rows {
        if has_three_together(rows[..index + 1]) {
          expect ran == lost_seconds(file, index + 2, row.place.spelled, row.start.shown)
          return
        }
      }
    }

    expect ran.exit_code == 0
  })
}
