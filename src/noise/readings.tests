// How the command reads a CSV file, and which rows it refuses.
import server/scenarios { CommandResult, run_command, write_file }
import ./main {
  example_readings, example_report, header, quiet_night, refused, run_on, section, with_tool,
}

const one_loud_minute =
  "KEM Hospital (silence): 70.0 dB in 1.00 measured minutes, 1.00 of them above the limit"

fn with_notes(first: Str, last: Str) -> Text {
  """
    site,start,seconds,level,notes
    KEM Hospital,2026-09-25 22:00,21600,38,{first}
    KEM Hospital,2026-09-26 04:00,3600,95,
    KEM Hospital,2026-09-26 05:00,3600,38,{last}

    """
}

// Files and rows.

test "the readings may be spread over files, in any order" with scenarios {
  rows = example_readings.lines()[1..].reversed()
  with_tool(() => {
    write_file("a.csv", header + rows[..5].join("\n"))
    write_file("b.csv", header + rows[5..].join("\n"))
    expect run_command("plan.json a.csv b.csv") == CommandResult { stdout: example_report }
  })
}

test "a mistake in the readings is reported with its place, and nothing is judged" with scenarios {
  (row, message) = each(
    ("Juhu,2026-09-25 22:00,60,50", `more.csv: line 2: the site "Juhu" isn't in the plan`),
    ("Juhu,2026-09-25 22:00,60,", `more.csv: line 2: the site "Juhu" isn't in the plan`),
    ("KEM Hospital,2026-09-27 22:00,-60,50", "more.csv: line 2: seconds must be 1 or more"),
    (
      "KEM Hospital,2026-09-25 23:00,60,50",
      `two readings at "KEM Hospital" both cover 2026-09-25 23:00`,
    ),
  )
  with_tool(() => {
    write_file("more.csv", header + row)
    expect run_command("plan.json readings.csv more.csv") == refused(1, message)
  })
}

test "a blank row is skipped, however many cells it has, and counts as a line" with scenarios {
  readings = " \n{header},,\nKEM Hospital,2026-09-25 23:00,60,70\n\t\n, ,\"\",,,\n"
  with_tool(() => {
    expect section(run_on(readings), "KEM Hospital").lines()[0] == one_loud_minute
    write_file("readings.csv", readings + "KEM Hospital,,")
    ran = run_command("plan.json readings.csv")
    expect ran.exit_code == 1 and ran.stdout.is_empty()
    expect ran.stderr.contains("a different number of cells") and ran.stderr.contains("line 7")
  })
}

test "a wrong header is refused at its own line, after any blank rows" with scenarios {
  with_tool(() => {
    write_file("readings.csv", "\n \n,,\nsite,start,level\n")
    expect run_command("plan.json readings.csv") == refused(
      1,
      "readings.csv: line 4: the first row must name the columns site, start, seconds and level",
    )
  })
}

// Quotes.

test "a quoted note on one line is accepted, with CRLF line ends" with scenarios {
  readings = with_notes(`"dhol, 12"" speaker"`, "").replace("\n", "\r\n")
  with_tool(() => {
    expect section(run_on(readings), "KEM Hospital") == """
      KEM Hospital (silence): 86.0 dB in 480.00 measured minutes, 60.00 of them above the limit
      Period  From              Until             Measured  Level  Limit  Minutes above  Verdict
      night   2026-09-25 22:00  2026-09-26 06:00      100%   86.0   40.0          60.00  OVER
      """
  })
}

test "spaces and tabs beside a quoted cell are ignored, in the header too" with scenarios {
  readings = """
    "site", "start", "seconds", "level"
    "KEM Hospital" , "2026-09-25 23:00", 60, "70"
    """
  padded = readings.replace(", ", each(", ", "\t,\t"))
  with_tool(() => {
    expect section(run_on(padded), "KEM Hospital").lines()[0] == one_loud_minute
  })
}

test "stray quotes in the notes are refused, and hide no rows" with scenarios {
  (first, last) = each((`"`, `"`), (`"dhol starts`, `speaker 12"`))
  with_tool(() => {
    write_file("readings.csv", with_notes(first, last))
    expect run_command("plan.json readings.csv") == refused(
      1,
      "readings.csv: line 2: a cell can't have a line break, so look for a stray quote",
    )
  })
}

test "a quote after a space hides no rows" with scenarios {
  with_tool(() => {
    write_file(
      "readings.csv",
      """
        site,start,seconds,level,note
        KEM Hospital,2026-09-25 23:00,60,70, "drums
        KEM Hospital,2026-09-25 23:01,60,90, stop"
        """,
    )
    ran = run_command("plan.json readings.csv")
    expect ran.exit_code == 1 and ran.stdout.is_empty() and ran.stderr.contains("line 2")
  })
}

test "a quote that's never closed is named before an earlier mistake" with scenarios {
  readings = header + """
    KEM Hospital,2026-09-25 23:00,60,loud
    , ,
    "KEM Hospital,2026-09-25 23:01,60,70
    """
  with_tool(() => {
    write_file("readings.csv", readings)
    expect run_command("plan.json readings.csv") == refused(
      1,
      "readings.csv: line 4: a cell can't have a line break, so look for a stray quote",
    )
  })
}

// How many days a site's rows may span.

test "a mistyped year that is within the limit shows as a run of unmeasured periods"
    with scenarios {
  with_tool(() => {
    write_file("more.csv", header + "KEM Hospital,2029-09-25 22:00,60,50")
    ran = run_command("plan.json readings.csv more.csv")
    expect ran.stdout.contains("periods  2026-09-26 06:00  2029-09-25 22:00")
    expect ran.stdout.lines().size == example_report.lines().size + 2
  })
}

test "a site's rows may span 3,660 days" with scenarios {
  readings = header + quiet_night + "KEM Hospital,2036-10-02 21:00,3600,\n"
  with_tool(() => {
    expect section(run_on(readings), "KEM Hospital") == """
      KEM Hospital (silence): 38.0 dB in 480.00 measured minutes, 0.00 of them above the limit
      Period        From              Until             Measured  Level  Limit  Minutes above  Verdict
      night         2026-09-25 22:00  2026-09-26 06:00      100%   38.0   40.0           0.00  within
      7319 periods  2026-09-26 06:00  2036-10-02 22:00        0%      -      -              -  too little data
      """
  })
}

test "a site's rows are refused if they span any more, in one file or two" with scenarios {
  (row, end) = each(
    ("KEM Hospital,2036-10-02 21:00,3601,\n", "2036-10-02 22:00:01"),
    ("KEM Hospital,9026-09-26 22:00,3600,50\n", "9026-09-26 23:00"),
  )
  files = each("both.csv", "night.csv late.csv", "late.csv night.csv")
  with_tool(() => {
    write_file("both.csv", header + quiet_night + row)
    write_file("night.csv", header + quiet_night)
    write_file("late.csv", header + row)
    expect run_command("plan.json {files}") == refused(
      1,
      "the rows at \"KEM Hospital\" span more than 3,660 days, from 2026-09-25 22:00 to {end}",
    )
  })
}
