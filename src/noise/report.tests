// What the command's report says.
import server/scenarios { CommandResult, run_command, write_file }
import ./main { example_report, failed_extension, header, quiet_night, run_on, section, with_tool }

test "the example gives its report" with scenarios {
  with_tool(() => {
    expect run_command("plan.json readings.csv") == CommandResult { stdout: example_report }
  })
}

test "readings are rounded before they're averaged" with scenarios {
  readings = header + """
    Shivaji Park,2026-09-27 22:00,14400,45.05
    Shivaji Park,2026-09-28 02:00,14400,44.96
    """
  with_tool(() => {
    expect section(run_on(readings), "Shivaji Park") == """
      Shivaji Park (residential): 45.1 dB in 480.00 measured minutes, 240.00 of them above the limit
      Period  From              Until             Measured  Level  Limit  Minutes above  Verdict
      night   2026-09-27 22:00  2026-09-28 06:00      100%   45.1   45.0         240.00  OVER
      """
  })
}

test "a New Year's Eve uses one extension, and the next night uses the next year's" with scenarios {
  plan = """
    \{"extensions_per_year": 1, "sites": \{"Park": "homes"},
      "zones": \{"homes": \{"day": 55, "night": 45, "extension": 70}},
      "extensions": [
        \{"name": "Fair", "zones": ["homes"], "from": "2027-01-01 22:00", "until": "2027-01-01 23:00"},
        \{"name": "Party", "zones": ["homes"], "from": "2027-01-01 00:00", "until": "2027-01-01 01:00"},
        \{"name": "Eve", "zones": ["homes"], "from": "2026-12-31 06:00", "until": "2026-12-31 24:00"}]}
    """
  with_tool(() => {
    write_file("plan.json", plan)
    write_file("readings.csv", header + "Park,2026-12-31 22:00,28800,60")
    expect run_command("plan.json readings.csv") == CommandResult {
      stdout: """
        Park (homes): 60.0 dB in 480.00 measured minutes, 300.00 of them above the limit
        Period     From              Until             Measured  Level  Limit  Minutes above  Verdict
        extension  2026-12-31 22:00  2027-01-01 01:00      100%   60.0   70.0           0.00  within
        night      2027-01-01 01:00  2027-01-01 06:00      100%   60.0   45.0         300.00  OVER

        Extensions in 2026: 1 of 1 used
        Night of 2026-12-31  granted  Party, Eve

        Extensions in 2027: 1 of 1 used
        Night of 2027-01-01  granted  Fair

        """,
    }
  })
}

// Gap rows.

test "a period in which the meter failed is marked, though it's before the first reading"
    with scenarios {
  readings = header + failed_extension + "Shivaji Park,2026-09-26 00:00,21600,41\n"
  with_tool(() => {
    expect section(run_on(readings), "Shivaji Park") == """
      Shivaji Park (residential): 41.0 dB in 360.00 measured minutes, 0.00 of them above the limit
      Period     From              Until             Measured  Level  Limit  Minutes above  Verdict
      extension  2026-09-25 22:00  2026-09-26 00:00        0%      -   55.0              -  too little data
      night      2026-09-26 00:00  2026-09-26 06:00      100%   41.0   45.0           0.00  within
      """
  })
}

test "a site with only a gap has no readings, and the gap's period" with scenarios {
  with_tool(() => {
    write_file("readings.csv", header + failed_extension)
    ran = run_command("plan.json readings.csv")
    expect ran.stdout.cut_text("\nExtensions in").0 == """
      Lalbaug Market (commercial): no readings

      Shivaji Park (residential): no readings
      Period     From              Until             Measured  Level  Limit  Minutes above  Verdict
      extension  2026-09-25 22:00  2026-09-26 00:00        0%      -   55.0              -  too little data

      KEM Hospital (silence): no readings

      """
  })
}

test "a gap after the last reading is listed up to its end" with scenarios {
  readings =
    header + "Shivaji Park,2026-09-25 22:00,7200,52\nShivaji Park,2026-09-26 00:00,79200,\n"
  with_tool(() => {
    expect section(run_on(readings), "Shivaji Park") == """
      Shivaji Park (residential): 52.0 dB in 120.00 measured minutes, 0.00 of them above the limit
      Period     From              Until             Measured  Level  Limit  Minutes above  Verdict
      extension  2026-09-25 22:00  2026-09-26 00:00      100%   52.0   55.0           0.00  within
      2 periods  2026-09-26 00:00  2026-09-26 22:00        0%      -      -              -  too little data
      """
  })
}

test "a gap inside a reading changes nothing" with scenarios {
  readings = header + quiet_night + "KEM Hospital,2026-09-25 23:00,21600,\n"
  with_tool(() => {
    expect section(run_on(readings), "KEM Hospital") == """
      KEM Hospital (silence): 38.0 dB in 480.00 measured minutes, 0.00 of them above the limit
      Period  From              Until             Measured  Level  Limit  Minutes above  Verdict
      night   2026-09-25 22:00  2026-09-26 06:00      100%   38.0   40.0           0.00  within
      """
  })
}
