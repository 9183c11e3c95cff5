// What --episodes prints, as text and as CSV, and the options that go with it.
import server/scenarios { CommandResult, run_command, write_file }
import ./main {
  csv_header, example_drums, example_episodes, example_plan, failed_extension, header, refused,
  run_on, with_rows_reversed, with_tool,
}

const no_market = "Lalbaug Market (commercial): no readings\n\n"
const no_market_or_park = no_market + "Shivaji Park (residential): no readings\n\n"

const nothing_loud = header + "KEM Hospital,2026-09-25 22:00,28800,40\n" + failed_extension

const pausing_drums = header + """
  KEM Hospital,2026-09-25 23:00,60,70
  KEM Hospital,2026-09-25 23:01,10,40
  KEM Hospital,2026-09-25 23:01:10,120,80
  KEM Hospital,2026-09-25 23:03:10,11,35
  KEM Hospital,2026-09-25 23:03:21,60,80
  KEM Hospital,2026-09-25 23:04:21,5,35
  """

fn episodes_of(readings: Str, options: Str = "") -> Text {
  run_on(readings, "--episodes {options}").stdout
}

fn expect_wrong_option(options: Str, name: Str) {
  with_tool(() => {
    ran = run_command("plan.json readings.csv {options}")
    expect ran.exit_code == 2 and ran.stdout.is_empty() and ran.stderr.lines()[0].contains(name)
  })
}

test "the example gives its episodes" with scenarios {
  with_tool(() => {
    expect run_command("--episodes plan.json readings.csv")
      == CommandResult { stdout: example_episodes }
  })
}

test "an episode carries on through a dip of up to 10 seconds, or as --dip says" with scenarios {
  readings = each(Text(pausing_drums), with_rows_reversed(pausing_drums))
  top = no_market_or_park
    + "KEM Hospital (silence): 78.4 dB in 4.43 measured minutes, 4.00 of them above the limit\n"
  with_tool(() => {
    expect episodes_of(readings) == top + """
      Period  From                 Until                Level  Loudest  Loudest at           Limit  Minutes above  Period's verdict
      night   2026-09-25 23:00     2026-09-25 23:03:10   78.2     80.0  2026-09-25 23:01:10   40.0           3.00  too little data
      night   2026-09-25 23:03:21  2026-09-25 23:04:21   80.0     80.0  2026-09-25 23:03:21   40.0           1.00  too little data

      """
    expect episodes_of(readings, "--dip 11") == top + """
      Period  From              Until                Level  Loudest  Loudest at           Limit  Minutes above  Period's verdict
      night   2026-09-25 23:00  2026-09-25 23:04:21   78.5     80.0  2026-09-25 23:01:10   40.0           4.00  too little data

      """
    expect episodes_of(readings, "--dip 0") == top + """
      Period  From                 Until                Level  Loudest  Loudest at           Limit  Minutes above  Period's verdict
      night   2026-09-25 23:00     2026-09-25 23:01      70.0     70.0  2026-09-25 23:00      40.0           1.00  too little data
      night   2026-09-25 23:01:10  2026-09-25 23:03:10   80.0     80.0  2026-09-25 23:01:10   40.0           2.00  too little data
      night   2026-09-25 23:03:21  2026-09-25 23:04:21   80.0     80.0  2026-09-25 23:03:21   40.0           1.00  too little data

      """
  })
}

test "an unmeasured second ends an episode, and a gap row over a reading doesn't" with scenarios {
  readings = header + """
    KEM Hospital,2026-09-25 23:00,120,70
    KEM Hospital,2026-09-25 23:00:30,10,
    KEM Hospital,2026-09-25 23:02:01,120,70
    """
  options = each("", "--dip 0", "--dip 86400")
  with_tool(() => {
    expect episodes_of(readings, options) == no_market_or_park + """
      KEM Hospital (silence): 70.0 dB in 4.00 measured minutes, 4.00 of them above the limit
      Period  From                 Until                Level  Loudest  Loudest at           Limit  Minutes above  Period's verdict
      night   2026-09-25 23:00     2026-09-25 23:02      70.0     70.0  2026-09-25 23:00      40.0           2.00  too little data
      night   2026-09-25 23:02:01  2026-09-25 23:04:01   70.0     70.0  2026-09-25 23:02:01   40.0           2.00  too little data

      """
  })
}

test "episodes with fewer than 60 loud seconds, or --shortest, are only counted" with scenarios {
  top = no_market
    + "Shivaji Park (residential): 68.0 dB in 2.58 measured minutes, 2.42 of them above the limit\n"
  bottom = "\n\nKEM Hospital (silence): no readings\n"
  with_tool(() => {
    expect episodes_of(example_drums)
      == top
        + """
          Period  From              Until             Level  Loudest  Loudest at        Limit  Minutes above  Period's verdict
          night   2026-09-26 00:00  2026-09-26 00:01   70.0     70.0  2026-09-26 00:00   45.0           1.00  too little data
          Short episodes not listed: 2, with 1.42 minutes above
          """
        + bottom
    expect episodes_of(example_drums, "--shortest 30")
      == top
        + """
          Period     From                 Until                Level  Loudest  Loudest at           Limit  Minutes above  Period's verdict
          extension  2026-09-25 23:59:30  2026-09-26 00:00      70.0     70.0  2026-09-25 23:59:30   55.0           0.50  too little data
          night      2026-09-26 00:00     2026-09-26 00:01      70.0     70.0  2026-09-26 00:00      45.0           1.00  too little data
          night      2026-09-26 02:00     2026-09-26 02:01:05   60.3     62.0  2026-09-26 02:00:40   45.0           0.92  too little data
          """
        + bottom
    expect episodes_of(example_drums, "--shortest 61")
      == top + "Short episodes not listed: 3, with 2.42 minutes above" + bottom
  })
}

test "short episodes are added up before they're rounded" with scenarios {
  readings = header + """
    KEM Hospital,2026-09-25 23:00,1,70
    KEM Hospital,2026-09-25 23:10,1,70
    KEM Hospital,2026-09-25 23:20,1,70
    """
  with_tool(() => {
    expect episodes_of(readings) == no_market_or_park + """
      KEM Hospital (silence): 70.0 dB in 0.05 measured minutes, 0.05 of them above the limit
      Short episodes not listed: 3, with 0.05 minutes above

      """
  })
}

test "--csv has every episode, and quotes a name that needs it" with scenarios {
  (in_plan, cell) =
    each((`"Shivaji Park"`, "Shivaji Park"), (`"Park, \"north\" gate"`, `"Park, ""north"" gate"`))
  with_tool(() => {
    write_file("plan.json", example_plan.replace(`"Shivaji Park"`, in_plan))
    expect episodes_of(example_drums.replace("Shivaji Park", cell), "--csv") == csv_header + """
      {cell},residential,extension,2026-09-25 23:59:30,2026-09-26 00:00:00,70.0,70.0,2026-09-25 23:59:30,55.0,30,too little data
      {cell},residential,night,2026-09-26 00:00:00,2026-09-26 00:01:00,70.0,70.0,2026-09-26 00:00:00,45.0,60,too little data
      {cell},residential,night,2026-09-26 02:00:00,2026-09-26 02:01:05,60.3,62.0,2026-09-26 02:00:40,45.0,55,too little data

      """
  })
}

test "a site with no episodes has just its first line, and no rows of CSV" with scenarios {
  with_tool(() => {
    expect episodes_of(nothing_loud)
      == no_market_or_park
        + "KEM Hospital (silence): 40.0 dB in 480.00 measured minutes, 0.00 of them above the limit\n"
    expect episodes_of(nothing_loud, "--csv") == csv_header
  })
}

test "episodes are refused with the report's message, and nothing is printed" with scenarios {
  options = each("--episodes", "--episodes --csv")
  files = each("readings.csv readings.csv", "readings.csv juhu.csv", "readings.csv late.csv")
  with_tool(() => {
    write_file("juhu.csv", header + "Juhu,2026-09-25 22:00,60,50")
    write_file("late.csv", header + "KEM Hospital,2062-09-25 22:00,60,50")
    ran = run_command("{options} plan.json {files}")
    expect ran.exit_code == 1 and ran.stdout.is_empty()
    expect ran == run_command("plan.json {files}")
  })
}

// The options.

test "--dip and --shortest take only whole numbers from 0 to 86400" with scenarios {
  name = each("--dip", "--shortest")
  value = each("-1", "1.5", "86401", "ten", "10s", "1e3", "99999999999999999999", "")
  expect_wrong_option("--episodes {name} {value}".trim(), name)
}

test "an option's last value counts, and the others are checked too" with scenarios {
  with_tool(() => {
    expect episodes_of(pausing_drums, "--dip 0 --dip 11") == episodes_of(pausing_drums, "--dip 11")
    expect run_command("plan.json readings.csv --episodes --dip 1.5 --dip 5")
      == refused(2, "--dip has to be an integer (see --help)")
    expect run_command("plan.json readings.csv --episodes --shortest -1 --shortest 5")
      == refused(2, "--shortest must be 0 to 86400 (see --help)")
  })
}

test "an option for episodes needs --episodes, even with its default value" with scenarios {
  (name, value) = each(("--dip", " 10"), ("--shortest", " 60"), ("--csv", ""))
  expect_wrong_option(name + value, name)
}

test "--shortest is refused with --csv" with scenarios {
  expect_wrong_option("--episodes --csv --shortest 30", "--shortest")
}
