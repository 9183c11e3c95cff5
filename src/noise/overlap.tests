// The line that --handover writes to standard error for a site that has an overlap.
import noise_limits { format_time }
import server/scenarios { run_command, write_file }
import ./main { Place, example_plan, example_shifts, handed_over, header, section, told, with_tool }

// These lie in 30 seconds around the end of a night, so that they often touch, overlap and tie.
type Offset = Int where 0 <= it <= 20
type Length = Int where 1 <= it <= 10
data Shift { place: Place, offset: Offset, length: Length, is_gap: Bool }

fn near_dawn(offset: Int) -> Text {
  first = noise_limits.parse_time("2026-09-26 05:59:50") else panic("that's a time")
  format_time(first + offset)
}

// Works out a site's line on standard error, second by second.
fn expected_line(place: Place, shifts: [Shift]) -> Text {
  readings = shifts.filter(one => one.place == place and not one.is_gap)
  var total = 0, run = 0, longest = 0, end = 0
  for second in 0..30 {
    covering = readings.count(one => one.offset <= second < one.offset + one.length)
    run = if covering > 1 { run + 1 } else { 0 }
    if run > 0 { total += 1 }
    if run > longest {
      longest = run
      end = second + 1
    }
  }

  if total == 0 { return "" }
  told(place.spelled, total, near_dawn(end - longest), near_dawn(end))
}

test "a night that a mistyped date replaced is told as the longest stretch" with scenarios {
  readings = header + """
    KEM Hospital,2026-09-24 22:00,14700,38
    KEM Hospital,2026-09-25 02:00,14400,44
    KEM Hospital,2026-09-25 22:00,28800,70
    KEM Hospital,2026-09-25 22:00,28800,38
    """
  with_tool(() => {
    ran = handed_over(readings)
    expect section(ran, "KEM Hospital") == """
      KEM Hospital (silence): 40.4 dB in 960.00 measured minutes, 240.00 of them above the limit
      Period  From              Until             Measured  Level  Limit  Minutes above  Verdict
      night   2026-09-24 22:00  2026-09-25 06:00      100%   42.0   40.0         240.00  OVER
      day     2026-09-25 06:00  2026-09-25 22:00        0%      -   50.0              -  too little data
      night   2026-09-25 22:00  2026-09-26 06:00      100%   38.0   40.0           0.00  within
      """
    expect ran.stderr == told("KEM Hospital", 29100, "2026-09-25 22:00", "2026-09-26 06:00")
  })
}

test "a stretch runs on across periods and readings, and the earlier of two is told"
    with scenarios {
  readings = header + """
    Shivaji Park,2026-09-26 05:50,600,70
    Shivaji Park,2026-09-26 05:55,600,44
    Shivaji Park,2026-09-26 06:00,600,50
    Shivaji Park,2026-09-26 08:00,600,60
    Shivaji Park,2026-09-26 08:00,600,60
    """
  with_tool(() => {
    expect handed_over(readings).stderr
      == told("Shivaji Park", 1200, "2026-09-26 05:55", "2026-09-26 06:05")
  })
}

test "an overlap is told with its site's whole name, which can't control the terminal"
    with scenarios {
  long = "दादर".repeat(200)
  (in_plan, cell, shown) =
    each((long, long, long), (Text(`a\u001b`), Text("a\u{1b}"), Text(`a\x1b`)))
  with_tool(() => {
    write_file("plan.json", example_plan.replace("KEM Hospital", in_plan))
    expect handed_over(example_shifts.replace("KEM Hospital", cell)).stderr
      == told(shown, 300, "2026-09-26 02:00", "2026-09-26 02:05")
  })
}

// Each row has a file of its own, since any number of them may start together.
test "each site's line has the stretch that a slow search finds" (shifts: List<Shift>)
    with scenarios {
  with_tool(() => {
    write_file("none.csv", header)
    var command = "--handover plan.json none.csv"
    for index, one in shifts {
      level = if one.is_gap { "" } else { "60" }
      row = "{one.place.spelled},{near_dawn(one.offset)},{one.length},{level}"
      write_file("{index}.csv", header + row)
      command += " {index}.csv"
    }

    ran = run_command(command)
    expect ran.exit_code == 0
    expect ran.stderr == expected_line(:park, shifts) + expected_line(:hospital, shifts)
  })
}
