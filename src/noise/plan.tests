// Which plans the command accepts, and what it says of the others.
import server/scenarios { CommandResult, run_command, write_file }
import ./main { example_plan, example_report, header, refused, run_on, section, with_tool }

const park_all_night = header + "Shivaji Park,2026-09-25 22:00,28800,52\n"

// The example's plan, with another end for Anant Chaturdashi in the residential zone.
fn plan_until(end: Str) -> Text { example_plan.replace("2026-09-25 24:00", end) }

fn runs_on(name: Str) -> CommandResult {
  refused(1, "plan.json: the extension \"{name}\" runs on after its night ends (midnight is 24:00)")
}

test "a mistake in the plan is reported" with scenarios {
  (right, wrong, message) = each(
    (`: "silence"`, `: "quiet"`, `"KEM Hospital" names the zone "quiet", which has no limits`),
    (`["residential"]`, "[]", `the extension "Anant Chaturdashi" names no zones`),
    ("11-08 24:00", "11-09 24:00", `the extension "Diwali" must have hours in exactly one night`),
    ("11-08 24:00", "11-08 00:00", `the extension "Diwali" must end after it starts`),
  )
  with_tool(() => {
    write_file("plan.json", example_plan.replace(right, wrong))
    expect run_command("plan.json readings.csv") == refused(1, "plan.json: {message}")
  })
}

test "a site whose name ends in a space is refused in the plan" with scenarios {
  name = each("Juhu ", "KEM Hospital ")
  with_tool(() => {
    write_file("plan.json", example_plan.replace(`"Lalbaug Market"`, "\"{name}\""))
    write_file("readings.csv", header + "{name},2026-09-25 22:00,28800,50")
    expect run_command("plan.json readings.csv")
      == refused(1, "plan.json: the site \"{name}\" can't have a space at either end of its name")
  })
}

test "an extension with hours in several nights, or in none, is refused for that" with scenarios {
  plan = each(
    plan_until("2026-09-26 23:00"),
    plan_until("2026-09-27 12:00"),
    plan_until("2026-09-25 12:00").replace("2026-09-25 22:00", "2026-09-25 08:00"),
  )
  with_tool(() => {
    write_file("plan.json", plan)
    expect run_command("plan.json readings.csv") == refused(
      1,
      `plan.json: the extension "Anant Chaturdashi" must have hours in exactly one night`,
    )
  })
}

test "an extension that ends after its night is refused" with scenarios {
  end = each("2026-09-26 12:00", "2026-09-26 06:00:01", "2026-09-26 22:00")
  with_tool(() => {
    write_file("plan.json", plan_until(end))
    write_file("readings.csv", park_all_night)
    expect run_command("plan.json readings.csv") == runs_on("Anant Chaturdashi")
  })
}

test "an extension that ends after its night is refused, though it wouldn't be granted"
    with scenarios {
  with_tool(() => {
    write_file("plan.json", example_plan.replace("2026-11-08 24:00", "2026-11-09 12:00"))
    expect run_command("plan.json readings.csv") == runs_on("Diwali")
  })
}

test "an extension with hours in several nights is named before an earlier one that runs on"
    with scenarios {
  plan = example_plan
    .replace("2026-09-19 24:00", "2026-09-20 12:00")
    .replace("2026-11-08 24:00", "2026-11-09 24:00")
  with_tool(() => {
    write_file("plan.json", plan)
    expect run_command("plan.json readings.csv")
      == refused(1, `plan.json: the extension "Diwali" must have hours in exactly one night`)
  })
}

test "an extension may end just as the day starts" with scenarios {
  with_tool(() => {
    write_file("plan.json", plan_until("2026-09-26 06:00"))
    expect section(run_on(park_all_night), "Shivaji Park") == """
      Shivaji Park (residential): 52.0 dB in 480.00 measured minutes, 0.00 of them above the limit
      Period     From              Until             Measured  Level  Limit  Minutes above  Verdict
      extension  2026-09-25 22:00  2026-09-26 06:00      100%   52.0   55.0           0.00  within
      """
  })
}

test "an extension may start in the daytime" with scenarios {
  with_tool(() => {
    write_file("plan.json", example_plan.replace("2026-11-08 22:00", "2026-11-08 06:00"))
    expect run_command("plan.json readings.csv") == CommandResult { stdout: example_report }
  })
}
