import ./helpers { span_of, usual_hours }

const sample = """
  \{
    "extensions_per_year": 15,
    "zones": \{"homes": \{"day": 55, "night": 45}, "shops": \{"day": 65, "night": 55, "extension": 72.5}},
    "sites": \{"Park": "homes"},
    "extensions": [
      \{"name": "Visarjan", "zones": ["homes"],
        "from": "2026-09-25 22:00", "until": "2026-09-25 24:00"}
    ]
  }
  """

fn with_settings(settings: Str) -> Text { sample.replace("15,", "15, {settings},") }

test "a plan is read, with the usual hours and coverage" {
  expect parse(sample) == Plan {
    hours: usual_hours,
    zones: Map.of_pairs([
      ("homes", Limits { day: 55, night: 45, extension: 55 }),
      ("shops", Limits { day: 65, night: 55, extension: 72.5 }),
    ]),
    sites: Map.of_pairs([("Park", "homes")]),
    extensions: [
      Extension {
        name: "Visarjan",
        zones: ["homes"],
        span: span_of("2026-09-25 22:00", "2026-09-26 00:00"),
      },
    ],
    extensions_per_year: 15,
    min_coverage: 75,
  }
}

test "a plan may set its own hours and coverage" {
  plan = parse(
    with_settings(`"day_starts": "07:00", "night_starts": "23:30", "min_coverage_percent": 50`)
  )
  expect plan.hours == Hours { day_starts: 7 * 3600, night_starts: 23 * 3600 + 1800 }
  expect plan.min_coverage == 50
}

fn refusal(text: Str) -> Text {
  _ = parse(text) catch e { return e.message }
  "accepted"
}

test "a bad setting is refused" {
  expect refusal(with_settings(`"night_start": "23:00"`))
    == "line 2: night_start isn't allowed here. Did you mean night_starts?"
  expect refusal(with_settings(`"min_coverage_percent": 0`))
    == `"min_coverage_percent": must be 1 to 100`
  expect refusal(with_settings(`"night_starts": "10 pm"`)) == `"10 pm" isn't a time such as 22:00`
  expect refusal(
    with_settings(each(`"night_starts": "06:00"`, `"day_starts": "00:00", "night_starts": "24:00"`))
  ) == "night_starts must be after day_starts, by less than 24 hours"
}

test "a site can't be listed in two zones" {
  expect refusal(sample.replace(`"Park": "homes"`, `"Park": "homes", "Park": "shops"`))
    == `"sites.*, line 4": appears twice`
}

test "a site's name can't have a line break" {
  name = "Shivaji{each("\n", "\r\n", "\r")}Park"
  expect refusal(sample.replace(`"Park"`, json.encode(name)))
    == "the site \"{name}\" can't have a line break in its name"
}

test "a limit has to be a level" {
  expect refusal(sample.replace("72.5", "725"))
    == `"zones.*.extension, line 3": must be more than 0 and at most 200`
}

test "an extension's hours have to be times, in order" {
  expect refusal(sample.replace("24:00", each("00:00", "22:00")))
    == `the extension "Visarjan" must end after it starts`
  expect refusal(sample.replace("2026-09-25 24:00", "24:00"))
    == `"24:00" isn't a local time such as 2026-09-25 22:00`
}

test "a plan may leave out its extensions, but not its allowance" {
  expect parse(`{"extensions_per_year": 0, "zones": {}, "sites": {}}`).extensions.is_empty()
  expect refusal(`{"zones": {}, "sites": {}}`) == `"extensions_per_year": is needed`
}

fn clock_text(clock: ClockTime) -> Text {
  [clock / 3600, clock / 60 % 60, clock % 60].map(part => part.zero_pad(2)).join(":")
}

// Writes JSON by hand, so that the names of the fields are checked too.
fn written(plan: Plan) -> Text {
  zones = plan.zones.map((name, limits) => """
    {json.encode(name)}: \{"day": {limits.day}, "night": {limits.night}, "extension": {limits.extension}}
    """)
  extensions = plan.extensions.map(one => """
    \{"name": {json.encode(one.name)}, "zones": {json.encode(one.zones)},
      "from": "{local_time.format(one.span.start)}", "until": "{local_time.format(one.span.end)}"}
    """)
  """
    \{"day_starts": "{clock_text(plan.hours.day_starts)}",
      "night_starts": "{clock_text(plan.hours.night_starts)}",
      "min_coverage_percent": {plan.min_coverage}, "extensions_per_year": {plan.extensions_per_year},
      "sites": {json.encode(plan.sites)},
      "zones": \{{zones.join(", ")}}, "extensions": [{extensions.join(", ")}]}
    """
}

fn tidied(name: Str) -> Text { name.trim().replace("\n", " ").replace("\r", " ") }

test "any plan that is written reads back the same, with its sites in order" (drawn: Plan) {
  plan = Plan {
    ..drawn,
    sites: Map.of_pairs(drawn.sites.map((name, zone) => (tidied(name), zone))),
  }

  if drawn.sites.keys().first_where(name => name != tidied(name)) is some(name) {
    fault = if name != name.trim() { "a space at either end of" } else { "a line break in" }
    expect refusal(written(drawn)) == "the site \"{name}\" can't have {fault} its name"
  }

  read = parse(written(plan))
  expect read == plan
  expect read.sites.keys() == plan.sites.keys()
}
