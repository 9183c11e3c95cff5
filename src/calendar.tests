import ./helpers { date, span_of, time_at, usual_hours }

fn extension(name: Str, zone: Str, start: Str, end: Str) -> Extension {
  Extension { name, zones: [zone], span: span_of(start, end) }
}

test "an extension applies only to the zones and hours that it names" {
  calendar = Calendar(usual_hours, 1, [
    extension("Homes", "residential", "2026-09-25 22:00", "2026-09-25 23:00"),
    extension("Shops", "commercial", "2026-09-25 23:00", "2026-09-26 01:00"),
  ])
  homes = calendar.timetable("residential")
  expect homes.kind_at(time_at("2026-09-25 22:59:59")) == :extension
  expect homes.kind_at(time_at("2026-09-25 23:00")) == :night
  expect homes.kind_at(time_at("2026-09-26 22:30")) == :night
  expect calendar.timetable("commercial").kind_at(time_at("2026-09-25 23:00")) == :extension
  expect calendar.timetable("silence").kind_at(time_at("2026-09-25 22:30")) == :night
}

test "a night declared on both sides of midnight uses one extension, of the year it began" {
  calendar = Calendar(usual_hours, 15, [
    extension("New Year", "residential", "2026-12-31 22:00", "2026-12-31 24:00"),
    extension("New Year", "residential", "2027-01-01 00:00", "2027-01-01 01:00"),
  ])
  night = LateNight { date: date("2026-12-31"), names: ["New Year"], is_granted: true }
  expect calendar.usage() == [YearUsage { year: 2026, used: 1, allowed: 15, nights: [night] }]
}

test "the small hours and the evening of one date are two nights" {
  calendar = Calendar(usual_hours, 15, [
    extension("Early", "residential", "2026-09-25 00:00", "2026-09-25 01:00"),
    extension("Late", "residential", "2026-09-25 22:00", "2026-09-25 23:00"),
  ])
  expect calendar.granted == [date("2026-09-24"), date("2026-09-25")]
}

test "a night past the allowance is listed, and stays an ordinary night" {
  calendar = Calendar(usual_hours, 1, [
    extension("Diwali", "residential", "2026-11-08 22:00", "2026-11-08 24:00"),
    extension("Visarjan", "commercial", "2026-09-25 22:00", "2026-09-25 24:00"),
  ])
  expect calendar.timetable("residential").kind_at(time_at("2026-11-08 23:00")) == :night
  expect calendar.usage()[0].nights == [
    LateNight { date: date("2026-09-25"), names: ["Visarjan"], is_granted: true },
    LateNight { date: date("2026-11-08"), names: ["Diwali"], is_granted: false },
  ]
}

test "one extension can't buy several nights" {
  navratri = extension("Navratri", "residential", "2026-10-11 22:00", "2026-10-19 24:00")
  expect Calendar(usual_hours, 15, [navratri]) fails NotOneNight { extension: "Navratri" }
}
