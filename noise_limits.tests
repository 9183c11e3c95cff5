// The command's tests cover the rest of this module.
test "a caller can read levels, and write a report's times" {
  expect parse_level("55.05") == 55.1
  expect parse_time("2026-09-25 24:00").map(at => format_time(at)) == "2026-09-26 00:00"
}
