import ./helpers { date }

test "the earliest nights are granted, whatever order they were declared in" {
  declared = [date("2026-11-08"), date("2026-09-25"), date("2026-09-15")]
  expect grant(declared, 2) == [date("2026-09-15"), date("2026-09-25")]
}

test "a night that is declared twice uses one extension" {
  declared = [date("2026-09-15"), date("2026-09-25"), date("2026-09-15")]
  expect grant(declared, 2) == [date("2026-09-15"), date("2026-09-25")]
}

test "each year has an allowance of its own" {
  declared = [date("2026-12-25"), date("2026-12-31"), date("2027-01-01")]
  expect grant(declared, 1) == [date("2026-12-25"), date("2027-01-01")]
}

test "an allowance of none grants nothing" (declared: List<Date>) {
  expect grant(declared, 0).is_empty()
}
