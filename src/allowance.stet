// The yearly allowance of late nights.
import time { Date }

// Chooses which of the declared nights are granted: the earliest of each year, until that year's
// allowance is used up. They may be declared in any order, and more than once.
pub fn grant(declared: [Date], per_year: Size) -> List<Date> {
  // A night uses one extension, however often it's declared.
  claim every night in result { result.count(other => other == night) == 1 }

  // No year gets more than its allowance.
  claim every year: Int { used_in(result, year) <= per_year }

  // Only a declared night is granted, and one is refused only if earlier ones used up its year.
  claim every night in result { declared.has(night) }
  claim every night in declared {
    result.has(night) or is_used_up_before(result, night, per_year)
  }

  var granted = List<Date>()
  in_order = declared.sorted()
  for night in in_order {
    if not granted.has(night) and used_in(granted, night.year) < per_year { granted.push(night) }
  }

  granted
}

pub fn used_in(granted: [Date], year: Int) -> Int {
  // Each night uses one extension, of its own calendar year.
  claim result == granted.sum(night => if night.year == year { 1 } else { 0 })

  granted.count(night => night.year == year)
}

pub spec fn is_used_up_before(granted: [Date], night: Date, per_year: Int) -> Bool {
  used_in(granted, night.year) == per_year
    and every other in granted { other.year != night.year or other < night }
}
