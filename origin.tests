import ./rules { Rules }

fn gregorian_cycles() -> List<Cycle> {
  Rules { months: [365], leap_cycles: [4, 100, 400] }.checked_cycles()
}

test "years have the leap days of the cycles that they complete" {
  (years, days) = each((0, 0), (3, 1095), (4, 1461), (100, 36_524), (399, 145_731), (400, 146_097))
  expect days_in_first_years(gregorian_cycles(), years) == days
}

test "the origin is the start of the cycle that puts day 0 nearest the middle" {
  year = each(0, 2000, -1_000_000_000)
  expect Origin(gregorian_cycles(), year, 306, 1 << 32)
    == Origin { year: year - 14_699 * 400, day_zero: 14_699 * 146_097 + 306 }

  // Late in a cycle, one fewer is nearer.
  expect Origin(gregorian_cycles(), year + 399, 0, 1 << 32)
    == Origin { year: year - 14_698 * 400, day_zero: 14_698 * 146_097 + 145_731 }
}
