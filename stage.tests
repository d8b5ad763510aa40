import ./rules { Rules }

fn years_of_stages(year_days: Int, leap_cycles: List<Int>) -> List<u32> {
  year_stages(Rules { months: [year_days], leap_cycles }.cycles()).map(stage => stage.years)
}

test "one stage covers two cycles" {
  expect years_of_stages(365, []) == [1]
  expect years_of_stages(365, [4, 128]) == [128, 1]
  expect years_of_stages(365, [4, 100, 400]) == [100, 1]
  expect years_of_stages(365, [4, 100, 400, 4000]) == [4000, 100, 1]
}

test "whole cycles are peeled off first where a shift would drift too far" {
  expect years_of_stages(365, [4]) == [4, 1]
  expect years_of_stages(365, [4, 128, 400_000]) == [400_000, 128, 1]
  expect years_of_stages(365, [4000, 2_000_000]) == [2_000_000, 4000, 1]
}

test "a leap day is the last day of its year" {
  [centuries, years] = year_stages(Rules { months: [365], leap_cycles: [4, 100, 400] }.cycles())
    else panic("two stages")

  expect centuries.split.peel(36_524) == (1, 0)
  expect centuries.split.peel(146_096) == (3, 36_524)
  expect years.split.peel(36_524) == (99, 365)
}

// This is where `push_exact` would panic, if it could.
test "the longest cycles have exact stages" (year_days: u16, first: u16, shorter_by: u8) {
  days = max(Int(year_days), 1) - Int(year_days == 65_535)
  years = max((rules.max_cycle_days - 1) / days - shorter_by, 1)
  expect years_of_stages(days, [years]).last() == 1

  inner = max(Int(first), 1)
  repeats = rules.max_cycle_days / (inner * days + 1) - shorter_by
  if repeats >= 2 {
    expect years_of_stages(days, [inner, inner * repeats]).last() == 1
  }
}
