fn cycle_days(months: List<Int>, leap_cycles: List<Int>) -> List<Int> {
  rules = Rules { months, leap_cycles }
  rules.check_months()
  rules.checked_cycles().map(cycle => cycle.days)
}

test "each cycle adds or removes a day in turn" {
  expect cycle_days([365], []) == [365]
  expect cycle_days([300, 65], [4, 100, 400, 4000]) == [365, 1461, 36_524, 146_097, 1_460_969]
  expect cycle_days([10], [1, 5]) == [10, 11, 54]
}

test "the leap day goes in the last month unless another is named" {
  expect Rules { months: [30, 29] }.longest_months() == [30, 29]
  expect Rules { months: [30, 29], leap_cycles: [4] }.longest_months() == [30, 30]
  expect Rules { months: [30, 29], leap_cycles: [4], leap_month: 1 }.longest_months() == [31, 29]
}

test "months have to exist, and fit in a Date" {
  expect cycle_days([], []) fails :no_months
  expect cycle_days(List.filled(65_535, 1), []) == [65_535]
  expect cycle_days(List.filled(65_536, 1), []) fails :too_many_months
  expect cycle_days([30, each(0, -1, 65_536, Int.max_value())], []) fails :bad_month_length(2)
  expect cycle_days([65_535], []) == [65_535]
  expect cycle_days([65_535], [4]) fails :no_room_for_leap_day(1)
}

test "only a leap month that gets a leap day, and isn't the only month, may have no days" {
  alone = Rules { months: [0, 30, 30], leap_cycles: [4], leap_month: 1 }
  expect alone.check_months() succeeds
  expect alone.longest_months() == [1, 30, 30]
  expect Rules { ..alone, leap_cycles: [] }.check_months() fails :bad_month_length(1)
  expect Rules { ..alone, leap_month: 2 }.check_months() fails :bad_month_length(1)
  expect Rules { ..alone, months: [0, 30, 0] }.check_months() fails :bad_month_length(3)
  expect Rules { ..alone, months: [-1, 30, 30] }.check_months() fails :bad_month_length(1)
  expect cycle_days([0], [each(1, 4)]) fails :bad_month_length(1)
}

test "the leap month has to exist" {
  month = each(0, -1, 3)
  rules = Rules { months: [30, 30], leap_cycles: [4], leap_month: month }
  expect rules.check_months() fails :no_such_leap_month(month)
}

test "cycles have to nest" {
  years = each(0, -4, 2, 4, 10)
  expect cycle_days([365], [4, years]) fails :cycle_not_nested(years)
  expect cycle_days([365], [0]) fails :cycle_not_nested(0)
}

test "the calendar has to repeat within 2^30 days" {
  expect cycle_days([1], [(1 << 30) - 1]) == [1, 1 << 30]
  expect cycle_days([1], [1 << 30]) fails :cycle_too_long
  expect cycle_days([365], [Int.max_value()]) fails :cycle_too_long
  expect cycle_days(List.filled(20_000, 60_000), []) fails :cycle_too_long
}
