// Months of any shape are counted: in one stretch or several, with feasts, and with a leap day that
// stands alone. refusals.tests has the months that make too many stretches.
import almanac { Calendar, Date, Rules, has_shortcut }
import almanac/samples
import ./expecting { expect_counting, expect_dates, expect_no_such_dates }
import ./inputs/calendars { along_a_line, earth, long_months, long_stretches, persian }

test "without a leap day, the months can fit from any starting point" {
  // The last of these fits as 30, 31, 31, 31, 30 and a month of 31 that stops early.
  months: List<Int> = each(samples.gregorian.months, [5, 30, 30, 30], [31, 31, 31, 30, 30, 30])
  rules = Rules { months }
  expect_counting(rules, Calendar(rules), -400, 400)
  expect has_shortcut(Calendar(rules))
}

test "long months are accepted, whichever of them starts the year" {
  var months = along_a_line(500, 65_000 * 500 + 251, 500)
  months.rotate_left(each(2, 0))
  rules = Rules { months }
  expect_counting(rules, Calendar(rules), -50, 50)
}

test "months that 32 bits can't tell apart each start and end on the right day" {
  months = long_months()
  calendar = Calendar(Rules { months })
  var days = List<i32>(), expected = List<Date>(), start = 0
  for index, length in months {
    for day in [1, length] {
      days.push(i32(start + day - 1))
      expected.push(Date(1, u16(index + 1), u16(day)))
    }

    start += length
  }

  var dates = List<Date>()
  calendar.to_dates(days, edit dates)
  expect dates == expected
  expect dates.map(date => i32(calendar.to_day(date))) == days
}

test "months that no one affine function gives are counted in stretches" {
  rules = each(
    // Two short months, a long last month, and long months that are bunched together.
    Rules { months: [30, 5, 30, 5] },
    Rules { months: [30, 30, 30, 32] },
    Rules { months: [31, 31, 31, 31, 30, 30, 30, 30] },
    // A short month that doesn't get the leap day, and a leap day that makes its month too long.
    Rules { ..earth([4]), leap_month: 12 },
    Rules { months: [30, 30, 31], leap_cycles: [4] },
  )

  expect_counting(rules, Calendar(rules), -800, 800)
}

test "the Persian months are accepted" {
  calendar = Calendar(persian)
  expect_dates(calendar, [(185, Date(1, 6, 31)), (186, Date(1, 7, 1))])
  expect_dates(calendar, [(1460, Date(4, 12, 30)), (1_000_000, Date(2738, 11, 27))])
  expect_no_such_dates(calendar, [Date(1, 7, 31), Date(1, 12, 30)])
}

test "months that were picked by hand are accepted" {
  calendar = Calendar(Rules { months: [29, 30, 30, 31, 28, 31, 32, 29, 27, 29, 32] })
  expect_dates(calendar, [
    (210, Date(1, 7, 32)),
    (211, Date(1, 8, 1)),
    (-1, Date(0, 11, 32)),
    (500_000_000, Date(1_524_391, 3, 22)),
    (-500_000_000, Date(-1_524_390, 9, 9)),
    (266, Date(1, 9, 27)),
  ])

  expect_no_such_dates(calendar, [Date(1, 9, 28)])
}

test "12 stretches can have 60,000 months" {
  calendar = Calendar(Rules { months: long_stretches(), leap_cycles: [4, 100, 400] })
  expect_dates(calendar, [(49_999, Date(1, 5000, 10)), (50_000, Date(1, 5001, 1))])
  expect_dates(calendar, [(5_040_000, Date(4, 60_000, 33))])
}

test "a feast is a month of its own, and the months after a skipped one keep their numbers" {
  months: List<Int> = [30, 1, 30, 30, 30, 1, 30, 30, 30, 1, 0, 30, 30, 1, 30, 30, 1, 30]
  calendar = Calendar(Rules { months, leap_cycles: [4], leap_month: 11 })
  expect_dates(calendar, [(30, Date(1, 2, 1)), (31, Date(1, 3, 1))])
  expect_dates(calendar, [(212, Date(1, 10, 1)), (213, Date(1, 12, 1))])
  expect_dates(calendar, [(1307, Date(4, 10, 1)), (1308, Date(4, 11, 1)), (1309, Date(4, 12, 1))])
  expect_no_such_dates(calendar, [Date(1, 2, 2), Date(1, 11, 1), Date(4, 11, 2)])
}

test "a common year skips a leap day that stands alone at its start" {
  calendar = Calendar(Rules { months: [0, 30, 30], leap_cycles: [4], leap_month: 1 })
  expect_dates(calendar, [
    (0, Date(1, 2, 1)),
    (-1, Date(0, 3, 30)),
    (-61, Date(0, 1, 1)),
    (180, Date(4, 1, 1)),
  ])

  expect_no_such_dates(calendar, [Date(1, 1, 1), Date(4, 1, 2), Date(4, 1, 0)])
}

test "day 0 is a leap day that stands alone, if year 1 starts with one" {
  calendar = Calendar(Rules { months: [0, 30, 30], leap_cycles: [1, 5], leap_month: 1 })
  expect_dates(calendar, [(0, Date(1, 1, 1)), (1, Date(1, 2, 1)), (244, Date(5, 2, 1))])
}

test "a leap day can stand alone anywhere, in the shortest years too" {
  var months: List<Int> = each([1], [1, 1], [9, 8])
  at = each(0..=months.size)
  months.insert(at, 0)
  rules = Rules { months, leap_cycles: each([1], [1, 3], [2, 6], [1000]), leap_month: at + 1 }
  calendar = Calendar(rules)
  for day in [calendar.first_day, 0, calendar.last_day] {
    expect_counting(rules, calendar, Int(day) - 120, Int(day) + 120)
  }
}
