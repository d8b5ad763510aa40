// Day 0 has the start date, and the other days count from it. refusals.tests has the start dates
// that are refused, and range.tests has what they do to the range.
import almanac { Calendar, Date, Rules, has_shortcut }
import sim
import ./expecting { expect_dates, expect_no_such_dates }
import ./inputs/calendars { gregorian_from, highfeast_from_1203 }
import ./inputs/drawn { any_start, rules_from_year_one }
import ./plain/counting

test "day 0 has the start date, and the other days count on or back from it" {
  expect_dates(Calendar(gregorian_from(Date(1970, 1, 1))), [
    (0, Date(1970, 1, 1)),
    (-1, Date(1969, 12, 31)),
    (11_016, Date(2000, 2, 29)),
    (-719_162, Date(1, 1, 1)),
  ])
}

test "leap years go by their numbers, wherever the start date falls" {
  expect_dates(Calendar(gregorian_from(Date(1900, 2, 28))), [
    (1, Date(1900, 3, 1)),
    (1461, Date(1904, 2, 29)),
    (-365, Date(1899, 2, 28)),
  ])
}

test "a calendar of feasts can start in the middle of a year" {
  expect_dates(Calendar(highfeast_from_1203), [
    (-17, Date(1203, 4, 1)),
    (0, Date(1203, 5, 17)),
    (76, Date(1203, 8, 1)),
    (77, Date(1203, 10, 1)),
    (442, Date(1204, 9, 1)),
    (11_016, Date(1233, 7, 15)),
  ])
}

test "a calendar can start on the last day of a negative year" {
  expect_dates(Calendar(Rules { months: [7, 13, 13], start_date: Date(-500, 3, 13) }), [
    (1, Date(-499, 1, 1)),
    (-33, Date(-501, 3, 13)),
    (11_016, Date(-166, 3, 7)),
    (16_501, Date(1, 1, 1)),
  ])
}

test "a calendar of six leap cycles can start just before a leap day that it skips" {
  leap_cycles: List<Int> = [2, 4, 8, 16, 32, 64]
  calendar =
    Calendar(Rules { months: [9, 7], leap_cycles, leap_month: 1, start_date: Date(-64, 1, 9) })
  expect_dates(calendar, [
    (1, Date(-64, 2, 1)),
    (523, Date(-32, 1, 10)),
    (500_000_000, Date(30_621_946, 1, 2)),
    (-500_000_000, Date(-30_622_074, 2, 7)),
  ])

  expect_no_such_dates(calendar, [Date(0, 1, 10)])
}

test "a start date only moves the days, and keeps the way that they're converted" (_seed: u8) {
  rules = rules_from_year_one()
  trace(rules)
  unmoved = Calendar(rules)
  moved_by = Sim.below(1_000_000_000) - 500_000_000
  moved = Calendar(Rules { ..rules, start_date: unmoved.to_date(moved_by) })
  for day in [-500_000_000, -1, 0, 1, 500_000_000] {
    if moved.has_day(day - moved_by) {
      expect moved.to_date(day - moved_by) == unmoved.to_date(day)
    }
  }

  expect has_shortcut(moved) == has_shortcut(unmoved)
  far = Calendar(Rules { ..rules, start_date: any_start(rules) })
  expect has_shortcut(far) == has_shortcut(unmoved)
}

test "starting on the first day of year 1 is the same as giving no start date" (_seed: u8) {
  rules = rules_from_year_one()
  trace(rules)
  (without, given) =
    (Calendar(rules), Calendar(Rules { ..rules, start_date: counting.start(rules) }))
  expect (given.first_day, given.first_date) == (without.first_day, without.first_date)
  expect (given.last_day, given.last_date) == (without.last_day, without.last_date)
}
