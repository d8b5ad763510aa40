// The range has 500 million days on each side of day 0, and what's outside it is refused.
import almanac { Calendar, Date, DayOutOfRange, Rules }
import almanac/samples
import ./expecting { expect_counting, expect_dates }
import ./inputs/calendars { earth, gregorian_from, highfeast_from_1203, persian }
import ./inputs/drawn { any_rules }
import ./plain/counting

test "days outside the range are refused" {
  calendar = Calendar(earth(each([], [4], [7], [4, 100, 400])))
  (first_day, last_day) = (Int(calendar.first_day), Int(calendar.last_day))
  day = each(first_day - 1, last_day + 1, 1 << 32, Int.min_value(), Int.max_value())
  expect calendar.to_date(day) fails DayOutOfRange { day, first_day, last_day }
}

test "a date far outside the range isn't taken for one inside it" (year: i32, month: u8, day: u8) {
  rules = any_rules()
  trace(rules)
  calendar = Calendar(rules)

  // The second is about a multiple of 2^32 days from day 0.
  years_away = ((Int(year) % 8) << 32) / rules.months.sum()
  for tried in [year, i32.wrap(counting.start(rules).year() + years_away)] {
    date = Date(tried, u16(month % 8), u16(day % 16))
    if date < calendar.first_date or date > calendar.last_date {
      expect calendar.to_day(date) fails :out_of_range(date)
    }
  }
}

// The claims only give a least range. These would move if setup ended the year with another month.
test "a calendar that can be one stretch keeps its range" {
  (rules, first_day, last_day) = each(
    (samples.gregorian, -2_147_480_109, 2_147_483_646),
    (samples.tidewatch, -1_490_375_844, 1_490_376_197),
    (samples.ember, -2_147_483_639, 2_147_483_646),
    (Rules { months: samples.gregorian.months }, -2_147_483_646, 2_147_483_646),
    (Rules { months: [31, 31, 31, 30, 30, 30] }, -2_147_483_619, 2_147_483_646),
  )

  calendar = Calendar(rules)
  expect calendar.first_day == first_day and calendar.last_day == last_day
}

test "a range with a start date is reported in days and in dates, and ends there" {
  calendar = Calendar(highfeast_from_1203)
  expect (calendar.first_day, calendar.first_date) == (-2_147_483_648, Date(-5_878_367, 1, 4))
  expect (calendar.last_day, calendar.last_date) == (2_147_471_775, Date(5_880_741, 1, 25))
  expect calendar.to_date(2_147_471_776) fails DayOutOfRange { .. }
  expect calendar.to_day(Date(5_880_741, 1, 26)) fails :out_of_range(Date(5_880_741, 1, 26))
}

test "the latest start year has a range around it, which leaves out year 1" {
  calendar = Calendar(gregorian_from(Date(1_000_000_000, 1, 1)))
  expect_dates(calendar, [
    (59, Date(1_000_000_000, 2, 29)),
    (500_000_000, Date(1_001_368_953, 7, 3)),
    (-500_000_000, Date(998_631_046, 7, 1)),
  ])

  expect calendar.to_day(Date(1, 1, 1)) fails :out_of_range(Date(1, 1, 1))
}

test "the earliest start year has a range around it" {
  rules = Rules { ..persian, start_date: Date(-1_000_000_000, 7, 1) }
  expect_dates(Calendar(rules), [
    (-1, Date(-1_000_000_000, 6, 31)),
    (179, Date(-999_999_999, 1, 1)),
    (-500_000_000, Date(-1_001_368_955, 10, 30)),
  ])
}

test "the longest cycles leave 500 million days on each side of a start anywhere in them" {
  years = each(2_941_758, 2_941_757)
  start_date = Date(i32(years * each(-8..=8) / 8), each(1, 2), 1)
  rules = Rules { months: [183, 182], leap_cycles: [years], start_date }
  calendar = Calendar(rules)
  expect calendar.first_day <= -500_000_000 and calendar.last_day >= 500_000_000
  for day in [calendar.first_day, 0, calendar.last_day] {
    expect_counting(rules, calendar, Int(day) - 2, Int(day) + 2)
  }
}

test "the shortest years match counting from the limits of the start year" {
  months: List<Int> = each([1], [2], [1, 1], [8, 8])
  start_date = Date(each(-1_000_000_000, 1_000_000_000), 1, 1)
  rules = Rules { months, leap_cycles: each([], [1], [2, 6], [500_000]), start_date }
  calendar = Calendar(rules)
  expect calendar.first_day <= -500_000_000 and calendar.last_day >= 500_000_000
  for day in [calendar.first_day, 0, calendar.last_day] {
    expect_counting(rules, calendar, Int(day) - 20, Int(day) + 20)
  }
}

test "years of one day still fit in a Date" {
  calendar = Calendar(Rules { months: [1] })
  expect calendar.to_date(calendar.first_day) == Date(-0x7fff_ffff, 1, 1)
  expect calendar.to_date(calendar.last_day) == Date(0x7fff_ffff, 1, 1)
}

test "with years of one day, the range stops at the last year that a Date holds" {
  late = Calendar(Rules { months: [1], start_date: Date(1_000_000_000, 1, 1) })
  expect (late.last_day, late.last_date) == (1_147_483_647, Date(i32.max_value(), 1, 1))
  expect late.to_date(1_147_483_648) fails DayOutOfRange { .. }

  early = Calendar(Rules { months: [1], start_date: Date(-1_000_000_000, 1, 1) })
  expect (early.first_day, early.first_date) == (-1_147_483_648, Date(i32.min_value(), 1, 1))
  expect early.to_date(-1_147_483_649) fails DayOutOfRange { .. }
}
