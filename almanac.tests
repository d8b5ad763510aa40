import sim
import ./samples
import ./test/expecting { expect_counting, expect_dates }
import ./test/inputs/calendars { earth, gregorian_from, persian }
import ./test/inputs/drawn { any_rules }
import ./test/plain/counting

// The tests in test/ can't see inside a Calendar, so these tell them what they need.
pub fn has_shortcut(calendar: Calendar) -> Bool { calendar.has_shortcut() }
pub const sharing = (least_shared, piece_size)

// The dates are from Python's datetime.
test "it agrees with the real Gregorian calendar" {
  calendar = Calendar(samples.gregorian)
  expect calendar.to_date(0) == Date(1, 1, 1)
  expect calendar.to_date(-1) == Date(0, 12, 31)
  expect calendar.to_date(693_653) == Date(1900, 2, 28)
  expect calendar.to_date(693_654) == Date(1900, 3, 1)
  expect calendar.to_date(719_162) == Date(1970, 1, 1)
  expect calendar.to_date(730_178) == Date(2000, 2, 29)
  expect calendar.to_date(3_652_058) == Date(9999, 12, 31)
}

test "it matches counting through a whole cycle on each side of day 0" {
  rules = Rules { months: [4, 2, 4, 3], leap_cycles: [3, 6, 18, 36, 108], leap_month: 2 }
  expect_counting(rules, Calendar(rules), -1500, 1500)
}

test "any calendar matches counting, wherever it's most likely to slip" (_seed: u8) {
  rules = any_rules()
  trace(rules)
  calendar = Calendar(rules)
  expect calendar.first_day <= -500_000_000 and calendar.last_day >= 500_000_000
  expect calendar.to_date(0) == counting.start(rules)

  somewhere = calendar.first_day + Sim.below(Int(calendar.last_day) - calendar.first_day)
  for day in [calendar.first_day, 0, somewhere, calendar.last_day] {
    expect_counting(rules, calendar, day - 50, day + 50)

    // Each cycle's leap day, or the place where it's missing, before and after that day.
    for years in [1] + rules.leap_cycles {
      year = Int(counting.date_of(rules, day).year()).floor_div(years) * years
      for near in [year, year + years] {
        leap_day = counting.leap_day(rules, near)
        expect_counting(rules, calendar, leap_day - 2, leap_day + 2)
      }
    }
  }
}

test "the samples of one stretch have a shortcut" {
  (name, rules) = each(samples.all)
  expect Calendar(rules).has_shortcut() == (name != "highfeast")
}

test "calendars on each side of the shortcut's limits match counting" {
  (rules, is_expected) = each(
    (Rules { months: [8, 8], leap_cycles: [1, 2, 4, 8, 16] }, true),
    (Rules { months: [9, 7], leap_cycles: [2, 4, 8, 16, 32] }, true),
    (Rules { months: [8, 7], leap_cycles: [2, 4, 8, 16, 32] }, false),
    (Rules { months: [9, 7], leap_cycles: [2, 4, 8, 16, 32, 64] }, false),
    (Rules { months: [30, 30], leap_cycles: [2, 200] }, true),
    (Rules { months: [30, 30], leap_cycles: [2, 20_000] }, false),
    (Rules { months: [30_000, 29_999], leap_cycles: [2] }, true),
    (Rules { months: [40_000, 39_999], leap_cycles: [2] }, false),
  )

  calendar = Calendar(rules)
  expect calendar.has_shortcut() == is_expected
  for day in [calendar.first_day, 0, calendar.last_day] {
    expect_counting(rules, calendar, Int(day) - 600, Int(day) + 600)
  }
}

test "days outside the range are refused" {
  calendar = Calendar(earth(each([], [4], [7], [4, 100, 400])))
  (first_day, last_day) = (Int(calendar.first_day), Int(calendar.last_day))
  day = each(first_day - 1, last_day + 1, 1 << 32, Int.min_value(), Int.max_value())
  expect calendar.to_date(day) fails DayOutOfRange { day, first_day, last_day }
}

test "February 29th only exists in leap years" {
  calendar = Calendar(samples.gregorian)
  expect calendar.to_day(Date(2000, 2, 29)) == 730_178
  date = Date(each(1900, 2023, -100, -1), 2, 29)
  expect calendar.to_day(date) fails :no_such_date(date)
}

test "a date is accepted just when it exists and is in range" (_seed: u8) {
  rules = any_rules()
  trace(rules)
  calendar = Calendar(rules)
  first = counting.date_of(rules, calendar.first_day)
  last = counting.date_of(rules, calendar.last_day)
  expect (calendar.first_date, calendar.last_date) == (first, last)

  start = counting.start(rules).year()
  var years: List<i32> = [i32.min_value(), first.year(), -1, 0, 1, last.year(), i32.max_value()]
  if first.year() > i32.min_value() { years.push(first.year() - 1) }
  years += [start] + rules.leap_cycles.map(cycle => i32(start / cycle * cycle))
  leap_month = counting.leap_month(rules)
  for year in years + rules.leap_cycles.map(cycle => i32(cycle)) {
    for month in [0, 1, leap_month, rules.months.size, rules.months.size + 1, 65_535] {
      length = if 1 <= month <= rules.months.size { rules.months[month - 1] } else { 1 }
      for day in [0, 1, length, length + 1, length + 2, 65_535] {
        date = Date(year, u16(month), u16(day))
        if date < first or date > last {
          expect calendar.to_day(date) fails :out_of_range(date)
        } else if counting.exists(rules, date) {
          expect counting.date_of(rules, calendar.to_day(date)) == date
          expect calendar.to_date(calendar.to_day(date)) == date
        } else {
          expect calendar.to_day(date) fails :no_such_date(date)
        }
      }
    }
  }
}

test "a date far outside the range isn't taken for one inside it" (year: i32, month: u8, day: u8) {
  rules = any_rules()
  trace(rules)
  calendar = Calendar(rules)

  // The second is about a multiple of 2^32 days from day 0.
  years_away = ((Int(year) % 8) << 32) / rules.months.sum()
  for tried in [year, i32.wrap(counting.start(rules).year() + years_away)] {
    date = Date(tried, u16(month % 8), u16(day % 16))
    if date < calendar.first_date or date > calendar.last_date {
      expect calendar.to_day(date) fails :out_of_range(date)
    }
  }
}

test "years of one day still fit in a Date" {
  calendar = Calendar(Rules { months: [1] })
  expect calendar.to_date(calendar.first_day) == Date(-0x7fff_ffff, 1, 1)
  expect calendar.to_date(calendar.last_day) == Date(0x7fff_ffff, 1, 1)
}

// A fast path that was never taken would satisfy every claim.
test "the stages vouch for every date but a leap day" {
  calendar = Calendar(Rules { months: [5, 1, 0, 3, 4, 3, 9], leap_cycles: [4], leap_month: 3 })
  stages = calendar.staged else panic("a calendar of several stretches has no shortcut")
  for day in 0..101 {
    date = calendar.to_date(day)
    expect stages.day(date) == (day + calendar.days_since_origin, date != Date(4, 3, 1))
  }
}

// The claims only give a least range. These would move if setup ended the year with another month.
test "a calendar that can be one stretch keeps its range" {
  (rules, first_day, last_day) = each(
    (samples.gregorian, -2_147_480_109, 2_147_483_646),
    (samples.tidewatch, -1_490_375_844, 1_490_376_197),
    (samples.ember, -2_147_483_639, 2_147_483_646),
    (Rules { months: samples.gregorian.months }, -2_147_483_646, 2_147_483_646),
    (Rules { months: [31, 31, 31, 30, 30, 30] }, -2_147_483_619, 2_147_483_646),
  )

  calendar = Calendar(rules)
  expect calendar.first_day == first_day and calendar.last_day == last_day
}

test "the latest start year has a range around it, which leaves out year 1" {
  calendar = Calendar(gregorian_from(Date(1_000_000_000, 1, 1)))
  expect_dates(calendar, [
    (59, Date(1_000_000_000, 2, 29)),
    (500_000_000, Date(1_001_368_953, 7, 3)),
    (-500_000_000, Date(998_631_046, 7, 1)),
  ])

  expect calendar.to_day(Date(1, 1, 1)) fails :out_of_range(Date(1, 1, 1))
}

test "the earliest start year has a range around it" {
  rules = Rules { ..persian, start_date: Date(-1_000_000_000, 7, 1) }
  expect_dates(Calendar(rules), [
    (-1, Date(-1_000_000_000, 6, 31)),
    (179, Date(-999_999_999, 1, 1)),
    (-500_000_000, Date(-1_001_368_955, 10, 30)),
  ])
}

test "with years of one day, the range stops at the last year that a Date holds" {
  late = Calendar(Rules { months: [1], start_date: Date(1_000_000_000, 1, 1) })
  expect (late.last_day, late.last_date) == (1_147_483_647, Date(i32.max_value(), 1, 1))
  expect late.to_date(1_147_483_648) fails DayOutOfRange { .. }

  early = Calendar(Rules { months: [1], start_date: Date(-1_000_000_000, 1, 1) })
  expect (early.first_day, early.first_date) == (-1_147_483_648, Date(i32.min_value(), 1, 1))
  expect early.to_date(-1_147_483_649) fails DayOutOfRange { .. }
}

test "the shortest years match counting from the limits of the start year" {
  months: List<Int> = each([1], [2], [1, 1], [8, 8])
  start_date = Date(each(-1_000_000_000, 1_000_000_000), 1, 1)
  rules = Rules { months, leap_cycles: each([], [1], [2, 6], [500_000]), start_date }
  calendar = Calendar(rules)
  expect calendar.first_day <= -500_000_000 and calendar.last_day >= 500_000_000
  for day in [calendar.first_day, 0, calendar.last_day] {
    expect_counting(rules, calendar, Int(day) - 20, Int(day) + 20)
  }
}

test "the longest cycles leave 500 million days on each side of a start anywhere in them" {
  years = each(2_941_758, 2_941_757)
  start_date = Date(i32(years * each(-8..=8) / 8), each(1, 2), 1)
  rules = Rules { months: [183, 182], leap_cycles: [years], start_date }
  calendar = Calendar(rules)
  expect calendar.first_day <= -500_000_000 and calendar.last_day >= 500_000_000
  for day in [calendar.first_day, 0, calendar.last_day] {
    expect_counting(rules, calendar, Int(day) - 2, Int(day) + 2)
  }
}
