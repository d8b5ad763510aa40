// Each day gets the date that counting gives, and only a date that exists converts back.
import almanac { Calendar, Date, Rules }
import sim
import almanac/samples
import ./expecting { expect_counting }
import ./inputs/drawn { any_rules }
import ./plain/counting

// The dates are from Python's datetime.
test "it agrees with the real Gregorian calendar" {
  calendar = Calendar(samples.gregorian)
  expect calendar.to_date(0) == Date(1, 1, 1)
  expect calendar.to_date(-1) == Date(0, 12, 31)
  expect calendar.to_date(693_653) == Date(1900, 2, 28)
  expect calendar.to_date(693_654) == Date(1900, 3, 1)
  expect calendar.to_date(719_162) == Date(1970, 1, 1)
  expect calendar.to_date(730_178) == Date(2000, 2, 29)
  expect calendar.to_date(3_652_058) == Date(9999, 12, 31)
}

test "it matches counting through a whole cycle on each side of day 0" {
  rules = Rules { months: [4, 2, 4, 3], leap_cycles: [3, 6, 18, 36, 108], leap_month: 2 }
  expect_counting(rules, Calendar(rules), -1500, 1500)
}

test "any calendar matches counting, wherever it's most likely to slip" (_seed: u8) {
  rules = any_rules()
  trace(rules)
  calendar = Calendar(rules)
  expect calendar.first_day <= -500_000_000 and calendar.last_day >= 500_000_000
  expect calendar.to_date(0) == counting.start(rules)

  somewhere = calendar.first_day + Sim.below(Int(calendar.last_day) - calendar.first_day)
  for day in [calendar.first_day, 0, somewhere, calendar.last_day] {
    expect_counting(rules, calendar, day - 50, day + 50)

    // Each cycle's leap day, or the place where it's missing, before and after that day.
    for years in [1] + rules.leap_cycles {
      year = Int(counting.date_of(rules, day).year()).floor_div(years) * years
      for near in [year, year + years] {
        leap_day = counting.leap_day(rules, near)
        expect_counting(rules, calendar, leap_day - 2, leap_day + 2)
      }
    }
  }
}

test "February 29th only exists in leap years" {
  calendar = Calendar(samples.gregorian)
  expect calendar.to_day(Date(2000, 2, 29)) == 730_178
  date = Date(each(1900, 2023, -100, -1), 2, 29)
  expect calendar.to_day(date) fails :no_such_date(date)
}

test "a date is accepted just when it exists and is in range" (_seed: u8) {
  rules = any_rules()
  trace(rules)
  calendar = Calendar(rules)
  first = counting.date_of(rules, calendar.first_day)
  last = counting.date_of(rules, calendar.last_day)
  expect (calendar.first_date, calendar.last_date) == (first, last)

  start = counting.start(rules).year()
  var years: List<i32> = [i32.min_value(), first.year(), -1, 0, 1, last.year(), i32.max_value()]
  if first.year() > i32.min_value() { years.push(first.year() - 1) }
  years += [start] + rules.leap_cycles.map(cycle => i32(start / cycle * cycle))
  leap_month = counting.leap_month(rules)
  for year in years + rules.leap_cycles.map(cycle => i32(cycle)) {
    for month in [0, 1, leap_month, rules.months.size, rules.months.size + 1, 65_535] {
      length = if 1 <= month <= rules.months.size { rules.months[month - 1] } else { 1 }
      for day in [0, 1, length, length + 1, length + 2, 65_535] {
        date = Date(year, u16(month), u16(day))
        if date < first or date > last {
          expect calendar.to_day(date) fails :out_of_range(date)
        } else if counting.exists(rules, date) {
          expect counting.date_of(rules, calendar.to_day(date)) == date
          expect calendar.to_date(calendar.to_day(date)) == date
        } else {
          expect calendar.to_day(date) fails :no_such_date(date)
        }
      }
    }
  }
}
