import ./almanac { Calendar, Date }
import ./test/plain/counting

test "each sample gives the plain version's dates" {
  (_, rules) = each(all)
  calendar = Calendar(rules)
  for day in [calendar.first_day, -1, 0, 1_000_000, calendar.last_day] {
    expect calendar.to_date(day) == counting.date_of(rules, day)
  }
}

test "highfeast has its feasts every year, and month 9 only in leap years" {
  calendar = Calendar(highfeast)
  expect calendar.to_date(90) == Date(1, 4, 1)
  expect (calendar.to_date(183), calendar.to_date(184)) == (Date(1, 8, 1), Date(1, 10, 1))
  expect calendar.to_date(3 * 365 + 184) == Date(4, 9, 1)
  expect calendar.to_day(Date(200, 9, 1)) fails :no_such_date(Date(200, 9, 1))
}
