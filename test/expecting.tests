// The checks that the tests of several rules share.
import almanac { Calendar, Date, Rules }
import ./plain/counting

// Counts forward a day at a time over those of the days that are in range, and converts both ways.
pub fn expect_counting(rules: Rules, calendar: Calendar, from: Int, to: Int) {
  first = max(from, calendar.first_day)
  last = min(to, calendar.last_day)
  if first > last { return }

  var date = counting.date_of(rules, first)
  for day in first..=last {
    expect calendar.to_date(day) == date
    expect calendar.to_day(date) == day
    if day < last { date = counting.day_after(rules, date) }
  }

  expect counting.date_of(rules, last) == date
}

// Checks each day's date singly, in a batch and back.
pub fn expect_dates(calendar: Calendar, pairs: List<(i32, Date)>) {
  for (day, date) in pairs {
    expect calendar.to_date(day) == date
    expect calendar.to_day(date) == day
  }

  // The second size is enough for vector code.
  var dates = List<Date>()
  for size in [pairs.size, 150] {
    calendar.to_dates(List.filled_by(size, i => pairs[i % pairs.size].0), edit dates)
    expect dates == List.filled_by(size, i => pairs[i % pairs.size].1)
  }
}

pub fn expect_no_such_dates(calendar: Calendar, dates: List<Date>) {
  for date in dates { expect calendar.to_day(date) fails :no_such_date(date) }
}
