// What the claims mean by counting a day at a time. These read the rules as they're written, and
// share none of the code's arithmetic.

part of rules

pub spec fn Rules.is_leap(self, year: Int) -> Bool {
  @leap_cycles.count(years => years > 0 and year % years == 0) % 2 == 1
}

pub spec fn Rules.days_in(self, year: Int, month: Int) -> Int {
  days = @months.get(month - 1) else return 0
  days + Int(month == (@leap_month else @months.size) and @is_leap(year))
}

pub spec fn Rules.has_date(self, date: Date) -> Bool {
  1 <= date.day() <= @days_in(date.year(), date.month())
}

// The first month that a year has, from this one on, or one past the last if it has no more. Only
// one month can be empty.
pub spec fn Rules.month_from(self, year: Int, month: Int) -> Int {
  if month <= @months.size and @days_in(year, month) == 0 { month + 1 } else { month }
}

pub spec fn Rules.is_day_after(self, date: Date, next: Date) -> Bool {
  (year, month, day) = (Int(date.year()), Int(date.month()), Int(date.day()))
  found = (Int(next.year()), Int(next.month()), Int(next.day()))
  if day < @days_in(year, month) { return found == (year, month, day + 1) }
  next_month = @month_from(year, month + 1)
  if next_month <= @months.size { return found == (year, next_month, 1) }
  found == (year + 1, @month_from(year + 1, 1), 1)
}

pub spec fn Rules.is_day_zero(self, date: Date) -> Bool {
  if @start_date is some(start) { return date == start }
  date.year() == 1 and date.month() == @month_from(1, 1) and date.day() == 1
}
