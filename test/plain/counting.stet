// The plain version that the tests compare with. It reads the rules as they're written, and shares
// none of the package's arithmetic.
import almanac { Date, Rules }

pub fn is_leap(rules: Rules, year: Int) -> Bool {
  rules.leap_cycles.count(years => year % years == 0) % 2 == 1
}

pub fn leap_month(rules: Rules) -> Int { rules.leap_month else rules.months.size }

pub fn month_days(rules: Rules, year: Int, month: Int) -> Int {
  has_leap_day = month == leap_month(rules) and is_leap(rules, year)
  rules.months[month - 1] + Int(has_leap_day)
}

pub fn exists(rules: Rules, date: Date) -> Bool {
  1 <= date.month() <= rules.months.size
    and 1 <= date.day() <= month_days(rules, date.year(), date.month())
}

pub fn day_after(rules: Rules, date: Date) -> Date {
  (year, month, day) = (date.year(), date.month(), date.day())
  if day < month_days(rules, year, month) { return Date(year, month, day + 1) }
  first_date_from(rules, year, Int(month) + 1)
}

// The first date in a month, or in the next one that has any.
pub fn first_date_from(rules: Rules, from_year: i32, from_month: Int) -> Date {
  var year = from_year, month = from_month
  loop {
    if month > rules.months.size { (year, month) = (year + 1, 1) }
    if month_days(rules, year, month) > 0 { return Date(year, u16(month), 1) }
    month += 1
  }
}

// The date of day 0.
pub fn start(rules: Rules) -> Date { rules.start_date else first_date_from(rules, 1, 1) }

// The day on which a year starts.
pub fn new_year(rules: Rules, year: Int) -> Int {
  days_from_year_one(rules, year) - days_to_start(rules)
}

// The day that's a year's leap day, or that would be if it had one.
pub fn leap_day(rules: Rules, year: Int) -> Int {
  new_year(rules, year) + rules.months[..leap_month(rules)].sum()
}

// The days from the start of year 1 to day 0.
fn days_to_start(rules: Rules) -> Int {
  date = start(rules)
  var days = days_from_year_one(rules, date.year()) + date.day() - 1
  for month in 1..Int(date.month()) { days += month_days(rules, date.year(), month) }
  days
}

fn days_from_year_one(rules: Rules, year: Int) -> Int {
  var days = (year - 1) * rules.months.sum()
  for index, years in rules.leap_cycles {
    times = (year - 1).floor_div(years)
    days += if index % 2 == 0 { times } else { -times }
  }

  days
}

// Finds a date that's too far away to count to, by searching for its year and then its month.
pub fn date_of(rules: Rules, day: Int) -> Date {
  since_year_one = day + days_to_start(rules)
  var year = -(1 << 31), too_late = 1 << 31
  while year + 1 < too_late {
    middle = (year + too_late).floor_div(2)
    if days_from_year_one(rules, middle) <= since_year_one {
      year = middle
    } else {
      too_late = middle
    }
  }

  var month = 1, rest = since_year_one - days_from_year_one(rules, year)
  while rest >= month_days(rules, year, month) {
    rest -= month_days(rules, year, month)
    month += 1
  }

  Date(i32(year), u16(month), u16(rest + 1))
}
