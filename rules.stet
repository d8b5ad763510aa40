// How a calendar is described, and why a description may be refused.
import ./date { Date }
import ./definitions/even_months { first_month_too_many, has_few_stretches }

part definitions/counting, definitions/validity, proofs/rules

// A Date has 16 bits for its month, and 16 for its day.
pub const max_months = 65_535
pub const max_month_days = 65_535

// The calendar repeats within this many days, so that whole cycles fit in 32 bits on both sides of
// day 0.
pub const max_cycle_days = 1 << 30

// Converting does a little more for each stretch of even months that a calendar can have.
pub const max_stretches = 12

// The year of day 0 is at most this far from year 0.
pub const max_start_year = 1_000_000_000

pub data Rules {
  // The days in each month of a common year. The leap month may have 0, if there are leap cycles
  // and other months. It then only exists in leap years, and other years skip its number.
  months: List<Int>,

  // Numbers of years, each a larger multiple of the one before, that take turns to add a leap day
  // and take it away. [4, 100, 400] means every 4th year, but not every 100th, yet every 400th.
  leap_cycles: List<Int> = [],

  // The month that ends with the leap day, counting from 1. If it's none, the last month does.
  leap_month: Int? = none,

  // The date of day 0. If it's none, that's the first day that year 1 has.
  start_date: Date? = none,
}

pub type RulesError =
  | no_months
  | too_many_months
  | bad_month_length(Int)      // The month's number.
  | no_room_for_leap_day(Int)  // The month's number.
  | no_such_leap_month(Int)
  | cycle_not_nested(Int)  // The cycle's years.
  | cycle_too_long
  | uneven_months(Int)  // The number of the month that would begin one stretch too many.
  | start_year_out_of_range(Int)
  | no_such_start_date(Date)

pub RulesError is Shown {
  fn text(self) -> Text {
    match self {
      :no_months => "a calendar needs at least one month"
      :too_many_months => "a calendar can have at most {max_months} months"
      :bad_month_length(month) => "month {month} has to have from 1 to {max_month_days} days"
      :no_room_for_leap_day(month) =>
        "month {month} would have more than {max_month_days} days with its leap day"
      :no_such_leap_month(month) => "there's no month {month} to put the leap day in"
      :cycle_not_nested(years) =>
        "a leap cycle of {years} years isn't positive and a larger multiple of the one before"
      :cycle_too_long => "the calendar has to repeat within {max_cycle_days} days"
      :uneven_months(month) =>
        "month {month} begins one more stretch of even months than the limit of {max_stretches}"
      :start_year_out_of_range(year) =>
        "the start year {year} has to be from {-max_start_year} to {max_start_year}"
      :no_such_start_date(date) => "the calendar has no date {date} to start on"
    }
  }
}

// A run of years, and the days in it if no longer cycle changes its last year.
internal data Cycle { years: Int, days: Int }

// The number of the month that gets the leap day.
internal fn Rules.month_of_leap_day(self) -> Int { @leap_month else @months.size }

// The date of day 0.
internal fn Rules.checked_start(self) -> Date fails RulesError {
  proved require @has_valid_months() and @has_nested_cycles()
  claim never panics
  claim succeeds == @has_valid_start()
  claim if succeeds {
    @is_day_zero(result) and @has_date(result) and is_start_year(result.year())
  }

  claim if fails RulesError(error) { @has_fault(error) }

  start = @start_date else return Date(1, if @month_length(1, 1) > 0 { 1 } else { 2 }, 1)
  if not -max_start_year <= start.year() <= max_start_year {
    fail :start_year_out_of_range(start.year())
  }

  if not 1 <= start.day() <= @month_length(start.year(), start.month()) {
    fail :no_such_start_date(start)
  }

  start
}

// It's 0 for a month that the year doesn't have.
fn Rules.month_length(self, year: i32, month: u16) -> Int {
  proved require @has_valid_months() and @has_nested_cycles()
  claim never panics
  claim result == @days_in(year, month)

  if not 1 <= month <= @months.size { return 0 }
  cycles_ended = @leap_cycles.count(years => year % years == 0)
  @months[month - 1] + if month == @month_of_leap_day() { cycles_ended % 2 } else { 0 }
}

// Refuses months that don't fit in a Date, and a leap month that isn't one of them.
internal fn Rules.check_months(self) fails RulesError {
  claim never panics
  claim succeeds == @has_valid_months()
  claim if fails RulesError(error) { @has_fault(error) }

  if @months.is_empty() { fail :no_months }
  if @months.size > max_months { fail :too_many_months }
  leap_month = @month_of_leap_day()
  if not 1 <= leap_month <= @months.size { fail :no_such_leap_month(leap_month) }

  for index, days in @months {
    leap_days = Int(index + 1 == leap_month and not @leap_cycles.is_empty())
    fewest = if @months.size > 1 { 1 - leap_days } else { 1 }
    if not fewest <= days <= max_month_days { fail :bad_month_length(index + 1) }
    if days + leap_days > max_month_days { fail :no_room_for_leap_day(index + 1) }
  }
}

// The days in each month of the calendar's longest year.
internal fn Rules.longest_months(self) -> List<Int> {
  proved require @has_valid_months()
  claim never panics
  claim @has_longest_months(result)

  var lengths = copy @months
  if not @leap_cycles.is_empty() { lengths[@month_of_leap_day() - 1] += 1 }
  lengths
}

// The common year, and then each leap cycle. Those at odd positions end by adding a day, and those
// at even positions by taking it away.
internal fn Rules.checked_cycles(self) -> List<Cycle> fails RulesError {
  proved require @has_valid_months()
  claim never panics
  claim if succeeds { @has_cycles(result) }
  claim if @has_nested_cycles() and @repeats_soon() { succeeds }
  claim if succeeds { @has_nested_cycles() }
  claim if fails RulesError(error) { @has_fault(error) }

  var inner = Cycle { years: 1, days: @months.sum() }
  if inner.days > max_cycle_days { fail :cycle_too_long }

  var cycles: List<Cycle> = [inner]
  for index, years in @leap_cycles {
    invariant cycles.size == index + 1 and cycles[index] == inner
    invariant are_nested(cycles)
    invariant inner.days >= inner.years + index % 2
    invariant inner.days <= inner.years * (@months.sum() + 1) - (index + 1) % 2
    invariant every i in 0..index { cycles[i + 1].years == @leap_cycles[i] }

    if years < 1 or years % inner.years != 0 or index > 0 and years == inner.years {
      fail :cycle_not_nested(years)
    }

    days = i128(years / inner.years) * inner.days + if index % 2 == 0 { 1 } else { -1 }

    // No cycle has more leap days than years.
    prove days <= years * (@months.sum() + 1) - index % 2 by {
      spec times = years / inner.years
      prove times >= 1 and years == times * inner.years
    }

    if days > max_cycle_days { fail :cycle_too_long }
    inner = Cycle { years, days: Int(days) }
    cycles.push(inner)
  }

  cycles
}
