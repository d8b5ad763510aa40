// The last step of a conversion, which peels off the month.
//
// It works in shifted years, which start just after the leap month. That puts the leap day last,
// where it moves no other day, so one function serves both common and leap years.
import ./affine { Affine }
import ./date { Date }
import ./precise { Precise }
import ./rules { Rules, RulesError, max_month_days, max_months }

part proofs/months

// A shift has to cover its function's inputs times its divisor. For a day's month, those are up to
// about 2^30 and 2^31. For a month's first day, they're up to 2^16 and 2^17.
const part_shift = 62
const start_shift = 33

pub type Months {
  pub readonly month_of_day: Affine,

  // That function and its inverse, with no division.
  part: Precise,
  start: Precise,

  pub readonly count: u32,

  // The number of the month that a shifted year ends with.
  pub readonly last: u32,

  // The days in a shifted year that come before month 1.
  pub readonly days_before_new_year: Int,
}

// The limits that setup's arithmetic relies on.
pub spec fn Months.is_within_limits(self) -> Bool {
  @last <= @count <= max_months
    and 0 <= @days_before_new_year < 1 << 31
    and @month_of_day.starts_at_zero()
    and @month_of_day.is_modest()
    and @month_of_day.multiplier <= 2 * @count
}

pub spec fn Months.follows(self, rules: Rules) -> Bool {
  fits(rules, @month_of_day, @last)
    and @is_within_limits()
    and @count == rules.months.size
    and @days_before_new_year == @month_of_day.start(@count - @last)
    and rules.months.sum() <= 1 << 30
    and every day in 0..rules.months.sum() + Int(not rules.leap_cycles.is_empty()) {
      @splits(u32(day))
    }
}

pub spec fn Months.splits(self, day_of_year: u32) -> Bool {
  part = @part.at(day_of_year)
  part == @month_of_day.value(day_of_year)
    and @start.at(part) == @month_of_day.start(part)
    and day_of_year -% @start.at(part) == @month_of_day.rest(day_of_year)
}

// Whether any affine function gives the months, once the leap month is put last.
pub spec fn can_be_expressed(rules: Rules) -> Bool {
  any last in 1..=rules.months.size { can_end_with(rules, last) }
}

spec fn can_end_with(rules: Rules, last: Int) -> Bool {
  any f: Affine { fits(rules, f, last) }
}

// Whether f gives the months of a shifted year that ends with month `last`.
pub spec fn fits(rules: Rules, f: Affine, last: Int) -> Bool {
  1 <= last <= rules.months.size <= max_months
    and (rules.leap_cycles.is_empty() or last == (rules.leap_month else rules.months.size))
    and f.starts_at_zero()
    and every month in 1..=rules.months.size { fits_month(rules, f, last, month) }
}

pub spec fn fits_month(rules: Rules, f: Affine, last: Int, month: Int) -> Bool {
  days = rules.months.get(month - 1) else return false
  part = part_of(month, last, rules.months.size)
  longest = days + Int(month == last and not rules.leap_cycles.is_empty())
  rules.fewest_days(month) <= days <= longest <= max_month_days
    and f.start(part) + longest <= f.start(part + 1)
    and f.start(part) + days == if month == last { rules.months.sum() } else { f.start(part + 1) }
}

// How many months come before this one in its shifted year.
pub spec fn part_of(month: Int, last: Int, count: Int) -> Int {
  month - last - 1 + if month <= last { count } else { 0 }
}

pub fn Months.new(rules: Rules) -> Months fails RulesError {
  proved require rules.months.sum() <= 1 << 30
  claim never panics
  claim if succeeds { result.follows(rules) }
  claim if succeeds { can_be_expressed(rules) }
  claim if fails :uneven_months { not can_be_expressed(rules) }
  claim if rules.has_valid_months() { succeeds or fails :uneven_months }

  lengths = rules.longest_months()
  (f, last) = fit_year(rules, lengths) else fail :uneven_months
  proof shifts_are_enough(rules, f, last, 0)
  months = Months {
    month_of_day: f,
    part: Precise(f, part_shift),
    start: Precise(f.inverse(), start_shift),
    count: u32(lengths.size),
    last: u32(last),
    days_before_new_year: lengths[last..].sum(),
  }

  prove every day in 0..lengths.sum() { months.splits(u32(day)) } by {
    shifts_are_enough(rules, f, last, day)
    affine.is_between_starts(f, day)
    prove months.part.gives(f, u32(day))
    prove months.start.gives(f.inverse(), u32(f.value(day)))
  }

  months
}

// Finds a function that gives the months of a shifted year, and the month that it ends with.
// Without a leap day, that's the latest month that makes the rest fit.
//
// Trying each in turn would take time that grows with the square of the months. But years that end
// with neighboring months share most of their months, and if those don't fit, none of them does.
fn fit_year(rules: Rules, lengths: [Int]) -> (Affine, Int)? {
  proved require rules.has_longest_months(lengths) and rules.months.sum() <= 1 << 30
  claim never panics
  claim terminates
  claim if result is none { not can_be_expressed(rules) }
  claim if result is some((f, last)) {
    fits(rules, f, last)
      and f.start(lengths.size - last) == lengths[last..].sum()
      and f.multiplier <= 2 * lengths.size
      and f.divisor <= 2 * lengths.sum() + 1
      and f.divisor < f.multiplier << 31
  }

  prove every length in lengths { length > 0 }
  earliest = if rules.leap_cycles.is_empty() { 1 } else { rules.month_of_leap_day() }
  var last = if rules.leap_cycles.is_empty() { lengths.size } else { earliest }

  // How many months, from `last` back, to try to rule out at once.
  var step = 1
  while last >= earliest {
    invariant every later in last + 1..=lengths.size { not can_end_with(rules, later) }
    decreases (last, step)

    step = min(step, last)
    year = lengths[last..] + lengths[..last]
    shared = year[..year.size - step + 1]
    prove year.sum() == lengths.sum() and shared.sum() <= year.sum()
    match affine.fit(shared) {
      some(f) if step == 1 => {
        proof fit_follows_rules(rules, lengths, f, last)
        return (f, last)
      }
      some(_) => step /= 2
      none => {
        prove every tried in last - step + 1..=last { not can_end_with(rules, tried) } by {
          shared_months_must_fit(rules, lengths, last, step, tried)
        }

        last -= step
        step *= 2
      }
    }
  }

  none
}

// The date of a day in the shifted year that starts after month `last` of `year`. A negative year
// is passed as its low 32 bits.
pub inline fn Months.date(self, year: u32, day_of_year: u32) -> Date {
  part = @part.at(day_of_year)
  day = day_of_year -% @start.at(part)
  month = @last +% part +% 1
  is_next_year = month > @count
  Date(
    i32.wrap(year +% u32(is_next_year)),
    u16.wrap(if is_next_year { month -% @count } else { month }),
    u16.wrap(day +% 1),
  )
}

// The year and the day of the year that `date` takes, or none if there's no such month. It doesn't
// check that the month has that day.
pub inline fn Months.place(self, date: Date) -> (Int, Int)? {
  proved require @last <= @count <= max_months
  claim never panics

  month = u32(date.month())
  if not 1 <= month <= @count { return none }
  is_next_year = month <= @last
  part = (if is_next_year { month + @count } else { month }) - @last - 1
  (Int(date.year()) - Int(is_next_year), Int(@start.at(part)) + date.day() - 1)
}
