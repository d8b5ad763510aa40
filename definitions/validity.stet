// What the claims mean by valid rules, and by a true reason for refusing them. The limits are
// written out, so that a slip in the code's constants can't change them too.

part of rules

// A calendar also has to repeat in time, which is left to `repeats_soon`.
pub spec fn is_valid(rules: Rules) -> Bool {
  rules.has_valid_months()
    and rules.has_nested_cycles()
    and rules.has_valid_start()
    and has_few_stretches(rules)
}

// Whether the months fit in a Date, and the leap month is one of them.
pub spec fn Rules.has_valid_months(self) -> Bool {
  leap_month = @leap_month else @months.size
  1 <= leap_month <= @months.size <= 65_535 and every index, days in @months {
    @fewest_days(index + 1)
      <= days
      <= 65_535 - Int(index + 1 == leap_month and not @leap_cycles.is_empty())
  }
}

// Only a month that gets a leap day may have no others, and not if it's the only month.
pub spec fn Rules.fewest_days(self, month: Int) -> Int {
  gets_leap_day = month == (@leap_month else @months.size) and not @leap_cycles.is_empty()
  if gets_leap_day and @months.size > 1 { 0 } else { 1 }
}

pub spec fn Rules.has_nested_cycles(self) -> Bool {
  (every years in @leap_cycles { years > 0 }) and every i in 1..@leap_cycles.size {
    @leap_cycles[i] > @leap_cycles[i - 1] and @leap_cycles[i] % @leap_cycles[i - 1] == 0
  }
}

pub spec fn Rules.has_valid_start(self) -> Bool {
  start = @start_date else return true
  is_start_year(start.year()) and @has_date(start)
}

pub spec fn is_start_year(year: Int) -> Bool { -1_000_000_000 <= year <= 1_000_000_000 }

// Whether it would repeat within 2^30 days even if every year had a leap day.
pub spec fn Rules.repeats_soon(self) -> Bool {
  @months.sum() <= 1 << 30
    and every years in @leap_cycles { years * (@months.sum() + 1) <= 1 << 30 }
}

// Whether a reason for refusing the rules is true of them.
pub spec fn is_true_reason(rules: Rules, error: RulesError) -> Bool {
  if error is :uneven_months(month) {
    rules.has_valid_start()
      and not has_few_stretches(rules)
      and month == first_month_too_many(rules)
  } else {
    rules.has_fault(error)
  }
}

// The same, for every reason but uneven months.
pub spec fn Rules.has_fault(self, error: RulesError) -> Bool {
  match error {
    :no_months => @months.is_empty()
    :too_many_months => @months.size > 65_535
    :bad_month_length(month) =>
      @months.get(month - 1) is some(days) and not @fewest_days(month) <= days <= 65_535
    :no_room_for_leap_day(month) => month == (@leap_month else @months.size)
      and @months.get(month - 1) == 65_535
      and not @leap_cycles.is_empty()
    :no_such_leap_month(month) => @leap_month == month and not 1 <= month <= @months.size
    :cycle_not_nested(years) => any i in 0..@leap_cycles.size {
      @leap_cycles[i] == years
        and (years < 1 or i > 0 and not can_follow(years, @leap_cycles[i - 1]))
    }
    :cycle_too_long => not @repeats_soon()
    :uneven_months(_) => false
    :start_year_out_of_range(year) =>
      @start_date is some(start) and start.year() == year and not is_start_year(year)
    :no_such_start_date(date) =>
      @start_date == date and is_start_year(date.year()) and not @has_date(date)
  }
}

spec fn can_follow(years: Int, before: Int) -> Bool { 0 < before < years and years % before == 0 }
