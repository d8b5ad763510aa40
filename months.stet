// The last step of a conversion, which peels off the month.
//
// It works in shifted years, which start just after the leap month. That puts the leap day last,
// where it moves no other day, so one function serves both common and leap years.
import ./affine { Affine }
import ./cuts { Stretch, is_year, turned }
import ./date { Date }
import ./definitions/even_months {
  can_be_cut, first_month_too_many, has_few_stretches, may_come_last, year_after,
}
import ./rules { Rules, RulesError, max_months, max_stretches }
import ./stretches { PackedStretches }

part proofs/months

pub type Months {
  stretches: PackedStretches,

  // The function that gives the first stretch. A shortcut needs that to be the whole year.
  pub readonly month_of_day: Affine,

  pub readonly count: u32,

  // The number of the month that a shifted year ends with.
  pub readonly last: u32,

  // The days in a shifted year that come before month 1.
  pub readonly days_before_new_year: Int,
  common_year_days: Int,
} where last <= count <= max_months

// The limits that setup's arithmetic relies on.
pub spec fn Months.is_within_limits(self) -> Bool {
  0 <= @days_before_new_year < 1 << 31
    and @month_of_day.starts_at_zero()
    and @month_of_day.is_modest()
    and @month_of_day.multiplier <= 2 * @count
}

pub spec fn Months.follows(self, rules: Rules) -> Bool {
  rules.has_valid_months()
    and may_come_last(rules, @last)
    and @is_within_limits()
    and @count == rules.months.size
    and @days_before_new_year == month_start(rules, @last, @count - @last)
    and @common_year_days == rules.months.sum()
    and @common_year_days <= 1 << 30
    and @gives_months(rules)
}

spec fn Months.gives_months(self, rules: Rules) -> Bool {
  opaque
  year = year_after(rules, @last)
  @stretches.gives(year) and (not @has_one_stretch() or @month_of_day.has_parts(year))
}

// The day on which a part starts, in a shifted leap year that ends with month `last`.
pub spec fn month_start(rules: Rules, last: Int, part: Int) -> Int {
  opaque
  year = year_after(rules, last)
  year[..min(max(part, 0), year.size)].sum()
}

// How many months come before this one in its shifted year.
pub spec fn part_of(month: Int, last: Int, count: Int) -> Int {
  month - last - 1 + if month <= last { count } else { 0 }
}

pub fn Months.new(rules: Rules) -> Months fails RulesError {
  proved require rules.has_valid_months() and rules.months.sum() <= 1 << 30
  claim never panics
  claim terminates
  claim if succeeds { result.follows(rules) }
  claim if succeeds { has_few_stretches(rules) }
  claim if fails :uneven_months(month) {
    not has_few_stretches(rules) and month == first_month_too_many(rules)
  }

  claim succeeds or fails :uneven_months(_)

  lengths = rules.longest_months()
  prove is_year(lengths)
  prove every month in 1..=lengths.size {
    if may_come_last(rules, month) { year_after(rules, month) == turned(lengths, month) }
  } by {
    year_is_turned(rules, lengths, month)
  }

  last = if rules.leap_cycles.is_empty() {
    // One stretch is tried first, since it converts fastest.
    find_last(lengths, 1) else find_last(lengths, max_stretches) else lengths.size
  } else {
    rules.month_of_leap_day()
  }

  year = lengths[last..] + lengths[..last]
  proof year_is_turned(rules, lengths, last)
  proof turned_is_year(lengths, last)
  proof cuts.longest_decide(year, max_stretches)
  stretches = cuts.cut(year, max_stretches)
  covered = stretches[stretches.size - 1].to
  if covered < year.size { fail :uneven_months((last + covered) % year.size + 1) }
  proof first_stretch_is_modest(year, stretches[0])
  Months {
    stretches: PackedStretches(year, stretches),
    month_of_day: stretches[0].f,
    count: u32(lengths.size),
    last: u32(last),
    days_before_new_year: lengths[last..].sum(),
    common_year_days: rules.months.sum(),
  }
}

// Finds the latest month that a year of at most `most` stretches can end with.
//
// Trying each in turn would take time that grows with the square of the months. But years that end
// with neighboring months share most of their months, and if those don't fit, none of them does.
fn find_last(lengths: [Int], most: Int) -> Int? {
  proved require is_year(lengths) and most >= 1
  claim never panics
  claim terminates
  claim if result is some(last) {
    1 <= last <= lengths.size and can_be_cut(turned(lengths, last), most)
  }

  claim every later in (result else 0) + 1..=lengths.size {
    not can_be_cut(turned(lengths, later), most)
  }

  var last = lengths.size
  loop {
    invariant every later in last + 1..=lengths.size {
      not can_be_cut(turned(lengths, later), most)
    }

    decreases last

    proof cuts.longest_decide(turned(lengths, last), most)
    stretches = cuts.cut(lengths[last..] + lengths[..last], most)
    left_over = lengths.size - stretches[stretches.size - 1].to
    if left_over == 0 { return last }
    prove every tried in max(last - left_over, 0) + 1..=last {
      not can_be_cut(turned(lengths, tried), most)
    } by {
      cuts.nearby_year_fails(lengths, most, last, tried)
    }

    last -= left_over
    if last < 1 { return none }

    // A year that fits could end at any of its cuts. So once the months that are ruled out aren't
    // one stretch, and would need a cut among them, there's no such year.
    proof cuts.run_is_year(lengths, last, lengths.size)
    if affine.fit(lengths[last..]) is none {
      prove every tried in 1..=last { not can_be_cut(turned(lengths, tried), most) } by {
        cuts.earlier_year_fails(lengths, most, last, tried)
      }

      return none
    }
  }
}

pub inline fn Months.has_one_stretch(self) -> Bool { @stretches.count == 1 }

// The date of a day in the shifted year that starts after month `last` of `year`. A negative year
// is passed as its low 32 bits.
pub inline fn Months.date(self, year: u32, day_of_year: u32) -> Date {
  (part, day) = @stretches.split(day_of_year)
  @date_in(year, part, day)
}

// This is `date`, for each lane.
pub inline fn Months.dates<lanes>(
  self,
  years: [u32; lanes],
  days: [u32; lanes],
  edit dates: [Date],
) {
  require dates.size == lanes
  claim every k in 0..lanes { dates[k] == @date(years[k], days[k]) }

  (parts, rests) = @stretches.split_lanes(days)
  for k in 0..lanes { dates[k] = @date_in(years[k], parts[k], rests[k]) }
}

inline fn Months.date_in(self, year: u32, part: u32, day: u32) -> Date {
  month = @last +% part +% 1
  is_next_year = month > @count
  Date(
    i32.wrap(year +% u32(is_next_year)),
    u16.wrap(if is_next_year { month -% @count } else { month }),
    u16.wrap(day +% 1),
  )
}

// Where a date falls in its shifted year. A day past the end of its month spills into a later one.
pub data Place {
  year: Int,
  day_of_year: Int,

  // Whether a common year has the date. If not, it's a leap day or it doesn't exist.
  is_common_date: Bool,
}

// Returns none if there's no such month.
pub inline fn Months.place(self, date: Date) -> Place? {
  claim never panics

  month = u32(date.month())
  if not 1 <= month <= @count { return none }
  is_next_year = month <= @last

  // As an `if`, this would be a branch that scattered dates mispredict.
  part = month + u32(is_next_year) * @count - @last - 1
  (start, end) = @stretches.bounds(part)
  day = Int(start) + date.day() - 1
  Place {
    year: Int(date.year()) - Int(is_next_year),
    day_of_year: day,
    is_common_date: start <= day < min(Int(end), @common_year_days),
  }
}
