// Converts between day counts and the dates of an invented calendar, without dividing.
//
// Day 0 has the rules' start date, or else is the first day that year 1 has. The year before year 1
// is 0, and the one before that is -1. The claims here are the package's promises, and definitions/
// says what their words mean.
//
// No conversion may keep a guard, even one that a proof rules out, or a caller that says
// `must not panic` couldn't be released. Where a type can't show that a sum fits, it's written to
// wrap, and a proof shows that it fits. test/strict_caller.sh fails if a guard is left.

pub module

import parallel
import cpu/simd512
import ./date
import ./method {
  Method, method_can_try, method_finds_day, method_gives_date, quick_day_is_right,
  vouched_date_is_real,
}
import ./proofs/layout as layouts {
  Layout, dates_are_in_order, given_date_is_right, next_day_is_counted, real_dates_have_days,
}
import ./proofs/years as year_proofs { starts_grow }
import ./rules { is_true_reason, is_valid }
import ./setup { DayRange, ValidRules, latest_day }
import ./stage

part proofs/almanac

pub type Date = date.Date
pub type Rules = rules.Rules
pub type RulesError = rules.RulesError

// A batch of at least this many days is shared among idle cores, in pieces. For a smaller one, it
// costs more to move the dates between the cores' caches than it saves.
const least_shared = 1 << 16
const piece_size = 1 << 14

pub type Calendar {
  // The range of days that it converts. It's at least 500 million days on each side of day 0.
  pub readonly first_day: i32,
  pub readonly last_day: i32,
  pub readonly first_date: Date,
  pub readonly last_date: Date,

  method: Method,

  // What setup derived from the rules. Only proofs read it.
  layout: ProofOnly<Layout>,
}
  claim @first_day <= -500_000_000 and @last_day >= 500_000_000
  // Its method is exact over the range, and the dates at the ends are right.
  claim is_exact(@layout, @method, @first_day, @last_day)
    and @layout.is_date_of(Int(@first_day) + @method.day_zero, @first_date)
    and @layout.is_date_of(Int(@last_day) + @method.day_zero, @last_date)

// The rules that it was made from.
pub spec fn Calendar.rules(self) -> Rules { @layout.rules }

pub spec fn Calendar.is_outside(self, date: Date) -> Bool {
  date < @first_date or date > @last_date
}

pub data DayOutOfRange { day: Int, first_day: Int, last_day: Int }

pub DayOutOfRange is Shown {
  fn text(self) -> Text {
    "day {@day} is outside the calendar's range, which is from {@first_day} to {@last_day}"
  }
}

pub type DateError = no_such_date(Date) | out_of_range(Date)

pub DateError is Shown {
  fn text(self) -> Text {
    match self {
      :no_such_date(date) => "the calendar has no date {date}"
      :out_of_range(date) => "{date} is outside the calendar's range"
    }
  }
}

pub fn Calendar.new(rules: Rules) -> Calendar fails RulesError {
  claim if succeeds { result.rules() == rules and is_valid(rules) }
  claim if is_valid(rules) and rules.repeats_soon() { succeeds }
  claim if fails RulesError(error) { is_true_reason(rules, error) }
  claim never panics except ["deep recursion"]
  claim terminates

  valid = ValidRules(rules)
  reach = stage.longest_reach(valid.cycles)
  origin = valid.origin(reach)
  DayRange { first_day, last_day } = valid.range(origin, reach)
  method = Method(valid.cycles, valid.months, origin, reach)

  // The method is exact over the whole range, so it gives the right dates for both ends.
  spec layout = valid.layout(origin)
  proof method_is_right(layout, method, first_day, last_day, first_day)
  proof method_is_right(layout, method, first_day, last_day, last_day)
  Calendar {
    first_day,
    last_day,
    first_date: method.date(first_day),
    last_date: method.date(last_day),
    method,
    layout: proof_only(layout),
  }
}

pub inline fn Calendar.has_day(self, day: Int) -> Bool { @first_day <= day <= @last_day }

pub inline fn Calendar.to_date(self, day: Int) -> Date fails DayOutOfRange {
  claim never panics
  claim terminates
  claim fails == (day < @first_day or day > @last_day)
  claim if succeeds { @rules().has_date(result) and not @is_outside(result) }

  // The lemmas at the end of this file say which date that is.
  claim if succeeds { result == @date_on(i32(day)) }

  // Once this is inlined, it gives the caller's loop a version for AVX-512.
  simd512.enable()
  if not @has_day(day) { fail @out_of_range(day) }
  proof date_is_right(self, i32(day))
  proof date_is_real(self, day, @date_on(i32(day)))
  @method.date(i32(day))
}

// Converts many days at once, and fastest if they're in time order. `dates` is made the same size
// as `days`, so one list can be used for every batch. If a day is out of range, it's left as it
// was. A large batch is shared among any cores that are idle.
pub fn Calendar.to_dates(self, days: [i32], edit dates: List<Date>) fails DayOutOfRange {
  claim never panics
  claim fails == days.any(day => day < @first_day or day > @last_day)
  claim if fails { dates == old dates }
  claim if days.first_where(day => day < @first_day or day > @last_day) is some(day) {
    fails DayOutOfRange(refusal) and refusal.day == day
  }

  claim if succeeds { dates.size == days.size }
  claim if succeeds {
    every i in 0..days.size { dates[i] == @to_date(days[i]) }
  }

  if not @has_days(days) and @find_out_of_range(days) is some(at) { fail @out_of_range(days[at]) }
  dates.truncate(days.size)
  dates.grow_to(days.size, @first_date)
  if days.size < least_shared {
    @date_piece(days, edit dates)
  } else {
    dates.parallel_chunks(
      piece_size,
      (at, edit piece) => @date_piece(days[at..at + piece.size], edit piece),
    )
  }
}

fn Calendar.has_days(self, days: [i32]) -> Bool {
  claim if result {
    every day in days { @first_day <= day <= @last_day }
  }

  if days.size < least_shared { return @find_out_of_range(days) is none }
  pieces = days.size.ceil_div(piece_size)
  found = parallel.filled_by(pieces, k => @find_out_of_range(days.chunk_up_to(k, piece_size)))
  prove every i in 0..days.size {
    if found[i / piece_size] is none { @first_day <= days[i] <= @last_day }
  }

  found.all(at => at is none)
}

simd fn Calendar.find_out_of_range(self, days: [i32]) -> Int? {
  claim result == days.find_where(day => day < @first_day or day > @last_day)
  claim if result is some(at) { 0 <= at < days.size }

  simd512.enable()
  days.find_where(day => not @has_day(day))
}

fn Calendar.date_piece(self, days: [i32], edit dates: [Date]) {
  require days.size == dates.size
  proved require every day in days { @first_day <= day <= @last_day }
  claim never panics
  claim every i in 0..days.size { dates[i] == @date_on(days[i]) }

  @method.dates(days, edit dates, @layout)
}

pub inline fn Calendar.to_day(self, date: Date) -> Int fails DateError {
  claim never panics
  claim terminates
  claim if @is_outside(date) {
    fails :out_of_range(date)
  } else if @rules().has_date(date) {
    succeeds and @has_day(result) and @to_date(result) == date
  } else {
    fails :no_such_date(date)
  }

  simd512.enable()
  if @method.has_shortcut() {
    found = @method.quick_day(date)

    // This can't overflow, since `since_origin` is below 2^63. A guard would stop vectorization.
    day = found.since_origin -% @method.day_zero
    if found.is_common_date and @has_day(day) {
      proof {
        quick_day_is_right(@method, @layout, date)
        date_is_real(self, day, date)
        day_has_one_date(self, day, date)
      }

      return day
    }
  }

  @checked_day_out_of_line(date)
}

// A caller's loop over `to_day` can only be vectorized if `checked_day` stays out of it. This does
// that by being an ordinary function that calls a `simd` one, as method.stet explains.
fn Calendar.checked_day_out_of_line(self, date: Date) -> Int fails DateError { @checked_day(date) }

// This is left with leap days, dates to refuse and calendars without a shortcut.
simd fn Calendar.checked_day(self, date: Date) -> Int fails DateError {
  claim never panics
  claim if succeeds { @is_date_of(result, date) }
  claim if @is_outside(date) {
    fails :out_of_range(date)
  } else if @rules().has_date(date) {
    succeeds and @has_day(result) and @to_date(result) == date
  } else {
    fails :no_such_date(date)
  }

  if date < @first_date or date > @last_date { fail :out_of_range(date) }
  proof any_date_can_be_tried(self, date)
  proof if @rules().has_date(date) { real_date_converts_back(self, date) }
  found = @method.day(date) else fail :no_such_date(date)

  // So the subtraction doesn't wrap.
  prove found.since_origin >= -1
  day = found.since_origin -% @method.day_zero
  proof if found.is_common_date { common_date_is_right(self, date) }
  if found.is_common_date { return day }

  // A day past the end of its month spills into a later one. Converting it back shows that, with
  // no need for month lengths or leap rules.
  if not @has_day(day) or @method.date(i32(day)) != date { fail :no_such_date(date) }
  proof date_is_right(self, i32(day))
  proof date_is_real(self, day, date)
  day
}

fn Calendar.out_of_range(self, day: Int) -> DayOutOfRange {
  DayOutOfRange { day, first_day: @first_day, last_day: @last_day }
}

// Day 0 has the start date, and every other day in the range follows the one before.
pub proof fn dates_match_counting(calendar: Calendar, day: i32) {
  claim calendar.rules().is_day_zero(calendar.to_date(0))
  claim if calendar.first_day <= day < calendar.last_day {
    calendar.rules().is_day_after(calendar.to_date(day), calendar.to_date(day + 1))
  }

  day_has_one_date(calendar, 0, calendar.layout.start)
  if calendar.first_day <= day < calendar.last_day {
    date_is_right(calendar, day)
    spec since_origin = Int(day) + calendar.method.day_zero
    next_day_is_counted(
      calendar.layout,
      since_origin,
      calendar.date_on(day),
      calendar.date_on(day + 1),
    )
  }
}

// Every day in the range comes back from its date.
pub proof fn dates_convert_back(calendar: Calendar, day: i32) {
  require calendar.first_day <= day <= calendar.last_day
  claim calendar.to_day(calendar.to_date(day)) == day

  spec date = calendar.date_on(day)
  prove calendar.to_date(day) == date
  date_is_real(calendar, day, date)
  spec found = i32(calendar.to_day(date))
  date_is_right(calendar, found)
  prove calendar.date_on(found) == date
}

// No two days share a date, and sorting events by date never puts a later one first.
pub proof fn dates_keep_their_order(calendar: Calendar, day: i32, later: i32) {
  require calendar.first_day <= day < later <= calendar.last_day
  claim calendar.to_date(day) < calendar.to_date(later)

  spec day_zero = Int(calendar.method.day_zero)
  date_is_right(calendar, day)
  dates_are_in_order(
    calendar.layout,
    day + day_zero,
    calendar.date_on(day),
    later + day_zero,
    calendar.date_on(later),
  )
}

// The range that's reported in dates is the one that's reported in days.
pub proof fn ends_have_their_dates(calendar: Calendar) {
  claim calendar.to_date(calendar.first_day) == calendar.first_date
  claim calendar.to_date(calendar.last_day) == calendar.last_date

  day_has_one_date(calendar, calendar.first_day, calendar.first_date)
  day_has_one_date(calendar, calendar.last_day, calendar.last_date)
}
