// A calendar's dates, described with plain division, and the proof that they're what counting
// gives.
//
// The shortcut and the stages are each proved to follow a Layout, and know nothing else about the
// rules. Days count from the origin.
import ../date { Date, dates_compare_by_parts }
import ../months as month_proofs {
  Months, month_has_its_length, months_are_in_order, one_function_gives_months, part_of, part_with,
}
import ../rules { Cycle, Rules }
import ./years { cycle_at, is_in_part, part_at, part_start, rest_at }

pub spec data Layout {
  rules: Rules,
  cycles: List<Cycle>,
  months: Months,
  origin_year: Int,
  start: Date,
}

pub spec fn Layout.is_valid(self) -> Bool {
  @rules.has_cycles(@cycles)
    and @months.follows(@rules)
    and @origin_year % cycle_at(@cycles, @cycles.size).years == 0
}

pub spec fn Layout.month_start(self, part: Int) -> Int {
  month_proofs.month_start(@rules, @months.last, part)
}

// From a day to its date.

// How many months of its shifted year come before a day's own.
pub spec fn Layout.part_on(self, day: Int) -> Int {
  require @is_valid()

  part_with(@rules, @months.last, @months.count, rest_at(@cycles, 0, day))
}

pub spec fn Layout.is_next_year(self, day: Int) -> Bool {
  require @is_valid()

  rest_at(@cycles, 0, day) >= @months.days_before_new_year
}

pub spec fn Layout.year_on(self, day: Int) -> Int {
  require @is_valid()

  @origin_year + part_at(@cycles, 0, day) + Int(@is_next_year(day))
}

pub spec fn Layout.month_on(self, day: Int) -> Int {
  require @is_valid()

  month = @months.last + 1 + @part_on(day)
  if @is_next_year(day) { month - @months.count } else { month }
}

pub spec fn Layout.day_on(self, day: Int) -> Int {
  require @is_valid()

  rest_at(@cycles, 0, day) - @month_start(@part_on(day)) + 1
}

// Whether this is the day's date, but for any bits of the year that don't fit.
pub spec fn Layout.gives(self, day: Int, date: Date) -> Bool {
  require @is_valid()

  (date.year() - @year_on(day)) % (1 << 32) == 0
    and date.month() == @month_on(day)
    and date.day() == @day_on(day)
}

// From a date to its day.

pub spec fn Layout.shifted_year(self, date: Date) -> Int {
  date.year() - @origin_year - Int(date.month() <= @months.last)
}

pub spec fn Layout.month_part(self, date: Date) -> Int {
  part_of(date.month(), @months.last, @months.count)
}

pub spec fn Layout.day_of_year(self, date: Date) -> Int {
  @month_start(@month_part(date)) + date.day() - 1
}

pub spec fn Layout.day_of(self, date: Date) -> Int {
  require @is_valid()

  part_start(@cycles, 0, @shifted_year(date)) + @day_of_year(date)
}

// Whether the date falls on the day, without spilling out of its month or its year.
pub spec fn Layout.is_date_of(self, day: Int, date: Date) -> Bool {
  require @is_valid()

  1 <= date.month() <= @months.count
    and date.day() >= 1
    and @day_of_year(date) < @month_start(@month_part(date) + 1)
    and is_in_part(@cycles, 0, day, @shifted_year(date), @day_of_year(date))
}

pub proof fn day_has_a_month(layout: Layout, day: Int) {
  spec (rules, months) = (layout.rules, layout.months)
  spec (part, day_of_year) = (layout.part_on(day), rest_at(layout.cycles, 0, day))

  require layout.is_valid(), day >= 0

  claim 0 <= day_of_year < rules.months.sum() + Int(not rules.leap_cycles.is_empty())
  claim 0 <= part < months.count and 1 <= layout.day_on(day) <= 65_535
  claim day_of_year < layout.month_start(part + 1)
  claim layout.is_next_year(day) == (part >= months.count - months.last)

  years.peeling_finds_part(layout.cycles, 0, day)
  years.year_follows_rules(rules, layout.cycles, layout.origin_year, part_at(layout.cycles, 0, day))
  if part >= months.count - months.last {
    months_are_in_order(rules, months, months.count - months.last, part)
  } else {
    months_are_in_order(rules, months, part + 1, months.count - months.last)
  }
}

pub proof fn is_in_one_month(layout: Layout, day: Int, part: Int) {
  require layout.is_valid(), day >= 0, 0 <= part < layout.months.count
  require layout.month_start(part) <= rest_at(layout.cycles, 0, day) < layout.month_start(part + 1)
  claim layout.part_on(day) == part

  spec found = layout.part_on(day)
  day_has_a_month(layout, day)
  if found < part {
    months_are_in_order(layout.rules, layout.months, found + 1, part)
  }

  if part < found {
    months_are_in_order(layout.rules, layout.months, part + 1, found)
  }
}

pub proof fn one_function_gives_day(layout: Layout, day: Int) {
  spec (f, day_of_year) = (layout.months.month_of_day, rest_at(layout.cycles, 0, day))

  require layout.is_valid(), layout.months.has_one_stretch(), day >= 0

  claim layout.part_on(day) == f.value(day_of_year)
  claim layout.day_on(day) == f.rest(day_of_year) + 1

  day_has_a_month(layout, day)
  one_function_gives_months(layout.rules, layout.months, layout.part_on(day))
}

pub proof fn is_in_same_month(layout: Layout, day: Int, other: Int) {
  spec (part, moved) = (layout.part_on(day), rest_at(layout.cycles, 0, day) + other - day)

  require layout.is_valid(), day >= 0
  require layout.month_start(part)
    <= moved
    < min(layout.month_start(part + 1), layout.cycles[0].days)

  claim other >= 0 and layout.day_on(other) == layout.day_on(day) + other - day
  claim layout.year_on(other) == layout.year_on(day)
    and layout.month_on(other) == layout.month_on(day)

  spec (cycles, year) = (layout.cycles, part_at(layout.cycles, 0, day))
  day_has_a_month(layout, day)
  months_are_in_order(layout.rules, layout.months, part, part)
  years.peeling_finds_part(cycles, 0, day)
  years.rest_is_short(cycles, 0, day)
  years.starts_grow(cycles, 0, year, year + 1)
  years.is_in_one_part(cycles, 0, other, year, moved)
  is_in_one_month(layout, other, part)
  day_has_a_month(layout, other)
}

pub proof fn given_date_is_right(layout: Layout, day: Int, date: Date) {
  require layout.is_valid(), day >= 0, layout.gives(day, date)
  require -(1 << 31) <= layout.year_on(day) < 1 << 31
  claim layout.is_date_of(day, date)

  day_has_a_month(layout, day)
  years.peeling_finds_part(layout.cycles, 0, day)
}

pub proof fn date_has_its_year(layout: Layout, day: Int, date: Date) {
  require layout.is_valid(), day >= 0, layout.is_date_of(day, date)
  claim layout.year_on(day) == date.year()

  years.is_in_one_part(layout.cycles, 0, day, layout.shifted_year(date), layout.day_of_year(date))
  is_in_one_month(layout, day, layout.month_part(date))
  day_has_a_month(layout, day)
}

// Each year that's wholly between two days has at least a common year's days.
pub proof fn years_take_their_days(layout: Layout, day: Int, later: Int) {
  spec between = layout.year_on(later) - layout.year_on(day) - 1

  require layout.is_valid(), day >= 0, later >= 0

  claim if between >= 0 { later - day > between * layout.cycles[0].days }

  spec (cycles, months) = (layout.cycles, layout.months)
  spec first = layout.year_on(day) - layout.origin_year
  years.peeling_finds_part(cycles, 0, day)
  years.peeling_finds_part(cycles, 0, later)

  // A year's number changes on the same day of each shifted year, or just as a common one ends.
  months_are_in_order(layout.rules, months, months.count - months.last, months.count)
  if between >= 0 {
    years.starts_grow(cycles, 0, first, first + between)
    years.starts_grow(cycles, 0, first + between, first + between + 1)
  }
}

pub proof fn real_dates_have_days(layout: Layout, date: Date) {
  require layout.is_valid(), layout.shifted_year(date) >= 0
  claim layout.rules.has_date(date) == layout.is_date_of(layout.day_of(date), date)

  spec (rules, months) = (layout.rules, layout.months)
  if 1 <= date.month() <= months.count {
    years.year_follows_rules(rules, layout.cycles, layout.origin_year, layout.shifted_year(date))
    month_has_its_length(rules, months, date.month())
  }
}

proof fn earlier_date_has_earlier_day(
  layout: Layout,
  day: Int,
  date: Date,
  later_day: Int,
  later: Date,
) {
  require layout.is_valid(), layout.is_date_of(day, date), layout.is_date_of(later_day, later)
  require date < later
  claim day < later_day

  if layout.shifted_year(date) < layout.shifted_year(later) {
    years.starts_grow(layout.cycles, 0, layout.shifted_year(date) + 1, layout.shifted_year(later))
  } else {
    spec (part, later_part) = (layout.month_part(date), layout.month_part(later))
    if part != later_part {
      months_are_in_order(layout.rules, layout.months, part + 1, later_part)
    }
  }
}

pub proof fn dates_are_in_order(layout: Layout, day: Int, date: Date, other_day: Int, other: Date) {
  require layout.is_valid(), layout.is_date_of(day, date), layout.is_date_of(other_day, other)
  claim (date < other) == (day < other_day)
  claim (date == other) == (day == other_day)
  claim (date > other) == (day > other_day)

  if date < other {
    earlier_date_has_earlier_day(layout, day, date, other_day, other)
  }

  if other < date {
    earlier_date_has_earlier_day(layout, other_day, other, day, date)
  }
}

pub proof fn only_one_month_is_empty(rules: Rules, year: Int, month: Int) {
  spec found = rules.month_from(year, month)

  require rules.has_valid_months(), month >= 1

  claim found > rules.months.size or rules.days_in(year, found) >= 1
  claim if month == 1 { found <= rules.months.size }
}

// The date that counting gives is real, and can't be after `next`. So no other day is left for it.
pub proof fn next_day_is_counted(layout: Layout, day: Int, date: Date, next: Date) {
  require layout.is_valid(), layout.is_date_of(day, date), layout.is_date_of(day + 1, next)
  claim layout.rules.is_day_after(date, next)

  spec (rules, months) = (layout.rules, layout.months)
  real_dates_have_days(layout, date)
  real_dates_have_days(layout, next)
  dates_are_in_order(layout, day, date, day + 1, next)
  dates_compare_by_parts(date, next)
  prove rules.has_date(date) and rules.has_date(next)

  spec (next_month, first_month) =
    (rules.month_from(date.year(), date.month() + 1), rules.month_from(date.year() + 1, 1))
  spec counted = if date.day() < rules.days_in(date.year(), date.month()) {
    Date(date.year(), date.month(), date.day() +% 1)
  } else if next_month <= months.count {
    Date(date.year(), u16(next_month), 1)
  } else {
    Date(date.year() +% 1, u16(first_month), 1)
  }

  only_one_month_is_empty(rules, date.year() + 1, 1)
  prove date.day() <= rules.days_in(date.year(), date.month()) <= 65_535

  // It's the date that counting gives, and the first real one after `date`.
  prove rules.is_day_after(date, counted)
  prove date < counted and not next < counted and rules.has_date(counted)

  // Being real, it has a day.
  real_dates_have_days(layout, counted)

  // That's after `day`, and not after `day + 1`.
  dates_are_in_order(layout, day, date, layout.day_of(counted), counted)
  dates_are_in_order(layout, day + 1, next, layout.day_of(counted), counted)
}
