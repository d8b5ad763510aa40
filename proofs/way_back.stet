// Why the way back gives each real date's day, and vouches for no other date.

part of way_back

// The most years that can start within 2^32 days.
spec fn most_years(cycles: [Cycle]) -> Int {
  require are_nested(cycles)

  (1 << 32) / cycle_at(cycles, 0).days + 1
}

// Whether the multiplier and the scale divide every number up to `most` exactly.
spec fn divides(multiplier: Int, scale: Int, divisor: Int, most: Int) -> Bool {
  multiplier * divisor >= scale and (multiplier * divisor - scale) * most < scale
}

// Whether the multiplier turns a count of the cycles at `index` into a count of the next.
spec fn counts_next(multiplier: Int, scale: Int, cycles: [Cycle], index: Int) -> Bool {
  require are_nested(cycles), index >= 0

  if index + 1 >= cycles.size { return multiplier == 0 }
  divides(
    multiplier,
    scale,
    repeats(cycles, index),
    most_years(cycles) / cycle_at(cycles, index).years,
  )
}

spec fn WayBack.bounds_month(self, months: Months, month: u64) -> Bool {
  part = part_of(month + 1, months.last, months.count)
  (start, end) = @month_bounds(month)
  start == months.month_of_day.start(part) and end == months.month_of_day.start(part + 1)
}

pub spec fn WayBack.follows(self, cycles: [Cycle], months: Months, origin_year: Int) -> Bool {
  are_nested(cycles)
    and cycles.size <= outer_cycles + 2
    and months.has_one_stretch()
    and @origin.year() == origin_year
    and origin_year <= 1 << 30
    and @origin.month() == 1
    and @origin.day() == 1
    and @year_days == cycles[0].days
    and @year_days >= 5
    and @first_shift >= 31
    and counts_next(@first_multiplier, 1 << Int(@first_shift), cycles, 0)
    and (every at in 0..outer_cycles {
      counts_next(@outer_multipliers[at], 1 << 32, cycles, at + 1)
    })
    and @month_count == months.count
    and @last_month == months.last
    and every month in 0..months.count { @bounds_month(months, u64(month)) }
}

proof fn first_multiplier_divides(divisor: Int, most: Int) {
  spec scale = 1 << (31 + (divisor - 1).bit_width())

  require 1 <= divisor <= 1 << 30, 0 <= most <= 1 << 31

  claim divides((scale + divisor - 1) / divisor, scale, divisor, most)
}

proof fn month_start_is_exact(f: Affine, length: Int, addend: Int, count: Int, part: Int) {
  spec start_addend = f.multiplier - 1 - f.addend

  require f.starts_at_zero(), 0 <= part <= count
  require length * f.multiplier >= f.divisor << point,
    addend * f.multiplier >= start_addend << point
  require (length * count + addend) * f.multiplier < (f.divisor * count + start_addend + 1) << point

  claim (length * part + addend) / (1 << point) == f.start(part)
}

proof fn bounds_do_not_wrap(way: WayBack, addend: Int, month: u64) {
  spec part = part_of(month + 1, way.last_month, way.month_count)

  require month < way.month_count <= 65_535,
    0 <= way.last_month <= way.month_count,
    0 <= addend < 1 << 63
  require (way.month_addend - addend + way.month_length * way.last_month) % (1 << 64) == 0

  claim way.month_bounds(month).0 == (way.month_length * part + addend) / (1 << point)
  claim way.month_bounds(month).1 == (way.month_length * (part + 1) + addend) / (1 << point)

  spec number = month +% (way.early_mask(month) & u64.wrap(way.month_count))
  prove number == part + way.last_month
}

// The count that `day` has after `index` passes of its loop.
spec fn WayBack.count_after(self, years: u64, index: Int) -> u64 {
  require 0 <= index <= outer_cycles

  if index == 0 { return low_times(years, @first_multiplier) >> @first_shift }
  low_times(@count_after(years, index - 1), @outer_multipliers[index - 1]) >> 32
}

spec fn WayBack.leap_days_in(self, years: u64) -> Int {
  Int(@count_after(years, 0))
    - @count_after(years, 1)
    + @count_after(years, 2)
    - @count_after(years, 3)
    + @count_after(years, 4)
}

proof fn next_count_is_exact(multiplier: Int, scale: Int, cycles: [Cycle], index: Int, count: Int) {
  spec next = multiplier * count / scale

  require are_nested(cycles), index >= 0, scale > 0, counts_next(multiplier, scale, cycles, index)
  require count >= 0, count * cycle_at(cycles, index).years <= most_years(cycles)

  claim leap_days(cycles, index, count) == next - leap_days(cycles, index + 1, next)
  claim next * cycle_at(cycles, index + 1).years <= most_years(cycles)

  if index + 1 < cycles.size {
    spec (times, years) = (repeats(cycles, index), cycle_at(cycles, index).years)
    prove count <= most_years(cycles) / years
    same_quotient(multiplier * count, scale, count, times)
  }
}

proof fn leap_days_are_exact(way: WayBack, layout: Layout, years: u64) {
  spec cycles = layout.cycles

  require way.follows(cycles, layout.months, layout.origin_year), years * way.year_days < 1 << 32

  claim way.leap_days_in(years) == leap_days(cycles, 0, years)

  next_count_is_exact(way.first_multiplier, 1 << Int(way.first_shift), cycles, 0, years)
  prove way.count_after(years, 0) == way.first_multiplier * years / (1 << Int(way.first_shift))
  outer_count_is_exact(way, layout, years, 0)
  outer_count_is_exact(way, layout, years, 1)
  outer_count_is_exact(way, layout, years, 2)
  outer_count_is_exact(way, layout, years, 3)
}

proof fn outer_count_is_exact(way: WayBack, layout: Layout, years: u64, at: Int) {
  spec cycles = layout.cycles
  spec count = way.count_after(years, at)
  spec next = way.count_after(years, at + 1)

  require way.follows(cycles, layout.months, layout.origin_year), 0 <= at < outer_cycles
  require count * cycle_at(cycles, at + 1).years <= most_years(cycles)

  claim leap_days(cycles, at + 1, count) == next - leap_days(cycles, at + 2, next)
  claim next * cycle_at(cycles, at + 2).years <= most_years(cycles)

  prove count <= most_years(cycles) < 1 << 32
  next_count_is_exact(way.outer_multipliers[at], 1 << 32, cycles, at + 1, count)
}

// Each count is at most the one before, whatever the years.
proof fn counts_shrink(way: WayBack, years: u64) {
  require way.first_shift >= 31
  claim way.count_after(years, 4)
    <= way.count_after(years, 3)
    <= way.count_after(years, 2)
    <= way.count_after(years, 1)
    <= way.count_after(years, 0)
    < 1 << 33
}

// The year, month and day that `day` starts from, each counting from 0.
spec fn WayBack.from_zero(self, date: Date) -> (u64, u64, u64) {
  bits = date.bits() -% @origin.bits()
  month = (bits >> 16) & 0xffff
  ((bits >> 32) +% @early_mask(month), month, bits & 0xffff)
}

proof fn parts_count_from_zero(way: WayBack, date: Date) {
  spec (years, month, day) = (way.from_zero(date).0, way.from_zero(date).1, way.from_zero(date).2)
  spec shifted_year = date.year() - way.origin.year() - Int(date.month() <= way.last_month)

  require way.origin.year() <= 1 << 30, way.origin.month() == 1, way.origin.day() == 1

  claim day == if date.day() == 0 { 0xffff } else { date.day() - 1 }
  claim if date.day() > 0 {
    month == if date.month() == 0 { 0xffff } else { date.month() - 1 }
  }

  claim if date.day() > 0 and date.month() > 0 {
    if shifted_year >= 0 { years == shifted_year } else { years % (1 << 32) >= (1 << 30) - 1 }
  }
}

pub proof fn day_does_not_wrap(way: WayBack, date: Date) {
  spec (years, month, day) = (way.from_zero(date).0, way.from_zero(date).1, way.from_zero(date).2)
  spec (start, end) = (way.month_bounds(month).0, way.month_bounds(month).1)

  require way.first_shift >= 31, way.year_days <= 1 << 30

  claim way.day(date).since_origin
    == years % (1 << 32) * way.year_days + way.leap_days_in(years) + start + day
  claim way.day(date).is_common_date
    == (month < way.month_count and start + day < min(end, way.year_days))
  claim way.leap_days_in(years) >= 0

  counts_shrink(way, years)
}

pub proof fn real_date_gets_its_day(way: WayBack, layout: Layout, day: Int, date: Date) {
  require layout.is_valid(), way.follows(layout.cycles, layout.months, layout.origin_year)
  require layout.is_date_of(day, date), day < 1 << 32
  claim way.day(date).since_origin == day

  parts_count_from_zero(way, date)
  day_does_not_wrap(way, date)
  prove way.bounds_month(layout.months, way.from_zero(date).1)
  one_function_gives_months(layout.rules, layout.months, layout.month_part(date))
  no_leap_days_at_first(layout.cycles, 0)
  starts_grow(layout.cycles, 0, 0, layout.shifted_year(date))
  leap_days_are_exact(way, layout, way.from_zero(date).0)
}

pub proof fn common_date_is_real(way: WayBack, layout: Layout, date: Date) {
  spec (day, is_common_date) = (way.day(date).since_origin, way.day(date).is_common_date)

  require layout.is_valid(), way.follows(layout.cycles, layout.months, layout.origin_year)
  require is_common_date, day < 1 << 32

  claim layout.is_date_of(day, date)

  spec (years, month, _) = way.from_zero(date)
  spec months = layout.months
  parts_count_from_zero(way, date)
  day_does_not_wrap(way, date)
  prove way.bounds_month(months, month)
  month_has_its_length(layout.rules, months, month + 1)
  month_has_its_length(layout.rules, months, months.last)
  one_function_gives_months(layout.rules, months, part_of(month + 1, months.last, months.count))
  prove date.day() > 0 and date.month() > 0
  prove years % (1 << 32) * 5 <= years % (1 << 32) * way.year_days
  leap_days_are_exact(way, layout, years)
  starts_grow(layout.cycles, 0, years, years + 1)
}

pub proof fn month_has_its_days(way: WayBack, layout: Layout, date: Date) {
  spec part = layout.month_part(date)

  require layout.is_valid(), way.follows(layout.cycles, layout.months, layout.origin_year)
  require 1 <= date.month() <= layout.months.count

  claim way.days_in_month(date)
    == min(layout.month_start(part + 1), layout.cycles[0].days) - layout.month_start(part)
  claim 0 <= way.days_in_month(date) <= 65_535

  month_has_its_length(layout.rules, layout.months, date.month())
  month_has_its_length(layout.rules, layout.months, layout.months.last)
  one_function_gives_months(layout.rules, layout.months, part)
}
