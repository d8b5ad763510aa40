// Converts a date to its day in a fixed number of steps, so that a caller's loop can be vectorized.
//
// It adds up the common years before the date, each leap cycle's days and the days of the year so
// far. Days and years count from the origin.
import ./affine { Affine }
import ./date { Date }
import ./fraction { low_times }
import ./months { Months, month_has_its_length, one_function_gives_months, part_of }
import ./origin { FoundDay }
import ./proofs/division { same_quotient }
import ./proofs/layout { Layout }
import ./proofs/years as year_proofs {
  cycle_at, leap_days, no_leap_days_at_first, repeats, starts_grow,
}
import ./rules { Cycle, are_nested }

part proofs/way_back

// With the first, that's five leap cycles.
const outer_cycles = 4

// A month's first day is found with this many bits after the point.
const point = 16

pub type WayBack {
  origin: Date,
  year_days: u32,

  // The years before a date are divided by the first leap cycle, and each count of cycles by the
  // number that make up the next. A multiplier is 0 if there's no such cycle.
  first_multiplier: u32,
  first_shift: u8 where it < 64,
  outer_multipliers: [u32; outer_cycles],

  // These are Ints because the compiler would shuffle lanes to compare narrower numbers.
  month_count: Int,
  last_month: Int,

  month_length: u32,
  month_addend: u64,
}

// Returns none unless it's exact for every date in the first 2^32 days.
pub fn WayBack.new(cycles: [Cycle], months: Months, origin_year: Int) -> WayBack? {
  proved require are_nested(cycles) and months.is_within_limits() and months.count < 1 << 15
  proved require months.has_one_stretch() and -(1 << 31) <= origin_year <= 1 << 30
  proved require cycles[0].days >= 5
  claim never panics
  claim if result is some(way) { way.follows(cycles, months, origin_year) }

  years = (1 << 32) / cycles[0].days + 1
  if cycles.size > outer_cycles + 2 or years >= 1 << 31 { return none }

  // A multiplier that's rounded up has an error of less than its divisor, which this shift allows.
  first_years = cycles.get(1)?.years else 1
  first_shift = 31 + (first_years - 1).bit_width()
  first_multiplier = if cycles.size > 1 { (1 << first_shift).ceil_div(first_years) } else { 0 }
  prove counts_next(first_multiplier, 1 << first_shift, cycles, 0) by {
    first_multiplier_divides(first_years, years)
  }

  var outer_multipliers = [u32(0); outer_cycles]
  for index in 2..cycles.size {
    divisor = cycles[index].years / cycles[index - 1].years
    multiplier = (1 << 32).ceil_div(divisor)
    if (multiplier * divisor - (1 << 32)) * (years / cycles[index - 1].years) >= 1 << 32 {
      return none
    }

    prove counts_next(multiplier, 1 << 32, cycles, index - 1) by {
      prove divisor == repeats(cycles, index - 1)
    }

    outer_multipliers[index - 2] = u32(multiplier)
  }

  starts = months.month_of_day.inverse()
  length = (starts.multiplier << point).ceil_div(starts.divisor)
  addend = (starts.addend << point).ceil_div(starts.divisor)
  error = (length * months.count + addend) * starts.divisor
    - ((starts.multiplier * months.count + starts.addend) << point)
  if error >= 1 << point { return none }

  way = WayBack {
    origin: Date(i32(origin_year), 1, 1),
    year_days: u32(cycles[0].days),
    first_multiplier: u32(first_multiplier),
    first_shift: u8(first_shift),
    outer_multipliers,
    month_count: months.count,
    last_month: months.last,
    month_length: try u32.of(length),
    month_addend: u64.wrap(addend - length * months.last),
  }

  prove every month in 0..months.count { way.bounds_month(months, u64(month)) } by {
    spec part = part_of(month + 1, months.last, months.count)
    month_start_is_exact(months.month_of_day, length, addend, months.count, part)
    month_start_is_exact(months.month_of_day, length, addend, months.count, part + 1)
    bounds_do_not_wrap(way, addend, u64(month))
  }

  way
}

// A year that's before the origin, or too late to be exact, gives a day of at least 2^32.
//
// The sums wrap because a mask of all ones stands for -1, and because any date may be passed in.
pub inline fn WayBack.day(self, date: Date) -> FoundDay {
  // Each part now counts from 0. A month or a day that was 0 borrows, and becomes too large.
  bits = date.bits() -% @origin.bits()
  (month, day) = ((bits >> 16) & 0xffff, bits & 0xffff)
  (month_start, next_month) = @month_bounds(month)
  day_of_year = month_start + day

  years = (bits >> 32) +% @early_mask(month)
  var count = low_times(years, @first_multiplier) >> @first_shift
  var days = low_times(years, @year_days) +% count +% day_of_year
  for index in 0..outer_cycles {
    count = low_times(count, @outer_multipliers[index]) >> 32
    days = if index % 2 == 0 { days -% count } else { days +% count }
  }

  is_common_date =
    Int(month) < @month_count and Int(day_of_year) < min(Int(next_month), Int(@year_days))
  FoundDay { since_origin: Int.wrap(days), is_common_date }
}

// The days that a date's month has in a common year.
pub inline fn WayBack.days_in_month(self, date: Date) -> Int {
  proved require date.month() > 0  // So it doesn't wrap.
  claim never panics

  (start, end) = @month_bounds(u64(date.month()) -% 1)
  min(Int(end), Int(@year_days)) - Int(start)
}

pub inline fn WayBack.longest_month(self) -> Int { Int(@month_length >> point) + 1 }

// The days of the shifted year on which a month and the next would start. Months count from 0.
inline fn WayBack.month_bounds(self, month: u64) -> (u64, u64) {
  start = low_times(month +% (@early_mask(month) & u64.wrap(@month_count)), @month_length)
    +% @month_addend
  (start >> point, (start +% u64(@month_length)) >> point)
}

// This is all ones for a month that belongs to the shifted year before.
inline fn WayBack.early_mask(self, month: u64) -> u64 {
  if Int.wrap(month) < @last_month { u64.max_value() } else { 0 }
}
