// Converts a day to its date in a fixed number of steps, which is enough for most calendars.
//
// With no loop, no guard and only 32-bit multiplies, a caller's own loop over `to_date` can be
// vectorized. Days count from an origin, and negative years are kept as their low 32 bits.
import cpu/simd512
import ./affine { Affine, split_evenly }
import ./date { Date, Parts }
import ./fraction { Narrow, Small, Wide, low_times }
import ./months { Months }
import ./proofs/division
import ./proofs/layout as layouts { Layout, day_has_a_month }
import ./proofs/years as year_proofs {
  cycle_at, part_at, part_start, peeling_finds_part, repeats, rest_at, rest_is_short, splitter,
  starts_near_mean, years_at,
}
import ./rules { Cycle, are_nested, max_start_year }
import ./way_back { WayBack }

part batch, proofs/batch, proofs/shortcut

// Three steps take a day down to its year, and each covers two cycles. The year itself is one.
const most_cycles = 6
const cycles_without_middle = 4

// A year is found by rounding an estimate that can be out by a quarter of a year and 3 days.
const least_year_days = 16

// A batch packs a month into 16 bits while its number may still run on into a second year.
const most_months = 32_767

// With one leap cycle or none, a run can be any number of whole cycles. A long one suits batches.
const even_run_days = 1 << 18

pub type Shortcut {
  // The first two leave the day within a run of years whose leap days are evenly spaced, such as a
  // Gregorian century. With up to three leap cycles, the first is enough.
  outer: Wide,
  middle: Narrow,
  cycle_count: Int,

  // Every run has at least this many days.
  run_days: u32,
  years: Narrow,
  months: Small,

  // These give the year that starts on a day, in the top half of a product.
  year_multiplier: u32,
  year_addend: u64,

  days_before_new_year: u32,
  month_count: u32,
  pub readonly way_back: WayBack,
}

// Returns none if the calendar needs more steps, or finer multipliers. It may need those if a year
// has over 65,535 days or hundreds of months, or if one cycle holds a great many of the one before.
pub fn Shortcut.new(cycles: [Cycle], months: Months, origin_year: Int) -> Shortcut? {
  proved require are_nested(cycles) and months.is_within_limits()
  proved require origin_year <= max_start_year
  proved require (origin_year + max_start_year + 1) * cycles[0].days >= -(3 << 30)
  claim never panics
  claim if result is some(shortcut) { shortcut.follows(cycles, months, origin_year) }

  if cycles.size > most_cycles or cycles[0].days < least_year_days { return none }
  if not months.has_one_stretch() or months.count > most_months { return none }
  (outer, years) = (split(cycles, 4), split(cycles, 0))
  middle = if cycles.size > 2 {
    split(cycles, 2)
  } else {
    split_evenly(even_run_days.round_up(years.divisor), 1)
  }

  needs_middle = cycles.size > cycles_without_middle

  // The multiplier is rounded to the nearest, and its drift is centered on the middle day.
  whole = cycles[cycles.size - 1]
  year_multiplier = ((whole.years << 32) + whole.days / 2) / whole.days
  drift = ((year_multiplier * whole.days - (whole.years << 32)) << 31) / whole.days

  Shortcut {
    outer: try Wide(if needs_middle { outer } else { middle }),
    middle: try Narrow(middle, if needs_middle { longest_part(outer) } else { 1 }),
    cycle_count: cycles.size,
    run_days: u32(middle.divisor / middle.multiplier),
    years: try Narrow(years, longest_part(middle)),
    months: try Small(months.month_of_day, longest_part(years), months.last + 1),
    year_multiplier: u32(year_multiplier),
    year_addend: u64.wrap((origin_year << 32) + (1 << 31) - drift),
    days_before_new_year: u32(months.days_before_new_year),
    month_count: months.count,
    way_back: try WayBack(cycles, months, origin_year),
  }
}

// Splits the cycle after `index` into the cycles at `index`. The last stands in for any beyond it.
fn split(cycles: [Cycle], index: Size) -> Affine {
  proved require are_nested(cycles)
  claim result == splitter(cycles, index)

  (part, run) = (cycles[min(index, cycles.size - 1)], cycles[min(index + 1, cycles.size - 1)])
  split_evenly(run.days, run.years / part.years)
}

fn longest_part(f: Affine) -> Int {
  claim result == f.longest()

  f.divisor.ceil_div(f.multiplier)
}

pub inline fn Shortcut.date(self, day: u32) -> Parts {
  day_of_year = @years.rest(@years.position(@day_of_run(u64(day))))
  year = @year_starting_on(u64(day) -% day_of_year)
  month = @months.position(day_of_year)

  // This is all ones from month 1 on. A mask is cheaper than an `if` in vector registers.
  is_next_year = u64.wrap((Int(@days_before_new_year) - 1 - Int(day_of_year)) >> 63)
  Parts {
    year: Int.wrap((year >> 32) -% is_next_year),
    month: Int.wrap((month >> 32) -% (is_next_year & u64(@month_count))),
    day: Int.wrap(@months.rest(month) +% 1),
  }
}

// If this were a Bool field, the compiler wouldn't vectorize a caller's loop for AVX-512.
inline fn Shortcut.needs_middle(self) -> Bool { @cycle_count > cycles_without_middle }

inline fn Shortcut.day_of_run(self, day: u64) -> u64 {
  rest = @outer.rest(day)
  if @needs_middle() { @middle.rest(@middle.position(rest)) } else { rest }
}

// Every year starts within 3 days of where years of the mean length would, so dividing by that and
// rounding gives its number. That's cheaper than adding up the years in each step's parts.
inline fn Shortcut.year_starting_on(self, day: u64) -> u64 {
  low_times(day, @year_multiplier) +% @year_addend
}
