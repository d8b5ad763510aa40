// Checks a calendar's rules, and places its range. Setup is free to divide and to search.
//
// The arithmetic follows Neri and Schneider's "Euclidean affine functions and their application to
// calendar algorithms".
// 1. Years count from just after the leap month, so a leap day is the last day of its year and of
//    its cycle (months.stet). Days and years count from the start of a cycle long before day 0
//    (origin.stet). A start date only moves that origin, so it adds no work to a conversion.
// 2. A function (a * n + b) / d then gives the part that day n is in, and its inverse gives that
//    part's first day. The Gregorian centuries are (4n + 3) / 146097, and the years in them are
//    (4n + 3) / 1461. There's one for each two leap cycles (stage.stet), and one for each stretch
//    of months (cuts.stet).
// 3. Each division becomes a multiply and a shift (shifted.stet, precise.stet and fraction.stet).
//    How far the outermost one is exact sets the calendar's range.
import ./date { Date }
import ./months { Months, month_has_its_length, place_is_exact }
import ./origin { Origin }
import ./proofs/layout as layouts { Layout, real_dates_have_days }
import ./proofs/years as year_proofs { part_start }
import ./rules { Cycle, Rules, RulesError, is_start_year, is_true_reason, is_valid }
import ./shifted { Reach }

part proofs/setup

// No range goes past this day, so the day after any in the range is an i32 too.
pub const latest_day = 0x7fff_fffe

// What setup derives from rules that it accepts.
pub type ValidRules {
  pub readonly cycles: List<Cycle>,
  pub readonly start: Date,
  pub readonly months: Months,
  pub readonly rules: ProofOnly<Rules>,
}
  claim @rules.has_cycles(@cycles) and @months.follows(@rules)
  claim @rules.is_day_zero(@start) and @rules.has_date(@start) and is_start_year(@start.year())

pub fn ValidRules.new(rules: Rules) -> ValidRules fails RulesError {
  claim never panics
  claim terminates
  claim if succeeds { result.rules == rules and is_valid(rules) }
  claim if is_valid(rules) and rules.repeats_soon() { succeeds }
  claim if fails RulesError(error) { is_true_reason(rules, error) }

  // Rules with several faults are refused for the first that's found, so callers see this order.
  rules.check_months()
  cycles = rules.checked_cycles()
  start = rules.checked_start()
  months = Months(rules)  // It refuses months that make too many stretches.
  ValidRules { cycles, start, months, rules: proof_only(rules) }
}

// The origin for a method that's exact for `reach` days.
pub fn ValidRules.origin(self, reach: Reach) -> Origin {
  proved require reach >= 1 << 31
  claim never panics
  claim @layout(result).is_valid() and @layout(result).is_date_of(result.day_zero, @start)

  proof start_has_a_place(@rules, @months, @start)
  place = @months.place(@start) else panic("the start date's month exists")
  origin = Origin(@cycles, place.year, place.day_of_year, reach)
  proof start_is_day_zero(@layout(origin), origin.day_zero)
  origin
}

pub data DayRange { first_day: i32, last_day: i32 }

// The `reach` days from the origin, less any that an i32 or a Date can't hold.
pub fn ValidRules.range(self, origin: Origin, reach: Reach) -> DayRange {
  proved require 0 <= origin.day_zero < reach
  claim never panics

  // Years of one day can outrun the years that a Date holds, and then the range stops short.
  days_to_first_year = (Int(i32.min_value()) - @start.year()) * @cycles[0].days
  days_to_last_year = (Int(i32.max_value()) - @start.year()) * @cycles[0].days
  DayRange {
    first_day: i32(max(-origin.day_zero, max(days_to_first_year, i32.min_value()))),
    last_day: i32(min(reach - 1 - origin.day_zero, min(days_to_last_year, latest_day))),
  }
}
