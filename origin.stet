// Chooses the origin that both methods count from, which is the start of a cycle long before day 0.
//
// Years here are shifted years, as in months.stet. This is part of setup, so it's free to divide.
import ./proofs/division { divides_twice }
import ./proofs/years as year_proofs {
  leap_days, part_start, repeats, starts_grow, starts_repeat, whole_cycles_start,
}
import ./rules { Cycle, are_nested }
import ./shifted { Reach }

pub data Origin {
  year: Int,

  // Day 0, counted from the origin. Adding it to any day gives that day's `since_origin`.
  day_zero: Int,
}

// The day that either way back finds for a date. `is_common_date` is as in `months.Place`.
pub data FoundDay { since_origin: Int, is_common_date: Bool }

// Day 0 is the given day of the given year. It goes as near to the middle of the `reach` days that
// are exact as whole cycles allow.
pub fn Origin.new(cycles: [Cycle], year: Int, day_of_year: Int, reach: Reach) -> Origin {
  proved require are_nested(cycles) and 0 <= day_of_year <= cycles[0].days
  proved require -(1 << 32) <= year <= 1 << 32 and reach >= 1 << 31
  claim never panics
  claim result.year <= year and result.year % cycles[cycles.size - 1].years == 0
  claim result.day_zero == part_start(cycles, 0, year - result.year) + day_of_year
  claim (year - result.year) * cycles[0].days <= result.day_zero
  claim -(1 << 29) <= result.day_zero - reach / 2 <= 1 << 29

  whole = cycles[cycles.size - 1]
  years_into_cycle = year.floor_mod(whole.years)
  proof {
    whole_cycles_start(cycles, 0)
    whole_cycles_start(cycles, 1)
    starts_grow(cycles, 0, 0, years_into_cycle)
    starts_grow(cycles, 0, years_into_cycle, whole.years)
  }

  days_into_cycle = days_in_first_years(cycles, years_into_cycle) + day_of_year
  prove 0 <= days_into_cycle <= whole.days
  cycles_back = (reach / 2 - days_into_cycle + whole.days / 2) / whole.days
  proof {
    spec years = cycles_back * whole.years + years_into_cycle
    starts_repeat(cycles, cycles_back, years_into_cycle)
    starts_grow(cycles, 0, 0, years)
  }

  Origin {
    year: year - years_into_cycle - cycles_back * whole.years,
    day_zero: cycles_back * whole.days + days_into_cycle,
  }
}

// The days in the first `years` years of the longest cycle.
fn days_in_first_years(cycles: [Cycle], years: Int) -> Int {
  proved require are_nested(cycles) and 0 <= years <= 1 << 30
  claim never panics
  claim result == part_start(cycles, 0, years)

  var days = years * cycles[0].days
  for index in 1..cycles.size {
    spec to_come = leap_days(cycles, index - 1, years / cycles[index - 1].years)

    invariant part_start(cycles, 0, years) == days + if index % 2 == 1 { to_come } else { -to_come }

    ended = years / cycles[index].years
    proof divides_twice(years, cycles[index - 1].years, repeats(cycles, index - 1))
    days += if index % 2 == 1 { ended } else { -ended }
  }

  days
}
