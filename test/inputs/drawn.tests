// Draws valid rules for the tests. A test that calls these needs a parameter, even an unused one,
// so that it runs many times.
import almanac { Date, Rules }
import sim
import ../plain/counting
import ./calendars { along_a_line }

pub fn any_rules() -> Rules {
  rules = rules_from_year_one()
  if Sim.below(2) == 0 { rules } else { Rules { ..rules, start_date: any_start(rules) } }
}

pub fn rules_from_year_one() -> Rules {
  match Sim.below(3) {
    0 => ordinary_rules()
    1 => extreme_rules()
    else => uneven_rules()
  }
}

// Rules like those that people invent, most of which have a shortcut.
pub fn ordinary_rules() -> Rules {
  count = 4 + Sim.below(37)
  parts = 1 + Sim.below(count)
  var months = along_a_line(count, parts * 4 + Sim.below(parts * sim.one_of([4, 40, 400])), parts)
  months[count - 1] -= 1 + Sim.below(3)
  rotated(months, any_leap_cycles(5, [3, 12, 100], months.sum() + 1))
}

// Rules of one stretch, whose months and cycles may be very short or very long.
fn extreme_rules() -> Rules {
  var months = any_line(sim.one_of([2, 15, 60]), sim.one_of([1, 40, 1000]))
  last = months.size - 1
  months[last] -= Sim.below(months[last])
  if months[last] == 1 { return rotated(months, []) }

  leap_cycles = any_leap_cycles(6, [1, 5, 40, 5000], months.sum())
  if not leap_cycles.is_empty() { months[last] -= 1 }
  rotated(months, leap_cycles)
}

// Rules with up to 12 stretches, whose leap day often stands alone.
fn uneven_rules() -> Rules {
  (most_months, most_days) = (sim.one_of([1, 3, 10]), sim.one_of([4, 40, 40, 60_000]))
  var months = List<Int>()
  for _ in 0..sim.one_of([12, 2 + Sim.below(10)]) { months += any_stretch(most_months, most_days) }

  leap_cycles = any_leap_cycles(6, [1, 12, 500], months.sum())
  last = months.size - 1
  if not leap_cycles.is_empty() { months[last] = sim.one_of([0, months[last] - 1]) }
  rotated(months, leap_cycles)
}

// Months along a line, with the last sometimes cut short.
pub fn any_stretch(most_months: Int, most_days: Int) -> List<Int> {
  var months = any_line(most_months, most_days)
  last = months.size - 1
  if Sim.below(2) == 0 { months[last] -= Sim.below(months[last]) }
  months
}

fn any_line(most_months: Int, most_days: Int) -> List<Int> {
  parts = 1 + Sim.below(12)
  days = parts + Sim.below(parts * most_days)
  along_a_line(1 + Sim.below(most_months), days, parts, Sim.below(parts))
}

// Up to `most` nested cycles that repeat in time, if a leap year has `year_days`. One of `spreads`
// limits how many times each holds the one before.
fn any_leap_cycles(most: Int, spreads: List<Int>, year_days: Int) -> List<Int> {
  var leap_cycles = List<Int>(), years = 1
  for depth in 0..Sim.below(most + 1) {
    years *= min(depth + 1, 2) + Sim.below(sim.one_of(spreads))
    if years * year_days > 1 << 30 { break }
    leap_cycles.push(years)
  }

  leap_cycles
}

// Gives the last of the months the leap day, and then starts the year at any of them.
fn rotated(months: [Int], leap_cycles: List<Int>) -> Rules {
  first = Sim.below(months.size)
  Rules { months: months[first..] + months[..first], leap_cycles, leap_month: months.size - first }
}

// A date that the rules have. It's often at the limits, or next to a leap day or a missing one.
pub fn any_start(rules: Rules) -> Date {
  limit = 1_000_000_000
  near = sim.one_of([-limit, limit, Sim.below(2 * limit) - limit, Sim.below(4000) - 2000])
  years = sim.one_of([1] + rules.leap_cycles)
  year = i32((near / years * years + sim.one_of([0, 0, -1, 1])).clamp(-limit, limit))

  (count, leap_month) = (rules.months.size, counting.leap_month(rules))
  var month = sim.one_of([1, count, leap_month, leap_month % count + 1, 1 + Sim.below(count)])
  if counting.month_days(rules, year, month) == 0 { month = month % count + 1 }
  length = counting.month_days(rules, year, month)
  Date(year, u16(month), u16(sim.one_of([1, length, 1 + Sim.below(length)])))
}
