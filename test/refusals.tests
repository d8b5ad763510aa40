// Which rules setup refuses, and why. rules.tests has the limits on the months and the cycles.
import almanac { Calendar, Date, Rules }
import sim
import almanac/samples
import ./expecting { expect_counting, expect_dates }
import ./inputs/calendars { gregorian_from, rising }
import ./inputs/drawn { any_stretch, ordinary_rules }
import ./plain/counting
import ./plain/cutting

test "rules with several faults are refused for the first, in a fixed order" {
  var rules = Rules {
    months: rising(14) + [0],
    leap_cycles: [4, 6],
    leap_month: 16,
    start_date: Date(2_000_000_000, 1, 11),
  }

  expect Calendar(rules) fails :no_such_leap_month(16)
  rules.leap_month = 1
  expect Calendar(rules) fails :bad_month_length(15)
  rules.months[14] = 38
  expect Calendar(rules) fails :cycle_not_nested(6)
  rules.leap_cycles = [4, 4_000_000]
  expect Calendar(rules) fails :cycle_too_long
  rules.leap_cycles = [4, 8]
  expect Calendar(rules) fails :start_year_out_of_range(2_000_000_000)
  rules.start_date = Date(1, 1, 11)
  expect Calendar(rules) fails :no_such_start_date(Date(1, 1, 11))
  rules.start_date = Date(4, 1, 11)
  expect Calendar(rules) fails :uneven_months(14)
}

test "the leap month has to exist, even if there are no leap cycles" {
  expect Calendar(Rules { months: [30, 30], leap_month: 3 }) fails :no_such_leap_month(3)
}

test "any rules at all are refused or counted correctly" (
  months: List<u8>,
  cycles: List<u8>,
  leap: u8,
) {
  rules = Rules {
    months: months.first_items(5).map(days => Int(days) % 6),
    leap_cycles: cycles.first_items(2).map(years => Int(years) % 7),
    leap_month: Int(leap) % 4,
  }

  calendar = Calendar(rules) catch _ { return }
  expect_counting(rules, calendar, -200, 200)
}

// The claims leave open a cycle that would only be too long if every year had a leap day.
test "the longest cycle that fits in 2^30 days is accepted, and the next is refused" (_seed: u8) {
  base = ordinary_rules()
  trace(base)
  inner = base.leap_cycles.last() else 1
  change = if base.leap_cycles.size % 2 == 0 { 1 } else { -1 }
  times = ((1 << 30) - change) / counting.new_year(base, inner + 1)
  if times < 2 { return }

  longest = Rules { ..base, leap_cycles: base.leap_cycles + [times * inner] }
  end = counting.new_year(longest, times * inner + 1)
  expect_counting(longest, Calendar(longest), end - 2, end + 2)

  too_long = Rules { ..base, leap_cycles: base.leap_cycles + [(times + 1) * inner] }
  expect Calendar(too_long) fails :cycle_too_long
}

test "a start year beyond the limits is refused for that, whether or not the date exists" {
  year: i32 = each(1_000_000_001, -1_000_000_001, i32.max_value(), i32.min_value())
  rules = gregorian_from(Date(year, each(1, 13), 1))
  expect Calendar(rules) fails :start_year_out_of_range(year)
}

test "a start date that the calendar doesn't have is refused" {
  (rules, start_date) = each(
    (samples.gregorian, Date(1900, 2, 29)),
    (samples.gregorian, Date(-1, 2, 29)),
    (samples.gregorian, Date(2000, 2, 30)),
    (samples.gregorian, Date(2000, 4, 31)),
    (samples.gregorian, Date(2000, 1, 0)),
    (samples.gregorian, Date(2000, 0, 1)),
    (samples.gregorian, Date(2000, 13, 1)),
    (samples.highfeast, Date(1203, 4, 2)),
    (samples.highfeast, Date(1200, 9, 1)),
    // These months are too uneven as well.
    (Rules { months: rising(15) }, Date(1, 1, 11)),
  )

  expect Calendar(Rules { ..rules, start_date }) fails :no_such_start_date(start_date)
}

test "a start date is accepted just when it exists, and counting goes on from it" {
  base = Rules { months: [2, each(0, 1), 3], leap_cycles: [2, 6], leap_month: 2 }
  for year in -7..=7 {
    for month in 0..=4 {
      for day in 0..=4 {
        start_date = Date(i32(year), u16(month), u16(day))
        rules = Rules { ..base, start_date }
        if counting.exists(base, start_date) {
          expect Calendar(rules).to_date(0) == start_date
          expect_counting(rules, Calendar(rules), -8, 8)
        } else {
          expect Calendar(rules) fails :no_such_start_date(start_date)
        }
      }
    }
  }
}

test "13 stretches are refused, unless a year that ends elsewhere has 12" {
  expect Calendar(Rules { months: rising(13), leap_cycles: [4] }) fails :uneven_months(13)
  calendar = Calendar(Rules { months: rising(13) })
  expect_dates(calendar, [(285, Date(1, 13, 34)), (286, Date(2, 1, 1))])
}

test "a refusal counts stretches from the leap month, but only if there are leap cycles" {
  rules = Rules { months: rising(15), leap_cycles: [4], leap_month: 5 }
  expect Calendar(rules) fails :uneven_months(4)
  expect Calendar(Rules { months: rising(15) }) fails :uneven_months(13)
  expect Calendar(Rules { ..rules, leap_cycles: [] }) fails :uneven_months(13)
}

test "months are accepted just when some way of cutting them makes 12 stretches" (_seed: u8) {
  // They stop as soon as they have 13, so that which month comes last often decides it.
  (most_months, most_days) = (sim.one_of([1, 4]), sim.one_of([2, 3, 30]))
  var months = List<Int>()
  while cutting.fewest_stretches(months) < 13 { months += any_stretch(most_months, most_days) }
  trace(months)

  count = months.size
  fits = List.filled_by(count, at => cutting.fewest_stretches(months[at..] + months[..at]) <= 12)
  for at in 0..count {
    year = months[at..] + months[..at]
    numbers = List.filled_by(count, i => (at + i) % count + 1)
    leap_month = numbers[count - 1]
    var common = copy months
    common[leap_month - 1] -= 1

    leaping = Rules { months: common, leap_cycles: [2], leap_month }
    if fits[at] {
      expect_counting(leaping, Calendar(leaping), -40, 40)
    } else {
      month = numbers[cutting.longest_ends(year)[11]]
      expect Calendar(leaping) fails :uneven_months(month)
    }

    steady = Rules { months: year }
    if fits.has(true) {
      expect_counting(steady, Calendar(steady), -40, 40)
    } else {
      month = cutting.longest_ends(year)[11] + 1
      expect Calendar(steady) fails :uneven_months(month)
    }
  }
}
