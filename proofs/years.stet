// The years of a calendar, described with plain division. Both methods are proved to follow this.
//
// Days and shifted years count from the origin. A `part` at an index is one of the cycles there, so
// at index 0 it's a year. Only the cycles at even indexes are peeled off.
import ../affine { Affine }
import ./division { divides_twice, is_multiple, is_not_multiple }
import ../rules { Cycle, Rules, are_nested }

// The last cycle stands in for any beyond it.
pub spec fn cycle_at(cycles: [Cycle], index: Int) -> Cycle {
  require are_nested(cycles), index >= 0
  claim 1 <= result.years <= result.days <= 1 << 30

  cycles[min(index, cycles.size - 1)]
}

// How many of a cycle make up the next.
pub spec fn repeats(cycles: [Cycle], index: Int) -> Int {
  opaque
  spec (inner, outer) = (cycle_at(cycles, index), cycle_at(cycles, index + 1))

  require are_nested(cycles), index >= 0

  claim 1 <= result <= 1 << 30 and outer.years == result * inner.years
  claim if index + 1 >= cycles.size {
    result == 1
  } else if index % 2 == 0 {
    outer.days == result * inner.days + 1
  } else {
    outer.days == result * inner.days - 1
  }

  claim if 0 < index < cycles.size - 1 { result >= 2 }

  cycle_at(cycles, index + 1).years / cycle_at(cycles, index).years
}

// How many of the first `parts` cycles at an index have their last day changed by longer ones.
pub spec fn leap_days(cycles: [Cycle], index: Int, parts: Int) -> Int {
  require are_nested(cycles), index >= 0
  decreases max(cycles.size - index, 0)

  if index + 1 >= cycles.size { return 0 }
  runs = parts / repeats(cycles, index)
  runs - leap_days(cycles, index + 1, runs)
}

pub spec fn part_start(cycles: [Cycle], index: Int, part: Int) -> Int {
  require are_nested(cycles), index >= 0

  part * cycle_at(cycles, index).days + leap_days(cycles, index, part)
}

pub spec fn is_in_part(cycles: [Cycle], index: Int, day: Int, part: Int, rest: Int) -> Bool {
  require are_nested(cycles), index >= 0

  part >= 0
    and rest >= 0
    and day == part_start(cycles, index, part) + rest
    and day < part_start(cycles, index, part + 1)
}

// The function that splits the cycle after `index` into the cycles at `index`.
pub spec fn splitter(cycles: [Cycle], index: Int) -> Affine {
  require are_nested(cycles), index >= 0

  parts = repeats(cycles, index)
  Affine { multiplier: parts, addend: parts - 1, divisor: cycle_at(cycles, index + 1).days }
}

// What's left of a day once the cycles from the outermost down to `index` are peeled off.
pub spec fn rest_at(cycles: [Cycle], index: Int, day: Int) -> Int {
  require are_nested(cycles), index >= 0
  decreases max(cycles.size - index, 0)

  if index >= cycles.size { return day }
  splitter(cycles, index).rest(rest_at(cycles, index + 2, day))
}

// How many of the cycles at `index` that peels off.
pub spec fn part_at(cycles: [Cycle], index: Int, day: Int) -> Int {
  require are_nested(cycles), index >= 0
  decreases max(cycles.size - index, 0)

  if index >= cycles.size { return 0 }
  part_at(cycles, index + 2, day) * repeats(cycles, index + 1) * repeats(cycles, index)
    + splitter(cycles, index).value(rest_at(cycles, index + 2, day))
}

// The years in those.
pub spec fn years_at(cycles: [Cycle], index: Int, day: Int) -> Int {
  require are_nested(cycles), index >= 0

  part_at(cycles, index, day) * cycle_at(cycles, index).years
}

pub proof fn no_leap_days_at_first(cycles: [Cycle], index: Int) {
  require are_nested(cycles), index >= 0
  decreases max(cycles.size - index, 0)
  claim leap_days(cycles, index, 0) == 0

  if index + 1 < cycles.size { no_leap_days_at_first(cycles, index + 1) }
}

// A part has one leap day or none.
pub proof fn leap_days_grow(cycles: [Cycle], index: Int, low: Int, high: Int) {
  require are_nested(cycles), index >= 0, 0 <= low <= high
  decreases max(cycles.size - index, 0)
  claim 0 <= leap_days(cycles, index, high) - leap_days(cycles, index, low) <= high - low

  if index + 1 < cycles.size {
    spec times = repeats(cycles, index)
    leap_days_grow(cycles, index + 1, low / times, high / times)
  }
}

pub proof fn starts_grow(cycles: [Cycle], index: Int, low: Int, high: Int) {
  spec gap = part_start(cycles, index, high) - part_start(cycles, index, low)

  require are_nested(cycles), index >= 0, 0 <= low <= high

  claim gap >= (high - low) * cycle_at(cycles, index).days >= high - low

  leap_days_grow(cycles, index, low, high)
}

pub proof fn is_in_one_part(cycles: [Cycle], index: Int, day: Int, part: Int, rest: Int) {
  require are_nested(cycles), 0 <= index < cycles.size, index % 2 == 0, day >= 0
  require is_in_part(cycles, index, day, part, rest)
  claim part_at(cycles, index, day) == part and rest_at(cycles, index, day) == rest

  spec found = part_at(cycles, index, day)
  peeling_finds_part(cycles, index, day)
  if found < part { starts_grow(cycles, index, found + 1, part) }
  if part < found { starts_grow(cycles, index, part + 1, found) }
}

pub proof fn splitter_starts(cycles: [Cycle], index: Int, part: Int) {
  require are_nested(cycles), index >= 0, index % 2 == 0, part >= 0
  claim splitter(cycles, index).start(part)
    == part * cycle_at(cycles, index).days
      + if index + 1 < cycles.size { part / repeats(cycles, index) } else { 0 }
}

// Within an outer part, the inner ones start where their function says. The last ends with it.
proof fn starts_within(cycles: [Cycle], index: Int, outer: Int, inner: Int) {
  spec (times, outer_times) = (repeats(cycles, index), repeats(cycles, index + 1))
  spec part = outer * outer_times * times + inner

  require are_nested(cycles), 0 <= index < cycles.size - 2, index % 2 == 0
  require outer >= 0, 0 <= inner < outer_times * times

  claim part_start(cycles, index, part)
    == part_start(cycles, index + 2, outer) + splitter(cycles, index).start(inner)

  spec runs = outer * outer_times + inner / times
  prove part / times == runs
  prove runs / outer_times == outer
  prove leap_days(cycles, index + 1, runs) == outer - leap_days(cycles, index + 2, outer)
  splitter_starts(cycles, index, inner)
}

proof fn outermost_starts(cycles: [Cycle], index: Int, part: Int) {
  require are_nested(cycles), index >= 0, index + 2 >= cycles.size, index % 2 == 0, part >= 0
  claim part_start(cycles, index, part) == splitter(cycles, index).start(part)

  splitter_starts(cycles, index, part)
}

proof fn peeling_one_more(cycles: [Cycle], index: Int, day: Int, outer: Int, rest: Int) {
  spec (times, outer_times) = (repeats(cycles, index), repeats(cycles, index + 1))
  spec f = splitter(cycles, index)

  require are_nested(cycles), 0 <= index < cycles.size - 2, index % 2 == 0
  require is_in_part(cycles, index + 2, day, outer, rest)

  claim is_in_part(cycles, index, day, outer * outer_times * times + f.value(rest), f.rest(rest))
  claim 0 <= f.value(rest) < outer_times * times

  spec inner = f.value(rest)
  affine.is_between_starts(f, rest)
  leap_days_grow(cycles, index + 2, outer, outer + 1)
  prove rest < outer_times * f.divisor
  prove inner < outer_times * times
  starts_within(cycles, index, outer, inner)
  if inner + 1 < outer_times * times {
    starts_within(cycles, index, outer, inner + 1)
  } else {
    starts_within(cycles, index, outer + 1, 0)
  }
}

pub proof fn peeling_finds_part(cycles: [Cycle], index: Int, day: Int) {
  require are_nested(cycles), 0 <= index < cycles.size, index % 2 == 0, day >= 0
  decreases cycles.size - index
  claim is_in_part(cycles, index, day, part_at(cycles, index, day), rest_at(cycles, index, day))

  spec (outer, rest) = (part_at(cycles, index + 2, day), rest_at(cycles, index + 2, day))
  if index + 2 < cycles.size {
    peeling_finds_part(cycles, index + 2, day)
    peeling_one_more(cycles, index, day, outer, rest)
  } else {
    spec f = splitter(cycles, index)
    affine.is_between_starts(f, day)
    outermost_starts(cycles, index, f.value(day))
  }
}

// A year that ends a cycle ends each shorter one too.
pub proof fn ends_inner_cycles(cycles: [Cycle], inner: Int, outer: Int, year: Int) {
  require are_nested(cycles), 0 <= inner <= outer, year % cycle_at(cycles, outer).years == 0
  decreases outer
  claim year % cycle_at(cycles, inner).years == 0

  if inner < outer { ends_inner_cycles(cycles, inner, outer - 1, year) }
}

spec fn cycles_ended(leap_cycles: [Int], year: Int) -> Int {
  leap_cycles.count(years => years > 0 and year % years == 0)
}

proof fn leap_day_follows_rules(
  rules: Rules,
  cycles: [Cycle],
  origin_year: Int,
  index: Int,
  part: Int,
) {
  spec year = origin_year + (part + 1) * cycle_at(cycles, index).years

  require rules.has_cycles(cycles), 0 <= index < cycles.size, part >= 0
  require origin_year % cycle_at(cycles, cycles.size).years == 0
  decreases cycles.size - index

  claim leap_days(cycles, index, part + 1) - leap_days(cycles, index, part)
    == cycles_ended(rules.leap_cycles[index..], year) % 2

  if index + 1 < cycles.size {
    spec (times, years) = (repeats(cycles, index), cycle_at(cycles, index + 1).years)
    spec (runs, left) = ((part + 1) / times, (part + 1) % times)
    ends_inner_cycles(cycles, index + 1, cycles.size, origin_year)
    prove cycles_ended(rules.leap_cycles[index..], year)
      == Int(year % years == 0) + cycles_ended(rules.leap_cycles[index + 1..], year)
    if left == 0 {
      prove runs == part / times + 1
      is_multiple(year, origin_year / years + runs, years)
      leap_day_follows_rules(rules, cycles, origin_year, index + 1, part / times)
    } else {
      is_not_multiple(year, origin_year / years + runs, years)
      prove every later in index..rules.leap_cycles.size {
        rules.leap_cycles[later] > 0 and year % rules.leap_cycles[later] != 0
      } by {
        if year % rules.leap_cycles[later] == 0 {
          ends_inner_cycles(cycles, index + 1, later + 1, year)
        }
      }
    }
  }
}

// A shifted year is a day longer just if the rules give a leap day to the year that it ends in.
pub proof fn year_follows_rules(rules: Rules, cycles: [Cycle], origin_year: Int, year: Int) {
  require rules.has_cycles(cycles), year >= 0
  require origin_year % cycle_at(cycles, cycles.size).years == 0
  claim part_start(cycles, 0, year + 1) - part_start(cycles, 0, year)
    == rules.months.sum() + Int(rules.is_leap(origin_year + year + 1))

  leap_day_follows_rules(rules, cycles, origin_year, 0, year)
}

pub proof fn rest_is_short(cycles: [Cycle], index: Int, day: Int) {
  require are_nested(cycles), index >= 0, day >= 0
  decreases max(cycles.size - index, 0)
  claim 0 <= rest_at(cycles, index, day) <= day
  claim if index < cycles.size {
    rest_at(cycles, index, day) < splitter(cycles, index).longest() <= 1 << 30
  }

  if index < cycles.size { rest_is_short(cycles, index + 2, day) }
}

// Each cycle's leap days lag behind their mean by less than one, and every other cycle takes away.
proof fn leap_days_near_mean(cycles: [Cycle], index: Int, year: Int) {
  spec (inner, whole) = (cycle_at(cycles, index), cycle_at(cycles, cycles.size))
  spec lag = year * leap_days(cycles, index, whole.years / inner.years)
    - whole.years * leap_days(cycles, index, year / inner.years)

  require are_nested(cycles), 0 <= index < cycles.size <= 6, year >= 0
  decreases cycles.size - index

  claim -((cycles.size - index - 1) / 2) * whole.years
    <= lag
    <= (cycles.size - index) / 2 * whole.years

  if index + 1 < cycles.size {
    spec years = cycle_at(cycles, index + 1).years
    leap_days_near_mean(cycles, index + 1, year)
    ends_inner_cycles(cycles, index + 1, cycles.size, whole.years)
    divides_twice(year, inner.years, repeats(cycles, index))
    divides_twice(whole.years, inner.years, repeats(cycles, index))
    prove leap_days(cycles, index, year / inner.years)
      == year / years - leap_days(cycles, index + 1, year / years)
    prove leap_days(cycles, index, whole.years / inner.years)
      == whole.years / years - leap_days(cycles, index + 1, whole.years / years)
    prove year * (whole.years / years) - whole.years * (year / years)
      == year % years * (whole.years / years)
    prove 0 <= year % years * (whole.years / years) <= whole.years
  }
}

proof fn whole_cycles_add_up(cycles: [Cycle], index: Int, count: Int, parts: Int) {
  spec (inner, whole) = (cycle_at(cycles, index), cycle_at(cycles, cycles.size))
  spec changed = leap_days(cycles, index, parts)

  require are_nested(cycles), 0 <= index < cycles.size, parts * inner.years == count * whole.years
  decreases cycles.size - index

  claim count * whole.days == parts * inner.days + if index % 2 == 0 { changed } else { -changed }

  if index + 1 < cycles.size {
    spec runs = count * whole.years / cycle_at(cycles, index + 1).years
    ends_inner_cycles(cycles, index + 1, cycles.size, count * whole.years)
    is_multiple(parts, runs, repeats(cycles, index))
    whole_cycles_add_up(cycles, index + 1, count, runs)
  }
}

pub proof fn whole_cycles_start(cycles: [Cycle], count: Int) {
  spec whole = cycle_at(cycles, cycles.size)

  require are_nested(cycles)

  claim part_start(cycles, 0, count * whole.years) == count * whole.days

  whole_cycles_add_up(cycles, 0, count, count * whole.years)
}

proof fn leap_days_repeat(cycles: [Cycle], index: Int, count: Int, parts: Int, more: Int) {
  spec (inner, whole) = (cycle_at(cycles, index), cycle_at(cycles, cycles.size))

  require are_nested(cycles), 0 <= index < cycles.size, parts >= 0, more >= 0
  require parts * inner.years == count * whole.years
  decreases cycles.size - index

  claim leap_days(cycles, index, parts + more)
    == leap_days(cycles, index, parts) + leap_days(cycles, index, more)

  if index + 1 < cycles.size {
    spec times = repeats(cycles, index)
    spec runs = count * whole.years / cycle_at(cycles, index + 1).years
    ends_inner_cycles(cycles, index + 1, cycles.size, count * whole.years)
    is_multiple(parts, runs, times)
    leap_days_repeat(cycles, index + 1, count, runs, more / times)
  }
}

// Years start on the same days of every whole cycle.
pub proof fn starts_repeat(cycles: [Cycle], count: Int, year: Int) {
  spec whole = cycle_at(cycles, cycles.size)

  require are_nested(cycles), count >= 0, year >= 0

  claim part_start(cycles, 0, count * whole.years + year)
    == count * whole.days + part_start(cycles, 0, year)

  whole_cycles_start(cycles, count)
  leap_days_repeat(cycles, 0, count, count * whole.years, year)
}

// With up to five leap cycles, a year starts within 3 days of where years of the mean length would.
pub proof fn starts_near_mean(cycles: [Cycle], year: Int) {
  spec whole = cycle_at(cycles, cycles.size)

  require are_nested(cycles), cycles.size <= 6, year >= 0

  claim whole.days >= cycles[0].days * whole.years
  claim -3 * whole.years
    <= part_start(cycles, 0, year) * whole.years - year * whole.days
    <= 3 * whole.years

  whole_cycles_start(cycles, 1)
  leap_days_near_mean(cycles, 0, year)
  no_leap_days_at_first(cycles, 0)
  leap_days_grow(cycles, 0, 0, whole.years)
}

pub proof fn year_is_in_part(cycles: [Cycle], index: Int, day: Int) {
  require are_nested(cycles), 0 <= index < cycles.size, index % 2 == 0, day >= 0
  decreases index
  claim 0 <= part_at(cycles, 0, day) - years_at(cycles, index, day) < cycle_at(cycles, index).years

  if index > 0 {
    spec (outer, rest) = (part_at(cycles, index, day), rest_at(cycles, index, day))
    spec (inner, years) =
      (splitter(cycles, index - 2).value(rest), cycle_at(cycles, index - 2).years)
    year_is_in_part(cycles, index - 2, day)
    peeling_finds_part(cycles, index, day)
    peeling_one_more(cycles, index - 2, day, outer, rest)
    prove years_at(cycles, index - 2, day) == years_at(cycles, index, day) + inner * years
  }
}

pub proof fn year_is_at_most_day(cycles: [Cycle], day: Int) {
  require are_nested(cycles), day >= 0
  claim 0 <= part_at(cycles, 0, day) <= day

  peeling_finds_part(cycles, 0, day)
  no_leap_days_at_first(cycles, 0)
  starts_grow(cycles, 0, 0, part_at(cycles, 0, day))
}
