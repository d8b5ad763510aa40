// Why stretches that are fitted to a shifted year give each of the rules' months its days.

part of months

proof fn turned_is_year(lengths: [Int], last: Int) {
  require is_year(lengths), 0 <= last <= lengths.size
  claim is_year(turned(lengths, last))
  claim turned(lengths, last)[..lengths.size - last] == lengths[last..]
  claim 0 <= lengths[last..].sum() <= lengths.sum() == turned(lengths, last).sum()
}

proof fn year_is_turned(rules: Rules, lengths: [Int], last: Int) {
  require rules.has_longest_months(lengths), may_come_last(rules, last)
  claim year_after(rules, last) == turned(lengths, last)
}

proof fn first_stretch_is_modest(year: [Int], stretch: Stretch) {
  require is_year(year), stretch.is_in(year), stretch.from == 0
  claim stretch.f.starts_at_zero()
    and stretch.f.is_modest()
    and stretch.f.multiplier <= 2 * year.size
  claim if stretch.to == year.size { stretch.f.has_parts(year) }
}

proof fn year_has_months(rules: Rules, months: Months) {
  spec year = year_after(rules, months.last)

  require months.follows(rules)

  claim is_year(year) and year.size == months.count
  claim year.sum() == rules.months.sum() + Int(not rules.leap_cycles.is_empty())
}

pub proof fn months_are_in_order(rules: Rules, months: Months, part: Int, later: Int) {
  spec (start, later_start) =
    (month_start(rules, months.last, part), month_start(rules, months.last, later))

  require months.follows(rules), 0 <= part <= later <= months.count

  claim month_start(rules, months.last, 0) == 0
  claim 0 <= start and start + later - part <= later_start
  claim later_start + months.count - later
    <= month_start(rules, months.last, months.count)
    == rules.months.sum() + Int(not rules.leap_cycles.is_empty())

  year_has_months(rules, months)
  affine.starts_rise(year_after(rules, months.last), part, later)
}

pub proof fn month_has_its_length(rules: Rules, months: Months, month: Int) {
  spec part = part_of(month, months.last, months.count)
  spec (start, end) =
    (month_start(rules, months.last, part), month_start(rules, months.last, part + 1))

  require months.follows(rules), 1 <= month <= months.count

  claim 0 <= start < end <= start + 65_535
  claim start + rules.months[month - 1] == min(end, rules.months.sum())
  claim if month == months.last {
    end == rules.months.sum() + Int(not rules.leap_cycles.is_empty())
  } else {
    end <= rules.months.sum()
  }

  months_are_in_order(rules, months, part, part + 1)
}

// Which of the first `parts` parts a day is in.
pub spec fn part_with(rules: Rules, last: Int, parts: Int, day: Int) -> Int {
  opaque

  claim if parts > 0 and month_start(rules, last, 0) <= day < month_start(rules, last, parts) {
    0 <= result < parts
      and month_start(rules, last, result) <= day < month_start(rules, last, result + 1)
  }

  if parts <= 1 or month_start(rules, last, parts - 1) <= day { return parts - 1 }
  part_with(rules, last, parts - 1, day)
}

// With one stretch, its function gives every month. Only the last may stop early.
pub proof fn one_function_gives_months(rules: Rules, months: Months, part: Int) {
  spec (f, end) = (months.month_of_day, month_start(rules, months.last, part + 1))

  require months.follows(rules), months.has_one_stretch(), 0 <= part < months.count

  claim f.start(part) == month_start(rules, months.last, part)
  claim end == min(f.start(part + 1), month_start(rules, months.last, months.count))

  year_has_months(rules, months)
  prove f.has_parts(year_after(rules, months.last))
}

proof fn stretches_give_part(rules: Rules, months: Months, part: u32) {
  require months.follows(rules), part < months.count
  claim months.stretches.gives_part(
    part,
    month_start(rules, months.last, part),
    month_start(rules, months.last, part + 1),
  )
}

pub proof fn date_is_exact(rules: Rules, months: Months, year: u32, day: u32, part: Int) {
  spec (date, start) = (months.date(year, day), month_start(rules, months.last, part))
  spec is_next_year = part >= months.count - months.last

  require months.follows(rules), 0 <= part < months.count
  require start <= day < month_start(rules, months.last, part + 1), day - start < 65_535

  claim (date.year() - year - Int(is_next_year)) % (1 << 32) == 0
  claim date.month() == months.last + 1 + part - if is_next_year { months.count } else { 0 }
  claim date.day() == day - start + 1

  stretches_give_part(rules, months, u32(part))
}

pub proof fn place_is_exact(rules: Rules, months: Months, date: Date) {
  spec part = part_of(date.month(), months.last, months.count)

  require months.follows(rules), 1 <= date.month() <= months.count

  claim months.place(date) is some(place)
    and place.year == date.year() - Int(date.month() <= months.last)
    and place.day_of_year == month_start(rules, months.last, part) + date.day() - 1
    and place.is_common_date == (1 <= date.day() <= rules.months[date.month() - 1])

  stretches_give_part(rules, months, u32(part))
  month_has_its_length(rules, months, date.month())
}
