// Why a function that's fitted to the rotated months gives each of the rules' months its days.

part of months

proof fn fit_follows_rules(rules: Rules, lengths: [Int], f: Affine, last: Int) {
  spec rotated = lengths[last..] + lengths[..last]

  require rules.has_longest_months(lengths), 1 <= last <= lengths.size, f.starts_at_zero()
  require rules.leap_cycles.is_empty() or last == rules.month_of_leap_day()
  require every part in 0..rotated.size {
    f.has_part(part, rotated[..part].sum(), rotated[..part + 1].sum())
  }

  claim fits(rules, f, last)
  claim f.start(lengths.size - last) == lengths[last..].sum()

  prove every length in lengths { length > 0 }
  prove every length in rotated { length > 0 }
  prove rotated.sum() == lengths.sum()
  prove every part in 0..rotated.size {
    f.start(part) == rotated[..part].sum() and f.start(part + 1) >= rotated[..part + 1].sum()
  } by {
    affine.part_is_between_starts(f, part, rotated[..part].sum(), rotated[..part + 1].sum())
  }

  prove every month in 1..=lengths.size { fits_month(rules, f, last, month) } by {
    spec part = part_of(month, last, lengths.size)
    prove rotated[part] == lengths[month - 1]
    prove rotated[..part + 1].sum() == rotated[..part].sum() + rotated[part]
    prove f.start(part) == rotated[..part].sum() and f.start(part + 1) >= rotated[..part + 1].sum()
    prove month == last or f.start(part + 1) == rotated[..part + 1].sum()
    prove month != last or rotated[..part + 1].sum() == lengths.sum()
  }

  prove rotated[..lengths.size - last] == lengths[last..]
}

proof fn fitting_months_are_parts(rules: Rules, lengths: [Int], f: Affine, last: Int) {
  spec rotated = lengths[last..] + lengths[..last]

  require rules.has_longest_months(lengths), fits(rules, f, last)

  claim f.has_parts(rotated)

  prove every part in 0..rotated.size - 1 {
    f.start(part + 1) == f.start(part) + rotated[part]
  } by {
    spec month = last + 1 + part - if last + part < lengths.size { 0 } else { lengths.size }
    prove fits_month(rules, f, last, month) and rotated[part] == lengths[month - 1]
  }

  prove every part in 0..rotated.size { f.start(part) == rotated[..part].sum() }
  prove fits_month(rules, f, last, last) and rotated.sum() == lengths.sum()
}

proof fn few_months_are_reached(rules: Rules, f: Affine, last: Int, year_days: Int) {
  spec (count, days) = (rules.months.size, rules.months.sum())

  require fits(rules, f, last), year_days == days + Int(not rules.leap_cycles.is_empty())
  require f.multiplier <= 2 * count, f.divisor <= 2 * year_days + 1, count * days <= 1 << 28

  claim split_reaches(f, year_days)

  prove fits_month(rules, f, last, last)
  affine.starts_are_in_order(f, 0, count - 1)
  prove fits_month(rules, f, last, if last < count { last + 1 } else { 1 })
  prove f.start(1) >= 1
  prove 1 <= days <= 1 << 28
  affine.start_is_first(f, count, year_days - 1)
  spec months = f.value(year_days - 1) + 1
  prove f.multiplier * year_days <= 2 * count * (days + 1)
  prove 0 < f.divisor * months <= (2 * days + 3) * count
  shifted.few_inputs_are_reached(f, year_days)
  shifted.few_inputs_are_reached(f.inverse(), months)
}
