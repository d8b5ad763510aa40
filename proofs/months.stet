// Why a function that's fitted to the rotated months gives each of the rules' months its days.

part of months

proof fn fit_follows_rules(rules: Rules, lengths: [Int], f: Affine, last: Int) {
  spec rotated = lengths[last..] + lengths[..last]

  require rules.has_longest_months(lengths), 1 <= last <= lengths.size, f.starts_at_zero()
  require rules.leap_cycles.is_empty() or last == rules.month_of_leap_day()
  require every part in 0..rotated.size {
    f.has_part(part, rotated[..part].sum(), rotated[..part + 1].sum())
  }

  claim fits(rules, f, last)
  claim f.start(lengths.size - last) == lengths[last..].sum()

  prove every length in lengths { length > 0 }
  prove rotated.sum() == lengths.sum()
  prove every part in 0..rotated.size {
    f.start(part) == rotated[..part].sum() and f.start(part + 1) >= rotated[..part + 1].sum()
  } by {
    affine.part_is_between_starts(f, part, rotated[..part].sum(), rotated[..part + 1].sum())
  }
}

proof fn fitting_months_are_parts(rules: Rules, lengths: [Int], f: Affine, last: Int) {
  spec rotated = lengths[last..] + lengths[..last]

  require rules.has_longest_months(lengths), fits(rules, f, last)

  claim f.has_parts(rotated)

  prove every part in 0..rotated.size - 1 { f.start(part + 1) == f.start(part) + rotated[part] }

  prove fits_month(rules, f, last, last) and rotated.sum() == lengths.sum()
}

proof fn shared_months_must_fit(rules: Rules, lengths: [Int], last: Int, step: Int, tried: Int) {
  spec shared = (lengths[last..] + lengths[..last])[..lengths.size - step + 1]

  require rules.has_longest_months(lengths), 0 <= last - step < tried <= last <= lengths.size
  require every f: Affine { not f.has_parts(shared) }

  claim not can_end_with(rules, tried)

  spec (year, skipped) = (lengths[tried..] + lengths[..tried], last - tried)

  // The year that ends with month `tried` has all the shared months, in one run.
  prove shared == year[skipped..skipped + shared.size]
  prove every f: Affine { not fits(rules, f, tried) } by {
    if fits(rules, f, tried) {
      fitting_months_are_parts(rules, lengths, f, tried)
      affine.any_run_fits(f, year, skipped, skipped + shared.size)
    }
  }
}

proof fn shifts_are_enough(rules: Rules, f: Affine, last: Int, day: Int) {
  spec count = rules.months.size
  spec year_days = rules.months.sum() + Int(not rules.leap_cycles.is_empty())

  require fits(rules, f, last), 0 <= day < year_days, count <= year_days <= (1 << 30) + 1
  require f.multiplier <= 2 * count, f.divisor <= 2 * year_days + 1

  claim f.addend < f.divisor and f.multiplier <= f.divisor + 1
  claim (day + 1) * f.divisor <= 1 << part_shift
  claim f.value(day) < count and (f.value(day) + 1) * f.multiplier <= 1 << start_shift

  prove fits_month(rules, f, last, if last < count { last + 1 } else { 1 })
  prove fits_month(rules, f, last, last)
  affine.start_is_first(f, count, day)
}
