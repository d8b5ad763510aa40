// Why a function that's fitted to the rotated months gives each of the rules' months its days.

part of months

proof fn fit_follows_rules(rules: Rules, lengths: [Int], f: Affine, last: Int) {
  spec rotated = lengths[last..] + lengths[..last]

  require rules.has_longest_months(lengths), 1 <= last <= lengths.size, f.starts_at_zero()
  require rules.leap_cycles.is_empty() or last == rules.month_of_leap_day()
  require every part in 0..rotated.size {
    f.has_part(part, rotated[..part].sum(), rotated[..part + 1].sum())
  }

  claim fits(rules, f, last)
  claim f.start(lengths.size - last) == lengths[last..].sum()

  prove every length in lengths { length > 0 }
  prove rotated.sum() == lengths.sum()
  prove every part in 0..rotated.size {
    f.start(part) == rotated[..part].sum() and f.start(part + 1) >= rotated[..part + 1].sum()
  } by {
    affine.part_is_between_starts(f, part, rotated[..part].sum(), rotated[..part + 1].sum())
  }
}

proof fn fitting_months_are_parts(rules: Rules, lengths: [Int], f: Affine, last: Int) {
  spec rotated = lengths[last..] + lengths[..last]

  require rules.has_longest_months(lengths), fits(rules, f, last)

  claim f.has_parts(rotated)

  prove every part in 0..rotated.size - 1 { f.start(part + 1) == f.start(part) + rotated[part] }

  prove fits_month(rules, f, last, last) and rotated.sum() == lengths.sum()
}
