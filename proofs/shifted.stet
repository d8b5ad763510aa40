// How far a shift is sure to reach, for each kind of function that a stage needs.

part of shifted

proof fn peaks_decide(
  f: Affine,
  multiplier: u32,
  shift: Shift,
  last: Int,
  least: Int,
  excess: Int,
) {
  spec scale = 1 << shift

  require last >= 0
  require f.has_peak(-Int(multiplier), scale, last, least),
    f.has_peak(multiplier, -scale, last, excess)

  claim least >= 0
  claim can_reach(f, multiplier, shift, last + 1)
    == (least + excess < scale and multiplier * last + least < min(1 << 64, scale * (1 << 32)))

  prove least >= f.weighed(-Int(multiplier), scale, 0) >= 0
  spec is_found =
    least + excess < scale and multiplier * last + least < min(1 << 64, scale * (1 << 32))
  if is_found {
    prove every n in 0..last + 1 { is_exact_at(f, multiplier, least, shift, n) }
  }

  prove every addend: u64 {
    if is_exact_for(f, multiplier, addend, shift, last + 1) { is_found }
  } by {
    prove is_exact_at(f, multiplier, addend, shift, last)
  }
}

proof fn reaches_with(f: Affine, multiplier: Int, addend: Int, shift: Shift, reach: Int) {
  require reach > 0, addend >= 0, is_exact_for(f, multiplier, addend, shift, reach)
  claim can_reach(f, multiplier, shift, reach)

  prove is_exact_at(f, multiplier, addend, shift, 0)
}

proof fn reaches_less(f: Affine, multiplier: Int, shift: Shift, less: Int, reach: Int) {
  claim if less <= reach and can_reach(f, multiplier, shift, reach) {
    can_reach(f, multiplier, shift, less)
  }
}

proof fn first_shift_is_enough(f: Affine, shift: Shift) {
  spec (top, bottom) = (f.multiplier.bit_width(), f.divisor.bit_width())

  claim if bottom - top + 33 <= shift < 63 { slope_at(f, shift + 1) >= u32.max_value() }

  if bottom - top + 33 <= shift < 63 {
    shift_of_sum(top - 1, shift + 1)
    shift_of_sum(bottom, 32)
  }
}

// The multiplier for the largest shift has its top bit set, or very nearly.
proof fn multiplier_is_large(f: Affine) {
  require f.is_modest(), f.divisor <= 1 << 31
  claim 2 * f.multiplier * (1 << largest_shift(f)) >= u32.max_value() * f.divisor
}

// The nearer multiplier is out by at most a half, which takes nearly 2^32 inputs to matter.
pub proof fn division_reaches(divisor: Int, reach: Int) {
  spec f = Affine { multiplier: 1, addend: 0, divisor }

  require 1 <= divisor <= 1 << 30, 0 < reach <= 3 << 30

  claim reaches(f, reach)

  spec shift = largest_shift(f)
  spec scale = 1 << shift
  multiplier_is_large(f)
  spec is_rounded_up = 2 * (scale % divisor) > divisor
  spec multiplier = scale / divisor + Int(is_rounded_up)
  spec addend = if is_rounded_up { 0 } else { multiplier - 1 }
  spec error = multiplier * divisor - scale
  prove -divisor <= 2 * error <= divisor
  prove every n in 0..reach { is_exact_at(f, multiplier, addend, shift, n) } by {
    prove -divisor * (3 << 29) <= error * (n + 1) <= divisor * (3 << 29)
    same_quotient(multiplier * n + addend, scale, n, divisor)
    prove multiplier * n + addend < 1 << 64
  }
}

// The parts of a run start at multiples of their days, up to the one that has the day left over.
pub proof fn starts_reach(f: Affine, days: Int, reach: Int) {
  require f.is_modest(), f.addend == 0, days > 0, 0 < reach, (reach - 1) * days < 1 << 32
  require f.multiplier == f.divisor * days
    or (f.multiplier == f.divisor * days + 1 and reach <= f.divisor)
  claim reaches(f, reach)

  spec shift = largest_shift(f)
  spec (scale, multiplier) = (1 << shift, slope_at(f, shift))
  prove every n in 0..reach { is_exact_at(f, multiplier, 0, shift, n) } by {
    prove f.value(n) == n * days and n * days < 1 << 32
    prove n * days * scale <= multiplier * n < (n * days + 1) * scale
  }
}

// Within one run, the multiplier that's rounded up loses a little on each part. The addend makes
// that up for all but the last, which gets the day that's left over.
pub proof fn one_run_reaches(f: Affine, days: Int) {
  require f.addend == f.multiplier - 1,
    days > 0,
    f.divisor == f.multiplier * days + 1,
    f.divisor <= 1 << 30
  claim reaches(f, f.divisor)

  spec (parts, shift) = (f.multiplier, largest_shift(f))
  spec (scale, multiplier) = (1 << shift, slope_at(f, shift) + 1)
  spec loss = scale - multiplier * days
  prove 0 < parts * loss < multiplier
  prove loss > 0
  prove every n in 0..f.divisor { is_exact_at(f, multiplier, loss * (parts - 1), shift, n) } by {
    spec (part, sum) = (min(n / days, parts - 1), multiplier * n + loss * (parts - 1))
    spec rest = n - part * days

    // What's left after the whole parts is shown below to be less than one more.
    prove sum == part * scale + multiplier * rest + loss * (parts - 1 - part)
    if n < parts * days {
      prove 0 <= rest < days
      prove 0 <= loss * (parts - 1 - part) < multiplier
      prove 0 <= multiplier * rest <= multiplier * (days - 1)
    } else {
      prove rest == days and part == parts - 1
    }

    prove f.value(n) == part
  }

  reaches_with(f, multiplier, loss * (parts - 1), shift, f.divisor)
}
