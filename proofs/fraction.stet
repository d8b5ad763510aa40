// Why the bound that `scale` puts on its errors makes each kind of fraction exact.

part of fraction

// Whether the constants are rounded up, and their errors add up to less than 1/d.
spec fn Scaled.is_close(
  self,
  f: Affine,
  spare_bits: SpareBits,
  length_shift: LengthShift,
  days: Int,
) -> Bool {
  spare = 1 << Int(spare_bits)
  slope_error = @multiplier * f.divisor - f.multiplier * spare * (1 << 32)
  addend_error = @addend * f.divisor - f.addend * spare * (1 << 32)
  length_error = @length * f.multiplier - f.divisor * (1 << (length_shift - 32))
  0 <= slope_error < f.divisor
    and (spare - 1) * f.divisor <= addend_error < spare * f.divisor
    and length_error >= 0
    and slope_error * (days - 1) + addend_error
      < spare * ((1 << 32) - length_error * (1 << (64 - length_shift)))
}

proof fn below_multiple(error: Int, spare_bits: SpareBits, limit: Int) {
  require error >> spare_bits < limit
  claim error < (1 << Int(spare_bits)) * limit
}

proof fn rest_is_in_remainder(f: Affine, day: Int) {
  require f.starts_at_zero(), day >= 0
  claim f.rest(day) == (f.multiplier * day + f.addend) % f.divisor / f.multiplier
}

// Dropping the spare bits leaves the position at or just above the true one, which is `exact` / d.
proof fn position_is_close(sum: Int, spare: Int, d: Int, exact: Int, slack: Int) {
  require sum >= 0, spare > 0, d > 0
  require (spare - 1) * d <= sum * d - exact * spare < spare * slack
  claim exact <= sum / spare * d < exact + slack
}

proof fn halves_of_position(position: Int, d: Int, n: Int, slack: Int) {
  require position >= 0, d > 0, n >= 0, slack <= 1 << 32
  require n * (1 << 32) <= position * d < n * (1 << 32) + slack
  claim position / (1 << 32) == n / d
  claim n % d * (1 << 32) <= position % (1 << 32) * d < n % d * (1 << 32) + slack
}

proof fn fraction_gives_rest(
  fraction: Int,
  length: Int,
  unit: Int,
  per_unit: Int,
  a: Int,
  d: Int,
  left: Int,
) {
  spec error = length * a - d * unit

  require 0 <= fraction < 1 << 32, unit > 0, unit * per_unit == 1 << 32, a > 0, d > 0, left >= 0
  require error >= 0, length >= 0
  require left * (1 << 32) <= fraction * d < (left + 1) * (1 << 32) - error * per_unit

  claim fraction * length / (unit * (1 << 32)) == left / a

  spec one = unit * (1 << 32)
  prove (fraction * d + error * per_unit) * unit < (left + 1) * one

  // The two errors together don't take the product as far as the next remainder.
  prove left * one <= fraction * length * a < (left + 1) * one
  same_quotient(fraction * length, one, left, a)
}

proof fn scaled_is_exact(
  scaled: Scaled,
  f: Affine,
  spare_bits: SpareBits,
  length_shift: LengthShift,
  days: Int,
  day: Int,
) {
  spec spare = 1 << Int(spare_bits)
  spec sum = scaled.multiplier * day + scaled.addend

  require f.starts_at_zero(), scaled.is_close(f, spare_bits, length_shift, days), 0 <= day < days

  claim sum / spare / (1 << 32) == f.value(day)
  claim sum / spare % (1 << 32) * scaled.length / (1 << Int(length_shift)) == f.rest(day)
  claim scaled.addend < scaled.multiplier + spare

  spec (a, d, n) = (f.multiplier, f.divisor, f.multiplier * day + f.addend)
  spec (unit, per_unit) = (1 << (length_shift - 32), 1 << (64 - length_shift))
  spec slack = (1 << 32) - (scaled.length * a - d * unit) * per_unit
  position_is_close(sum, spare, d, n * (1 << 32), slack)
  halves_of_position(sum / spare, d, n, slack)
  fraction_gives_rest(sum / spare % (1 << 32), scaled.length, unit, per_unit, a, d, n % d)
  rest_is_in_remainder(f, day)
}

proof fn wide_is_exact(wide: Wide, multiplier: u64, f: Affine, day: u64) {
  spec scaled = Scaled { multiplier, addend: wide.addend, length: wide.length }

  require f.starts_at_zero(), day < 1 << 32, multiplier == wide.high * (1 << 32) + wide.low
  require scaled.is_close(f, 32, wide.length_shift, 1 << 32)

  claim wide.splits(f, day)

  scaled_is_exact(scaled, f, 32, wide.length_shift, 1 << 32, day)

  // The two halves' products add up to the whole multiplier's.
  spec (high, low) = (low_times(day, wide.high), low_times(day, wide.low))
  prove (high +% ((low +% wide.addend) >> 32)) % (1 << 32)
    == (multiplier * day + wide.addend) / (1 << 32) % (1 << 32)
}

proof fn multiplier_is_narrow(f: Affine, spare_bits: SpareBits, multiplier: Int) {
  spec spare = 1 << Int(spare_bits)

  require f.is_modest(), spare < f.divisor / f.multiplier
  require multiplier * f.divisor - f.multiplier * spare * (1 << 32) < f.divisor

  claim multiplier < 1 << 32
}

proof fn narrow_is_exact(narrow: Narrow, f: Affine, days: Int, day: u64) {
  spec scaled = Scaled {
    multiplier: narrow.multiplier,
    addend: narrow.addend,
    length: narrow.length,
  }

  require f.starts_at_zero(), day < days, day < 1 << 32
  require scaled.is_close(f, narrow.spare_bits, narrow.length_shift, days)

  claim narrow.splits(f, day)

  scaled_is_exact(scaled, f, narrow.spare_bits, narrow.length_shift, days, day)
  prove narrow.position(day)
    == (narrow.multiplier * day + narrow.addend) / (1 << Int(narrow.spare_bits))
}

proof fn small_is_exact(
  small: Small,
  addend: u64,
  f: Affine,
  days: Int,
  first_part: u32,
  day: u64,
) {
  spec scaled = Scaled { multiplier: small.multiplier, addend, length: small.length }

  require f.starts_at_zero(), day < days, day < 1 << 32
  require scaled.is_close(f, 0, small_length_shift, days)
  require small.addend == addend + first_part * (1 << 32)

  claim small.splits(f, day, first_part)

  scaled_is_exact(scaled, f, 0, small_length_shift, days, day)
}
