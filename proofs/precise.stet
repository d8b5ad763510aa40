// Why a multiplier that's rounded up, and used in two halves, gives the function's value.

part of precise

proof fn rounding_is_harmless(f: Affine, multiplier: Int, addend: Int, scale: Int, n: Int) {
  spec (a, b, d) = (f.multiplier, f.addend, f.divisor)

  require n >= 0, (n + 1) * d <= scale, b < d
  require 0 <= multiplier * d - a * scale < d, 0 <= addend * d - b * scale < d

  claim (multiplier * n + addend) / scale == f.value(n) and addend <= scale

  same_quotient(multiplier * n + addend, scale, a * n + b, d)
}

proof fn halves_add_up(precise: Precise, multiplier: u64, n: u32) {
  spec sum = multiplier * n + precise.addend

  require multiplier == precise.high * (1 << 32) + precise.low
  require n < 1 << 31, precise.addend <= 1 << 62

  claim precise.at(n) == sum / (1 << precise.shift) % (1 << 32)

  shift_of_sum(32, precise.shift - 32)
  division.divides_twice(sum, 1 << 32, 1 << (precise.shift - 32))
  prove precise.high * n + (precise.low * n + precise.addend) / (1 << 32) == sum / (1 << 32)
}
