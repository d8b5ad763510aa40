// Facts about floored division that several modules' proofs use.

// If x / scale is at least n / d, but by less than 1 / d, they round down to the same number.
pub proof fn same_quotient(x: Int, scale: Int, n: Int, d: Int) {
  require n >= 0, scale > 0, d > 0, n * scale <= x * d < (n + 1) * scale
  claim x / scale == n / d

  prove n / d * d * scale <= n * scale
}

pub proof fn is_multiple(n: Int, times: Int, d: Int) {
  require d > 0, n == times * d
  claim n % d == 0 and n / d == times
}

pub proof fn is_not_multiple(n: Int, times: Int, d: Int) {
  require times * d < n < (times + 1) * d
  claim n % d != 0
}

pub proof fn divides_twice(n: Int, a: Int, b: Int) {
  require n >= 0, a > 0, b > 0
  claim n / a / b == n / (a * b)
}
