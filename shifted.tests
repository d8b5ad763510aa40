type Term = Int where 1 <= it <= 1 << 30

fn agrees(fast: Shifted, f: Affine, n: Int) -> Bool { fast.at(u32(n)) == f.at(n) }

// Errors build up towards the ends of the range, and show first on either side of a rise.
test "a shift agrees with the division all through its reach" (
  a: Term,
  b: u32,
  d: Term,
  seed: u32,
) {
  f = Affine { multiplier: a, addend: Int(b) % a, divisor: d }
  fast = Shifted(f, every_input)
  expect fast.reach > 0
  top = f.at(fast.reach - 1)
  for i in 0..min(200, top + 1) {
    for value in [i, top - i, (Int(seed) * (i + 1)) % (top + 1)] {
      rise = f.inverse().at(value)
      expect agrees(fast, f, rise) and agrees(fast, f, max(rise - 1, 0))
    }
  }

  expect agrees(fast, f, fast.reach - 1)
}

// With few bits the reach is short, so every addend can be tried on every input.
test "the reach is the longest that any addend gives" {
  f = Affine { multiplier: each(1, 4, 5, 153), addend: each(0, 3), divisor: each(3, 7, 153) }
  shift = each(0, 3, 6)
  multiplier = u32(scaled_slope(f, shift)) + each(0, 1)
  found = improve(f, multiplier, every_input, Shifted { multiplier, addend: 0, shift, reach: 0 })

  var longest = 0
  for addend in 0..4 << shift {
    tried = Shifted { multiplier, addend: u64(addend), shift, reach: 0 }
    longest = max(longest, first_miss(tried, f))
  }

  expect min(found.reach, 1000) == longest
  expect first_miss(found, f) == longest
}

fn first_miss(fast: Shifted, f: Affine) -> Int {
  var n = 0
  while n < 1000 and agrees(fast, f, n) { n += 1 }
  n
}

test "the Julian years are exact up to the reach, and wrong just after it" {
  years = Affine { multiplier: 4, addend: 3, divisor: 1461 }
  fast = Shifted(years, every_input)
  expect 1 << 30 < fast.reach < 1 << 31
  expect agrees(fast, years, fast.reach - 1) and not agrees(fast, years, fast.reach)
}

test "the Gregorian centuries are exact for every 32-bit day" {
  expect Shifted(Affine { multiplier: 4, addend: 3, divisor: 146_097 }, every_input).reach
    == 1 << 32
}

test "the reach stops before a result needs more than 32 bits" {
  expect Shifted(Affine { multiplier: 1, addend: 0, divisor: 1 }, every_input).reach == 1 << 32
  expect Shifted(Affine { multiplier: 1 << 30, addend: 0, divisor: 1 }, every_input).reach == 4
}

// The plain version tries every shift, and searches the whole way for each multiplier.
fn plain_reach(f: Affine) -> Int {
  var shift: Shift = 63
  while scaled_slope(f, shift) >= u32.max_value() { shift -= 1 }

  var longest = 0
  for multiplier in [u32(scaled_slope(f, shift)), u32(scaled_slope(f, shift)) + 1] {
    var reach = 0, too_far = (1 << 32) + 1
    while reach + 1 < too_far {
      middle = (reach + too_far) / 2
      if exact_addend(f, multiplier, shift, middle - 1) is none {
        too_far = middle
      } else {
        reach = middle
      }
    }

    longest = max(longest, reach)
  }

  longest
}

test "the reach is the plain version's, up to what's wanted" (
  a: Term,
  b: u32,
  d: Term,
  wanted: u32,
) {
  f = Affine { multiplier: a, addend: Int(b) % a, divisor: d }
  reach = plain_reach(f)
  for limit in [Int(wanted), max(reach - 1, 0), reach, min(reach + 1, every_input), every_input] {
    expect Shifted(f, limit).reach == min(reach, limit)
  }
}
