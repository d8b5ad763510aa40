// Replaces an affine function's division with a shift, and works out how far that's exact.
import ./affine { Affine }
import ./proofs/division { same_quotient }

part proofs/shifted

type Shift = Int where 0 <= it < 64

// How many inputs, counting up from 0, something is exact for.
pub type Reach = Int where 0 <= it <= 1 << 32

pub const every_input: Reach = 1 << 32

// The function (multiplier * n + addend) >> shift. It multiplies 32 bits by 32, since that's the
// widest product that vector instructions give whole.
pub type Shifted { multiplier: u32, addend: u64, shift: Shift, pub readonly reach: Reach }

// Nothing wraps if n is below `reach`, and the answer means nothing if it isn't.
pub inline fn Shifted.at(self, n: u32) -> u32 {
  u32.wrap((u64(@multiplier) * u64(n) +% @addend) >> @shift)
}

pub spec fn Shifted.agrees_with(self, f: Affine) -> Bool {
  every n in 0..@reach { @at(u32(n)) == f.value(n) }
}

// Whether one of the two multipliers for the largest shift can be exact for this many inputs.
pub spec fn reaches(f: Affine, reach: Int) -> Bool {
  if not f.is_modest() or reach > every_input { return false }
  shift = largest_shift(f)
  can_reach(f, slope_at(f, shift), shift, reach)
    or can_reach(f, slope_at(f, shift) + 1, shift, reach)
}

spec fn can_reach(f: Affine, multiplier: Int, shift: Shift, reach: Int) -> Bool {
  opaque

  any addend: u64 { is_exact_for(f, multiplier, addend, shift, reach) }
}

spec fn is_exact_for(f: Affine, multiplier: Int, addend: Int, shift: Shift, reach: Int) -> Bool {
  every n in 0..reach { is_exact_at(f, multiplier, addend, shift, n) }
}

spec fn is_exact_at(f: Affine, multiplier: Int, addend: Int, shift: Shift, n: Int) -> Bool {
  (sum, scale) = (multiplier * n + addend, 1 << shift)
  f.value(n) * scale <= sum < (f.value(n) + 1) * scale and f.value(n) < 1 << 32 and sum < 1 << 64
}

// The multiply and shift that agrees with f for longest, of those with the largest shift. It
// doesn't look further than `wanted`, which saves a search if it reaches that far.
pub fn Shifted.new(f: Affine, wanted: Reach) -> Shifted {
  require f.multiplier / f.divisor < u32.max_value()
  proved require f.is_modest()
  claim result.agrees_with(f)
  claim result.reach <= wanted
  claim every n in 1..=every_input { (n <= result.reach) == (n <= wanted and reaches(f, n)) }
  claim never panics except ["deep recursion"]

  shift = largest_shift(f)
  rounded_down = u32(scaled_slope(f, shift))
  (nearer, other) = if scaled_slope_is_nearer_below(f, shift) {
    (rounded_down, rounded_down + 1)
  } else {
    (rounded_down + 1, rounded_down)
  }

  nothing = Shifted { multiplier: nearer, addend: 0, shift, reach: 0 }
  improve(f, other, wanted, improve(f, nearer, wanted, nothing))
}

// The largest shift that leaves room to round the multiplier up.
fn largest_shift(f: Affine) -> Shift {
  require f.multiplier / f.divisor < u32.max_value()
  claim never panics
  claim terminates
  claim slope_at(f, result) < u32.max_value()
  claim result == 63 or slope_at(f, result + 1) >= u32.max_value()

  // The slope is more than 2^-bits, so a shift of bits + 32 is already too large.
  bits = f.divisor.bit_width() - f.multiplier.bit_width() + 1
  var shift: Shift = (bits + 32).clamp(0, 63)
  prove shift == 63 or slope_at(f, shift + 1) >= u32.max_value() by {
    first_shift_is_enough(f, shift)
  }

  while scaled_slope(f, shift) >= u32.max_value() { shift -= 1 }

  shift
}

fn scaled_slope(f: Affine, shift: Shift) -> i128 {
  claim result == slope_at(f, shift)

  (i128(f.multiplier) << shift) / f.divisor
}

spec fn slope_at(f: Affine, shift: Shift) -> Int { f.multiplier * (1 << shift) / f.divisor }

fn scaled_slope_is_nearer_below(f: Affine, shift: Shift) -> Bool {
  (i128(f.multiplier) << shift) % f.divisor * 2 <= f.divisor
}

// Finds the longest reach that any addend gives this multiplier, unless `best` is no shorter. It's
// a binary search that first tries the two ends, since the answer is usually one of them.
fn improve(f: Affine, multiplier: u32, wanted: Reach, take best: Shifted) -> Shifted {
  proved require f.is_modest() and slope_at(f, best.shift) < 1 << 32
  claim never panics except ["deep recursion"]
  claim if (old best).agrees_with(f) { result.agrees_with(f) }
  claim result.reach <= max(wanted, (old best).reach)
  claim result.shift == (old best).shift
  claim every n in 1..=every_input {
    (n <= result.reach)
      == (n <= (old best).reach or (n <= wanted and can_reach(f, multiplier, (old best).shift, n)))
  }

  (shift, to_beat) = (best.shift, best.reach)
  var too_far = wanted + 1
  while best.reach + 1 < too_far {
    decreases too_far - best.reach
    invariant best.shift == shift and best.reach >= to_beat and too_far <= wanted + 1
    invariant too_far > wanted or not can_reach(f, multiplier, shift, too_far)

    reach = if too_far > wanted {
      wanted
    } else if best.reach == to_beat {
      to_beat + 1
    } else {
      (best.reach + too_far) / 2
    }

    match exact_addend(f, multiplier, shift, reach - 1) {
      some(addend) => best = Shifted { multiplier, addend, shift, reach }
      none => too_far = reach
    }
  }

  prove every n in 1..=every_input {
    (n <= best.reach) == (n <= to_beat or (n <= wanted and can_reach(f, multiplier, shift, n)))
  } by {
    reaches_less(f, multiplier, shift, n, best.reach)
  }

  best
}

// The least addend that makes the shift agree with f from 0 to `last` without overflow, if any
// does.
fn exact_addend(f: Affine, multiplier: u32, shift: Shift, last: Int) -> u64? {
  require 0 <= last < 1 << 32
  proved require f.is_modest() and slope_at(f, shift) < 1 << 32
  claim never panics except ["deep recursion"]
  claim (result is not none) == can_reach(f, multiplier, shift, last + 1)
  claim if result is some(addend) {
    Shifted { multiplier, addend, shift, reach: last + 1 }.agrees_with(f)
  }

  // They agree at n if multiplier * n + addend is at least f(n) * scale, but by less than scale.
  scale = i128(1) << shift
  addend = f.peak(-i128(multiplier), scale, last)
  excess = f.peak(multiplier, -scale, last)
  proof peaks_decide(f, multiplier, shift, last, addend, excess)
  if addend + excess >= scale { return none }

  largest_sum = i128(multiplier) * last + addend
  if largest_sum > u64.max_value() or largest_sum >= scale << 32 { return none }
  u64(addend)
}
