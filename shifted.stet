// Replaces an affine function's division with a shift, and works out how far that's exact.
import ./affine { Affine }

type Shift = Int where 0 <= it < 64

// How many inputs, counting up from 0, something is exact for.
pub type Reach = Int where 0 <= it <= 1 << 32

pub const every_input: Reach = 1 << 32

// The function (multiplier * n + addend) >> shift. It multiplies 32 bits by 32, since that's the
// widest product that vector instructions give whole.
pub type Shifted { multiplier: u32, addend: u64, shift: Shift, pub readonly reach: Reach }

// Nothing wraps if n is below `reach`, and the answer means nothing if it isn't.
pub inline fn Shifted.at(self, n: u32) -> u32 {
  u32.wrap((u64(@multiplier) * u64(n) +% @addend) >> @shift)
}

pub spec fn Shifted.agrees_with(self, f: Affine) -> Bool {
  every n in 0..@reach { @at(u32(n)) == f.value(n) }
}

// The multiply and shift that agrees with f for longest, of those with the largest shift. It
// doesn't look further than `wanted`, which saves a search if it reaches that far.
pub fn Shifted.new(f: Affine, wanted: Reach) -> Shifted {
  require f.multiplier / f.divisor < u32.max_value()
  claim result.agrees_with(f)

  shift = largest_shift(f)
  rounded_down = u32(scaled_slope(f, shift))
  (nearer, other) = if scaled_slope_is_nearer_below(f, shift) {
    (rounded_down, rounded_down + 1)
  } else {
    (rounded_down + 1, rounded_down)
  }

  nothing = Shifted { multiplier: nearer, addend: 0, shift, reach: 0 }
  improve(f, other, wanted, improve(f, nearer, wanted, nothing))
}

// The largest shift that leaves room to round the multiplier up.
fn largest_shift(f: Affine) -> Shift {
  // The slope is more than 2^-bits, so a shift of bits + 32 is already too large.
  bits = f.divisor.bit_width() - f.multiplier.bit_width() + 1
  var shift: Shift = (bits + 32).clamp(0, 63)
  while scaled_slope(f, shift) >= u32.max_value() { shift -= 1 }
  shift
}

fn scaled_slope(f: Affine, shift: Shift) -> i128 { (i128(f.multiplier) << shift) / f.divisor }

fn scaled_slope_is_nearer_below(f: Affine, shift: Shift) -> Bool {
  (i128(f.multiplier) << shift) % f.divisor * 2 <= f.divisor
}

// Finds the longest reach that any addend gives this multiplier, unless `best` is no shorter. It's
// a binary search that first tries the two ends, since the answer is usually one of them.
fn improve(f: Affine, multiplier: u32, wanted: Reach, take best: Shifted) -> Shifted {
  claim if (old best).agrees_with(f) { result.agrees_with(f) }

  (shift, to_beat) = (best.shift, best.reach)
  var too_far = wanted + 1
  while best.reach + 1 < too_far {
    decreases too_far - best.reach

    reach = if too_far > wanted {
      wanted
    } else if best.reach == to_beat {
      to_beat + 1
    } else {
      (best.reach + too_far) / 2
    }

    match exact_addend(f, multiplier, shift, reach - 1) {
      some(addend) => best = Shifted { multiplier, addend, shift, reach }
      none => too_far = reach
    }
  }

  best
}

// The least addend that makes the shift agree with f from 0 to `last` without overflow, if any
// does.
fn exact_addend(f: Affine, multiplier: u32, shift: Shift, last: Int) -> u64? {
  require 0 <= last < 1 << 32
  claim if result is some(addend) {
    Shifted { multiplier, addend, shift, reach: last + 1 }.agrees_with(f)
  }

  // They agree at n if multiplier * n + addend is at least f(n) * scale, but by less than scale.
  scale = i128(1) << shift
  addend = f.peak(-i128(multiplier), scale, last)
  if addend + f.peak(multiplier, -scale, last) >= scale { return none }

  largest_sum = i128(multiplier) * last + addend
  if largest_sum > u64.max_value() or largest_sum >= scale << 32 { return none }
  u64(addend)
}
