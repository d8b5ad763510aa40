// Euclidean affine functions, which split a run of days into parts of nearly equal length.

part definitions/affine, proofs/affine

// The function (multiplier * n + addend) / divisor, rounded down.
pub data Affine { multiplier: Int, addend: Int, divisor: Int }
  where multiplier > 0 and addend >= 0 and divisor > 0

// What the claims mean by the function's value. Its arithmetic can't overflow.
pub spec fn Affine.value(self, n: Int) -> Int { (@multiplier * n + @addend) / @divisor }

pub fn Affine.at(self, n: Int) -> Int {
  require n >= 0
  proved require @value(n) < 1 << 63
  claim never panics
  claim result == @value(n)

  Int((i128(@multiplier) * n + @addend) / @divisor)
}

// The function that gives the first n at which this one reaches a value. If this one gives the part
// that a day is in, its inverse gives the day on which a part starts.
pub fn Affine.inverse(self) -> Affine {
  require @addend < @multiplier
  claim every value: Int {
    if value >= 0 { @first_reaches(value, result.value(value)) }
  }

  Affine { multiplier: @divisor, addend: @multiplier - 1 - @addend, divisor: @multiplier }
}

// Whether n is the first input, from 0 up, at which the function is at least `value`.
pub spec fn Affine.first_reaches(self, value: Int, n: Int) -> Bool {
  n >= 0 and @value(n) >= value and (n == 0 or @value(n - 1) < value)
}

// A day's place in its part.
pub spec fn Affine.rest(self, day: Int) -> Int { day - @start(@value(day)) }

// Whether its terms are as small as a calendar's are.
pub spec fn Affine.is_modest(self) -> Bool {
  @multiplier < u32.max_value() and @addend < u32.max_value() and @divisor < u32.max_value()
}

// The days in the longest part.
pub spec fn Affine.longest(self) -> Int { (@divisor + @multiplier - 1) / @multiplier }

// Splits each run of `days` days into `parts` parts, as evenly as it can. If one day is left over,
// it goes to the last part, as a leap day does.
pub fn split_evenly(days: Int, parts: Int) -> Affine {
  require days > 0, parts > 0

  Affine { multiplier: parts, addend: parts - 1, divisor: days }
}

// A number of days for each part. It's infinite if `parts` is 0.
data Slope { days: Int, parts: Int }

// Finds a function that gives the part that each day is in, and whose inverse gives each part's
// first day, or returns none if there's no such function. The last part may stop early.
//
// The parts' starts have to lie along a straight line, to within a day. A slope that doesn't fit
// shows two starts that it can't join, and they rule out every slope on that side of it too.
pub fn fit(lengths: [Int]) -> Affine? {
  require not lengths.is_empty(), every length in lengths { length > 0 }
  proved require lengths.size <= 65_535 and lengths.sum() <= (1 << 30) + 1
  claim never panics
  claim terminates
  claim if result is some(f) {
    f.multiplier <= 2 * lengths.size and f.divisor <= 2 * lengths.sum() + 1
  }

  claim if result is some(f) { f.divisor < f.multiplier << 31 }
  claim if result is some(f) { f.starts_at_zero() }

  // It only gives up if no function at all fits.
  claim if result is none {
    every f: Affine { not f.has_parts(lengths) }
  }

  claim if result is some(f) {
    every part in 0..lengths.size {
      f.has_part(part, lengths[..part].sum(), lengths[..part + 1].sum())
    }
  }

  var too_low = Slope { days: 0, parts: 1 }, too_high = Slope { days: 1, parts: 0 }
  while too_low.days * too_high.parts < too_high.days * too_low.parts {
    invariant 0 <= too_low.days <= lengths.sum() and 1 <= too_low.parts <= lengths.size
    invariant 1 <= too_high.days <= lengths.sum() + 1 and 0 <= too_high.parts <= lengths.size
    invariant too_high.parts > 0 or too_high.days == 1

    // The search never passes a function that fits.
    invariant every f: Affine {
      if f.has_parts(lengths) { f.is_between(too_low, too_high) }
    }

    decreases (1 << 64) - too_low.rank() + too_high.rank()

    slope = Slope { days: too_low.days + too_high.days, parts: too_low.parts + too_high.parts }
    (behind, ahead) = furthest_from(slope, lengths)
    proof starts_rise(lengths, min(behind.part, ahead.part), max(behind.part, ahead.part))
    if ahead.lead - behind.lead < slope.parts {
      addend = slope.parts - 1 - ahead.lead
      f = Affine { multiplier: slope.parts, addend, divisor: slope.days }
      prove every part in 0..lengths.size {
        f.has_part(part, lengths[..part].sum(), lengths[..part + 1].sum())
      } by {
        prove behind.lead <= lead_of(slope, lengths, part) <= ahead.lead
        prove lead_of(slope, lengths, part + 1) <= ahead.lead
        starts_near_line(f, part, lengths[..part].sum(), lengths[..part + 1].sum())
      }

      return f
    }

    spec (was_low, was_high) = (too_low, too_high)
    if behind.part < ahead.part {
      too_low = Slope { days: ahead.day - behind.day - 1, parts: ahead.part - behind.part }
      proof ranks_rise(was_low, slope, too_low)
    } else {
      too_high = Slope { days: behind.day - ahead.day + 1, parts: behind.part - ahead.part }
      proof ranks_rise(too_high, slope, was_high)
    }

    prove every f: Affine {
      if f.has_parts(lengths) { f.is_between(too_low, too_high) }
    } by {
      joins_starts(f, lengths, behind.part, ahead.part)
    }
  }

  none
}

// Whether the function gives `part` for the days from `start` up to `end`, and for none before
// them.
pub spec fn Affine.has_part(self, part: Int, start: Int, end: Int) -> Bool {
  @first_reaches(part, start) and every day in start..end { @value(day) == part }
}

// The day on which a part starts, and how far that's ahead of a slope, in days times `slope.parts`.
data Start { part: Int, day: Int, lead: Int }

spec fn Start.is_in(self, slope: Slope, lengths: [Int]) -> Bool {
  0 <= @part <= lengths.size
    and @day == lengths[..@part].sum()
    and @lead == lead_of(slope, lengths, @part)
}

spec fn lead_of(slope: Slope, lengths: [Int], part: Int) -> Int {
  require 0 <= part <= lengths.size

  lengths[..part].sum() * slope.parts - part * slope.days
}

// The starts that are furthest behind a slope and furthest ahead of it. The end of the last part
// counts as a start too, but it's free to fall behind.
fn furthest_from(slope: Slope, lengths: [Int]) -> (Start, Start) {
  proved require 0 < lengths.size <= 65_535,
    lengths.sum() < 1 << 31,
    every length in lengths { length > 0 }
  proved require 0 <= slope.days < 1 << 32 and 0 <= slope.parts < 1 << 17
  claim never panics
  claim result.0.is_in(slope, lengths)
    and result.0.part < lengths.size
    and result.1.is_in(slope, lengths)
  claim every part in 0..lengths.size { result.0.lead <= lead_of(slope, lengths, part) }
  claim every part in 0..=lengths.size { lead_of(slope, lengths, part) <= result.1.lead }

  var start = Start { part: 0, day: 0, lead: 0 }
  var behind = start, ahead = start
  for at, length in lengths {
    invariant start.lead == lead_of(slope, lengths, at)
    invariant start.part == at and start.day == lengths[..at].sum()
    invariant behind.is_in(slope, lengths)
      and behind.part < lengths.size
      and ahead.is_in(slope, lengths)

    proof starts_rise(lengths, at, at + 1)
    if start.lead < behind.lead { behind = start }
    lead = start.lead + length * slope.parts - slope.days
    start = Start { part: start.part + 1, day: start.day + length, lead }
    if start.lead > ahead.lead { ahead = start }
  }

  (behind, ahead)
}

// The largest value of n_weight * n + f_weight * f(n), for n from 0 to `last`.
//
// It's at one end of a run on which f is constant. Those ends are an affine function too, with the
// multiplier and divisor swapped, so this takes as few steps as Euclid's algorithm.
pub fn Affine.peak(self, n_weight: i128, f_weight: i128, last: Int) -> i128 {
  require last >= 0
  proved require @is_modest() and last < 1 << 32
  proved require max(n_weight, -n_weight) * @divisor + max(f_weight, -f_weight) * @multiplier
    <= 1 << 66
  claim never panics except ["deep recursion"]
  claim terminates
  claim @has_peak(n_weight, f_weight, last, result)
  claim -(1 << 102) <= result <= 1 << 102
  decreases @divisor

  // Taking out the whole numbers leaves a function that starts at 0, and rises by 0 or 1.
  multiplier = @multiplier % @divisor
  proof weights_shrink(self, n_weight, f_weight)
  addend = @addend % @divisor
  weight = n_weight + f_weight * (@multiplier / @divisor)
  proof product_is_bounded(f_weight, @addend / @divisor)
  at_zero = f_weight * (@addend / @divisor)
  rises = Int((i128(multiplier) * last + addend) / @divisor)
  proof product_is_bounded(weight, last)
  proof product_is_bounded(f_weight, rises)
  at_last = at_zero + weight * last + f_weight * rises

  spec d = @divisor
  prove every n in 0..=last {
    @weighed(n_weight, f_weight, n)
        == at_zero + weight * n + f_weight * line(multiplier, addend, d, n)
      and 0 <= line(multiplier, addend, d, n) <= rises
  }

  prove @weighed(n_weight, f_weight, 0) == at_zero and @weighed(n_weight, f_weight, last) == at_last
  if rises == 0 {
    prove every n in 0..=last { @weighed(n_weight, f_weight, n) <= max(at_zero, at_last) } by {
      times_keeps_order(weight, n, last)
    }

    return max(at_zero, at_last)
  }

  // This gives the last n before each rise.
  ends = Affine { multiplier: @divisor, addend: @divisor - addend - 1, divisor: multiplier }

  // allow(deep-input): Euclid's algorithm takes fewer than 100 steps on 64-bit numbers.
  before_rise = ends.peak(f_weight, weight, rises - 1)
  prove every j in 0..rises { -(1 << 100) <= ends.weighed(f_weight, weight, j) <= 1 << 100 } by {
    rises_after_end(ends, addend, last, j)
    product_is_bounded(f_weight, j)
    product_is_bounded(weight, ends.value(j))
  }

  peak = at_zero
    + if weight >= 0 {
      max(before_rise, at_last - at_zero)
    } else {
      max(0, before_rise + weight + f_weight)
    }

  prove every n in 0..=last { @weighed(n_weight, f_weight, n) <= peak } by {
    peak_is_at_an_end(ends, addend, weight, f_weight, last, before_rise, n)
  }

  // It's reached, since each side of a rise is an n that's in range.
  prove every j in 0..rises {
    0 <= ends.value(j) < last
      and @weighed(n_weight, f_weight, ends.value(j)) == at_zero + ends.weighed(f_weight, weight, j)
      and @weighed(n_weight, f_weight, ends.value(j) + 1)
        == at_zero + ends.weighed(f_weight, weight, j) + weight + f_weight
  } by {
    rises_after_end(ends, addend, last, j)
    whole_numbers_out(self, n_weight, f_weight, ends.value(j))
  }

  peak
}

pub spec fn Affine.has_peak(self, n_weight: Int, f_weight: Int, last: Int, peak: Int) -> Bool {
  (every n in 0..=last { @weighed(n_weight, f_weight, n) <= peak })
    and any n in 0..=last { @weighed(n_weight, f_weight, n) == peak }
}

pub spec fn Affine.weighed(self, n_weight: Int, f_weight: Int, n: Int) -> Int {
  n_weight * n + f_weight * @value(n)
}
