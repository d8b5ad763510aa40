// The lemmas behind `fit` and `Affine.peak`, and then those that other modules' proofs use.

part of affine

proof fn starts_near_line(f: Affine, part: Int, start: Int, end: Int) {
  require part >= 0, 0 <= start < end
  require 0 <= f.multiplier * start + f.addend - f.divisor * part < f.multiplier
  require f.multiplier * end + f.addend - f.divisor * (part + 1) < f.multiplier
  claim f.has_part(part, start, end)
}

pub proof fn starts_rise(lengths: [Int], part: Int, later: Int) {
  require 0 <= part <= later <= lengths.size, every length in lengths { length > 0 }
  claim 0 <= lengths[..part].sum() and lengths[..later].sum() <= lengths.sum()
  claim lengths[..later].sum() - lengths[..part].sum() >= later - part
}

// Whether the parts' mean length is between two slopes.
spec fn Affine.is_between(self, low: Slope, high: Slope) -> Bool {
  low.days * @multiplier < @divisor * low.parts and @divisor * high.parts < high.days * @multiplier
}

proof fn joins_starts(f: Affine, lengths: [Int], behind: Int, ahead: Int) {
  spec days = lengths[..ahead].sum() - lengths[..behind].sum()

  require f.has_parts(lengths), 0 <= behind < lengths.size, 0 <= ahead <= lengths.size

  claim (days - 1) * f.multiplier < f.divisor * (ahead - behind)

  prove days <= f.start(ahead) - f.start(behind)
}

// This tells apart any two slopes of up to 65,535 parts.
spec fn Slope.rank(self) -> Int {
  claim 0 <= result <= 1 << 64

  if @parts > 0 and 0 <= @days < 1 << 32 { @days * (1 << 32) / @parts } else { 1 << 64 }
}

proof fn ranks_rise(low: Slope, middle: Slope, high: Slope) {
  spec below = middle.days * low.parts - low.days * middle.parts
  spec above = high.days * middle.parts - middle.days * high.parts

  require 0 < low.parts <= 65_535, middle.parts > 0, 0 <= high.parts <= 65_535
  require 0 <= low.days < 1 << 32, 0 <= high.days < 1 << 32
  require below >= 0, above >= 0, below + above > 0

  claim low.rank() < high.rank()

  if high.parts > 0 {
    prove below * high.parts + above * low.parts > 0
    prove (high.days * low.parts - low.days * high.parts) * middle.parts > 0
    prove (low.rank() + 1) * high.parts * low.parts <= high.days * (1 << 32) * low.parts
  }
}

proof fn product_is_bounded(weight: Int, n: Int) {
  require -(1 << 66) <= weight <= 1 << 66, 0 <= n <= 1 << 32
  claim -(1 << 98) <= weight * n <= 1 << 98
}

// Each step of `peak` keeps its weights within the bound that it requires.
proof fn weights_shrink(f: Affine, n_weight: Int, f_weight: Int) {
  spec weight = n_weight + f_weight * (f.multiplier / f.divisor)
  spec (n_size, f_size, size) =
    (max(n_weight, -n_weight), max(f_weight, -f_weight), max(weight, -weight))

  require n_size * f.divisor + f_size * f.multiplier <= 1 << 66

  claim f_size * (f.multiplier % f.divisor) + size * f.divisor <= 1 << 66
  claim n_size <= 1 << 66 and f_size <= 1 << 66 and size <= 1 << 66
}

// An affine function whose multiplier may be 0.
spec fn line(multiplier: Int, addend: Int, divisor: Int, n: Int) -> Int {
  if divisor > 0 { (multiplier * n + addend) / divisor } else { 0 }
}

proof fn times_keeps_order(weight: Int, low: Int, high: Int) {
  require low <= high
  claim if weight >= 0 { weight * low <= weight * high } else { weight * low >= weight * high }
}

proof fn whole_numbers_out(f: Affine, n_weight: Int, f_weight: Int, n: Int) {
  require n >= 0
  claim f.weighed(n_weight, f_weight, n)
    == f_weight * (f.addend / f.divisor)
      + (n_weight + f_weight * (f.multiplier / f.divisor)) * n
      + f_weight * line(f.multiplier % f.divisor, f.addend % f.divisor, f.divisor, n)

  prove f.value(n)
    == f.addend / f.divisor
      + f.multiplier / f.divisor * n
      + line(f.multiplier % f.divisor, f.addend % f.divisor, f.divisor, n)
}

// Each n is between two rises, and does no better than the end of that run which its weight favors.
proof fn peak_is_at_an_end(
  ends: Affine,
  addend: Int,
  weight: Int,
  f_weight: Int,
  last: Int,
  before_rise: Int,
  n: Int,
) {
  spec rises = line(ends.divisor, addend, ends.multiplier, last)
  spec value = line(ends.divisor, addend, ends.multiplier, n)

  require 0 <= n <= last, addend >= 0, ends.addend == ends.multiplier - addend - 1
  require every j in 0..rises { ends.weighed(f_weight, weight, j) <= before_rise }

  claim weight * n + f_weight * value
    <= if weight >= 0 {
      max(before_rise, weight * last + f_weight * rises)
    } else {
      max(0, before_rise + weight + f_weight)
    }

  if weight >= 0 {
    if value < rises { prove n <= ends.value(value) }
  } else if value > 0 {
    prove ends.value(value - 1) + 1 <= n
  }
}

proof fn rises_after_end(ends: Affine, addend: Int, last: Int, j: Int) {
  require 0 <= addend, ends.addend == ends.multiplier - addend - 1, ends.divisor < ends.multiplier
  require last >= 0, 0 <= j < line(ends.divisor, addend, ends.multiplier, last)
  claim 0 <= ends.value(j) < last
  claim line(ends.divisor, addend, ends.multiplier, ends.value(j)) == j
  claim line(ends.divisor, addend, ends.multiplier, ends.value(j) + 1) == j + 1
}

pub proof fn is_between_starts(f: Affine, day: Int) {
  require f.starts_at_zero(), day >= 0
  claim f.value(day) >= 0 and 0 <= f.start(f.value(day)) <= day < f.start(f.value(day) + 1)
  claim f.rest(day) < f.longest() <= f.divisor
}

pub proof fn part_is_between_starts(f: Affine, part: Int, start: Int, end: Int) {
  require f.starts_at_zero(), part >= 0, start < end, f.has_part(part, start, end)
  claim f.start(part) == start and f.start(part + 1) >= end
}

pub proof fn start_is_first(f: Affine, part: Int, day: Int) {
  require f.starts_at_zero(), part >= 0, day >= 0
  claim (f.start(part) <= day) == (part <= f.value(day))
}

pub proof fn repeats_each_run(f: Affine, runs: Int, day: Int) {
  require f.starts_at_zero(), runs >= 0, day >= 0
  claim f.value(runs * f.divisor + day) == runs * f.multiplier + f.value(day)
  claim f.rest(runs * f.divisor + day) == f.rest(day)

  prove f.start(runs * f.multiplier + f.value(day)) == runs * f.divisor + f.start(f.value(day))
}

pub proof fn values_are_in_order(f: Affine, low: Int, high: Int) {
  claim if 0 <= low <= high { 0 <= f.value(low) <= f.value(high) }
}

pub proof fn start_is_near(f: Affine, day: Int, part: Int) {
  require f.starts_at_zero(), day >= 0, 0 <= part <= f.value(day) + 1
  claim f.start(part) <= day + f.divisor
}

// If some parts lie along a line, so does any run of them.
pub proof fn any_run_fits(f: Affine, lengths: [Int], from: Int, to: Int) {
  require f.has_parts(lengths), 0 <= from < to <= lengths.size
  claim any moved: Affine { moved.has_parts(lengths[from..to]) }

  spec addend = f.multiplier * f.start(from) + f.addend - f.divisor * from
  spec (moved, run) = (Affine { ..f, addend }, lengths[from..to])
  prove every part in 0..=run.size { moved.start(part) == f.start(from + part) - f.start(from) }

  prove moved.has_parts(run)
}
