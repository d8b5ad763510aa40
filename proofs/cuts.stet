// Why the longest stretches get as far as any cuts can, and where else a year could end.

part of cuts

pub proof fn run_is_year(lengths: [Int], from: Int, to: Int) {
  require is_year(lengths), 0 <= from < to <= lengths.size
  claim is_year(lengths[from..to])
}

proof fn fit_has_parts(f: Affine, lengths: [Int]) {
  require is_year(lengths), f.starts_at_zero()
  require every part in 0..lengths.size {
    f.has_part(part, lengths[..part].sum(), lengths[..part + 1].sum())
  }

  claim f.has_parts(lengths)

  prove every part in 0..lengths.size {
    f.start(part) == lengths[..part].sum() and f.start(part + 1) >= lengths[..part + 1].sum()
  } by {
    affine.part_is_between_starts(f, part, lengths[..part].sum(), lengths[..part + 1].sum())
  }
}

proof fn run_is_stretch(lengths: [Int], from: Int, to: Int) {
  require is_stretch(lengths), 0 <= from < to <= lengths.size
  claim is_stretch(lengths[from..to])

  prove every f: Affine {
    if f.has_parts(lengths) { is_stretch(lengths[from..to]) }
  } by {
    affine.any_run_fits(f, lengths, from, to)
  }
}

proof fn more_reach_further(lengths: [Int], count: Int, more: Int) {
  require 0 <= count <= more
  decreases more
  claim months_in_longest(lengths, count) <= months_in_longest(lengths, more)

  if count < more { more_reach_further(lengths, count, more - 1) }
}

// Where the last stretch starts, in one way of cutting them.
spec fn last_cut(lengths: [Int], most: Int) -> Int {
  opaque

  require can_be_cut(lengths, most), not lengths.is_empty()
  claim most > 0 and 0 <= result < lengths.size
  claim can_be_cut(lengths[..result], most - 1) and is_stretch(lengths[result..])

  range_list(0, lengths.size)
      .find_where(at => can_be_cut(lengths[..at], most - 1) and is_stretch(lengths[at..]))
    else 0
}

proof fn one_more_stretch(lengths: [Int], at: Int, most: Int) {
  require 0 <= at < lengths.size, most > 0
  require can_be_cut(lengths[..at], most - 1), is_stretch(lengths[at..])
  claim can_be_cut(lengths, most)
}

proof fn more_will_do(lengths: [Int], most: Int, more: Int) {
  require can_be_cut(lengths, most), most <= more
  decreases lengths.size
  claim can_be_cut(lengths, more)

  if not lengths.is_empty() {
    spec at = last_cut(lengths, most)
    more_will_do(lengths[..at], most - 1, more - 1)
  }
}

proof fn run_can_be_cut(lengths: [Int], most: Int, from: Int, to: Int) {
  require can_be_cut(lengths, most), 0 <= from <= to <= lengths.size
  decreases lengths.size
  claim can_be_cut(lengths[from..to], most)

  if from < to {
    spec (at, run) = (last_cut(lengths, most), lengths[from..to])
    if to <= at {
      run_can_be_cut(lengths[..at], most - 1, from, to)
      more_will_do(run, most - 1, most)
    } else {
      spec start = max(at, from)
      run_can_be_cut(lengths[..at], most - 1, min(from, at), at)
      run_is_stretch(lengths[at..], start - at, to - at)
    }
  }
}

proof fn cuts_add_up(first: [Int], most: Int, second: [Int], more: Int) {
  require can_be_cut(first, most), can_be_cut(second, more), most >= 0, more >= 0
  decreases second.size
  claim can_be_cut(first + second, most + more)

  if second.is_empty() {
    more_will_do(first, most, most + more)
  } else {
    spec at = last_cut(second, more)
    cuts_add_up(first, most, second[..at], more - 1)
  }
}

proof fn longest_are_cuts(lengths: [Int], count: Int) {
  spec end = months_in_longest(lengths, count)

  require count >= 0
  decreases count

  claim can_be_cut(lengths[..end], count)

  if count > 0 {
    spec at = months_in_longest(lengths, count - 1)
    longest_are_cuts(lengths, count - 1)
    if at == end { more_will_do(lengths[..end], count - 1, count) }
  }
}

proof fn no_cuts_get_further(lengths: [Int], count: Int, end: Int) {
  require 0 <= end <= lengths.size, can_be_cut(lengths[..end], count)
  decreases end
  claim end <= months_in_longest(lengths, count)

  if end > 0 {
    spec (at, before) = (last_cut(lengths[..end], count), months_in_longest(lengths, count - 1))
    no_cuts_get_further(lengths, count - 1, at)
    if before < end { run_is_stretch(lengths[..end][at..], before - at, end - at) }
  }
}

pub proof fn longest_decide(lengths: [Int], most: Int) {
  require most >= 0
  claim can_be_cut(lengths, most) == (months_in_longest(lengths, most) == lengths.size)

  longest_are_cuts(lengths, most)
  if can_be_cut(lengths, most) { no_cuts_get_further(lengths, most, lengths.size) }
}

// The same months, with the first `count` moved to the end.
pub spec fn turned(lengths: [Int], count: Int) -> [Int] {
  require 0 <= count <= lengths.size

  lengths[count..] + lengths[..count]
}

// A year that ends a little earlier still has the months that couldn't be cut, in one run.
pub proof fn nearby_year_fails(lengths: [Int], most: Int, last: Int, tried: Int) {
  require 0 <= tried <= last <= lengths.size
  require months_in_longest(turned(lengths, last), most) < lengths.size - (last - tried)
  claim not can_be_cut(turned(lengths, tried), most)

  spec (year, other) = (turned(lengths, last), turned(lengths, tried))
  spec size = months_in_longest(year, most) + 1
  if can_be_cut(other, most) {
    run_can_be_cut(other, most, last - tried, last - tried + size)
    no_cuts_get_further(year, most, size)
  }
}

// Months that aren't one stretch have a cut among them. This is one, and how many come before it.
spec fn cut_among(lengths: [Int], most: Int, to: Int) -> (Int, Int) {
  require can_be_cut(lengths, most), 0 < to <= lengths.size
  decreases lengths.size

  at = last_cut(lengths, most)
  if at < to { (at, most - 1) } else { cut_among(lengths[..at], most - 1, to) }
}

proof fn cut_is_among(lengths: [Int], most: Int, from: Int, to: Int) {
  spec (cut, before) = (cut_among(lengths, most, to).0, cut_among(lengths, most, to).1)

  require can_be_cut(lengths, most), 0 <= from < to <= lengths.size
  require not is_stretch(lengths[from..to])
  decreases lengths.size

  claim from < cut < to and 0 <= before <= most
  claim can_be_cut(lengths[..cut], before) and can_be_cut(lengths[cut..], most - before)

  spec at = last_cut(lengths, most)
  if at <= from {
    run_is_stretch(lengths[at..], from - at, to - at)
  } else if at < to {
    one_more_stretch(lengths[at..], 0, 1)
  } else {
    cut_is_among(lengths[..at], most - 1, from, to)
  }
}

// A year that can be cut could end at any of its cuts, and one of those would be after `last`.
pub proof fn earlier_year_fails(lengths: [Int], most: Int, last: Int, tried: Int) {
  require 0 <= tried <= last < lengths.size, not is_stretch(lengths[last..])
  require every later in last + 1..=lengths.size { not can_be_cut(turned(lengths, later), most) }
  claim not can_be_cut(turned(lengths, tried), most)

  spec year = turned(lengths, tried)
  if can_be_cut(year, most) {
    cut_is_among(year, most, last - tried, lengths.size - tried)
    spec (cut, before) = cut_among(year, most, lengths.size - tried)
    cuts_add_up(year[cut..], most - before, year[..cut], before)
    prove year[cut..] + year[..cut] == turned(lengths, tried + cut)
  }
}
