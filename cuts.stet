// Cuts a list of months into stretches, each of which one affine function gives.
//
// Any run of a stretch's months is a stretch too. So making each stretch in turn as long as it can
// be gets as far as any other way of cutting them.
import ./affine { Affine }
import ./definitions/even_months { can_be_cut, is_stretch, longest_size, months_in_longest }

part proofs/cuts

// The stretch of months `from..to`, and the function that gives them.
pub data Stretch { from: Int, to: Int, f: Affine }

// Whether the function gives the months, and its terms are no larger than `affine.fit` makes them.
pub spec fn is_fitted(f: Affine, lengths: [Int]) -> Bool {
  f.has_parts(lengths)
    and f.multiplier <= 2 * lengths.size
    and f.divisor <= 2 * lengths.sum() + 1
    and f.divisor < f.multiplier << 31
}

pub spec fn Stretch.is_in(self, lengths: [Int]) -> Bool {
  0 <= @from < @to <= lengths.size and is_fitted(@f, lengths[@from..@to])
}

// Whether these are stretches of the months, one after another from the first.
pub spec fn are_in_a_row(stretches: [Stretch], lengths: [Int]) -> Bool {
  every at, stretch in stretches {
    stretch.is_in(lengths) and stretch.from == end_of(stretches[..at])
  }
}

pub spec fn end_of(stretches: [Stretch]) -> Int { stretches.last()?.to else 0 }

// Whether the months could be those of a calendar's longest year.
pub spec fn is_year(lengths: [Int]) -> Bool {
  1 <= lengths.size <= 65_535
    and lengths.sum() <= (1 << 30) + 1
    and every length in lengths { length > 0 }
}

// Cuts off up to `most` stretches, each as long as it can be. They may not reach the last month.
pub fn cut(lengths: [Int], most: Int) -> List<Stretch> {
  proved require is_year(lengths) and most >= 1
  claim never panics
  claim terminates
  claim 1 <= result.size <= most and are_in_a_row(result, lengths)
  claim end_of(result) == months_in_longest(lengths, most)

  var stretches = List<Stretch>(), from = 0
  while stretches.size < most and from < lengths.size {
    invariant from == end_of(stretches) and from == months_in_longest(lengths, stretches.size)

    stretch = longest_from(lengths, from)
    stretches.push(stretch)
    from = stretch.to
  }

  proof more_reach_further(lengths, stretches.size, most)
  stretches
}

// It's a binary search that first tries all of the months, since many calendars have one stretch.
fn longest_from(lengths: [Int], from: Int) -> Stretch {
  proved require is_year(lengths) and 0 <= from < lengths.size
  claim never panics
  claim terminates
  claim result.is_in(lengths) and result.from == from
  claim result.to == from + longest_size(lengths[from..])

  var best = Stretch { from, to: from + 1, f: affine.split_evenly(lengths[from], 1) }
  var too_far = lengths.size + 1
  while best.to + 1 < too_far {
    invariant best.is_in(lengths) and best.from == from and best.to < too_far <= lengths.size + 1
    invariant too_far > lengths.size or not is_stretch(lengths[from..too_far])
    decreases too_far - best.to

    to = if too_far > lengths.size { lengths.size } else { (best.to + too_far) / 2 }
    proof run_is_year(lengths, from, to)
    match affine.fit(lengths[from..to]) {
      some(f) => {
        proof fit_has_parts(f, lengths[from..to])
        best = Stretch { from, to, f }
      }
      none => too_far = to
    }
  }

  best
}
