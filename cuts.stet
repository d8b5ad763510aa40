// Cuts a list of months into stretches, each of which one affine function gives.
//
// Any run of a stretch's months is a stretch too. So making each stretch in turn as long as it can
// be gets as far as any other way of cutting them.
import ./affine { Affine }

// Whether the months have one length, or two that are spread along a line. The last may be shorter.
pub spec fn is_stretch(lengths: [Int]) -> Bool {
  any f: Affine { f.has_parts(lengths) }
}

// Whether the months can be cut, in any way at all, into at most this many stretches.
pub spec fn can_be_cut(lengths: [Int], most: Int) -> Bool {
  decreases lengths.size

  lengths.is_empty()
    or most > 0 and any at in 0..lengths.size {
      can_be_cut(lengths[..at], most - 1) and is_stretch(lengths[at..])
    }
}

// The months in the longest stretch that these start with.
spec fn longest_size(lengths: [Int]) -> Int {
  claim 0 <= result <= lengths.size

  if lengths.is_empty() or is_stretch(lengths) { return lengths.size }
  longest_size(lengths[..lengths.size - 1])
}

// The months in the first `count` stretches, if each in turn is made as long as it can be.
pub spec fn months_in_longest(lengths: [Int], count: Int) -> Int {
  claim 0 <= result <= lengths.size

  if count <= 0 { return 0 }
  before = months_in_longest(lengths, count - 1)
  before + longest_size(lengths[before..])
}

// The stretch of months `from..to`, and the function that gives them.
pub data Piece { from: Int, to: Int, f: Affine }

// Cuts off up to `most` stretches, each as long as it can be. They may not reach the last month.
pub fn cut(lengths: [Int], most: Int) -> List<Piece> {
  var pieces = List<Piece>(), from = 0
  while pieces.size < most and from < lengths.size {
    piece = longest_from(lengths, from)
    pieces.push(piece)
    from = piece.to
  }

  pieces
}

// It's a binary search that first tries all of the months, since many calendars have one stretch.
fn longest_from(lengths: [Int], from: Int) -> Piece {
  var best = Piece { from, to: from + 1, f: affine.split_evenly(lengths[from], 1) }
  var too_far = lengths.size + 1
  while best.to + 1 < too_far {
    to = if too_far > lengths.size { lengths.size } else { (best.to + too_far) / 2 }
    match affine.fit(lengths[from..to]) {
      some(f) => best = Piece { from, to, f }
      none => too_far = to
    }
  }

  best
}
