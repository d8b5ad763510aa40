// Splits a year into months, with an affine function for each stretch of them.
//
// A month is a `part` here. Parts and days count from 0, from the start of the year. Nothing wraps
// for one that the year has.
import ./affine { Affine }
import ./cuts { Piece, are_in_a_row, end_of, is_fitted, is_year }
import ./precise { Bank, Precise, Row, Slot, slots }

part proofs/stretches

// A shift has to cover its function's inputs times its divisor. For a day's month, those are up to
// about 2^30 and 2^31. For a month's first day, they're up to 2^16 and 2^17.
const part_shift = 62
const start_shift = 33

// Each stretch has a slot, in the order of the year.
pub type Stretches {
  pub readonly count: Int where 1 <= it <= slots,
  first_parts: Row = [0; slots],
  first_days: Row = [0; slots],
  end_days: Row = [0; slots],

  // A day's part, and a part's first day, with both counted from the start of their stretch.
  parts: Bank = Bank(),
  starts: Bank = Bank(),
}

// Whether it's exact for each of the months, and for each of their days.
pub spec fn Stretches.gives(self, lengths: [Int]) -> Bool {
  opaque
  is_year(lengths) and every part in 0..lengths.size {
    @gives_part(u32(part), lengths[..part].sum(), lengths[..part + 1].sum())
  }
}

pub spec fn Stretches.gives_part(self, part: u32, start: Int, end: Int) -> Bool {
  @bounds(part).0 == start and @bounds(part).1 == end and every day in start..end {
    0 <= day < 1 << 32 and @split(u32(day)).0 == part and @split(u32(day)).1 == day - start
  }
}

pub fn Stretches.new(lengths: [Int], pieces: [Piece]) -> Stretches {
  proved require is_year(lengths) and pieces.size <= slots
  proved require are_in_a_row(pieces, lengths) and end_of(pieces) == lengths.size
  claim never panics
  claim result.count == pieces.size and result.gives(lengths)

  var stretches = Stretches { count: pieces.size }
  for slot, piece in pieces {
    invariant every at in 0..slot { stretches.holds(at, lengths, pieces[at]) }

    stretches.set(slot, lengths, piece)
  }

  proof slots_give_parts(stretches, lengths, pieces, pieces.size)
  stretches
}

fn Stretches.set(edit self, slot: Slot, lengths: [Int], piece: Piece) {
  proved require is_year(lengths) and piece.is_in(lengths)
  claim never panics
  claim @count == old @count and @holds(slot, lengths, piece)
  claim every other: Slot { other == slot or @at(other) == (old self).at(other) }

  spec run = lengths[piece.from..piece.to]
  proof {
    affine.starts_rise(lengths, piece.from, piece.to)
    cuts.run_is_year(lengths, piece.from, piece.to)
    terms_are_modest(piece.f, run)
  }

  (part, start) = (Precise(piece.f, part_shift), Precise(piece.f.inverse(), start_shift))
  prove every day in 0..run.sum() { part.gives(piece.f, u32(day)) } by {
    part_shift_is_enough(piece.f, run, day)
  }

  prove every n in 0..=run.size { start.at(u32(n)) == piece.f.start(n) } by {
    start_shift_is_enough(piece.f, run, n)
    prove start.gives(piece.f.inverse(), u32(n))
  }

  prove are_exact(part, start, piece.f, run)
  @first_parts[slot] = u32(piece.from)
  @first_days[slot] = u32(lengths[..piece.from].sum())
  @end_days[slot] = u32(lengths[..piece.to].sum())
  @parts.set(slot, part)
  @starts.set(slot, start)
}

// The part that a day is in, and the day within that part.
pub inline fn Stretches.split(self, day: u32) -> (u32, u32) {
  if @count == 1 { return @split_in(0, day) }
  @split_in(@slot_of(@first_days, day), day)
}

// This is `split`, with each step done for every lane before the next step starts.
pub inline fn Stretches.split_lanes<lanes>(
  self,
  days: [u32; lanes],
) -> ([u32; lanes], [u32; lanes]) {
  claim every k in 0..lanes { (result.0[k], result.1[k]) == @split(days[k]) }

  var parts = [u32(0); lanes], rests = [u32(0); lanes]
  if @count == 1 {
    for k in 0..lanes { (parts[k], rests[k]) = @split_in(0, days[k]) }
  } else {
    var passed = [u32(0); lanes]
    for slot in 1..@count {
      invariant every k in 0..lanes { passed[k] == begun(@first_days, slot, days[k]) }

      for k in 0..lanes { passed[k] +%= u32(@first_days[slot] <= days[k]) }
    }

    for k in 0..lanes {
      (parts[k], rests[k]) = @split_in(slot_after(passed[k]), days[k])
    }
  }

  (parts, rests)
}

// The day on which a part starts, and the day after its last. A stretch's last part may stop early.
pub inline fn Stretches.bounds(self, part: u32) -> (u32, u32) {
  slot = @slot_of(@first_parts, part)
  (@start_in(slot, part), min(@start_in(slot, part +% 1), @end_days[slot]))
}

// It adds up one comparison for each cut, so it does the same work for every n.
inline fn Stretches.slot_of(self, firsts: Row, n: u32) -> Slot {
  claim result == begun(firsts, @count, n)

  var passed: u32 = 0
  for slot in 1..@count { passed +%= u32(firsts[slot] <= n) }

  slot_after(passed)
}

// There are fewer cuts than slots. The mask is what lets the compiler read a row with a shuffle.
inline fn slot_after(cuts_passed: u32) -> Slot { Int(cuts_passed & (slots - 1)) }

inline fn Stretches.split_in(self, slot: Slot, day: u32) -> (u32, u32) {
  rest = day -% @first_days[slot]
  part = @parts.get(slot, part_shift).at(rest)
  (@first_parts[slot] +% part, rest -% @starts.get(slot, start_shift).at(part))
}

inline fn Stretches.start_in(self, slot: Slot, part: u32) -> u32 {
  @first_days[slot] +% @starts.get(slot, start_shift).at(part -% @first_parts[slot])
}
