// Splits a year into months, with an affine function for each stretch of them.
//
// A month is a `part` here. Parts and days count from 0, from the start of the year. Nothing wraps
// for one that the year has.
import ./affine { Affine }
import ./cuts { Stretch, are_in_a_row, end_of, is_fitted, is_year }
import ./precise { Bank, Precise, Row, Slot, slots }

part proofs/stretches

// A shift has to cover its function's inputs times its divisor. For a day's month, those are up to
// about 2^30 and 2^31. For a month's first day, they're up to 2^16 and 2^17.
const part_shift = 62
const start_shift = 33

// A year's stretches, in the form that converting reads. Each has a slot, in the order of the year.
pub type PackedStretches {
  pub readonly count: Int where 1 <= it <= slots,
  first_parts: Row = [0; slots],
  first_days: Row = [0; slots],
  end_days: Row = [0; slots],

  // A day's part, and a part's first day, with both counted from the start of their stretch.
  parts: Bank = Bank(),
  starts: Bank = Bank(),
}

// Whether it's exact for each of the months, and for each of their days.
pub spec fn PackedStretches.gives(self, lengths: [Int]) -> Bool {
  opaque
  is_year(lengths) and every part in 0..lengths.size {
    @gives_part(u32(part), lengths[..part].sum(), lengths[..part + 1].sum())
  }
}

pub spec fn PackedStretches.gives_part(self, part: u32, start: Int, end: Int) -> Bool {
  @bounds(part).0 == start and @bounds(part).1 == end and every day in start..end {
    0 <= day < 1 << 32 and @split(u32(day)).0 == part and @split(u32(day)).1 == day - start
  }
}

pub fn PackedStretches.new(lengths: [Int], stretches: [Stretch]) -> PackedStretches {
  proved require is_year(lengths) and stretches.size <= slots
  proved require are_in_a_row(stretches, lengths) and end_of(stretches) == lengths.size
  claim never panics
  claim result.count == stretches.size and result.gives(lengths)

  var packed = PackedStretches { count: stretches.size }
  for slot, stretch in stretches {
    invariant every at in 0..slot { packed.holds(at, lengths, stretches[at]) }

    packed.set(slot, lengths, stretch)
  }

  proof slots_give_parts(packed, lengths, stretches, stretches.size)
  packed
}

fn PackedStretches.set(edit self, slot: Slot, lengths: [Int], stretch: Stretch) {
  proved require is_year(lengths) and stretch.is_in(lengths)
  claim never panics
  claim @count == old @count and @holds(slot, lengths, stretch)
  claim every other: Slot { other == slot or @at(other) == (old self).at(other) }

  spec run = lengths[stretch.from..stretch.to]
  proof {
    affine.starts_rise(lengths, stretch.from, stretch.to)
    cuts.run_is_year(lengths, stretch.from, stretch.to)
    terms_are_modest(stretch.f, run)
  }

  (part, start) = (Precise(stretch.f, part_shift), Precise(stretch.f.inverse(), start_shift))
  prove every day in 0..run.sum() { part.gives(stretch.f, u32(day)) } by {
    part_shift_is_enough(stretch.f, run, day)
  }

  prove every n in 0..=run.size { start.at(u32(n)) == stretch.f.start(n) } by {
    start_shift_is_enough(stretch.f, run, n)
    prove start.gives(stretch.f.inverse(), u32(n))
  }

  prove are_exact(part, start, stretch.f, run)
  @first_parts[slot] = u32(stretch.from)
  @first_days[slot] = u32(lengths[..stretch.from].sum())
  @end_days[slot] = u32(lengths[..stretch.to].sum())
  @parts.set(slot, part)
  @starts.set(slot, start)
}

// The part that a day is in, and the day within that part.
pub inline fn PackedStretches.split(self, day: u32) -> (u32, u32) {
  if @count == 1 { return @split_in(0, day) }
  @split_in(@slot_of(@first_days, day), day)
}

// This is `split`, with each step done for every lane before the next step starts.
pub inline fn PackedStretches.split_lanes<lanes>(
  self,
  days: [u32; lanes],
) -> ([u32; lanes], [u32; lanes]) {
  claim every k in 0..lanes { (result.0[k], result.1[k]) == @split(days[k]) }

  var parts = [u32(0); lanes], rests = [u32(0); lanes]
  if @count == 1 {
    for k in 0..lanes { (parts[k], rests[k]) = @split_in(0, days[k]) }
  } else {
    var passed = [u32(0); lanes]
    for slot in 1..@count {
      invariant every k in 0..lanes { passed[k] == begun(@first_days, slot, days[k]) }

      for k in 0..lanes { passed[k] +%= u32(@first_days[slot] <= days[k]) }
    }

    for k in 0..lanes {
      (parts[k], rests[k]) = @split_in(slot_after(passed[k]), days[k])
    }
  }

  (parts, rests)
}

// The day on which a part starts, and the day after its last. A stretch's last part may stop early.
pub inline fn PackedStretches.bounds(self, part: u32) -> (u32, u32) {
  slot = @slot_of(@first_parts, part)
  (@start_in(slot, part), min(@start_in(slot, part +% 1), @end_days[slot]))
}

// It adds up one comparison for each cut, so it does the same work for every n.
inline fn PackedStretches.slot_of(self, firsts: Row, n: u32) -> Slot {
  claim result == begun(firsts, @count, n)

  var passed: u32 = 0
  for slot in 1..@count { passed +%= u32(firsts[slot] <= n) }

  slot_after(passed)
}

// There are fewer cuts than slots. The mask is what lets the compiler read a row with a shuffle.
inline fn slot_after(cuts_passed: u32) -> Slot { Int(cuts_passed & (slots - 1)) }

inline fn PackedStretches.split_in(self, slot: Slot, day: u32) -> (u32, u32) {
  rest = day -% @first_days[slot]
  part = @parts.get(slot, part_shift).at(rest)
  (@first_parts[slot] +% part, rest -% @starts.get(slot, start_shift).at(part))
}

inline fn PackedStretches.start_in(self, slot: Slot, part: u32) -> u32 {
  @first_days[slot] +% @starts.get(slot, start_shift).at(part -% @first_parts[slot])
}
