// Splits a year into months, with an affine function for each stretch of them.
//
// A month is a `part` here. Parts and days count from 0, from the start of the year.
import ./cuts { Piece }
import ./precise { Bank, Precise, Row, Slot, slots }

// A shift has to cover its function's inputs times its divisor. For a day's month, those are up to
// about 2^30 and 2^31. For a month's first day, they're up to 2^16 and 2^17.
const part_shift = 62
const start_shift = 33

// Each stretch has a slot. A spare slot starts too late for any day or part to be in it.
pub type Stretches {
  first_parts: Row = [u32.max_value(); slots],
  first_days: Row = [u32.max_value(); slots],

  // A day's part, and a part's first day, with both counted from the start of their stretch.
  parts: Bank = Bank(),
  starts: Bank = Bank(),
}

pub fn Stretches.new(lengths: [Int], pieces: [Piece]) -> Stretches {
  var stretches = Stretches {}
  for slot, piece in pieces {
    stretches.first_parts[slot] = u32(piece.from)
    stretches.first_days[slot] = u32(lengths[..piece.from].sum())
    stretches.parts.set(slot, Precise(piece.f, part_shift))
    stretches.starts.set(slot, Precise(piece.f.inverse(), start_shift))
  }

  stretches
}

pub inline fn Stretches.slot_of_day(self, day: u32) -> Slot { last_begun(@first_days, day) }
pub inline fn Stretches.slot_of_part(self, part: u32) -> Slot { last_begun(@first_parts, part) }

// It adds up one comparison for each slot, so it does the same work for every n, with no branch.
inline fn last_begun(firsts: Row, n: u32) -> Slot {
  var begun: u32 = 0
  for slot in 0..slots { begun +%= u32(firsts[slot] <= n) }

  // Slot 0 has always begun, so nothing wraps. The mask shows the compiler that it needs no guard.
  Int((begun -% 1) & (slots - 1))
}

// The part that a day is in, and the day within that part. Nothing wraps in the day's own slot.
pub inline fn Stretches.split(self, slot: Slot, day: u32) -> (u32, u32) {
  rest = day -% @first_days[slot]
  part = @parts.get(slot, part_shift).at(rest)
  (@first_parts[slot] +% part, rest -% @starts.get(slot, start_shift).at(part))
}

// The day on which a part starts. Nothing wraps in the part's own slot.
pub inline fn Stretches.start_of(self, slot: Slot, part: u32) -> u32 {
  @first_days[slot] +% @starts.get(slot, start_shift).at(part -% @first_parts[slot])
}
