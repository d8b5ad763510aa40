// Why each day and each part finds its own stretch's slot, whose functions are exact for it.

part of stretches

// How many of the slots from 1 up to `count` begin at n or before it.
spec fn begun(firsts: Row, count: Int, n: u32) -> Int {
  require 1 <= count <= slots
  claim 0 <= result < count

  if count == 1 { 0 } else { begun(firsts, count - 1, n) + Int(firsts[count - 1] <= n) }
}

// All that a slot holds.
spec fn Stretches.at(self, slot: Slot) -> (u32, u32, u32, Precise, Precise) {
  (
    @first_parts[slot],
    @first_days[slot],
    @end_days[slot],
    @parts.get(slot, part_shift),
    @starts.get(slot, start_shift),
  )
}

spec fn Stretches.holds(self, slot: Slot, lengths: [Int], piece: Piece) -> Bool {
  (first_part, first_day, end_day, part, start) = @at(slot)
  0 <= piece.from < piece.to <= lengths.size
    and first_part == piece.from
    and first_day == lengths[..piece.from].sum()
    and end_day == lengths[..piece.to].sum()
    and are_exact(part, start, piece.f, lengths[piece.from..piece.to])
}

spec fn are_exact(part: Precise, start: Precise, f: Affine, run: [Int]) -> Bool {
  opaque
  is_year(run)
    and (every day in 0..run.sum() { part.gives(f, u32(day)) })
    and every n in 0..=run.size { start.at(u32(n)) == f.start(n) }
}

proof fn terms_are_modest(f: Affine, run: [Int]) {
  require is_year(run), is_fitted(f, run)
  claim f.is_modest() and f.addend < f.divisor and f.multiplier <= f.divisor + 1

  affine.starts_rise(run, 0, 1)
  prove f.start(1) >= 1 and f.start(run.size) >= run.size
}

proof fn part_shift_is_enough(f: Affine, run: [Int], day: Int) {
  require is_year(run), is_fitted(f, run), 0 <= day < run.sum()
  claim (day + 1) * f.divisor <= 1 << part_shift and f.value(day) < run.size
}

proof fn start_shift_is_enough(f: Affine, run: [Int], n: Int) {
  require is_year(run), is_fitted(f, run), 0 <= n <= run.size
  claim (n + 1) * f.multiplier <= 1 << start_shift and 0 <= f.start(n) <= run.sum() + (1 << 31)

  prove f.start(run.size) <= f.start(run.size - 1) + (1 << 31)
}

proof fn pieces_are_in_order(lengths: [Int], pieces: [Piece], at: Int, later: Int) {
  require are_in_a_row(pieces, lengths), 0 <= at < later < pieces.size
  decreases later
  claim pieces[at].to <= pieces[later].from

  if at < later - 1 { pieces_are_in_order(lengths, pieces, at, later - 1) }
}

proof fn slot_is_found(firsts: Row, count: Int, n: u32, slot: Int) {
  require 1 <= count <= slots, slot >= 0
  require every at in 1..count { (firsts[at] <= n) == (at <= slot) }
  decreases count
  claim begun(firsts, count, n) == min(slot, count - 1)

  if count > 1 { slot_is_found(firsts, count - 1, n, slot) }
}

spec fn Stretches.holds_all(self, lengths: [Int], pieces: [Piece]) -> Bool {
  is_year(lengths)
    and are_in_a_row(pieces, lengths)
    and @count == pieces.size
    and every at, piece in pieces { @holds(at, lengths, piece) }
}

proof fn own_slot_is_found(
  stretches: Stretches,
  lengths: [Int],
  pieces: [Piece],
  slot: Slot,
  part: u32,
  day: u32,
) {
  require stretches.holds_all(lengths, pieces), slot < pieces.size
  require pieces[slot].from <= part < pieces[slot].to
  require lengths[..part].sum() <= day < lengths[..part + 1].sum()
  claim begun(stretches.first_parts, stretches.count, part) == slot
  claim begun(stretches.first_days, stretches.count, day) == slot

  prove every at in 1..pieces.size {
    (stretches.first_parts[at] <= part) == (at <= slot)
      and (stretches.first_days[at] <= day) == (at <= slot)
  } by {
    if at > slot { pieces_are_in_order(lengths, pieces, slot, at) }
  }

  slot_is_found(stretches.first_parts, stretches.count, part, slot)
  slot_is_found(stretches.first_days, stretches.count, day, slot)
}

// A part starts and ends where its stretch's function says, unless the stretch ends first.
proof fn piece_gives_part(lengths: [Int], piece: Piece, part: Int) {
  spec (first, n) = (lengths[..piece.from].sum(), part - piece.from)
  spec (start, end) = (lengths[..part].sum(), lengths[..part + 1].sum())

  require is_year(lengths), piece.is_in(lengths), piece.from <= part < piece.to

  claim 0 <= first <= start < end <= lengths[..piece.to].sum() <= (1 << 30) + 1
  claim first + lengths[piece.from..piece.to].sum() == lengths[..piece.to].sum()
  claim start == first + piece.f.start(n)
  claim end == min(first + piece.f.start(n + 1), lengths[..piece.to].sum())
  claim first + piece.f.start(n + 1) < 1 << 32
}

proof fn slot_gives_day(
  stretches: Stretches,
  lengths: [Int],
  piece: Piece,
  slot: Slot,
  part: u32,
  day: u32,
) {
  spec (start, end) = (lengths[..part].sum(), lengths[..part + 1].sum())

  require is_year(lengths), piece.is_in(lengths), stretches.holds(slot, lengths, piece)
  require piece.from <= part < piece.to, start <= day < end

  claim stretches.start_in(slot, part) == start
  claim min(stretches.start_in(slot, part +% 1), stretches.end_days[slot]) == end
  claim stretches.split_in(slot, day).0 == part and stretches.split_in(slot, day).1 == day - start

  piece_gives_part(lengths, piece, part)
  spec (n, rest) = (part -% stretches.first_parts[slot], day -% stretches.first_days[slot])
  spec starts = stretches.starts.get(slot, start_shift)
  affine.start_is_first(piece.f, n, rest)
  affine.start_is_first(piece.f, n + 1, rest)
  prove stretches.parts.get(slot, part_shift).gives(piece.f, rest)
  prove starts.at(n) == piece.f.start(n) and starts.at(n +% 1) == piece.f.start(n + 1)
}

proof fn slot_gives_part(
  stretches: Stretches,
  lengths: [Int],
  pieces: [Piece],
  slot: Slot,
  part: u32,
) {
  spec (start, end) = (lengths[..part].sum(), lengths[..part + 1].sum())

  require stretches.holds_all(lengths, pieces), slot < pieces.size
  require pieces[slot].from <= part < pieces[slot].to

  claim stretches.gives_part(part, start, end)

  own_slot_is_found(stretches, lengths, pieces, slot, part, u32(start))
  slot_gives_day(stretches, lengths, pieces[slot], slot, part, u32(start))
  prove every day in start..end {
    stretches.split(u32(day)).0 == part and stretches.split(u32(day)).1 == day - start
  } by {
    own_slot_is_found(stretches, lengths, pieces, slot, part, u32(day))
    slot_gives_day(stretches, lengths, pieces[slot], slot, part, u32(day))
  }
}

proof fn slots_give_parts(stretches: Stretches, lengths: [Int], pieces: [Piece], count: Int) {
  require stretches.holds_all(lengths, pieces), 0 <= count <= pieces.size
  decreases count
  claim every part in 0..end_of(pieces[..count]) {
    stretches.gives_part(u32(part), lengths[..part].sum(), lengths[..part + 1].sum())
  }

  if count > 0 {
    slots_give_parts(stretches, lengths, pieces, count - 1)
    prove every part in pieces[count - 1].from..pieces[count - 1].to {
      stretches.gives_part(u32(part), lengths[..part].sum(), lengths[..part + 1].sum())
    } by {
      slot_gives_part(stretches, lengths, pieces, count - 1, u32(part))
    }
  }
}
