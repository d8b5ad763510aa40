// Why each day and each part finds its own stretch's slot, whose functions are exact for it.

part of stretches

// How many of the slots from 1 up to `count` begin at n or before it.
spec fn begun(firsts: Row, count: Int, n: u32) -> Int {
  require 1 <= count <= slots
  claim 0 <= result < count

  if count == 1 { 0 } else { begun(firsts, count - 1, n) + Int(firsts[count - 1] <= n) }
}

// All that a slot holds.
spec fn PackedStretches.at(self, slot: Slot) -> (u32, u32, u32, Precise, Precise) {
  (
    @first_parts[slot],
    @first_days[slot],
    @end_days[slot],
    @parts.get(slot, part_shift),
    @starts.get(slot, start_shift),
  )
}

spec fn PackedStretches.holds(self, slot: Slot, lengths: [Int], stretch: Stretch) -> Bool {
  (first_part, first_day, end_day, part, start) = @at(slot)
  0 <= stretch.from < stretch.to <= lengths.size
    and first_part == stretch.from
    and first_day == lengths[..stretch.from].sum()
    and end_day == lengths[..stretch.to].sum()
    and are_exact(part, start, stretch.f, lengths[stretch.from..stretch.to])
}

spec fn are_exact(part: Precise, start: Precise, f: Affine, run: [Int]) -> Bool {
  opaque
  is_year(run)
    and (every day in 0..run.sum() { part.gives(f, u32(day)) })
    and every n in 0..=run.size { start.at(u32(n)) == f.start(n) }
}

proof fn terms_are_modest(f: Affine, run: [Int]) {
  require is_year(run), is_fitted(f, run)
  claim f.is_modest() and f.addend < f.divisor and f.multiplier <= f.divisor + 1

  affine.starts_rise(run, 0, 1)
  prove f.start(1) >= 1 and f.start(run.size) >= run.size
}

proof fn part_shift_is_enough(f: Affine, run: [Int], day: Int) {
  require is_year(run), is_fitted(f, run), 0 <= day < run.sum()
  claim (day + 1) * f.divisor <= 1 << part_shift and f.value(day) < run.size
}

proof fn start_shift_is_enough(f: Affine, run: [Int], n: Int) {
  require is_year(run), is_fitted(f, run), 0 <= n <= run.size
  claim (n + 1) * f.multiplier <= 1 << start_shift and 0 <= f.start(n) <= run.sum() + (1 << 31)

  prove f.start(run.size) <= f.start(run.size - 1) + (1 << 31)
}

proof fn stretches_are_in_order(lengths: [Int], stretches: [Stretch], at: Int, later: Int) {
  require are_in_a_row(stretches, lengths), 0 <= at < later < stretches.size
  decreases later
  claim stretches[at].to <= stretches[later].from

  if at < later - 1 { stretches_are_in_order(lengths, stretches, at, later - 1) }
}

proof fn slot_is_found(firsts: Row, count: Int, n: u32, slot: Int) {
  require 1 <= count <= slots, slot >= 0
  require every at in 1..count { (firsts[at] <= n) == (at <= slot) }
  decreases count
  claim begun(firsts, count, n) == min(slot, count - 1)

  if count > 1 { slot_is_found(firsts, count - 1, n, slot) }
}

spec fn PackedStretches.holds_all(self, lengths: [Int], stretches: [Stretch]) -> Bool {
  is_year(lengths)
    and are_in_a_row(stretches, lengths)
    and @count == stretches.size
    and every at, stretch in stretches { @holds(at, lengths, stretch) }
}

proof fn own_slot_is_found(
  packed: PackedStretches,
  lengths: [Int],
  stretches: [Stretch],
  slot: Slot,
  part: u32,
  day: u32,
) {
  require packed.holds_all(lengths, stretches), slot < stretches.size
  require stretches[slot].from <= part < stretches[slot].to
  require lengths[..part].sum() <= day < lengths[..part + 1].sum()
  claim begun(packed.first_parts, packed.count, part) == slot
  claim begun(packed.first_days, packed.count, day) == slot

  prove every at in 1..stretches.size {
    (packed.first_parts[at] <= part) == (at <= slot)
      and (packed.first_days[at] <= day) == (at <= slot)
  } by {
    if at > slot { stretches_are_in_order(lengths, stretches, slot, at) }
  }

  slot_is_found(packed.first_parts, packed.count, part, slot)
  slot_is_found(packed.first_days, packed.count, day, slot)
}

// A part starts and ends where its stretch's function says, unless the stretch ends first.
proof fn stretch_gives_part(lengths: [Int], stretch: Stretch, part: Int) {
  spec (first, n) = (lengths[..stretch.from].sum(), part - stretch.from)
  spec (start, end) = (lengths[..part].sum(), lengths[..part + 1].sum())

  require is_year(lengths), stretch.is_in(lengths), stretch.from <= part < stretch.to

  claim 0 <= first <= start < end <= lengths[..stretch.to].sum() <= (1 << 30) + 1
  claim first + lengths[stretch.from..stretch.to].sum() == lengths[..stretch.to].sum()
  claim start == first + stretch.f.start(n)
  claim end == min(first + stretch.f.start(n + 1), lengths[..stretch.to].sum())
  claim first + stretch.f.start(n + 1) < 1 << 32
}

proof fn slot_gives_day(
  packed: PackedStretches,
  lengths: [Int],
  stretch: Stretch,
  slot: Slot,
  part: u32,
  day: u32,
) {
  spec (start, end) = (lengths[..part].sum(), lengths[..part + 1].sum())

  require is_year(lengths), stretch.is_in(lengths), packed.holds(slot, lengths, stretch)
  require stretch.from <= part < stretch.to, start <= day < end

  claim packed.start_in(slot, part) == start
  claim min(packed.start_in(slot, part +% 1), packed.end_days[slot]) == end
  claim packed.split_in(slot, day).0 == part and packed.split_in(slot, day).1 == day - start

  stretch_gives_part(lengths, stretch, part)
  spec (n, rest) = (part -% packed.first_parts[slot], day -% packed.first_days[slot])
  spec starts = packed.starts.get(slot, start_shift)
  affine.start_is_first(stretch.f, n, rest)
  affine.start_is_first(stretch.f, n + 1, rest)
  prove packed.parts.get(slot, part_shift).gives(stretch.f, rest)
  prove starts.at(n) == stretch.f.start(n) and starts.at(n +% 1) == stretch.f.start(n + 1)
}

proof fn slot_gives_part(
  packed: PackedStretches,
  lengths: [Int],
  stretches: [Stretch],
  slot: Slot,
  part: u32,
) {
  spec (start, end) = (lengths[..part].sum(), lengths[..part + 1].sum())

  require packed.holds_all(lengths, stretches), slot < stretches.size
  require stretches[slot].from <= part < stretches[slot].to

  claim packed.gives_part(part, start, end)

  own_slot_is_found(packed, lengths, stretches, slot, part, u32(start))
  slot_gives_day(packed, lengths, stretches[slot], slot, part, u32(start))
  prove every day in start..end {
    packed.split(u32(day)).0 == part and packed.split(u32(day)).1 == day - start
  } by {
    own_slot_is_found(packed, lengths, stretches, slot, part, u32(day))
    slot_gives_day(packed, lengths, stretches[slot], slot, part, u32(day))
  }
}

proof fn slots_give_parts(
  packed: PackedStretches,
  lengths: [Int],
  stretches: [Stretch],
  count: Int,
) {
  require packed.holds_all(lengths, stretches), 0 <= count <= stretches.size
  decreases count
  claim every part in 0..end_of(stretches[..count]) {
    packed.gives_part(u32(part), lengths[..part].sum(), lengths[..part + 1].sum())
  }

  if count > 0 {
    slots_give_parts(packed, lengths, stretches, count - 1)
    prove every part in stretches[count - 1].from..stretches[count - 1].to {
      packed.gives_part(u32(part), lengths[..part].sum(), lengths[..part + 1].sum())
    } by {
      slot_gives_part(packed, lengths, stretches, count - 1, u32(part))
    }
  }
}
