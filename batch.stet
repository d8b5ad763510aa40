// Converts a batch of days by the shortcut, in vector registers.

part of shortcut

// A block is a few vectors of 64-bit lanes. Each step is done for all of them before the next
// starts, so that one's multiply needn't wait for another's.
const lanes = 8
const rows = 4
const block_size = rows * lanes

const top_half: u64 = 0xffff_ffff_0000_0000

type Block = [[u64; lanes]; rows]

inline fn each_lane(f: fn(Int, Int) -> u64) -> Block {
  var block = [[u64(0); lanes]; rows]
  for r in 0..rows {
    for k in 0..lanes { block[r][k] = f(r, k) }
  }

  block
}

// Dates each of `days`, once `offset` has been added to it.
pub simd fn Shortcut.dates(self, days: [i32], offset: u32, edit dates: [Date]) {
  require days.size == dates.size

  simd512.enable()
  if days.size < block_size {
    for i, day in days { dates[i] = @date(u32.wrap(day) +% offset).date() }
    return
  }

  // The last block overlaps the one before it, unless the size comes out even.
  for start in 0..days.size by block_size {
    at = min(start, days.size - block_size)
    @date_block(days[at..at + block_size], offset, edit dates[at..at + block_size])
  }
}

inline fn Shortcut.date_block(self, days: [i32], offset: u32, edit dates: [Date]) {
  require days.size == block_size, dates.size == block_size

  day = each_lane((r, k) => u64(u32.wrap(days[r * lanes + k])) +% u64(offset))
  var rest = each_lane((r, k) => @outer.rest(day[r][k]))
  if @needs_middle {
    rest = each_lane((r, k) => @middle.rest(@middle.position(rest[r][k])))
  }

  day_of_year = each_lane((r, k) => @years.rest(@years.position(rest[r][k])))
  year = each_lane((r, k) => @year_starting_on(day[r][k] -% day_of_year[r][k]))
  @store(year, day_of_year, edit dates)
}

// Finds the month and the day, and packs them with the year that's in the top half of `year`.
inline fn Shortcut.store(self, year: Block, day_of_year: Block, edit dates: [Date]) {
  require dates.size == block_size

  month = each_lane((r, k) => @months.position(day_of_year[r][k]))
  to_next_year = (1 << 32) -% (u64(@month_count) << 16)
  for r in 0..rows {
    for k in 0..lanes {
      month_and_day = ((month[r][k] >> 16) & 0xffff_0000) | @months.rest(month[r][k])
      bits = ((year[r][k] & top_half) | month_and_day) +% 1
      is_next_year = Int.wrap(day_of_year[r][k]) >= @days_before_new_year
      dates[r * lanes + k] = Date.of_bits(if is_next_year { bits +% to_next_year } else { bits })
    }
  }
}
