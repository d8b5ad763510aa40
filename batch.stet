// Converts a batch of days by the shortcut, in vector registers.

part of shortcut

// A block is a few vectors of 64-bit lanes. Each step is done for all of them before the next
// starts, so that one's multiply needn't wait for another's.
const lanes = 8
const rows = 4
const block_size = rows * lanes

const top_half: u64 = 0xffff_ffff_0000_0000

type Block = [[u64; lanes]; rows]

inline fn each_lane(f: fn(Int, Int) -> u64) -> Block {
  claim every r in 0..rows {
    every k in 0..lanes { result[r][k] == f(r, k) }
  }

  var block = [[u64(0); lanes]; rows]
  for r in 0..rows {
    for k in 0..lanes { block[r][k] = f(r, k) }
  }

  block
}

// Dates each of `days`. Adding `day_zero` to one counts it from the origin.
pub simd fn Shortcut.dates(
  self,
  days: [i32],
  day_zero: u32,
  edit dates: [Date],
  layout: ProofOnly<Layout>,
) {
  require days.size == dates.size
  proved require @has_layout(layout), every day in days { 0 <= Int(day) + day_zero < 1 << 32 }
  claim never panics
  claim every i in 0..days.size { dates[i] == @date(u32.wrap(days[i]) +% day_zero).date() }

  simd512.enable()
  if days.size < block_size {
    for i, day in days { dates[i] = @date(u32.wrap(day) +% day_zero).date() }
    return
  }

  // Days in time order mostly share a month with those just before them, or at least a run of
  // years.
  var month = Span {}, run = Span {}

  // The last block overlaps the one before it, unless the size comes out even.
  for start in 0..days.size by block_size {
    invariant month.is_month(layout, day_zero) and run.is_run(self, layout, day_zero)
    invariant every i in 0..min(start, days.size) { is_dated(layout, day_zero, days[i], dates[i]) }

    at = min(start, days.size - block_size)
    block = days[at..at + block_size]
    edit out = dates[at..at + block_size]
    if month.holds(block) {
      for k in 0..block_size { out[k] = month.date_of(block[k]) }
      continue
    }

    if run.holds(block) {
      @date_block_in(run, block, edit out)
    } else {
      @date_block(block, day_zero, edit out)
      prove every k in 0..block_size { is_dated(layout, day_zero, block[k], out[k]) } by {
        lane_is_exact(self, layout, day_zero, block[k])
      }

      if is_within(block, @run_days / 4) {
        run = @run_of(block[block_size - 1], day_zero)
        prove every day: i32 {
          if run.has(day) { is_dated(layout, day_zero, day, @lane_date_in(run, day)) }
        } by {
          run_is_exact(self, layout, day_zero, block[block_size - 1], day)
        }
      }
    }

    prove every k in 0..block_size { is_dated(layout, day_zero, block[k], out[k]) }
    proof month_has_days(self, layout, Int(block[block_size - 1]) + day_zero, out[block_size - 1])
    if is_within(block, @way_back.longest_month()) {
      month = @month_of(block[block_size - 1], out[block_size - 1])
      prove every day: i32 {
        if month.has(day) { is_dated(layout, day_zero, day, month.date_of(day)) }
      } by {
        month_span_is_exact(self, layout, day_zero, block[block_size - 1], out[block_size - 1], day)
      }
    }
  }

  prove every i in 0..days.size { dates[i] == @date(u32.wrap(days[i]) +% day_zero).date() } by {
    date_is_the_single_one(self, layout, day_zero, days[i], dates[i])
  }
}

// Some consecutive days, and the bits of the first one's date. A run has only the year's bits.
type Span { first_day: i32 = 0, size: u32 = 0, start: u64 = 0 }

// The part of the `size` days from `first_day` that's within an i32, so that `days_to` can't wrap
// around into it.
inline fn Span.new(first_day: Int, size: Int, start: u64) -> Span {
  proved require size >= 0  // So it doesn't wrap.

  first = i32.of(first_day) else return Span {}
  Span { first_day: first, size: u32.wrap(min(size, (1 << 31) - first_day)), start }
}

inline fn Span.days_to(self, day: i32) -> u32 { u32.wrap(day) -% u32.wrap(@first_day) }

// The date of a day in a month.
inline fn Span.date_of(self, day: i32) -> Date { Date.of_bits(@start +% u64(@days_to(day))) }

inline fn Span.holds(self, block: [i32]) -> Bool {
  require block.size == block_size
  claim if result {
    every day in block { @has(day) }
  }

  if @days_to(block[block_size - 1]) >= @size { return false }
  var outside: u32 = 0
  for k in 0..block_size {
    outside |= if @days_to(block[k]) >= @size { u32(1) << k } else { 0 }
  }

  outside == 0
}

// Whether a block's ends are less than `size` days apart, which suggests that it's in time order.
inline fn is_within(block: [i32], size: Int) -> Bool {
  require block.size == block_size

  (Int(block[block_size - 1]) - block[0]).abs() < size
}

// The month that a day is in, less any leap day.
inline fn Shortcut.month_of(self, day: i32, date: Date) -> Span {
  proved require date.month() > 0 and @way_back.days_in_month(date) >= 0

  days_before = Int(date.day()) - 1
  Span(Int(day) - days_before, @way_back.days_in_month(date), date.bits() -% u64.wrap(days_before))
}

// The run of years that a day is in, less any day that an outer cycle adds to it.
inline fn Shortcut.run_of(self, day: i32, day_zero: u32) -> Span {
  since_origin = u64(u32.wrap(day) +% day_zero)
  rest = @day_of_run(since_origin)
  Span(Int(day) - Int(rest), @run_days, @year_starting_on(since_origin -% rest) & top_half)
}

inline fn Shortcut.date_block_in(self, run: Span, days: [i32], edit dates: [Date]) {
  require days.size == block_size, dates.size == block_size
  claim every i in 0..block_size { dates[i] == @lane_date_in(run, days[i]) }

  rest = each_lane((r, k) => u64(u32.wrap(days[r * lanes + k])) -% u64.wrap(run.first_day))
  position = each_lane((r, k) => @years.position(rest[r][k]))
  day_of_year = each_lane((r, k) => @years.rest(position[r][k]))
  @store(each_lane((r, k) => position[r][k] +% run.start), day_of_year, edit dates)
}

// This is `date`, for a whole block.
inline fn Shortcut.date_block(self, days: [i32], day_zero: u32, edit dates: [Date]) {
  require days.size == block_size, dates.size == block_size
  claim every i in 0..block_size { dates[i] == @lane_date(days[i], day_zero) }

  day = each_lane((r, k) => u64(u32.wrap(days[r * lanes + k])) +% u64(day_zero))
  var rest = each_lane((r, k) => @outer.rest(day[r][k]))
  if @needs_middle() {
    rest = each_lane((r, k) => @middle.rest(@middle.position(rest[r][k])))
  }

  day_of_year = each_lane((r, k) => @years.rest(@years.position(rest[r][k])))
  year = each_lane((r, k) => @year_starting_on(day[r][k] -% day_of_year[r][k]))
  prove every i in 0..block_size {
    @pack(
      year[i / lanes][i % lanes],
      day_of_year[i / lanes][i % lanes],
      @months.position(day_of_year[i / lanes][i % lanes]),
    ) == @lane_date(days[i], day_zero)
  } by {
    spec (r, k) = (i / lanes, i % lanes)
    prove rest[r][k] == @day_of_run(day[r][k])
  }

  @store(year, day_of_year, edit dates)
}

// Finds the month and the day, and packs them with the year that's in the top half of `year`.
inline fn Shortcut.store(self, year: Block, day_of_year: Block, edit dates: [Date]) {
  require dates.size == block_size
  claim every i in 0..block_size {
    dates[i] == @pack(
      year[i / lanes][i % lanes],
      day_of_year[i / lanes][i % lanes],
      @months.position(day_of_year[i / lanes][i % lanes]),
    )
  }

  month = each_lane((r, k) => @months.position(day_of_year[r][k]))
  for r in 0..rows {
    for k in 0..lanes {
      dates[r * lanes + k] = @pack(year[r][k], day_of_year[r][k], month[r][k])
    }
  }
}

inline fn Shortcut.pack(self, year: u64, day_of_year: u64, month: u64) -> Date {
  to_next_year = (1 << 32) -% (u64(@month_count) << 16)
  month_and_day = ((month >> 16) & 0xffff_0000) | @months.rest(month)
  bits = ((year & top_half) | month_and_day) +% 1
  is_next_year = Int.wrap(day_of_year) >= @days_before_new_year
  Date.of_bits(if is_next_year { bits +% to_next_year } else { bits })
}
