// Converts by peeling off one stage after another, which works for every calendar that's accepted.
//
// Days count from an origin, which is the start of a cycle long before day 0. Negative years are
// kept as their low 32 bits, which is why the sums wrap.
import cpu/simd512
import ./date { Date }
import ./months { Months }
import ./origin { FoundDay }
import ./proofs/layout as layouts { Layout, day_has_a_month }
import ./proofs/years as year_proofs { is_in_one_part, part_start }
import ./rules { Cycle, are_nested }
import ./shifted { Reach }
import ./stage { Stage, can_unpeel, peel_down_to, peeled, unpeeled }

part proofs/staged

// How many days are converted side by side. Fewer are slower, and more are no faster.
const large_block = 64

// What's left after large blocks goes in small ones. With AVX2, one of those can take nearly as
// long as 8 single days, so that many are still converted singly.
const small_block = 16
const most_singly = 8

pub data Staged { origin_year: Int, stages: List<Stage>, months: Months }

// Whether it's exact for the first `days` days.
pub spec fn Staged.follows(
  self,
  cycles: [Cycle],
  months: Months,
  origin_year: Int,
  days: Reach,
) -> Bool {
  are_nested(cycles)
    and @origin_year == origin_year
    and identical(@months, months)
    and every day in 0..days { peel_down_to(@stages, cycles, 0, u32(day)) }
}

pub spec fn Staged.has_layout(self, layout: Layout, days: Reach) -> Bool {
  layout.is_valid() and @follows(layout.cycles, layout.months, layout.origin_year, days)
}

// The year and the days that some of the stages leave.
spec fn Staged.after(self, stages: [Stage], day: u32) -> (u32, u32) {
  claim result.1 == peeled(stages, day).1
  claim (result.0 - @origin_year - peeled(stages, day).0) % (1 << 32) == 0

  last = stages.last() else return (u32.wrap(@origin_year), day)
  (year, rest) = @after(stages[..stages.size - 1], day)
  last.peel(year, rest)
}

pub spec fn Staged.date_of(self, day: u32) -> Date {
  (year, rest) = @after(@stages, day)
  @months.date(year, rest)
}

inline fn Staged.date(self, day: u32) -> Date {
  claim result == @date_of(day)

  var rest = day, year = u32.wrap(@origin_year)
  for at, stage in @stages {
    invariant (year, rest) == @after(@stages[..at], day)

    (year, rest) = stage.peel(year, rest)
  }

  @months.date(year, rest)
}

// A caller's loop over `to_date` can only be vectorized if the loop over stages stays out of it.
// This does that by being an ordinary function that calls a `simd` one, as method.stet explains.
pub fn Staged.date_out_of_line(self, day: u32) -> Date {
  claim result == @date_of(day)

  @simd_date(day)
}

simd fn Staged.simd_date(self, day: u32) -> Date { @date(day) }

// Dates each of `days`. Adding `day_zero` to one counts it from the origin.
pub simd fn Staged.dates(self, days: [i32], day_zero: u32, edit dates: [Date]) {
  require days.size == dates.size
  claim every i in 0..days.size { dates[i] == @date_of(u32.wrap(days[i]) +% day_zero) }

  simd512.enable()

  // A few days shouldn't wait for the blocks' loops to be set up.
  if days.size < small_block { return @date_singly(days, day_zero, edit dates) }

  var at: Size = 0
  while at + large_block <= days.size {
    // In both loops, the days before `at` are done.
    invariant every i in 0..at { dates[i] == @date_of(u32.wrap(days[i]) +% day_zero) }

    @date_lanes<large_block>(days[at..at + large_block], day_zero, edit dates[at..at + large_block])
    at += large_block
  }

  // The last block may overlap the one before it.
  while at + most_singly < days.size {
    invariant every i in 0..at { dates[i] == @date_of(u32.wrap(days[i]) +% day_zero) }

    at = min(at + small_block, days.size)
    @date_lanes<small_block>(days[at - small_block..at], day_zero, edit dates[at - small_block..at])
  }

  @date_singly(days[at..], day_zero, edit dates[at..])
}

// Dates the days that are too few for a block.
inline fn Staged.date_singly(self, days: [i32], day_zero: u32, edit dates: [Date]) {
  require days.size == dates.size
  claim every i in 0..days.size { dates[i] == @date_of(u32.wrap(days[i]) +% day_zero) }

  // Setting up the loop would make a batch of one day about a fifth slower.
  if days.size == 1 {
    dates[0] = @date(u32.wrap(days[0]) +% day_zero)
  } else {
    for i, day in days { dates[i] = @date(u32.wrap(day) +% day_zero) }
  }
}

// This is `date`, with each step done for every lane before the next step starts.
inline fn Staged.date_lanes<lanes>(self, days: [i32], day_zero: u32, edit dates: [Date]) {
  require days.size == lanes, dates.size == lanes
  claim every i in 0..days.size { dates[i] == @date_of(u32.wrap(days[i]) +% day_zero) }

  var rest = [u32(0); lanes], year = [u32.wrap(@origin_year); lanes]
  for k in 0..lanes { rest[k] = u32.wrap(days[k]) +% day_zero }
  for at, stage in @stages {
    invariant every k in 0..lanes {
      (year[k], rest[k]) == @after(@stages[..at], u32.wrap(days[k]) +% day_zero)
    }

    for k in 0..lanes {
      invariant every i in 0..k {
        (year[i], rest[i]) == @after(@stages[..at + 1], u32.wrap(days[i]) +% day_zero)
      }

      (year[k], rest[k]) = stage.peel(year[k], rest[k])
    }
  }

  @months.dates(year, rest, edit dates)
}

// The way back, for a date that's in range. It returns none if there's no such month.
pub inline fn Staged.day(self, date: Date) -> FoundDay? {
  proved require @has_year(date)  // So the years since the origin don't wrap.
  claim never panics
  claim result?.since_origin == @day_of(date)
  claim result?.is_common_date == @months.place(date)?.is_common_date
  claim if result is some(found) { found.since_origin >= -1 }

  place = try @months.place(date)
  var years = u32.wrap(place.year -% @origin_year), day = place.day_of_year
  spec all_years = years
  for at, stage in @stages {
    invariant (years, day - place.day_of_year) == unpeeled(@stages[..at], all_years)

    (years, day) = stage.unpeel(years, day)
  }

  FoundDay { since_origin: day, is_common_date: place.is_common_date }
}

pub spec fn Staged.has_year(self, date: Date) -> Bool {
  year = date.year() - @origin_year - Int(date.month() <= @months.last)
  0 <= year < 1 << 32 and can_unpeel(@stages, u32(year))
}

pub spec fn Staged.day_of(self, date: Date) -> Int? {
  if not @has_year(date) { return none }
  place = try @months.place(date)
  place.day_of_year + unpeeled(@stages, u32(place.year - @origin_year)).1
}
