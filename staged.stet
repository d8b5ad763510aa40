// Converts by peeling off one stage after another, which works for every calendar that's accepted.
//
// Days count from an origin, which is the start of a cycle long before day 0. Negative years are
// kept as their low 32 bits, which is why the sums wrap.
import cpu/simd512
import ./date { Date }
import ./months { Months }
import ./stage { Stage }

// How many days are converted side by side. Fewer are slower, and more are no faster.
const lanes = 64

pub data Staged { origin_year: Int, stages: List<Stage>, months: Months }

inline fn Staged.date(self, day: u32) -> Date {
  var rest = day, year = u32.wrap(@origin_year)
  for stage in @stages { (year, rest) = stage.peel(year, rest) }
  @months.date(year, rest)
}

// A caller's loop over `to_date` can only be vectorized if the loop over stages stays out of it. So
// this goes through `dates`, which is too large for the compiler to inline.
pub inline fn Staged.date_out_of_line(self, day: i32, offset: u32) -> Date {
  var dates = [Date(1, 1, 1)]
  @dates([day], offset, edit dates)
  dates[0]
}

// Dates each of `days`, once `offset` has been added to it.
pub simd fn Staged.dates(self, days: [i32], offset: u32, edit dates: [Date]) {
  require days.size == dates.size

  simd512.enable()
  var at: Size = 0
  while at + lanes <= days.size {
    @date_lanes(days[at..at + lanes], offset, edit dates[at..at + lanes])
    at += lanes
  }

  for i in at..days.size { dates[i] = @date(u32.wrap(days[i]) +% offset) }
}

// This is `date`, with each step done for every lane before the next step starts.
inline fn Staged.date_lanes(self, days: [i32], offset: u32, edit dates: [Date]) {
  require days.size == lanes, dates.size == lanes

  var rest = [u32(0); lanes], year = [u32.wrap(@origin_year); lanes]
  for k in 0..lanes { rest[k] = u32.wrap(days[k]) +% offset }
  for stage in @stages {
    for k in 0..lanes { (year[k], rest[k]) = stage.peel(year[k], rest[k]) }
  }

  for k in 0..lanes { dates[k] = @months.date(year[k], rest[k]) }
}

// The day of a date that's in range, or none if there's no such month. A day past the end of its
// month spills into a later one.
pub inline fn Staged.day(self, date: Date) -> Int? {
  var (year, day) = try @months.place(date)
  var years = u32(year - @origin_year)
  for stage in @stages { (years, day) = stage.unpeel(years, day) }
  day
}
