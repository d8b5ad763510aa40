// A fast path that was never taken would satisfy every claim, so these check that each one is.
import ./samples

fn gregorian() -> Shortcut {
  rules = samples.gregorian
  Shortcut(rules.checked_cycles(), Months(rules), -400) else panic("the samples have a shortcut")
}

// From March of year -400 to day 0.
const day_zero: u32 = 146_097 + 306

test "the way back vouches for every date but a leap day" {
  shortcut = gregorian()
  for day in 0..1461 {
    date = shortcut.date(u32(day)).date()
    found = shortcut.way_back.day(date)
    expect (found.since_origin, found.is_common_date) == (day, date != Date(-396, 2, 29))
  }
}

test "a batch reuses the whole of a month" {
  month = gregorian().month_of(70, Date(1, 3, 12))
  expect (month.first_day, month.size) == (59, 31)
  expect month.holds(List.filled_by(block_size, i => i32(59 + i % 31)))
  expect not month.holds(List.filled_by(block_size, i => i32(90 - i)))
}

test "a batch reuses the whole of a century" {
  run = gregorian().run_of(70, day_zero)
  expect (run.first_day, run.size) == (-306, 36_524)
  expect run.holds(List.filled_by(block_size, i => i32(1000 * i)))
}
