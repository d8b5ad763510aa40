// A batch gives each day the date that it gets singly, or is refused as a whole.
import almanac { Calendar, Date, DayOutOfRange, Rules, has_shortcut, sharing }
import sim
import ./inputs/calendars { earth, highfeast_from_1203, twelve_stretches }
import ./inputs/drawn { any_rules }
import ./plain/counting

fn far_apart(count: Int) -> List<i32> {
  List.filled_by(count, i => i32(-400_000_000 + 7_000_000 * i))
}

test "a batch of any size gives each day the date that it gets singly" {
  calendar = Calendar(each(twelve_stretches, Rules { months: [8, 7] }, earth([4])))
  days = far_apart(200)
  singly = days.map(day => calendar.to_date(day))
  for size in 0..=days.size {
    var dates = List<Date>()
    calendar.to_dates(days[..size], edit dates)
    expect dates == singly[..size]
  }
}

test "a batch of 127 days gets its dates" {
  var dates = List<Date>()
  Calendar(twelve_stretches).to_dates(far_apart(127), edit dates)
  expect dates.size == 127
  expect dates[0] == Date(-1_584_705, 9, 11)
  expect dates[63] == Date(162_433, 6, 8)
  expect dates[64] == Date(190_165, 10, 3)
  expect dates[99] == Date(1_160_797, 10, 21)
  expect dates[126] == Date(1_909_571, 1, 10)
}

test "one list serves for ever smaller batches, on each side of the block sizes" {
  calendar = Calendar(highfeast_from_1203)
  var dates = List<Date>()
  for (size, last) in [
    (73, Date(1204, 11, 29)),
    (72, Date(1204, 11, 28)),
    (25, Date(1204, 10, 9)),
    (24, Date(1204, 10, 8)),
    (16, Date(1204, 9, 1)),
    (15, Date(1204, 8, 1)),
  ] {
    calendar.to_dates(List.filled_by(size, i => i32(427 + i)), edit dates)
    expect (dates.size, dates[0], dates[size - 1]) == (size, Date(1204, 7, 19), last)
  }

  calendar.to_dates([], edit dates)
  expect dates.is_empty()
}

test "a batch gets the right dates, whatever its size and order" (size: u8, old_size: u8) {
  rules = any_rules()
  trace(rules)
  calendar = Calendar(rules)
  width = Int(calendar.last_day) - calendar.first_day + 1
  days = List.filled_by(size, _ => {
    i32(calendar.first_day + sim.one_of([0, width - 1, Sim.below(width), Sim.below(width)]))
  })

  var dates = List.filled(old_size, Date(0, 0, 0))
  calendar.to_dates(days, edit dates)
  expect dates == days.map(day => counting.date_of(rules, day))
  expect dates == days.map(day => calendar.to_date(day))
}

test "a batch that's mostly in time order gets the right dates" (size: u8, strays: u8) {
  rules = any_rules()
  trace(rules)
  calendar = Calendar(rules)
  (first, last) = (Int(calendar.first_day), Int(calendar.last_day))

  // It passes through an end of the range, or a leap day or a missing one, in either direction.
  years = sim.one_of([1] + rules.leap_cycles)
  year = Int(calendar.to_date(first + Sim.below(last - first)).year()).floor_div(years) * years
  leap_day = counting.leap_day(rules, year)
  middle = sim.one_of([first, last, 0, leap_day, leap_day, leap_day])
  eighths = sim.one_of([1, 1, 3, 8, 60, 2000]) * sim.one_of([1, 1, -1])
  var days =
    List.filled_by(size, i => i32((middle + (i - size / 2) * eighths / 8).clamp(first, last)))

  for _ in 0..min(strays % 3, size) {
    stray = sim.one_of([first, last, middle + Sim.below(100) - 50])
    days[Sim.below(size)] = i32(stray.clamp(first, last))
  }

  var dates = List<Date>()
  calendar.to_dates(days, edit dates)
  expect dates == days.map(day => counting.date_of(rules, day))
}

test "the two ends of an i32 aren't taken for neighbors" {
  rules = Rules { months: [each(20..30), 9] }
  calendar = Calendar(rules)
  ends = [calendar.first_day, calendar.last_day]
  expect Int(ends[1]) - ends[0] > (1 << 32) - 50

  side = each(0, 1)
  days = List.filled_by(128, i => if i == 70 { ends[1 - side] } else { ends[side] })
  var dates = List<Date>()
  calendar.to_dates(days, edit dates)
  expect dates == days.map(day => counting.date_of(rules, day))
}

test "a batch gets the right dates when its months' numbers need all 16 bits" {
  count = each(32_767, 32_768, 40_000, 65_535)
  rules = Rules { months: List.filled(count, 2) }
  calendar = Calendar(rules)
  expect has_shortcut(calendar) == (count <= 32_767)

  days = List.filled_by(64, i => i32(2 * count - 40 + i))
  var dates = List<Date>()
  calendar.to_dates(days, edit dates)
  expect dates == days.map(day => counting.date_of(rules, day))
}

test "a batch with a day out of range is refused, and changes nothing" {
  // This calendar's range stops short of an i32's at both ends.
  calendar = Calendar(earth([3]))
  (first_day, last_day) = (Int(calendar.first_day), Int(calendar.last_day))
  day = each(first_day - 1, last_day + 1)
  var days = List.filled(130, i32(0)), dates: List<Date> = [Date(9, 9, 9)]
  days[each(0, 63, 64, 129)] = i32(day)
  days.push(i32.max_value())  // Only the first such day is reported.
  expect calendar.to_dates(days, edit dates) fails DayOutOfRange { day, first_day, last_day }
  expect dates == [Date(9, 9, 9)]
}

test "a batch that's large enough to share is dated or refused in the same way" {
  calendar = Calendar(earth([3]))
  (first_day, last_day) = (Int(calendar.first_day), Int(calendar.last_day))
  (least_shared, piece_size) = sharing
  size = each(least_shared, least_shared + 1, least_shared + piece_size - 1)
  var days = List.filled_by(size, i => i32(i * 7 - 1000)), dates = List<Date>()
  calendar.to_dates(days, edit dates)
  expect dates == days.map(day => calendar.to_date(day))

  before = copy dates
  day = last_day + 1
  days[size - 1] = i32.max_value()
  days[each(0, piece_size - 1, piece_size, size - 1)] = i32(day)
  expect calendar.to_dates(days, edit dates) fails DayOutOfRange { day, first_day, last_day }
  expect dates == before
}
