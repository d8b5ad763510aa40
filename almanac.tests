// Which way each calendar converts. The tests of what a caller sees are in test/, by rule.
import ./origin { FoundDay }
import ./samples
import ./test/expecting { expect_counting }

// The tests in test/ can't see inside a Calendar, so these tell them what they need.
pub fn has_shortcut(calendar: Calendar) -> Bool { calendar.method.has_shortcut() }
pub const sharing = (least_shared, piece_size)

test "the samples of one stretch have a shortcut" {
  (name, rules) = each(samples.all)
  expect has_shortcut(Calendar(rules)) == (name != "highfeast")
}

test "calendars on each side of the shortcut's limits match counting" {
  (rules, is_expected) = each(
    (Rules { months: [8, 8], leap_cycles: [1, 2, 4, 8, 16] }, true),
    (Rules { months: [9, 7], leap_cycles: [2, 4, 8, 16, 32] }, true),
    (Rules { months: [8, 7], leap_cycles: [2, 4, 8, 16, 32] }, false),
    (Rules { months: [9, 7], leap_cycles: [2, 4, 8, 16, 32, 64] }, false),
    (Rules { months: [30, 30], leap_cycles: [2, 200] }, true),
    (Rules { months: [30, 30], leap_cycles: [2, 20_000] }, false),
    (Rules { months: [30_000, 29_999], leap_cycles: [2] }, true),
    (Rules { months: [40_000, 39_999], leap_cycles: [2] }, false),
  )

  calendar = Calendar(rules)
  expect has_shortcut(calendar) == is_expected
  for day in [calendar.first_day, 0, calendar.last_day] {
    expect_counting(rules, calendar, Int(day) - 600, Int(day) + 600)
  }
}

// A fast path that was never taken would satisfy every claim.
test "the stages vouch for every date but a leap day" {
  calendar = Calendar(Rules { months: [5, 1, 0, 3, 4, 3, 9], leap_cycles: [4], leap_month: 3 })
  expect not has_shortcut(calendar)
  for day in 0..101 {
    date = calendar.to_date(day)
    expect calendar.method.day(date) == FoundDay {
      since_origin: day + calendar.method.day_zero,
      is_common_date: date != Date(4, 3, 1),
    }
  }
}
