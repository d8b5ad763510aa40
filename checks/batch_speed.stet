// Checks that `to_dates` would date a billion days within several seconds on one core, and that its
// dates are right. The calendars with no shortcut have so many months that a search would show.
import almanac { Calendar, Date, Rules }
import random
import /test/plain/counting
import /test/plain/sweep { calendars }

const limit = 10s

// This is too few to be shared among cores.
const batch_size = 10_000

fn main() {
  for (name, rules) in calendars() { check(name, rules) }
  check("many months", Rules { months: List.filled(65_534, 3) + [1], leap_cycles: [4, 100, 400] })
  fine = List.filled_by(10_000, i => 60_000 + (i + 1) * 3001 / 9973 - i * 3001 / 9973)
  check("long months", Rules { months: fine })

  // The most stretches, with few months and with many, and five leap cycles.
  rising = List.filled_by(12, i => 10 + 2 * i)
  check("12 stretches", Rules { months: rising, leap_cycles: [2, 10, 70, 630, 6930] })
  many = rising.flat_map(days => List.filled(5000, days))
  check("12 long stretches", Rules { months: many, leap_cycles: [3, 9, 27, 135, 675] })
}

fn check(name: Str, rules: Rules) {
  calendar = Calendar(rules)
  width = Int(calendar.last_day) - calendar.first_day + 1

  // Only the fastest batch counts, since a busy machine interrupts some.
  var rng = random.new(1), dates = List<Date>(), fastest = 1h
  for _ in 0..200 {
    days = List.filled_by(batch_size, _ => i32(calendar.first_day + rng.below(width)))
    start = Clock.monotonic()
    calendar.to_dates(days, edit dates)
    fastest = min(fastest, Clock.monotonic() - start)

    at = rng.below(batch_size)
    if dates[at] != counting.date_of(rules, days[at]) { panic("a date is wrong in {name}") }
  }

  time = fastest * (1_000_000_000 / batch_size)
  Console.print("{name}: {time} for a billion days")
  if time > limit { panic("{name} is too slow") }
}
