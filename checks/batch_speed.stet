// Checks that `to_dates` would date a billion days within several seconds on one core, and that its
// dates are right. The calendars with no shortcut have so many months that a search would show.
import almanac { Calendar, Date, Rules }
import random
import /test/inputs/calendars {
  long_months, long_stretches, samples_and_far_starts, twelve_stretches,
}
import /test/inputs/days { scattered_days }
import /test/plain/counting

const limit = 10s

// This is too few to be shared among cores.
const batch_size = 10_000

fn main() {
  for (name, rules) in samples_and_far_starts() { check(name, rules) }
  check("many months", Rules { months: List.filled(65_534, 3) + [1], leap_cycles: [4, 100, 400] })
  check("long months", Rules { months: long_months() })

  // The most stretches, with few months and with many, and five leap cycles.
  check("12 stretches", twelve_stretches)
  check("12 long stretches", Rules { months: long_stretches(), leap_cycles: [3, 9, 27, 135, 675] })
}

fn check(name: Str, rules: Rules) {
  calendar = Calendar(rules)

  // Only the fastest batch counts, since a busy machine interrupts some.
  var rng = random.new(1), dates = List<Date>(), fastest = 1h
  for _ in 0..200 {
    days = scattered_days(edit rng, batch_size, calendar.first_day, calendar.last_day)
    start = Clock.monotonic()
    calendar.to_dates(days, edit dates)
    fastest = min(fastest, Clock.monotonic() - start)

    at = rng.below(batch_size)
    if dates[at] != counting.date_of(rules, days[at]) { panic("a date is wrong in {name}") }
  }

  time = fastest * (1_000_000_000 / batch_size)
  Console.print("{name}: {time} for a billion days")
  if time > limit { panic("{name} is too slow") }
}
