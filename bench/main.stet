// Times a billion conversions of each kind, on one core.
import almanac { Calendar, Date, Rules }
import random
import almanac/samples
import /test/inputs/calendars { gregorian_from, highfeast_from_1203, persian, twelve_stretches }
import /test/inputs/days { scattered_days }

const total = 1_000_000_000

// Batches of this size don't fit in a core's own cache.
const batch_size = 1_000_000

fn main() {
  for (name, rules) in samples.all { time_calendar(name, rules) }

  // A start date should make no difference, with a shortcut or without.
  time_calendar("gregorian from 1203-05-17", gregorian_from(Date(1203, 5, 17)))
  time_calendar("highfeast from 1203-05-17", highfeast_from_1203)

  time_calendar("Persian", persian)
  time_calendar("12 stretches", twelve_stretches)
}

fn time_calendar(name: Str, rules: Rules) {
  start = Clock.monotonic()
  calendar = Calendar(rules)
  setup = Clock.monotonic() - start
  Console.print("{name}: days {calendar.first_day} to {calendar.last_day}, set up in {setup}")

  var rng = random.new(1), dates = List<Date>()
  var days = scattered_days(edit rng, batch_size, calendar.first_day, calendar.last_day)

  time_batches("to_dates", () => {
    calendar.to_dates(days, edit dates)
    Int(dates[batch_size / 2].day())
  })

  time_batches("to_date", () => {
    for i, day in days { dates[i] = calendar.to_date(day) }
    Int(dates[batch_size / 2].day())
  })

  time_batches("to_day", () => {
    for i, date in dates { days[i] = i32(calendar.to_day(date)) }
    Int(days[batch_size / 2])
  })
}

// The batches' results are added up and printed, so that the compiler can't drop the work.
fn time_batches<E>(name: Str, batch: fn() -> Int fails E) fails E {
  start = Clock.monotonic()
  var checksum = 0
  for _ in 0..total / batch_size { checksum += batch() }
  seconds = (Clock.monotonic() - start).float_seconds()
  Console.print("  {name.pad_end(8)} {seconds.to_fixed(2)} s  (checksum {checksum})")
}
