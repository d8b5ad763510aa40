// Times a world-history generator's run, which is the load that the package is tuned on.
//
// It sets up 10,000 invented calendars, and then works in the first five samples and five of those.
// An argument of 10 does a tenth of the conversions. In full, it dates 5 billion days in batches
// and a billion singly, and converts a billion back. That takes about 22 s with AVX-512, and 15 MB.
import almanac { Calendar, Date, Rules }
import random
import almanac/samples
import /test/inputs/calendars { along_a_line }

const invented_count = 10_000

// The conversions in each calendar. Half are of days in time order, and half of scattered ones.
const days_in_batches = 500_000_000
const single_days = 100_000_000

// Each size gets an equal share of the days.
const batch_sizes = [1000, 10_000, 100_000, 1_000_000]

// The generator draws this many days at a time. Drawing them isn't timed.
const round_size = 1_000_000

type Order = by_time | scattered

// The time that each kind of work has taken, and a sum of its answers.
type Totals { times: Map<Text, Duration> = Map(), checksum: Int = 0 }

fn Totals.time<E>(edit self, name: Str, work: fn() -> Int fails E) fails E {
  start = Clock.monotonic()
  @checksum +%= work()
  @times.get_or_insert(name, 0s) += Clock.monotonic() - start
}

fn main() {
  fraction = Env.args().first()?.to_int() else 1
  var rng = random.new(1), totals = Totals {}

  // One calendar is chosen for each number of leap cycles from 1 to 5.
  var invented = List<Calendar>(), chosen = samples.all[..5].map(sample => Calendar(sample.1))
  totals.time("setup", () => {
    for _ in 0..invented_count {
      rules = invent(edit rng)
      calendar = Calendar(rules)
      if rules.leap_cycles.size == chosen.size - 4 { chosen.push(calendar) }
      invented.push(calendar)
    }

    invented.sum(calendar => 3 * Int(calendar.first_day) + calendar.last_day)
  })

  var days = List.filled(round_size, i32(0)), dates = List<Date>()
  for calendar in chosen {
    for order in Order.all {
      batch_rounds = days_in_batches / 2 / fraction / round_size
      for round in 0..batch_rounds {
        draw(calendar, order, round, batch_rounds, edit days)
        size = batch_sizes[round % batch_sizes.size]
        totals.time("to_dates, {order.name}, by {size}", () => {
          var sum = 0
          for batch in days.chunks(size) { sum += date_batch(calendar, batch, edit dates) }
          sum
        })
      }

      single_rounds = single_days / 2 / fraction / round_size
      for round in 0..single_rounds {
        draw(calendar, order, round, single_rounds, edit days)
        totals.time("to_date", () => date_singly(calendar, days))
        calendar.to_dates(days, edit dates)
        totals.time("to_day", () => count_days(calendar, dates))
      }
    }
  }

  Console.print("{invented.size} calendars, checksum {totals.checksum}")
  for name, time in totals.times { Console.print("  {name.pad_end(32)} {time.ms()} ms") }
  Console.print("  {"in all".pad_end(32)} {totals.times.values().sum(time => time.ms())} ms")
}

// Months along a line, with the last one cut short. A little over half of the time, one is then
// lengthened, which usually makes more than one stretch.
fn invent(edit rng: random.Rng) -> Rules {
  count = 4 + rng.below(37)
  parts = 1 + rng.below(12)
  days = parts * 10 + rng.below(parts * 40)
  var months = along_a_line(count, days, parts)
  months[count - 1] -= 1 + rng.below(8)
  if rng.below(100) < 57 { months[rng.below(count)] += 1 + rng.below(4) }

  var leap_cycles = List<Int>(), years = 1
  for _ in 0..rng.below(6) {
    years *= 2 + rng.below(12)
    leap_cycles.push(years)
  }

  after_leap = rng.below(count)
  months.rotate_left(after_leap)
  Rules { months, leap_cycles, leap_month: count - after_leap }
}

// Draws one round's days. In time order, the rounds together run from year -10,000 to 10,000.
fn draw(calendar: Calendar, order: Order, round: Int, rounds: Int, edit days: [i32]) {
  match order {
    :by_time => {
      start = calendar.to_day(Date(-10_000, 1, 1))
      span = calendar.to_day(Date(10_000, 1, 1)) - start
      (first, step) = (start + span * round / rounds, (span << 32) / (rounds * days.size))
      for i, edit day in days { day = i32(first + ((i * step) >> 32)) }
    }
    :scattered => {
      // Multiples of the golden ratio jump all over the range, and are quick to draw.
      width = u64(Int(calendar.last_day) - calendar.first_day)
      for i, edit day in days {
        fraction = u32.wrap(round * days.size + i) *% 0x9e37_79b9
        day = i32(calendar.first_day + Int((u64(fraction) * width) >> 32))
      }
    }
  }
}

fn date_batch(calendar: Calendar, days: [i32], edit dates: List<Date>) -> Int {
  calendar.to_dates(days, edit dates)
  var sum = 0
  for date in dates { sum += sum_of_parts(date) }
  sum
}

fn date_singly(calendar: Calendar, days: [i32]) -> Int {
  var sum = 0
  for day in days { sum += sum_of_parts(calendar.to_date(day)) }
  sum
}

fn count_days(calendar: Calendar, dates: [Date]) -> Int {
  var sum = 0
  for date in dates { sum += calendar.to_day(date) }
  sum
}

fn sum_of_parts(date: Date) -> Int { Int(date.year()) + date.month() + date.day() }
