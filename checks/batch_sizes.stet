// Checks that batches of 64 days or more keep to their time, and that each day gets the date that
// it gets singly. Its argument says which vectors it runs with, as in test/batch_sizes.sh.
import almanac { Calendar, Date, Rules }
import random
import almanac/samples
import /test/inputs/calendars { persian, twelve_stretches }
import /test/inputs/days { scattered_days }

type Vectors = avx512 | avx2

// With AVX-512, a billion days take less than this.
const limit = 10s

// With only AVX2, a day takes at most twice as long as it does in a batch of this size.
const large = 10_000

// The time for a billion days, and how many times as long that is as in large batches.
data Timing { time: Duration, ratio: F64 }

fn Timing.is_promised(self, vectors: Vectors) -> Bool {
  if vectors is :avx512 { @time < limit } else { @ratio <= 2.0 }
}

fn main() -> u8 {
  vectors = Vectors.from_name("{Env.args().first() else ""}") else panic("pass avx512 or avx2")
  var rng = random.new(1), misses = 0
  days = scattered_days(edit rng, large, -500_000_000, 500_000_000)
  for (name, rules) in timed_rules() {
    calendar = Calendar(rules)
    for size in sizes() {
      check_dates(calendar, days[..size])
      timing = timing_of(calendar, days, size)
      if not timing.is_promised(vectors) {
        ratio = timing.ratio.to_fixed(2)
        Console.print("{name}, in batches of {size}: {timing.time}, or {ratio} times as long")
        misses += 1
      }
    }
  }

  if misses > 0 { 1 } else { 0 }
}

// Each way of converting is here: the shortcut, and the stages for one stretch and for several.
fn timed_rules() -> List<(Text, Rules)> {
  samples.all + [
    ("short years", Rules { months: [8, 7], leap_cycles: twelve_stretches.leap_cycles }),
    ("Persian", persian),
    ("12 stretches", twelve_stretches),
  ]
}

// The days that don't fill a block weigh most in the smallest batches, so all of those are tried.
fn sizes() -> List<Int> { List.filled_by(192, i => 64 + i) + [365, 511, 1023, 4095] }

fn check_dates(calendar: Calendar, days: [i32]) {
  var dates = List<Date>()
  calendar.to_dates(days, edit dates)
  if dates != days.map(day => calendar.to_date(day)) { panic("a batch has a wrong date") }
}

// A busy machine interrupts some runs, and slows others for a while. So the time is the fastest,
// and the ratio is the median for runs that came one after the other.
fn timing_of(calendar: Calendar, days: [i32], size: Int) -> Timing {
  var time = 1h, ratios = List<F64>()
  for _ in 0..21 {
    in_large = time_for_a_billion(calendar, days, large)
    in_these = time_for_a_billion(calendar, days, size)
    time = min(time, in_these)
    ratios.push(in_these.float_seconds() / in_large.float_seconds())
  }

  Timing { time, ratio: ratios.sorted_by(ratio => ratio)[ratios.size / 2] }
}

fn time_for_a_billion(calendar: Calendar, days: [i32], size: Int) -> Duration {
  (batches, passes) = (days.size / size, 5)
  var dates = List.filled(size, calendar.first_date)
  start = Clock.monotonic()
  for _ in 0..passes {
    for i in 0..batches {
      calendar.to_dates(days[i * size..(i + 1) * size], edit dates)
    }
  }

  (Clock.monotonic() - start) * 1_000_000_000 / (passes * batches * size)
}
