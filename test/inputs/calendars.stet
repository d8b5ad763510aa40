// Rules and months that the tests and the benchmarks share, beyond the samples.
import almanac { Date, Rules }
import almanac/samples

// These make two stretches.
pub const persian: Rules = Rules {
  months: List.filled(6, 31) + List.filled(5, 30) + [29],
  leap_cycles: [4, 128],
}

// The most stretches, and the most leap cycles that have a promised time.
pub const twelve_stretches: Rules = Rules {
  months: rising(12),
  leap_cycles: [2, 10, 70, 630, 6930],
}

pub const highfeast_from_1203: Rules = Rules { ..samples.highfeast, start_date: Date(1203, 5, 17) }

// The samples, and each again from a date in the first or the last year that it can start in.
pub fn samples_and_far_starts() -> List<(Text, Rules)> {
  var all = copy samples.all
  for index, (name, rules) in samples.all {
    start_date = Date(if index % 2 == 0 { 1_000_000_000 } else { -1_000_000_000 }, 2, 7)
    all.push(("{name} from {start_date}", Rules { ..rules, start_date }))
  }

  all
}

// The Gregorian months, with other leap cycles.
pub fn earth(leap_cycles: List<Int>) -> Rules { Rules { ..samples.gregorian, leap_cycles } }

pub fn gregorian_from(start_date: Date) -> Rules { Rules { ..samples.gregorian, start_date } }

// Months of `days / parts` days on average, spread as evenly as they can be. They make one stretch.
// `phase` is less than `parts`, and says where in their pattern they begin.
pub fn along_a_line(count: Int, days: Int, parts: Int, phase: Int = 0) -> List<Int> {
  List.filled_by(count, i => ((i + 1) * days + phase) / parts - (i * days + phase) / parts)
}

// One stretch, whose months a multiplier of 32 bits can't tell apart.
pub fn long_months() -> List<Int> { along_a_line(10_000, 60_000 * 9973 + 3001, 9973) }

// Months of 10, 12, 14 days and so on, each of which is too long to follow the one before.
pub fn rising(count: Int) -> List<Int> { List.filled_by(count, i => 10 + 2 * i) }

// Twelve stretches of 5,000 months each.
pub fn long_stretches() -> List<Int> { rising(12).flat_map(days => List.filled(5000, days)) }
