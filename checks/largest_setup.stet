// Checks that setup is quick for calendars with as many months as there can be.
import almanac { Calendar, Date, Rules }
import random
import tasks
import /test/inputs/calendars { along_a_line }

const count = 65_535

// This is CPU time, so a busy machine doesn't matter.
const limit = 2s

fn main() {
  if not is_accepted("a short first month", Rules { months: [1] + List.filled(count - 1, 3) }) {
    panic("a short first month was refused")
  }

  start_date = Date(1_000_000_000, count, 4)
  latest = Rules { months: List.filled(count, 3), leap_cycles: [4, 100, 400], start_date }
  if not is_accepted("the latest start", latest) { panic("the latest start was refused") }

  // Months along a line, some with a few moved off it, and any of them first.
  var rng = random.new(1)
  for draw in 0..200 {
    var months = any_line(edit rng, count)
    flaws = draw % 4
    for _ in 0..flaws { months[rng.below(count)] += 1 }
    months.rotate_left(rng.below(count))
    if not is_accepted("draw {draw}", Rules { months }) { panic("draw {draw} was refused") }
  }

  // Stretches on each side of the limit. Those that are nearly alike take longest to tell apart.
  for draw in 0..60 {
    stretches = 11 + draw % 5
    var ends = List.filled_by(stretches - 1, _ => rng.below(count)) + [0, count]
    ends.sort()
    var months = List<Int>()
    for i in 0..stretches {
      size = ends[i + 1] - ends[i]
      months += if draw % 2 == 0 { any_line(edit rng, size) } else { golden(edit rng, size) }
    }

    months.rotate_left(rng.below(count))
    if not is_accepted("stretched draw {draw}", Rules { months }) and stretches <= 12 {
      panic("stretched draw {draw} was refused")
    }
  }
}

// Months of 1 and 2 days, along the slope that takes the most steps to fit.
fn golden(edit rng: random.Rng, size: Int) -> List<Int> {
  (days, parts) = (196_418, 121_393)
  along_a_line(size, days, parts, rng.below(parts))
}

fn any_line(edit rng: random.Rng, size: Int) -> List<Int> {
  parts = 1 + rng.below(1 << rng.below(18))
  days = parts + rng.below(parts << rng.below(14))
  along_a_line(size, days, parts, rng.below(parts))
}

// Panics if setup takes too long to decide.
fn is_accepted(name: Str, rules: Rules) -> Bool {
  limits = tasks.Limits { cpu: :total(limit) }
  tasks.isolated(limits: limits, () => is_even(rules)) catch tasks.StopReport(_) {
    panic("setup took over {limit} for {name}")
  }
}

fn is_even(rules: Rules) -> Bool {
  _ = Calendar(rules) catch :uneven_months(..) { return false }
  true
}
