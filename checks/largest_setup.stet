// Checks that setup is quick for calendars with as many months as there can be.
import almanac { Calendar, Rules }
import random
import tasks

const count = 65_535

// This is CPU time, so a busy machine doesn't matter.
const limit = 2s

fn main() {
  if not is_accepted("a short first month", Rules { months: [1] + List.filled(count - 1, 3) }) {
    panic("a short first month was refused")
  }

  // Months along a line, some with a few moved off it, and any of them first.
  var rng = random.new(1)
  for draw in 0..200 {
    var months = along_a_line(edit rng)
    flaws = draw % 4
    for _ in 0..flaws { months[rng.below(count)] += 1 }
    months.rotate_left(rng.below(count))
    if not is_accepted("draw {draw}", Rules { months }) and flaws == 0 {
      panic("draw {draw} was refused")
    }
  }
}

fn along_a_line(edit rng: random.Rng) -> List<Int> {
  parts = 1 + rng.below(1 << rng.below(18))
  days = parts + rng.below(parts << rng.below(14))
  offset = rng.below(parts)
  List.filled_by(count, i => ((i + 1) * days + offset) / parts - (i * days + offset) / parts)
}

// Panics if setup takes too long to decide.
fn is_accepted(name: Str, rules: Rules) -> Bool {
  limits = tasks.Limits { cpu: :total(limit) }
  tasks.isolated(limits: limits, () => is_even(rules)) catch tasks.StopReport(_) {
    panic("setup took over {limit} for {name}")
  }
}

fn is_even(rules: Rules) -> Bool {
  _ = Calendar(rules) catch :uneven_months(..) { return false }
  true
}
