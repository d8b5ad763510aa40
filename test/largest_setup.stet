// Checks that setup is quick for calendars with as many months as there can be.
import almanac { Calendar, Rules }
import tasks

const count = 65_535

// This is CPU time, so a busy machine doesn't matter.
const limit = 2s

fn main() {
  check("a short first month", Rules { months: [1] + List.filled(count - 1, 3) }, true)
}

fn check(name: Str, rules: Rules, is_expressible: Bool) {
  is_accepted = tasks.isolated(limits: tasks.Limits { cpu: :total(limit) }, () => {
    _ = Calendar(rules) catch :uneven_months { return false }
    true
  }) catch tasks.StopReport(_) {
    panic("setup took over {limit} for {name}")
  }

  if is_accepted != is_expressible { panic("setup gave the wrong answer for {name}") }
}
