// Checks over two billion days against counting. They're at the ends of each sample's range, with
// and without a start date, where a shift has drifted furthest. slow/every_day.stet checks the days
// in between too.
import almanac { Calendar }
import /test/inputs/calendars { samples_and_far_starts }
import /test/plain/sweep { sweep }

const days_at_each_end = 100_000_000

fn main() {
  for (name, rules) in samples_and_far_starts() {
    calendar = Calendar(rules)
    (first, last) = (Int(calendar.first_day), Int(calendar.last_day))
    sweep(name, rules, first, first + days_at_each_end - 1)
    sweep(name, rules, last - days_at_each_end + 1, last)
  }
}
