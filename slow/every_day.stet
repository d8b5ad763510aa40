// Checks every day in each sample's range against counting, with and without a start date. It takes
// about ten minutes on four cores.
import almanac { Calendar }
import /test/inputs/calendars { samples_and_far_starts }
import /test/plain/sweep { sweep }

fn main() {
  for (name, rules) in samples_and_far_starts() {
    calendar = Calendar(rules)
    sweep(name, rules, calendar.first_day, calendar.last_day)
  }
}
