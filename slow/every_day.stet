// Checks every day in each sample's range against counting, with and without a start date. It takes
// about ten minutes on four cores.
import almanac { Calendar }
import /test/plain/sweep { calendars, sweep }

fn main() {
  for (name, rules) in calendars() {
    calendar = Calendar(rules)
    sweep(name, rules, calendar.first_day, calendar.last_day)
  }
}
