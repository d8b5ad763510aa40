// Checks every day in each sample's range against counting. It takes a few minutes.
import almanac { Calendar }
import almanac/samples
import /test/plain/sweep { sweep }

fn main() {
  for (name, rules) in samples.all {
    calendar = Calendar(rules)
    sweep(name, rules, calendar.first_day, calendar.last_day)
  }
}
