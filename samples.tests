import ./almanac { Calendar }
import ./test/plain/counting

test "each sample gives the plain version's dates" {
  (_, rules) = each(all)
  calendar = Calendar(rules)
  for day in [calendar.first_day, -1, 0, 1_000_000, calendar.last_day] {
    expect calendar.to_date(day) == counting.date_of(rules, day)
  }
}
