// Dates a few events in an invented calendar, and then shows one day in each of the samples, and
// another in two calendars with start dates.
import almanac { Calendar, Date, Rules }
import almanac/samples

fn main() {
  // Eight months of 45 or 46 days. The third gets a leap day every 5th year, but not every 60th.
  rules = Rules { months: [45, 46, 40, 46, 45, 46, 45, 46], leap_cycles: [5, 60], leap_month: 3 }
  calendar = Calendar(rules)
  Console.print("The calendar runs from {calendar.first_date} to {calendar.last_date}.")

  events = ["The ice retreats", "The first city is founded", "A comet is seen", "The empire falls"]
  var dates = List<Date>()
  calendar.to_dates([-4_000_000, 0, 1567, 432_109], edit dates)
  for i, date in dates { Console.print("  {date.text().pad_start(12)}  {events[i]}") }

  for year in [i32(55), 60] {
    day = calendar.to_day(Date(year, 3, 41)) catch e {
      Console.print("Year {year} has no leap day: {e}.")
      continue
    }

    Console.print("The leap day of year {year} is day {day}.")
  }

  Console.print("Elsewhere, day 1000000 is:")
  for (name, sample) in samples.all {
    Console.print("  {Calendar(sample).to_date(1_000_000).text().pad_start(12)}  {name}")
  }

  coast = Calendar(Rules { ..samples.gregorian, start_date: Date(1970, 1, 1) })
  hills = Calendar(Rules { ..samples.highfeast, start_date: Date(1203, 5, 17) })
  Console.print("Day 11016 is {coast.to_date(11_016)} on the coast,")
  Console.print("and {hills.to_date(11_016)} in the hills.")
}
