// A caller with one loop of each kind, for test/machine_code.sh to look at. One is the worst case,
// since the compiler inlines a function that has a single caller.
import almanac { Calendar, Date }
import almanac/samples

fn main() {
  // The compiler mustn't know the rules or the days.
  size = Env.args().first()?.to_int() else 1000
  calendar = Calendar(samples.all[size & 3].1)
  days = List.filled_by(size, i => i32(i))

  var dates = List<Date>()
  calendar.to_dates(days, edit dates)
  Console.print("{sum_of_dates(calendar, days)} {sum_of_days(calendar, dates)}")
}

fn sum_of_dates(calendar: Calendar, days: [i32]) -> Int {
  var sum = 0
  for day in days {
    date = calendar.to_date(day)
    sum += Int(date.year()) + date.month() + date.day()
  }

  sum
}

fn sum_of_days(calendar: Calendar, dates: [Date]) -> Int {
  var sum = 0
  for date in dates { sum += calendar.to_day(date) }
  sum
}
