// Compares a calendar with counting, on every one of a long run of days.
import almanac { Calendar, Date, Rules }
import parallel
import ./counting

const piece_size = 100_003

// Panics at the first difference. The run is cut into pieces for the cores to share, and the count
// through each piece has to arrive at the date that the next one starts from.
pub fn sweep(name: Str, rules: Rules, first: Int, last: Int) {
  calendar = Calendar(rules)
  if calendar.to_date(0) != counting.start(rules) { panic("{name} doesn't start at day 0") }

  starts = List.filled_by((last - first) / piece_size + 1, i => first + i * piece_size)
  checked = parallel.map(starts, start => {
    check_piece(rules, calendar, start, min(start + piece_size, last + 1))
  })

  Console.print("{name}: all {checked.sum().with_commas()} days from {first} to {last} are right")
}

fn check_piece(rules: Rules, calendar: Calendar, start: Int, end: Int) -> Int {
  var dates = List<Date>(), expected = counting.date_of(rules, start)
  calendar.to_dates(List.filled_by(end - start, i => i32(start + i)), edit dates)

  // A batch takes another path if its days aren't near each other.
  far = if start < 0 { calendar.last_day } else { calendar.first_day }
  var scattered = List<Date>()
  calendar.to_dates(
    List.filled_by(2 * (end - start), i => if i % 2 == 0 { i32(start + i / 2) } else { far }),
    edit scattered,
  )

  for day in start..end {
    if scattered[2 * (day - start)] != expected {
      panic("to_dates is wrong for scattered day {day}")
    }

    if dates[day - start] != expected { panic("to_dates is wrong for day {day}") }
    if calendar.to_date(day) != expected { panic("to_date is wrong for day {day}") }
    if calendar.to_day(expected) != day { panic("to_day is wrong for day {day}") }
    expected = counting.day_after(rules, expected)
  }

  if expected != counting.date_of(rules, end) { panic("the count is off by day {end}") }
  end - start
}
