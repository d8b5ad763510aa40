// What each refusal says.
import almanac { Calendar, Date, DateError, DayOutOfRange, Rules, RulesError }

expect "{RulesError.bad_month_length(2)}" == "month 2 has to have from 1 to 65535 days"

test "a month that has no room for its leap day is told so" {
  message = "{Calendar(Rules { months: [65_535], leap_cycles: [4] }).last_day}" catch e { "{e}" }
  expect message == "month 1 would have more than 65535 days with its leap day"
}

expect "{RulesError.start_year_out_of_range(1_000_000_001)}"
  == "the start year 1000000001 has to be from -1000000000 to 1000000000"

expect "{RulesError.no_such_start_date(Date(1900, 2, 29))}"
  == "the calendar has no date 1900-02-29 to start on"

expect "{RulesError.uneven_months(4)}"
  == "month 4 begins one more stretch of even months than the limit of 12"

expect "{DayOutOfRange { day: 9, first_day: -5, last_day: 5 }}"
  == "day 9 is outside the calendar's range, which is from -5 to 5"

expect "{DateError.out_of_range(Date(9, 1, 1))}" == "9-01-01 is outside the calendar's range"
