// What each refusal says.
import almanac { Calendar, Date, DateError, DayOutOfRange, Rules, RulesError }

expect "{RulesError.no_months}" == "a calendar needs at least one month"
expect "{RulesError.too_many_months}" == "a calendar can have at most 65535 months"
expect "{RulesError.no_such_leap_month(16)}" == "there's no month 16 to put the leap day in"
expect "{RulesError.bad_month_length(2)}" == "month 2 has to have from 1 to 65535 days"

expect "{RulesError.cycle_not_nested(6)}"
  == "a leap cycle of 6 years isn't positive and a larger multiple of the one before"

expect "{RulesError.cycle_too_long}" == "the calendar has to repeat within 1073741824 days"

expect "{RulesError.start_year_out_of_range(1_000_000_001)}"
  == "the start year 1000000001 has to be from -1000000000 to 1000000000"

expect "{RulesError.no_such_start_date(Date(1900, 2, 29))}"
  == "the calendar has no date 1900-02-29 to start on"

expect "{RulesError.uneven_months(4)}"
  == "month 4 begins one more stretch of even months than the limit of 12"

test "a month that has no room for its leap day is told so" {
  said = "{Calendar(Rules { months: [65_535], leap_cycles: [4] }).last_day}" catch e { "{e}" }
  expect said == "month 1 would have more than 65535 days with its leap day"
}

expect "{DayOutOfRange { day: 9, first_day: -5, last_day: 5 }}"
  == "day 9 is outside the calendar's range, which is from -5 to 5"

expect "{DateError.out_of_range(Date(9, 1, 1))}" == "9-01-01 is outside the calendar's range"
expect "{DateError.no_such_date(Date(9, 1, 0))}" == "the calendar has no date 9-01-00"
