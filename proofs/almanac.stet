// Why a Calendar's range is one where its method is exact, and what follows from that.

part of almanac

// Whether the range is within the days that the method is exact for, and day 0 has the start date.
spec fn is_exact(layout: Layout, method: Method, first_day: i32, last_day: i32) -> Bool {
  -Int(method.day_zero) <= first_day <= 0 <= last_day <= latest_day
    and Int(last_day) + method.day_zero < 1 << 32
    and layout.is_valid()
    and layout.rules.is_day_zero(layout.start)
    and layout.is_date_of(method.day_zero, layout.start)
    and is_near_start(layout, first_day)
    and is_near_start(layout, last_day)
    and method.has_layout(layout, Int(last_day) + method.day_zero + 1)
}

spec fn Calendar.is_date_of(self, day: Int, date: Date) -> Bool {
  @layout.is_valid() and @layout.is_date_of(day + @method.day_zero, date)
}

// Whether the day is near enough to day 0 that its year fits in a Date, even with no leap days.
spec fn is_near_start(layout: Layout, day: Int) -> Bool {
  require layout.is_valid()

  (year, days) = (Int(layout.start.year()), layout.cycles[0].days)
  (-(1 << 31) - year) * days <= day <= ((1 << 31) - 1 - year) * days
}

proof fn year_fits(layout: Layout, day_zero: Int, day: Int) {
  require layout.is_valid(), day_zero >= 0, day + day_zero >= 0
  require layout.is_date_of(day_zero, layout.start), is_near_start(layout, day)

  claim -(1 << 31) <= layout.year_on(day + day_zero) < 1 << 31

  layouts.date_has_its_year(layout, day_zero, layout.start)
  layouts.years_take_their_days(layout, day_zero, day + day_zero)
  layouts.years_take_their_days(layout, day + day_zero, day_zero)
}

// A real date is between the first date and the last just if its day is in the range.
proof fn real_date_is_in_range(calendar: Calendar, date: Date) {
  spec (layout, day_zero) = (calendar.layout, Int(calendar.method.day_zero))

  claim if calendar.rules().has_date(date) and not calendar.is_outside(date) {
    calendar.first_day <= layout.day_of(date) - day_zero <= calendar.last_day
      and layout.is_date_of(layout.day_of(date), date)
  }

  if calendar.rules().has_date(date) and not calendar.is_outside(date) {
    real_dates_have_days(layout, date)
    date_is_real(calendar, layout.day_of(date) - day_zero, date)
  }
}

proof fn date_is_real(calendar: Calendar, day: Int, date: Date) {
  spec (layout, day_zero) = (calendar.layout, Int(calendar.method.day_zero))

  require calendar.is_date_of(day, date)

  claim calendar.rules().has_date(date)
  claim calendar.is_outside(date) == (day < calendar.first_day or day > calendar.last_day)

  real_dates_have_days(layout, date)
  dates_are_in_order(
    layout,
    day + day_zero,
    date,
    calendar.first_day + day_zero,
    calendar.first_date,
  )
  dates_are_in_order(layout, day + day_zero, date, calendar.last_day + day_zero, calendar.last_date)
}

proof fn day_has_one_date(calendar: Calendar, day: Int, date: Date) {
  require calendar.is_date_of(day, date), calendar.first_day <= day <= calendar.last_day
  claim calendar.date_on(i32(day)) == date

  spec since_origin = day + calendar.method.day_zero
  date_is_right(calendar, i32(day))
  dates_are_in_order(calendar.layout, since_origin, date, since_origin, calendar.date_on(i32(day)))
}

spec fn Calendar.date_on(self, day: i32) -> Date { @method.date_of(day) }

proof fn method_is_right(layout: Layout, method: Method, first_day: i32, last_day: i32, day: i32) {
  require is_exact(layout, method, first_day, last_day), first_day <= day <= last_day
  claim layout.is_date_of(Int(day) + method.day_zero, method.date_of(day))

  method_gives_date(method, layout, Int(last_day) + method.day_zero + 1, day)
  year_fits(layout, method.day_zero, day)
  given_date_is_right(layout, Int(day) + method.day_zero, method.date_of(day))
}

proof fn date_is_right(calendar: Calendar, day: i32) {
  require calendar.first_day <= day <= calendar.last_day
  claim calendar.is_date_of(day, calendar.date_on(day))

  method_is_right(calendar.layout, calendar.method, calendar.first_day, calendar.last_day, day)
}

proof fn real_date_converts_back(calendar: Calendar, date: Date) {
  spec (layout, day_zero) = (calendar.layout, Int(calendar.method.day_zero))
  spec day = layout.day_of(date) - day_zero

  require calendar.rules().has_date(date), not calendar.is_outside(date)

  claim calendar.first_day <= day <= calendar.last_day and calendar.date_on(i32(day)) == date
  claim calendar.method.day_of(date) == day + day_zero

  real_date_is_in_range(calendar, date)
  day_has_one_date(calendar, day, date)
  method_finds_day(calendar.method, layout, calendar.last_day + day_zero + 1, day + day_zero, date)
}

// A date that doesn't exist can't make either way back overflow.
proof fn any_date_can_be_tried(calendar: Calendar, date: Date) {
  require not calendar.is_outside(date)
  claim calendar.method.can_try(date)

  spec (layout, method) = (calendar.layout, calendar.method)
  starts_grow(layout.cycles, 0, layout.shifted_year(date), layout.shifted_year(calendar.last_date))
  method_can_try(method, layout, Int(calendar.last_day) + method.day_zero + 1, date)
}

proof fn common_date_is_right(calendar: Calendar, date: Date) {
  require not calendar.is_outside(date), calendar.method.vouches_for(date)
  claim calendar.rules().has_date(date)
  claim calendar.layout.is_date_of(calendar.layout.day_of(date), date)

  vouched_date_is_real(calendar.method, calendar.layout, date)
  real_date_is_in_range(calendar, date)
}
