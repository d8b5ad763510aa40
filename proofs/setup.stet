// Why the origin puts the start date on day 0.

part of setup

pub spec fn ValidRules.layout(self, origin: Origin) -> Layout {
  Layout {
    rules: @rules,
    cycles: @cycles,
    months: @months,
    origin_year: origin.year,
    start: @start,
  }
}

// A start date that exists has a place in its shifted year.
proof fn start_has_a_place(rules: Rules, months: Months, start: Date) {
  require months.follows(rules), rules.has_date(start)
  claim months.place(start) is some(place)
    and start.year() - 1 <= place.year <= start.year()
    and 0 <= place.day_of_year <= rules.months.sum()

  place_is_exact(rules, months, start)
  month_has_its_length(rules, months, start.month())
}

proof fn start_is_day_zero(layout: Layout, day_zero: Int) {
  require layout.is_valid(), layout.rules.has_date(layout.start)
  require layout.months.place(layout.start) is some(place)
    and place.year >= layout.origin_year
    and day_zero
      == part_start(layout.cycles, 0, place.year - layout.origin_year) + place.day_of_year

  claim layout.is_date_of(day_zero, layout.start)

  place_is_exact(layout.rules, layout.months, layout.start)
  real_dates_have_days(layout, layout.start)
}
