// Why a Method follows its Layout, whichever kind it is.

part of method

pub spec fn Method.follows(
  self,
  cycles: [Cycle],
  months: Months,
  origin_year: Int,
  days: Reach,
) -> Bool {
  match @kind {
    :by_shortcut => @shortcut.follows(cycles, months, origin_year)
    :by_stages(staged) => staged.follows(cycles, months, origin_year, days)
  }
}

// Whether it's exact for the first `days` days from the origin.
pub spec fn Method.has_layout(self, layout: Layout, days: Reach) -> Bool {
  layout.is_valid() and @follows(layout.cycles, layout.months, layout.origin_year, days)
}

// What `date` returns.
pub spec fn Method.date_of(self, day: i32) -> Date {
  since_origin = u32.wrap(day) +% @day_zero
  match @kind {
    :by_shortcut => @shortcut.date(since_origin).date()
    :by_stages(staged) => staged.date_of(since_origin)
  }
}

// What `day` finds, counted from the origin.
pub spec fn Method.day_of(self, date: Date) -> Int? {
  match @kind {
    :by_shortcut => @shortcut.way_back.day(date).since_origin
    :by_stages(staged) => staged.day_of(date)
  }
}

// Whether `day` says that a common year has the date.
pub spec fn Method.vouches_for(self, date: Date) -> Bool {
  @kind is :by_stages(staged) and staged.months.place(date) is some(place) and place.is_common_date
}

// Whether the way back doesn't overflow for this date.
pub spec fn Method.can_try(self, date: Date) -> Bool {
  match @kind {
    :by_shortcut => @shortcut.way_back.day(date).since_origin >= 0
    :by_stages(staged) => staged.has_year(date)
  }
}

pub proof fn method_gives_date(method: Method, layout: Layout, days: Reach, day: i32) {
  require method.has_layout(layout, days), 0 <= Int(day) + method.day_zero < days
  claim layout.gives(Int(day) + method.day_zero, method.date_of(day))

  spec since_origin = u32.wrap(day) +% method.day_zero
  if method.kind is :by_stages(staged) {
    stages_are_exact(staged, layout, days, since_origin)
  } else {
    shortcut_is_exact(method.shortcut, layout, since_origin)
  }
}

pub proof fn method_finds_day(
  method: Method,
  layout: Layout,
  days: Reach,
  since_origin: Int,
  date: Date,
) {
  require method.has_layout(layout, days), layout.is_date_of(since_origin, date)
  require 0 <= since_origin < days
  claim method.day_of(date) == since_origin

  if method.kind is :by_stages(staged) {
    stages_find_day(staged, layout, days, since_origin, date)
  } else {
    way_back.real_date_gets_its_day(method.shortcut.way_back, layout, since_origin, date)
  }
}

// The date needn't exist, so long as its year starts in range.
pub proof fn method_can_try(method: Method, layout: Layout, days: Reach, date: Date) {
  spec year = layout.shifted_year(date)

  require method.has_layout(layout, days), year >= 0, part_start(layout.cycles, 0, year) < days

  claim method.can_try(date)

  if method.kind is :by_stages(staged) {
    stages_have_year(staged, layout, days, date)
  } else {
    way_back.day_does_not_wrap(method.shortcut.way_back, date)
  }
}

pub proof fn quick_day_is_right(method: Method, layout: Layout, date: Date) {
  require method.has_layout(layout, 0), method.has_shortcut()
  require method.quick_day(date).is_common_date, method.quick_day(date).since_origin < 1 << 32
  claim layout.is_date_of(method.quick_day(date).since_origin, date)

  way_back.common_date_is_real(method.shortcut.way_back, layout, date)
}

pub proof fn vouched_date_is_real(method: Method, layout: Layout, date: Date) {
  require method.has_layout(layout, 0), method.vouches_for(date)
  claim layout.rules.has_date(date)

  months.place_is_exact(layout.rules, layout.months, date)
}
