// Why the stages and the months, once joined, give each day's date and each real date's day.

part of staged

pub proof fn stages_are_exact(staged: Staged, layout: Layout, days: Reach, day: u32) {
  require staged.has_layout(layout, days), day < days
  claim layout.gives(day, staged.date_of(day))

  day_has_a_month(layout, day)
  prove peel_down_to(staged.stages, layout.cycles, 0, day)
  spec (year, day_of_year) = staged.after(staged.stages, day)
  months.date_is_exact(layout.rules, layout.months, year, day_of_year, layout.part_on(day))
}

pub proof fn stages_find_day(staged: Staged, layout: Layout, days: Reach, day: Int, date: Date) {
  require staged.has_layout(layout, days), layout.is_date_of(day, date), 0 <= day < days
  claim staged.day_of(date) == day

  is_in_one_part(layout.cycles, 0, day, layout.shifted_year(date), layout.day_of_year(date))
  months.place_is_exact(layout.rules, layout.months, date)
  year_proofs.year_is_at_most_day(layout.cycles, day)
}

// The date needn't exist, so long as its year starts in range.
pub proof fn stages_have_year(staged: Staged, layout: Layout, days: Reach, date: Date) {
  spec (cycles, year) = (layout.cycles, layout.shifted_year(date))

  require staged.has_layout(layout, days), year >= 0, part_start(cycles, 0, year) < days

  claim staged.has_year(date)

  spec start = part_start(cycles, 0, year)
  year_proofs.no_leap_days_at_first(cycles, 0)
  year_proofs.starts_grow(cycles, 0, 0, year)
  year_proofs.starts_grow(cycles, 0, year, year + 1)
  is_in_one_part(cycles, 0, start, year, 0)
}
