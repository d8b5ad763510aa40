// Why the shortcut gives the date of every 32-bit day.

part of shortcut

// The function that leaves a day within its run of years.
spec fn Shortcut.run_splitter(self, cycles: [Cycle]) -> Affine {
  require are_nested(cycles)

  if cycles.size > 2 { return splitter(cycles, 2) }
  Affine { multiplier: 1, addend: 0, divisor: max(@run_days, 1) }
}

spec fn Shortcut.finds_runs(self, cycles: [Cycle]) -> Bool {
  require are_nested(cycles)

  @cycle_count == cycles.size
    and cycles.size <= most_cycles
    and (if cycles.size > 2 {
      @run_days == cycle_at(cycles, 2).days
    } else {
      @run_days > 0 and @run_days % cycle_at(cycles, 1).days == 0
    })
    and if cycles.size > cycles_without_middle {
      @outer.agrees_with(splitter(cycles, 4))
        and @middle.agrees_with(splitter(cycles, 2), splitter(cycles, 4).longest())
    } else {
      @outer.agrees_with(@run_splitter(cycles))
    }
}

// Whether the multiplier is the nearest, and the addend takes off its drift at the middle day.
spec fn Shortcut.rounds_years(self, whole: Cycle, origin_year: Int) -> Bool {
  require whole.days > 0

  error = @year_multiplier * whole.days - whole.years * (1 << 32)
  drift = error * (1 << 31) / whole.days
  -whole.days <= 2 * error <= whole.days
    and (origin_year * (1 << 32) + (1 << 31) - drift - @year_addend) % (1 << 64) == 0
}

pub spec fn Shortcut.follows(self, cycles: [Cycle], months: Months, origin_year: Int) -> Bool {
  are_nested(cycles)
    and cycles[0].days >= least_year_days
    and @finds_runs(cycles)
    and @years.agrees_with(splitter(cycles, 0), @run_splitter(cycles).longest())
    and @months.agrees_with(months.month_of_day, splitter(cycles, 0).longest(), months.last + 1)
    and @rounds_years(cycle_at(cycles, cycles.size), origin_year)
    and @days_before_new_year == months.days_before_new_year
    and @month_count == months.count
    and @month_count <= most_months
    and @way_back.follows(cycles, months, origin_year)
}

pub spec fn Shortcut.has_layout(self, layout: Layout) -> Bool {
  layout.is_valid() and @follows(layout.cycles, layout.months, layout.origin_year)
}

proof fn day_of_run_is_exact(shortcut: Shortcut, cycles: [Cycle], day: u64) {
  spec rest = shortcut.day_of_run(day)

  require are_nested(cycles), shortcut.finds_runs(cycles), day < 1 << 32

  claim rest == if cycles.size > 2 { rest_at(cycles, 2, day) } else { Int(day) % shortcut.run_days }
  claim rest < shortcut.run_splitter(cycles).longest() and rest <= day

  if cycles.size > cycles_without_middle {
    prove shortcut.outer.splits(splitter(cycles, 4), day)
    affine.is_between_starts(splitter(cycles, 4), day)
    prove rest_at(cycles, 4, day) == shortcut.outer.rest(day)
    prove shortcut.middle.splits(splitter(cycles, 2), shortcut.outer.rest(day))
    affine.is_between_starts(splitter(cycles, 2), shortcut.outer.rest(day))
  } else {
    prove shortcut.outer.splits(shortcut.run_splitter(cycles), day)
    affine.is_between_starts(shortcut.run_splitter(cycles), day)
  }
}

proof fn day_of_year_is_exact(shortcut: Shortcut, layout: Layout, day: u64) {
  spec (cycles, rest) = (layout.cycles, shortcut.day_of_run(day))

  require shortcut.has_layout(layout), day < 1 << 32

  claim shortcut.years.rest(shortcut.years.position(rest)) == rest_at(cycles, 0, day)

  day_of_run_is_exact(shortcut, cycles, day)
  prove shortcut.years.splits(splitter(cycles, 0), rest)
  if cycles.size <= 2 {
    spec f = splitter(cycles, 0)
    spec runs = day / shortcut.run_days * (shortcut.run_days / f.divisor)
    prove day == runs * f.divisor + rest
    affine.repeats_each_run(f, runs, rest)
  }
}

proof fn estimate_is_near(multiplier: Int, years: Int, days: Int, year: Int, start: Int) {
  spec error = multiplier * days - years * (1 << 32)
  spec drift = error * (1 << 31) / days

  require years >= 1, days >= least_year_days * years, -days <= 2 * error <= days
  require 0 <= start < 1 << 32, -3 * years <= start * years - year * days <= 3 * years

  claim 0 <= multiplier * start + (1 << 31) - drift - year * (1 << 32) < 1 << 32

  prove -days * (1 << 30) <= error * (start - (1 << 31)) <= days * (1 << 30)
  spec miss = multiplier * start - drift - year * (1 << 32)

  // A quarter of a year's drift, and 3 days out of at least 16, come to less than half a year.
  prove -days * (1 << 31) < miss * days < days * (1 << 31)
}

proof fn year_is_exact(shortcut: Shortcut, layout: Layout, year: Int, start: u64) {
  spec (cycles, found) = (layout.cycles, shortcut.year_starting_on(start))

  require shortcut.has_layout(layout), year >= 0, start % (1 << 32) == part_start(cycles, 0, year)

  claim ((found >> 32) - layout.origin_year - year) % (1 << 32) == 0

  spec whole = cycle_at(cycles, cycles.size)
  starts_near_mean(cycles, year)
  estimate_is_near(shortcut.year_multiplier, whole.years, whole.days, year, start % (1 << 32))
}

proof fn month_is_exact(shortcut: Shortcut, layout: Layout, day: Int, day_of_year: u64) {
  spec (months, position) = (layout.months, shortcut.months.position(day_of_year))

  require shortcut.has_layout(layout), day >= 0, day_of_year == rest_at(layout.cycles, 0, day)

  claim position >> 32
    == layout.month_on(day) + if layout.is_next_year(day) { months.count } else { 0 }
  claim shortcut.months.rest(position) + 1 == layout.day_on(day)
  claim 1 <= layout.month_on(day) <= months.count and layout.day_on(day) <= 65_535
  claim day_of_year < 1 << 31

  day_has_a_month(layout, day)
  layouts.one_function_gives_day(layout, day)
  rest_is_short(layout.cycles, 0, day)
  prove shortcut.months.splits(months.month_of_day, day_of_year, months.last + 1)
}

pub proof fn shortcut_is_exact(shortcut: Shortcut, layout: Layout, day: u32) {
  require shortcut.has_layout(layout)
  claim layout.gives(day, shortcut.date(day).date())

  spec (cycles, parts) = (layout.cycles, shortcut.date(day))
  spec day_of_year = shortcut.years.rest(shortcut.years.position(shortcut.day_of_run(day)))
  day_of_year_is_exact(shortcut, layout, day)
  peeling_finds_part(cycles, 0, day)
  rest_is_short(cycles, 0, day)
  year_is_exact(shortcut, layout, part_at(cycles, 0, day), u64(day) -% day_of_year)
  month_is_exact(shortcut, layout, day, day_of_year)
  prove parts.month == layout.month_on(day) and parts.day == layout.day_on(day)
}
