// Why each of a batch's three paths gives a day its date.

part of shortcut

spec fn is_dated(layout: Layout, day_zero: u32, day: i32, date: Date) -> Bool {
  layout.is_valid() and layout.gives(Int(day) + day_zero, date)
}

// Whether these are a day's shifted year, in the top half, and its day of that year.
spec fn is_placed(layout: Layout, day: Int, year: u64, day_of_year: u64) -> Bool {
  layout.is_valid()
    and day >= 0
    and day_of_year == rest_at(layout.cycles, 0, day)
    and ((year >> 32) - layout.origin_year - part_at(layout.cycles, 0, day)) % (1 << 32) == 0
}

// One lane of `date_block`.
spec fn Shortcut.lane_date(self, day: i32, day_zero: u32) -> Date {
  since_origin = u64(u32.wrap(day)) +% u64(day_zero)
  day_of_year = @years.rest(@years.position(@day_of_run(since_origin)))
  @pack(@year_starting_on(since_origin -% day_of_year), day_of_year, @months.position(day_of_year))
}

// One lane of `date_block_in`.
spec fn Shortcut.lane_date_in(self, run: Span, day: i32) -> Date {
  position = @years.position(u64(u32.wrap(day)) -% u64.wrap(run.first_day))
  day_of_year = @years.rest(position)
  @pack(position +% run.start, day_of_year, @months.position(day_of_year))
}

spec fn Span.has(self, day: i32) -> Bool { @days_to(day) < @size }

spec fn Span.is_month(self, layout: Layout, day_zero: u32) -> Bool {
  every day: i32 {
    if @has(day) { is_dated(layout, day_zero, day, @date_of(day)) }
  }
}

spec fn Span.is_run(self, shortcut: Shortcut, layout: Layout, day_zero: u32) -> Bool {
  every day: i32 {
    if @has(day) {
      is_dated(layout, day_zero, day, shortcut.lane_date_in(self, day))
    }
  }
}

proof fn parts_are_packed(shortcut: Shortcut, year: u64, day_of_year: u64, month: u64) {
  spec date = shortcut.pack(year, day_of_year, month)
  spec is_next_year = day_of_year >= shortcut.days_before_new_year
  spec number = Int(month >> 32) - if is_next_year { shortcut.month_count } else { 0 }

  require month >> 32 <= 0xffff,
    number >= 0,
    shortcut.months.rest(month) < 0xffff,
    day_of_year < 1 << 31

  claim (date.year() - Int(year >> 32) - Int(is_next_year)) % (1 << 32) == 0
  claim date.month() == number and date.day() == shortcut.months.rest(month) + 1
}

proof fn pack_is_exact(shortcut: Shortcut, layout: Layout, day: Int, year: u64, day_of_year: u64) {
  spec month = shortcut.months.position(day_of_year)

  require shortcut.has_layout(layout), is_placed(layout, day, year, day_of_year)

  claim layout.gives(day, shortcut.pack(year, day_of_year, month))

  month_is_exact(shortcut, layout, day, day_of_year)
  parts_are_packed(shortcut, year, day_of_year, month)
}

proof fn lane_is_exact(shortcut: Shortcut, layout: Layout, day_zero: u32, day: i32) {
  require shortcut.has_layout(layout), 0 <= Int(day) + day_zero < 1 << 32
  claim is_dated(layout, day_zero, day, shortcut.lane_date(day, day_zero))

  spec (cycles, exact) = (layout.cycles, u64(Int(day) + day_zero))
  spec since_origin = u64(u32.wrap(day)) +% u64(day_zero)
  spec day_of_year = shortcut.years.rest(shortcut.years.position(shortcut.day_of_run(since_origin)))
  day_of_year_is_exact(shortcut, layout, exact)
  peeling_finds_part(cycles, 0, exact)
  rest_is_short(cycles, 0, exact)
  year_is_exact(shortcut, layout, part_at(cycles, 0, exact), since_origin -% day_of_year)
  pack_is_exact(
    shortcut,
    layout,
    exact,
    shortcut.year_starting_on(since_origin -% day_of_year),
    day_of_year,
  )
}

// The year that a day's run starts with.
spec fn Shortcut.year_of_run(self, cycles: [Cycle], day: u64) -> Int {
  require are_nested(cycles)

  if cycles.size > 2 { return years_at(cycles, 2, day) }
  (Int(day) - @day_of_run(day)) / cycle_at(cycles, 1).days * repeats(cycles, 0)
}

proof fn run_has_even_years(shortcut: Shortcut, cycles: [Cycle], day: u64, rest: Int) {
  spec (f, start) = (splitter(cycles, 0), Int(day) - shortcut.day_of_run(day))

  require are_nested(cycles),
    shortcut.finds_runs(cycles),
    day < 1 << 32,
    0 <= rest < shortcut.run_days

  claim part_at(cycles, 0, start + rest) == shortcut.year_of_run(cycles, day) + f.value(rest)
  claim rest_at(cycles, 0, start + rest) == f.rest(rest)
  claim rest < shortcut.run_splitter(cycles).longest()

  day_of_run_is_exact(shortcut, cycles, day)
  if cycles.size > 2 {
    spec run = part_at(cycles, 2, day)
    peeling_finds_part(cycles, 2, day)
    year_proofs.starts_grow(cycles, 2, run, run + 1)
    year_proofs.is_in_one_part(cycles, 2, start + rest, run, rest)
  } else {
    spec runs = Int(day) / shortcut.run_days * (shortcut.run_days / f.divisor)
    division.is_multiple(start, runs, f.divisor)
    affine.repeats_each_run(f, runs, rest)
  }
}

proof fn run_is_exact(shortcut: Shortcut, layout: Layout, day_zero: u32, known: i32, day: i32) {
  spec run = shortcut.run_of(known, day_zero)

  require shortcut.has_layout(layout), 0 <= Int(known) + day_zero < 1 << 32, run.has(day)

  claim is_dated(layout, day_zero, day, shortcut.lane_date_in(run, day))

  spec (cycles, since_origin) = (layout.cycles, u64(u32.wrap(known) +% day_zero))
  day_of_run_is_exact(shortcut, cycles, since_origin)
  spec start = since_origin -% shortcut.day_of_run(since_origin)
  spec (year, rest) = (shortcut.year_of_run(cycles, since_origin), u64(run.days_to(day)))

  run_has_even_years(shortcut, cycles, since_origin, 0)
  peeling_finds_part(cycles, 0, start)
  prove part_at(cycles, 0, start) == year and rest_at(cycles, 0, start) == 0
  year_is_exact(shortcut, layout, year, start)

  run_has_even_years(shortcut, cycles, since_origin, rest)
  spec position = shortcut.years.position(u64(u32.wrap(day)) -% u64.wrap(run.first_day))
  prove (u64(u32.wrap(day)) -% u64.wrap(run.first_day)) % (1 << 32) == rest
  prove shortcut.years.splits(splitter(cycles, 0), rest)
  top_halves_add(position, shortcut.year_starting_on(start))
  pack_is_exact(
    shortcut,
    layout,
    start + rest,
    position +% run.start,
    shortcut.years.rest(position),
  )
}

proof fn top_halves_add(a: u64, b: u64) {
  claim (a +% (b & top_half)) >> 32 == ((a >> 32) + (b >> 32)) % (1 << 32)
}

proof fn days_add_to_bits(date: Date, days: u32) {
  spec moved = Date.of_bits(date.bits() -% u64.wrap(Int(date.day()) - 1) +% u64(days))

  require days < 0xffff

  claim moved.year() == date.year() and moved.month() == date.month() and moved.day() == days + 1
}

proof fn month_has_days(shortcut: Shortcut, layout: Layout, day: Int, date: Date) {
  require shortcut.has_layout(layout), day >= 0, layout.gives(day, date)
  claim date.month() > 0 and shortcut.way_back.days_in_month(date) >= 0

  day_has_a_month(layout, day)
  way_back.month_has_its_days(shortcut.way_back, layout, date)
}

proof fn month_span_is_exact(
  shortcut: Shortcut,
  layout: Layout,
  day_zero: u32,
  known: i32,
  date: Date,
  day: i32,
) {
  spec month = shortcut.month_of(known, date)

  require shortcut.has_layout(layout),
    Int(known) + day_zero >= 0,
    is_dated(layout, day_zero, known, date)
  require date.month() > 0, shortcut.way_back.days_in_month(date) >= 0, month.has(day)

  claim is_dated(layout, day_zero, day, month.date_of(day))

  spec (since_origin, days) = (Int(known) + day_zero, month.days_to(day))
  day_has_a_month(layout, since_origin)
  way_back.month_has_its_days(shortcut.way_back, layout, date)
  prove day == Int(known) - date.day() + 1 + days and days < shortcut.way_back.days_in_month(date)
  layouts.is_in_same_month(layout, since_origin, Int(day) + day_zero)
  days_add_to_bits(date, days)
}

proof fn date_is_the_single_one(
  shortcut: Shortcut,
  layout: Layout,
  day_zero: u32,
  day: i32,
  date: Date,
) {
  spec single = shortcut.date(u32.wrap(day) +% day_zero).date()

  require shortcut.has_layout(layout),
    0 <= Int(day) + day_zero < 1 << 32,
    is_dated(layout, day_zero, day, date)

  claim date == single

  prove u32.wrap(day) +% day_zero == Int(day) + day_zero
  shortcut_is_exact(shortcut, layout, u32.wrap(day) +% day_zero)
}
