// How a calendar converts: by a shortcut if it can have one, and otherwise stage by stage.
//
// The choices that are made here for the compiler's sake keep a caller's loop over `to_date` or
// `to_day` in vector registers. test/machine_code.sh fails if it isn't. The stages stay out of that
// loop, since they'd make it over twice as slow for the calendars with a shortcut.
//
// The compiler never inlines a call from an ordinary function to a `simd` one. A caller's loop is
// `simd` code itself, so each function whose name ends in `out_of_line` is there to make that call.
import ./date { Date }
import ./months { Months }
import ./origin { FoundDay, Origin }
import ./proofs/layout as layouts { Layout }
import ./proofs/years as year_proofs { part_start }
import ./rules { Cycle, Rules, are_nested, max_start_year }
import ./setup { ValidRules }
import ./shifted { Reach }
import ./shortcut { Shortcut, shortcut_is_exact }
import ./stage { can_peel, year_stages }
import ./staged { Staged, stages_are_exact, stages_find_day, stages_have_year }
import ./way_back

part proofs/method

pub type Method {
  pub readonly day_zero: u32,  // As in Origin.
  kind: Kind,

  // This would belong in `kind`. But a caller's loop would then read its fields again on every
  // pass, which makes `to_day` up to a tenth slower. So a method by stages has `unused_shortcut`.
  shortcut: Shortcut,
}

type Kind = by_shortcut | by_stages(Box<Staged>)

// Nothing converts with this, so any calendar's will do.
const unused_shortcut: Shortcut = plainest_shortcut() catch _ { panic("the rules are valid") }

fn plainest_shortcut() -> Shortcut {
  valid = ValidRules(Rules { months: [8, 8] })
  Shortcut(valid.cycles, valid.months, 0) else panic("the calendar is as plain as can be")
}

// It's exact for the first `reach` days from the origin.
pub fn Method.new(cycles: [Cycle], months: Months, origin: Origin, reach: Reach) -> Method {
  proved require are_nested(cycles) and can_peel(cycles, reach) and months.is_within_limits()
  proved require 0 <= origin.day_zero < reach and origin.year <= max_start_year
  proved require (origin.year + max_start_year + 1) * cycles[0].days >= -(3 << 30)
  claim never panics except ["deep recursion"]
  claim result.day_zero == origin.day_zero and result.follows(cycles, months, origin.year, reach)

  day_zero = u32(origin.day_zero)
  if Shortcut(cycles, months, origin.year) is some(shortcut) {
    return Method { day_zero, kind: :by_shortcut, shortcut }
  }

  staged = Staged { origin_year: origin.year, stages: year_stages(cycles, reach), months }
  Method { day_zero, kind: :by_stages(Box.of(staged)), shortcut: unused_shortcut }
}

pub inline fn Method.has_shortcut(self) -> Bool { @kind is :by_shortcut }

// A negative day is kept as its low 32 bits, which is why the sum wraps.
pub inline fn Method.date(self, day: i32) -> Date {
  claim result == @date_of(day)

  // Both arms give Parts, so that a caller who reads the date's parts skips the packing.
  since_origin = u32.wrap(day) +% @day_zero
  parts = match @kind {
    :by_shortcut => @shortcut.date(since_origin)
    :by_stages(staged) => staged.date_out_of_line(since_origin).parts()
  }

  parts.date()
}

pub inline fn Method.dates(self, days: [i32], edit dates: [Date], layout: ProofOnly<Layout>) {
  require days.size == dates.size
  proved require @has_layout(layout, 0), every day in days { 0 <= Int(day) + @day_zero < 1 << 32 }
  claim never panics
  claim every i in 0..days.size { dates[i] == @date_of(days[i]) }

  match @kind {
    :by_shortcut => @shortcut.dates(days, @day_zero, edit dates, layout)
    :by_stages(staged) => staged.dates(days, @day_zero, edit dates)
  }
}

// The shortcut's way back, which takes any date at all and has no loop.
pub inline fn Method.quick_day(self, date: Date) -> FoundDay {
  proved require @has_shortcut()

  @shortcut.way_back.day(date)
}

// The way back for a date that's in range. It may return none if there's no such month.
pub inline fn Method.day(self, date: Date) -> FoundDay? {
  proved require @can_try(date)
  claim never panics
  claim result?.since_origin == @day_of(date)
  claim if result is some(found) {
    found.since_origin >= -1 and found.is_common_date == @vouches_for(date)
  }

  match @kind {
    // A common date would have been left to `quick_day`, so there's no need to test for one.
    :by_shortcut => FoundDay { ..@quick_day(date), is_common_date: false }
    :by_stages(staged) => staged.day(date)
  }
}
