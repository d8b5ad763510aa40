// The steps of a conversion. Each peels off one kind of part, such as a century or a year.
import ./affine { Affine, split_evenly }
import ./proofs/years as year_proofs {
  cycle_at, part_at, repeats, rest_at, rest_is_short, splitter, year_is_at_most_day,
  year_is_in_part, years_at,
}
import ./rules { Cycle, are_nested }
import ./shifted { Reach, Shifted, every_input, reaches }

part proofs/stage

// The outermost stage is exact for at least this many days.
const least_reach = 1 << 31

// Splits a run of days into parts. It's exact for the first `reach` days.
type Split { part: Shifted, start: Shifted, reach: Int }

spec fn Split.agrees_with(self, f: Affine) -> Bool {
  0 <= @reach <= every_input and every day in 0..@reach { @splits(f, u32(day)) }
}

spec fn Split.splits(self, f: Affine, day: u32) -> Bool {
  (part, rest) = @peel(day)
  part == f.value(day) and rest == f.rest(day) and @start_of(part) == f.start(part)
}

// Its reach is as long as it can be, up to `wanted`.
fn Split.new(f: Affine, wanted: Reach) -> Split {
  require f.addend < f.multiplier
  proved require f.is_modest() and f.multiplier < 1 << 31 and f.divisor < f.multiplier << 31
  claim result.agrees_with(f)
  claim every days in 1..=every_input {
    (days <= result.reach) == (days <= wanted and split_reaches(f, days))
  }

  claim never panics except ["deep recursion"]

  inverse = f.inverse()
  part = Shifted(f, wanted)
  start = Shifted(inverse, min(f.at(max(part.reach - 1, 0)) + 1, every_input))
  split = Split { part, start, reach: min(part.reach, inverse.at(start.reach)) }
  prove every day in 0..split.reach { split.splits(f, u32(day)) } by {
    spec value = f.value(day)
    prove part.at(u32(day)) == value
    prove f.first_reaches(start.reach, inverse.value(start.reach))
    prove 0 <= value < start.reach
    prove start.at(u32(value)) == inverse.value(value)
    affine.is_between_starts(f, day)
  }

  prove every days in 1..=every_input {
    (days <= split.reach) == (days <= wanted and split_reaches(f, days))
  } by {
    affine.start_is_first(f, start.reach, days - 1)
    prove inverse == inverse_of(f) and inverse.is_modest()
    affine.values_are_in_order(f, days - 1, part.reach - 1)
  }

  split
}

// The part that a day is in, and the day within that part. All three count from 0.
inline fn Split.peel(self, day: u32) -> (u32, u32) {
  part = @part.at(day)
  (part, day -% @start_of(part))
}

inline fn Split.start_of(self, part: u32) -> u32 { @start.at(part) }

// Splits a run of days into parts that each have the same number of years.
pub type Stage {
  split: Split,
  years: u32,
  part_of_year: Shifted,
  longest_part: Int,

  // It's exact in both directions for this many days.
  pub readonly reach: Int,
}

spec fn Stage.divides(self, run: Cycle, part: Cycle) -> Bool {
  if not 0 < part.years <= run.years or run.days < 1 { return true }
  parts = run.years / part.years
  f = Affine { multiplier: parts, addend: parts - 1, divisor: run.days }
  @years == part.years and @longest_part == f.longest() and @agrees_with(f)
}

spec fn Stage.agrees_with(self, f: Affine) -> Bool {
  f.starts_at_zero()
    and @years > 0
    and @split.agrees_with(f)
    and @part_of_year.agrees_with(Affine { multiplier: 1, addend: 0, divisor: @years })
    and @reach == min(@split.reach, f.start(@part_of_year.reach / @years))
}

fn Stage.new(run: Cycle, part: Cycle, wanted: Reach) -> Stage {
  proved require is_stage(run, part)
  claim result.divides(run, part)
  claim every days in 1..=every_input {
    (days <= result.reach) == (days <= wanted and stage_reaches(run, part, days))
  }

  claim never panics except ["deep recursion"]

  parts = run.years / part.years
  part_of_day = split_evenly(run.days, parts)
  split = Split(part_of_day, wanted)
  prove 0 <= part_of_day.value(max(split.reach - 1, 0)) <= every_input
  years_wanted = (part_of_day.at(max(split.reach - 1, 0)) + 1) * part.years
  part_of_year = Shifted(split_evenly(part.years, 1), min(years_wanted, every_input))
  proof affine.start_is_near(part_of_day, max(split.reach - 1, 0), part_of_year.reach / part.years)
  stage = Stage {
    split,
    years: u32(part.years),
    part_of_year,
    longest_part: run.days.ceil_div(parts),
    reach: min(split.reach, part_of_day.inverse().at(part_of_year.reach / part.years)),
  }

  prove every days in 1..=every_input {
    (days <= stage.reach) == (days <= wanted and stage_reaches(run, part, days))
  } by {
    spec count = part_of_day.value(days - 1) + 1
    spec years = count * part.years
    affine.start_is_first(part_of_day, part_of_year.reach / part.years, days - 1)
    prove part_of_day.is_modest() and count >= 1 and years >= 1
    if days <= split.reach {
      affine.values_are_in_order(part_of_day, days - 1, split.reach - 1)
    }
  }

  stage
}

// Moves the whole parts in `days` over to `year`, and returns the new year and the days left over.
pub inline fn Stage.peel(self, year: u32, days: u32) -> (u32, u32) {
  (parts, rest) = @split.peel(days)
  (year +% parts *% @years, rest)
}

// Moves the whole parts in `years` over to `day`, and returns the years left over and the new day.
pub inline fn Stage.unpeel(self, years: u32, day: Int) -> (u32, Int) {
  proved require @can_unpeel(years, day)  // So none of the arithmetic wraps.

  parts = @part_of_year.at(years)
  (years -% parts *% @years, day +% @split.start_of(parts))
}

// What `peel` gives for a list of stages: the years that they take off, and the days left over.
pub spec fn peeled(stages: [Stage], day: u32) -> (Int, u32) {
  last = stages.last() else return (0, day)
  (years, days) = peeled(stages[..stages.size - 1], day)
  (parts, rest) = last.split.peel(days)
  (years + parts * last.years, rest)
}

// What `unpeel` gives: the years left over, and the days in those that were taken off.
pub spec fn unpeeled(stages: [Stage], year: u32) -> (u32, Int) {
  last = stages.last() else return (year, 0)
  (years, days) = unpeeled(stages[..stages.size - 1], year)
  parts = last.part_of_year.at(years)
  (years -% parts *% last.years, days + last.split.start_of(parts))
}

// Whether no sum in `unpeel` overflows. Any limit on the day that's far below 2^63 would do.
pub spec fn Stage.can_unpeel(self, years: u32, day: Int) -> Bool {
  @part_of_year.at(years) * @years <= years and day < 1 << 34
}

// The same, for each stage in turn. `unpeeled` starts from day 0, but the way back starts from a
// day of the year, which is a u32 plus a u16. So this leaves 2^33 days for that.
pub spec fn can_unpeel(stages: [Stage], year: u32) -> Bool {
  every at, stage in stages {
    stage.can_unpeel(unpeeled(stages[..at], year).0, unpeeled(stages[..at], year).1 + (1 << 33))
  }
}

// Whether the stages agree with division on a day and its year, down to the cycle at `index`.
pub spec fn peel_down_to(stages: [Stage], cycles: [Cycle], index: Int, day: u32) -> Bool {
  require are_nested(cycles), index >= 0

  proof year_is_at_most_day(cycles, day)

  year = u32(part_at(cycles, 0, day))
  leaves(stages, day, year, years_at(cycles, index, day), rest_at(cycles, index, day))
}

// How many days the outermost stage can be exact for, which sets the calendar's range. `cycles`
// starts with a common year.
pub fn longest_reach(cycles: [Cycle]) -> Reach {
  proved require are_nested(cycles)
  claim never panics except ["deep recursion"]
  claim result >= least_reach and can_peel(cycles, result)

  whole = cycles[cycles.size - 1]
  proof whole_cycles_reach(whole, least_reach)

  reach = Stage(whole, cycles[(cycles.size - 1) / 2 * 2], every_input).reach
  if reach >= least_reach { reach } else { Stage(whole, whole, every_input).reach }
}

// The stages that take each of `days` days down to its year, outermost first.
//
// They count years from just after a leap day, so a cycle can only change its own last day. One
// that adds a day makes its last part longer, which an affine function can say. One that takes a
// day away only stops early, so it needs no stage unless it's the outermost.
pub fn year_stages(cycles: [Cycle], days: Reach) -> List<Stage> {
  proved require are_nested(cycles) and can_peel(cycles, days)
  claim never panics except ["deep recursion"]
  claim every day in 0..days { peel_down_to(result, cycles, 0, u32(day)) }

  var stages = List<Stage>()
  for index in reverse 0..cycles.size {
    spec done = index + index % 2

    invariant every day in 0..days { peel_down_to(stages, cycles, done, u32(day)) }
    invariant stages.is_empty() == (done >= cycles.size)
    invariant if stages.last() is some(last) {
      last.longest_part == splitter(cycles, done).longest()
    }

    if index % 2 == 1 { continue }
    run = cycles[min(index + 1, cycles.size - 1)]
    proof rest_is_short(cycles, index + 2, 0)
    days_left = stages.last()?.longest_part else days
    proof one_run_reaches(cycles, index)
    stage = Stage(run, cycles[index], days_left)
    prove run.years / cycles[index].years == repeats(cycles, index)
    if stage.reach >= days_left {
      prove every day in 0..days { peel_down_to(stages + [stage], cycles, index, u32(day)) } by {
        rest_is_short(cycles, index + 2, day)
        stage_peels_cycle(stages, stage, cycles, index, u32(day))
      }

      stages.push(stage)
      continue
    }

    // A shift drifts a little with each run. If it would drift too far, whole runs go first.
    proof {
      one_run_reaches(cycles, index)
      if not stages.is_empty() { whole_cycles_reach(run, days_left) }
    }

    runs = exact_stage(run, run, days_left)
    parts = exact_stage(run, cycles[index], run.days)
    prove every day in 0..days {
      peel_down_to(stages + [runs] + [parts], cycles, index, u32(day))
    } by {
      rest_is_short(cycles, index + 2, day)
      two_stages_peel_cycle(stages, runs, parts, cycles, index, u32(day))
    }

    stages.push(runs)
    stages.push(parts)
  }

  stages
}

fn exact_stage(run: Cycle, part: Cycle, days: Reach) -> Stage {
  proved require stage_reaches(run, part, days)
  claim never panics except ["deep recursion"]
  claim result.divides(run, part) and result.reach >= days

  stage = Stage(run, part, days)
  if stage.reach < days {
    panic("32 bits are enough to peel off whole cycles, or to split one of up to 2^30 days")
  }

  stage
}
