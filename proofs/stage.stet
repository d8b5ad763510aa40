// Why the stages that `year_stages` joins find each day's year, and each year's first day.

part of stage

// Whether the stages take `done` years off a day that's in `year`, and leave `rest` days. Going
// back, they take off the same years and days.
spec fn leaves(stages: [Stage], day: u32, year: u32, done: Int, rest: Int) -> Bool {
  peeled(stages, day).0 == done
    and peeled(stages, day).1 == rest
    and unpeeled(stages, year).0 == year - done
    and unpeeled(stages, year).1 == day - rest
    and can_unpeel(stages, year)
}

proof fn one_more_stage(
  stages: [Stage],
  stage: Stage,
  f: Affine,
  day: u32,
  year: u32,
  done: Int,
  rest: Int,
) {
  spec parts = f.value(rest)

  require leaves(stages, day, year, done, rest), stage.agrees_with(f), rest < stage.reach
  require parts * stage.years <= year - done < (parts + 1) * stage.years

  claim leaves(stages + [stage], day, year, done + parts * stage.years, f.rest(rest))

  spec most = stage.part_of_year.reach / stage.years
  affine.start_is_first(f, most, rest)
  prove (parts + 1) * stage.years <= most * stage.years
  prove every at in 0..stages.size { (stages + [stage])[..at] == stages[..at] }
}

proof fn year_is_in_next_part(cycles: [Cycle], index: Int, day: Int) {
  spec years = cycle_at(cycles, index).years
  spec parts = splitter(cycles, index).value(rest_at(cycles, index + 2, day))
  spec done = years_at(cycles, index + 2, day)

  require are_nested(cycles), 0 <= index < cycles.size, index % 2 == 0, day >= 0

  claim years_at(cycles, index, day) == done + parts * years
  claim parts * years <= part_at(cycles, 0, day) - done < (parts + 1) * years
  claim 0 <= part_at(cycles, 0, day) <= day

  year_is_in_part(cycles, index, day)
  year_is_at_most_day(cycles, day)
}

proof fn stage_peels_cycle(stages: [Stage], stage: Stage, cycles: [Cycle], index: Int, day: u32) {
  spec rest = rest_at(cycles, index + 2, day)

  require are_nested(cycles), 0 <= index < cycles.size, index % 2 == 0
  require peel_down_to(stages, cycles, index + 2, day), rest < stage.reach
  require stage.agrees_with(splitter(cycles, index)), stage.years == cycle_at(cycles, index).years

  claim peel_down_to(stages + [stage], cycles, index, day)

  year_is_in_next_part(cycles, index, day)
  spec (year, done) = (u32(part_at(cycles, 0, day)), years_at(cycles, index + 2, day))
  one_more_stage(stages, stage, splitter(cycles, index), day, year, done, rest)
}

proof fn two_stages_peel_cycle(
  stages: [Stage],
  runs: Stage,
  parts: Stage,
  cycles: [Cycle],
  index: Int,
  day: u32,
) {
  spec (run, rest) = (cycle_at(cycles, index + 1), rest_at(cycles, index + 2, day))
  spec whole_runs = Affine { multiplier: 1, addend: 0, divisor: run.days }

  require are_nested(cycles), 0 <= index < cycles.size, index % 2 == 0
  require peel_down_to(stages, cycles, index + 2, day), rest < runs.reach, run.days <= parts.reach
  require runs.agrees_with(whole_runs), runs.years == run.years
  require parts.agrees_with(splitter(cycles, index)), parts.years == cycle_at(cycles, index).years

  claim peel_down_to(stages + [runs] + [parts], cycles, index, day)

  year_is_in_next_part(cycles, index, day)
  spec (year, done) = (u32(part_at(cycles, 0, day)), years_at(cycles, index + 2, day))
  spec (f, count, left) = (splitter(cycles, index), rest / run.days, rest % run.days)
  affine.repeats_each_run(f, count, left)
  prove 0 <= f.value(left) < f.multiplier
  prove f.value(rest) * parts.years == count * runs.years + f.value(left) * parts.years
  one_more_stage(stages, runs, whole_runs, day, year, done, rest)
  one_more_stage(stages + [runs], parts, f, day, year, done + count * runs.years, left)
}

// The rest says how far a stage reaches.

spec fn inverse_of(f: Affine) -> Affine {
  require f.starts_at_zero()

  Affine { multiplier: f.divisor, addend: f.multiplier - 1 - f.addend, divisor: f.multiplier }
}

// Whether 32-bit multipliers can split this many days, and find where each of those parts starts.
spec fn split_reaches(f: Affine, days: Int) -> Bool {
  f.starts_at_zero() and reaches(f, days) and reaches(inverse_of(f), f.value(days - 1) + 1)
}

spec fn is_stage(run: Cycle, part: Cycle) -> Bool {
  1 <= part.years <= run.years <= run.days <= 1 << 30
}

spec fn stage_reaches(run: Cycle, part: Cycle, days: Int) -> Bool {
  if not is_stage(run, part) { return false }
  parts = run.years / part.years
  f = Affine { multiplier: parts, addend: parts - 1, divisor: run.days }
  split_reaches(f, days)
    and reaches(
      Affine { multiplier: 1, addend: 0, divisor: part.years },
      (f.value(days - 1) + 1) * part.years,
    )
}

// Whether the outermost stage reaches this far, or else one for whole cycles does.
pub spec fn can_peel(cycles: [Cycle], days: Int) -> Bool {
  whole = cycles.last() else return false
  stage_reaches(whole, cycles[(cycles.size - 1) / 2 * 2], days) or stage_reaches(whole, whole, days)
}

proof fn whole_cycles_reach(cycle: Cycle, days: Int) {
  require is_stage(cycle, cycle), 0 < days <= least_reach
  claim stage_reaches(cycle, cycle, days)

  spec count = (days - 1) / cycle.days + 1
  shifted.division_reaches(cycle.days, days)
  shifted.starts_reach(Affine { multiplier: cycle.days, addend: 0, divisor: 1 }, cycle.days, count)
}

proof fn one_run_reaches(cycles: [Cycle], index: Int) {
  spec (run, part) = (cycle_at(cycles, index + 1), cycle_at(cycles, index))

  require are_nested(cycles), 0 <= index < cycles.size, index % 2 == 0

  claim is_stage(run, part) and stage_reaches(run, part, run.days)

  spec f = splitter(cycles, index)
  if index + 1 < cycles.size {
    prove f.value(run.days - 1) + 1 == f.multiplier
    shifted.one_run_reaches(f, part.days)
    shifted.starts_reach(inverse_of(f), part.days, f.multiplier)
    shifted.division_reaches(part.years, run.years)
  } else {
    whole_cycles_reach(run, run.days)
  }
}
