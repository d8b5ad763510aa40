import ./rules { Rules }

fn years_of_stages(year_days: Int, leap_cycles: List<Int>) -> List<u32> {
  stages_of(year_days, leap_cycles).map(stage => stage.years)
}

fn stages_of(year_days: Int, leap_cycles: List<Int>) -> List<Stage> {
  cycles = Rules { months: [year_days], leap_cycles }.checked_cycles()
  year_stages(cycles, longest_reach(cycles))
}

test "one stage covers two cycles" {
  expect years_of_stages(365, []) == [1]
  expect years_of_stages(365, [4, 128]) == [128, 1]
  expect years_of_stages(365, [4, 100, 400]) == [100, 1]
  expect years_of_stages(365, [4, 100, 400, 4000]) == [4000, 100, 1]
}

test "whole cycles are peeled off first where a shift would drift too far" {
  expect years_of_stages(365, [4]) == [4, 1]
  expect years_of_stages(365, [4, 128, 400_000]) == [400_000, 128, 1]
  expect years_of_stages(365, [4000, 2_000_000]) == [2_000_000, 4000, 1]
}

test "a leap day is the last day of its year" {
  [centuries, years] = stages_of(365, [4, 100, 400]) else panic("two stages")

  expect centuries.split.peel(36_524) == (1, 0)
  expect centuries.split.peel(146_096) == (3, 36_524)
  expect years.split.peel(36_524) == (99, 365)
}

// This is where `exact_stage` would panic, if it could.
test "the longest cycles have exact stages" (year_days: u16, first: u16, shorter_by: u8) {
  days = max(Int(year_days), 1) - Int(year_days == 65_535)
  years = max((rules.max_cycle_days - 1) / days - shorter_by, 1)
  expect years_of_stages(days, [years]).last() == 1

  inner = max(Int(first), 1)
  repeats = rules.max_cycle_days / (inner * days + 1) - shorter_by
  if repeats >= 2 {
    expect years_of_stages(days, [inner, inner * repeats]).last() == 1
  }
}

// The plain version searches for each function's whole reach, whether or not it matters.
fn plain_reach(run: Cycle, part: Cycle) -> Int {
  f = split_evenly(run.days, run.years / part.years)
  parts = Shifted(split_evenly(part.years, 1), every_input).reach / part.years
  starts = Shifted(f.inverse(), every_input).reach
  min(Shifted(f, every_input).reach, f.inverse().at(min(parts, starts)))
}

test "the range is what searching in full gives" (year_days: u16, repeats: List<u8>) {
  var leap_cycles = List<Int>(), years = 1
  for times in repeats.first_items(7) {
    years *= Int(times % 40) + min(leap_cycles.size + 1, 2)
    leap_cycles.push(years)
  }

  drawn = Rules { months: [year_days], leap_cycles }
  drawn.check_months() catch _ { return }
  cycles = drawn.checked_cycles() catch _ { return }
  whole = cycles[cycles.size - 1]
  reach = plain_reach(whole, cycles[(cycles.size - 1) / 2 * 2])
  expect longest_reach(cycles) == if reach >= 1 << 31 { reach } else { plain_reach(whole, whole) }
  expect longest_reach(cycles) >= 1 << 31
}
