// The steps of a conversion. Each peels off one kind of part, such as a century, a year or a month.
import ./affine { Affine, split_evenly }
import ./rules { Cycle }
import ./shifted { Shifted }

// The outermost stage is exact for at least this many days.
const least_reach = 1 << 31

// Splits a run of days into parts. It's exact for the first `reach` days.
pub type Split { part: Shifted, start: Shifted, pub readonly reach: Int }

pub fn Split.new(f: Affine) -> Split {
  require f.addend < f.multiplier
  claim every day in 0..result.reach {
    result.peel(u32(day)).0 == f.value(day)
      and f.first_reaches(f.value(day), day - result.peel(u32(day)).1)
  }

  inverse = f.inverse()
  part = Shifted(f)
  start = Shifted(inverse)
  split = Split { part, start, reach: min(part.reach, inverse.at(start.reach)) }
  prove every day in 0..split.reach {
    split.peel(u32(day)).0 == f.value(day)
      and f.first_reaches(f.value(day), day - split.peel(u32(day)).1)
  } by {
    spec value = f.value(day)
    prove part.at(u32(day)) == value
    prove f.first_reaches(start.reach, inverse.value(start.reach))
    prove 0 <= value < start.reach
    prove start.at(u32(value)) == inverse.value(value)
    prove f.first_reaches(value, inverse.value(value))
  }

  split
}

// The part that a day is in, and the day within that part. All three count from 0.
pub inline fn Split.peel(self, day: u32) -> (u32, u32) {
  part = @part.at(day)
  (part, day -% @start_of(part))
}

pub inline fn Split.start_of(self, part: u32) -> u32 { @start.at(part) }

// Splits a run of days into parts that each have the same number of years.
pub type Stage {
  split: Split,
  years: u32,
  part_of_year: Shifted,
  longest_part: Int,

  // It's exact in both directions for this many days.
  pub readonly reach: Int,
}

fn Stage.new(run: Cycle, part: Cycle) -> Stage {
  parts = run.years / part.years
  part_of_day = split_evenly(run.days, parts)
  split = Split(part_of_day)
  part_of_year = Shifted(split_evenly(part.years, 1))
  Stage {
    split,
    years: u32(part.years),
    part_of_year,
    longest_part: run.days.ceil_div(parts),
    reach: min(split.reach, part_of_day.inverse().at(part_of_year.reach / part.years)),
  }
}

// Moves the whole parts in `days` over to `year`, and returns the new year and the days left over.
pub inline fn Stage.peel(self, year: u32, days: u32) -> (u32, u32) {
  (parts, rest) = @split.peel(days)
  (year +% parts *% @years, rest)
}

// Moves the whole parts in `years` over to `day`, and returns the years left over and the new day.
pub inline fn Stage.unpeel(self, years: u32, day: Int) -> (u32, Int) {
  parts = @part_of_year.at(years)
  (years - parts * @years, day + @split.start_of(parts))
}

// The stages that take a day down to its year, outermost first. `cycles` starts with a common year.
//
// They count years from just after a leap day, so a cycle can only change its own last day. One
// that adds a day makes its last part longer, which an affine function can say. One that takes a
// day away only stops early, so it needs no stage unless it's the outermost.
pub fn year_stages(cycles: [Cycle]) -> List<Stage> {
  var stages = List<Stage>()
  for index in reverse 0..cycles.size {
    if index % 2 == 1 { continue }
    run = cycles[min(index + 1, cycles.size - 1)]
    stage = Stage(run, cycles[index])

    // A shift drifts a little with each run. If it would drift too far, whole runs go first.
    if stage.reach < days_left(stages) { push_exact(edit stages, Stage(run, run)) }
    push_exact(edit stages, stage)
  }

  stages
}

// How many days the next stage has to be exact for.
fn days_left(stages: [Stage]) -> Int { stages.last()?.longest_part else least_reach }

fn push_exact(edit stages: List<Stage>, stage: Stage) {
  if stage.reach < days_left(stages) {
    panic("32 bits are enough to peel off whole cycles, or to split one of up to 2^30 days")
  }

  stages.push(stage)
}
