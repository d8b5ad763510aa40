import sim
import ./affine { split_evenly }

// A function with parts of any size, from a day or two to most of a billion.
fn any_function() -> Affine {
  divisor = 2 + Sim.below(sim.one_of([10, 2000, 1 << 20, (1 << 30) - 1]))
  multiplier = 1 + Sim.below(min(divisor - 1, sim.one_of([1, 12, 400, 1 << 30])))
  Affine { multiplier, addend: sim.one_of([0, multiplier - 1, Sim.below(multiplier)]), divisor }
}

// The days on each side of some parts' starts, where an error would show first. They include the
// last few parts, since errors build up.
fn risky_days(f: Affine, days: Int) -> List<Int> {
  last = f.at(days - 1)
  parts = List.filled_by(60, i => [i / 3, last - i / 3, Sim.below(last + 1)][i % 3])
  starts = parts.filter(part => part >= 0).map(part => f.inverse().at(part))
  (starts + starts.map(day => day - 1) + [days - 1]).filter(day => 0 <= day < days)
}

fn plain_rest(f: Affine, day: Int) -> u64 { u64(day - f.inverse().at(f.at(day))) }

test "a wide fraction gives any 32-bit day's place in its part" (_seed: u8) {
  f = any_function()
  trace(f)
  wide = Wide(f) else {
    expect f.divisor > 1 << 29
    return
  }

  for day in risky_days(f, 1 << 32) { expect wide.rest(u64(day)) == plain_rest(f, day) }
}

// The most days that a constructor accepts, which is where it's nearest to being wrong.
fn most_days(accepts: fn(Int) -> Bool) -> Int {
  var days = 0, too_many = (1 << 30) + 1
  while days + 1 < too_many {
    middle = (days + too_many) / 2
    if accepts(middle) { days = middle } else { too_many = middle }
  }

  days
}

test "a narrow fraction is exact for as many days as it accepts" (_seed: u8) {
  f = any_function()
  trace(f)
  days = most_days(n => Narrow(f, n) is not none)
  if days == 0 { return }
  narrow = Narrow(f, days) else panic("it was accepted")
  for day in risky_days(f, days) {
    position = narrow.position(u64(day))
    expect (position >> 32, narrow.rest(position)) == (u64(f.at(day)), plain_rest(f, day))
  }
}

test "a small fraction is exact for as many days as it accepts" (_seed: u8) {
  f = any_function()
  trace(f)
  days = most_days(n => Small(f, n, 3) is not none)
  if days == 0 { return }
  small = Small(f, days, 3) else panic("it was accepted")
  for day in risky_days(f, days) {
    position = small.position(u64(day))
    expect (position >> 32, small.rest(position)) == (u64(f.at(day) + 3), plain_rest(f, day))
  }
}

test "the Gregorian functions are accepted for the days that they need, but not for all" {
  (years, months) = (split_evenly(1461, 4), Affine { multiplier: 5, addend: 2, divisor: 153 })
  expect Wide(split_evenly(146_097, 4)) is not none
  expect Narrow(years, 36_525) is not none and Narrow(years, 1 << 32) is none
  expect Small(months, 366, 3) is not none and Small(months, 1 << 32, 3) is none
}
