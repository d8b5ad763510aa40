type Small = Int where 1 <= it <= 40

test "the inverse gives the first n that reaches a value" (a: Small, b: u8, d: Small, value: u8) {
  f = Affine { multiplier: a, addend: Int(b) % a, divisor: d }
  first = f.inverse().at(value)
  expect f.at(first) >= value
  expect first == 0 or f.at(first - 1) < value
}

test "the day that's left over goes to the last part" {
  starts = split_evenly(1461, 4).inverse()
  expect [0, 1, 2, 3, 4, 5].map(year => starts.at(year)) == [0, 365, 730, 1095, 1461, 1826]
}

fn splits_into(f: Affine, lengths: [Int]) -> Bool {
  var start = 0
  for part, length in lengths {
    if f.inverse().at(part) != start { return false }
    if f.at(start) != part or f.at(start + length - 1) != part { return false }
    start += length
  }

  true
}

// Tries every function with a small multiplier whose first part has the right length.
fn any_function_fits(lengths: [Int]) -> Bool {
  for multiplier in 1..=2 * lengths.size {
    for divisor in max(1, (lengths[0] - 1) * multiplier)..=(lengths[0] + 1) * multiplier {
      for addend in 0..multiplier {
        if splits_into(Affine { multiplier, addend, divisor }, lengths) { return true }
      }
    }
  }

  false
}

test "the Gregorian months fit from March, but not from January" {
  from_march = [31, 30, 31, 30, 31, 31, 30, 31, 30, 31, 31, 29]
  expect fit(from_march) is some(f) and splits_into(f, from_march)
  expect fit([31, 29, 31, 30, 31, 30, 31, 31, 30, 31, 30, 31]) is none
}

test "a fit is found exactly when trying every function finds one" {
  for size in 1..=6 {
    for code in 0..Int(3).pow(size) {
      lengths = List.filled_by(size, i => 1 + code / Int(3).pow(i) % 3)
      match fit(lengths) {
        some(f) => expect splits_into(f, lengths)
        none => expect not any_function_fits(lengths)
      }
    }
  }
}

test "parts along any line fit" (parts: Small, extra_days: u16, phase: u8, count: Small, cut: u8) {
  line = Affine { multiplier: parts + extra_days, addend: Int(phase) % parts, divisor: parts }
  var lengths = List.filled_by(count, i => line.at(i + 1) - line.at(i))
  lengths[count - 1] -= Int(cut) % lengths[count - 1]
  expect fit(lengths) is some(f) and splits_into(f, lengths)
}

test "the peak is the largest value" (a: Small, b: u8, d: Small, weights: (i16, i16), last: u8) {
  f = Affine { multiplier: a, addend: b, divisor: d }
  values = List.filled_by(Int(last) + 1, n => n * weights.0 + f.at(n) * weights.1)
  expect values.max() == Int(f.peak(weights.0, weights.1, last))
}
