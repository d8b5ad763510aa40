// The plain version of what makes a stretch. It fits no line, and tries every way of cutting.

// Months are as even as steps along a line if any two runs of as many months are within a day of
// each other.
fn is_even(months: [Int]) -> Bool {
  for size in 1..months.size {
    var least = months.sum(), most = 0
    for at in 0..=months.size - size {
      days = months[at..at + size].sum()
      (least, most) = (min(least, days), max(most, days))
    }

    if most - least > 1 { return false }
  }

  true
}

// The last month may be shorter than one that would make them even.
pub fn is_stretch(months: [Int]) -> Bool {
  last = months.size - 1
  [months[0] - 1, months[0], months[0] + 1].any(days => {
    days >= months[last] and is_even(months[..last] + [days])
  })
}

pub fn fewest_stretches(months: [Int]) -> Int {
  // For each count of months from the first, the fewest stretches that they've been cut into.
  var fewest = List.filled_by(months.size + 1, count => count)
  for to in 1..=months.size {
    for from in 0..to {
      if fewest[from] + 1 < fewest[to] and is_stretch(months[from..to]) {
        fewest[to] = fewest[from] + 1
      }
    }
  }

  fewest[months.size]
}

// Where each stretch ends, if each in turn is made as long as it can be.
pub fn longest_ends(months: [Int]) -> List<Int> {
  var ends = List<Int>(), end = 0
  while end < months.size {
    from = end
    for to in from + 1..=months.size {
      if is_stretch(months[from..to]) { end = to }
    }

    ends.push(end)
  }

  ends
}
