// What the claims mean by a stretch, by the limit of 12, and by the month that's one too many.
import ../affine { Affine }
import ../rules { Rules }

// Whether the months have one length, or two that are spread along a line. The last may be shorter.
pub spec fn is_stretch(lengths: [Int]) -> Bool {
  any f: Affine { f.has_parts(lengths) }
}

// Whether the months can be cut, in any way at all, into at most this many stretches.
pub spec fn can_be_cut(lengths: [Int], most: Int) -> Bool {
  decreases lengths.size

  lengths.is_empty()
    or most > 0 and any at in 0..lengths.size {
      can_be_cut(lengths[..at], most - 1) and is_stretch(lengths[at..])
    }
}

pub spec fn has_few_stretches(rules: Rules) -> Bool {
  any last in 1..=rules.months.size { can_end_with(rules, last, 12) }
}

spec fn can_end_with(rules: Rules, last: Int, most: Int) -> Bool {
  may_come_last(rules, last) and can_be_cut(year_after(rules, last), most)
}

// Whether the months may be read with this one last. With leap cycles, it has to be the leap month.
pub spec fn may_come_last(rules: Rules, last: Int) -> Bool {
  1 <= last <= rules.months.size
    and (rules.leap_cycles.is_empty() or last == (rules.leap_month else rules.months.size))
}

// A leap year's months, starting just after month `last`.
pub spec fn year_after(rules: Rules, last: Int) -> [Int] {
  days = rules.months.get(last - 1) else return []
  rules.months[last..] + rules.months[..last - 1] + [days + Int(not rules.leap_cycles.is_empty())]
}

// The number of the month that begins the 13th stretch, if each in turn is as long as it can be.
pub spec fn first_month_too_many(rules: Rules) -> Int {
  count = rules.months.size
  last = if rules.leap_cycles.is_empty() { count } else { rules.leap_month else count }
  month = last + months_in_longest(year_after(rules, last), 12) + 1
  if month > count { month - count } else { month }
}

// The months in the first `count` stretches, if each in turn is made as long as it can be.
pub spec fn months_in_longest(lengths: [Int], count: Int) -> Int {
  claim 0 <= result <= lengths.size

  if count <= 0 { return 0 }
  before = months_in_longest(lengths, count - 1)
  before + longest_size(lengths[before..])
}

// The months in the longest stretch that these start with.
pub spec fn longest_size(lengths: [Int]) -> Int {
  claim 0 <= result <= lengths.size
  claim result == 0 or is_stretch(lengths[..result])
  claim every size in result + 1..=lengths.size { not is_stretch(lengths[..size]) }

  if lengths.is_empty() or is_stretch(lengths) { return lengths.size }
  longest_size(lengths[..lengths.size - 1])
}
