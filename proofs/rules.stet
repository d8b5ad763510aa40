// What setup's cycles and months have to do with the rules that they came from.

part of rules

// Whether these are a year and then its leap cycles, as `Rules.checked_cycles` gives them.
internal spec fn are_nested(cycles: [Cycle]) -> Bool {
  cycles.size > 0
    and cycles[0].years == 1
    and (every cycle in cycles { 1 <= cycle.years <= cycle.days <= max_cycle_days })
    and every index in 1..cycles.size { is_made_of(cycles[index], cycles[index - 1], index) }
}

spec fn is_made_of(outer: Cycle, inner: Cycle, index: Int) -> Bool {
  if inner.years < 1 { return false }
  times = outer.years / inner.years
  outer.years == times * inner.years
    and times >= min(index, 2)
    and outer.days == times * inner.days + if index % 2 == 1 { 1 } else { -1 }
}

internal spec fn Rules.has_cycles(self, cycles: [Cycle]) -> Bool {
  are_nested(cycles)
    and cycles[0].days == @months.sum()
    and cycles.size == @leap_cycles.size + 1
    and every index, years in @leap_cycles { cycles[index + 1].years == years }
}

internal spec fn Rules.has_longest_months(self, lengths: [Int]) -> Bool {
  1 <= @month_of_leap_day() <= @months.size <= max_months
    and lengths.size == @months.size
    and lengths.sum() == @months.sum() + Int(not @leap_cycles.is_empty())
    and every index, days in @months {
      @fewest_days(index + 1) <= days
        and lengths[index] <= max_month_days
        and lengths[index]
          == days + Int(index + 1 == @month_of_leap_day() and not @leap_cycles.is_empty())
    }
}
