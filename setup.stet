// Checks a calendar's rules, and places its range. This is free to divide and to search.
import ./date { Date }
import ./months { Months, first_month_too_many, has_few_stretches }
import ./rules { Cycle, Rules, RulesError, is_start_year }

// What setup derives from rules that it accepts.
pub type ValidRules {
  pub readonly cycles: List<Cycle>,
  pub readonly start: Date,
  pub readonly months: Months,
  pub readonly rules: ProofOnly<Rules>,
}
  claim @rules.has_cycles(@cycles) and @months.follows(@rules)
  claim @rules.is_day_zero(@start) and @rules.has_date(@start) and is_start_year(@start.year())

pub fn ValidRules.new(rules: Rules) -> ValidRules fails RulesError {
  claim never panics
  claim terminates
  claim if succeeds { result.rules == rules and is_valid(rules) }
  claim if is_valid(rules) and rules.repeats_soon() { succeeds }
  claim if fails RulesError(error) { is_true_reason(rules, error) }

  // Rules with several faults are refused for the first that's found, so callers see this order.
  rules.check_months()
  cycles = rules.checked_cycles()
  start = rules.checked_start()
  months = Months(rules)  // It refuses months that make too many stretches.
  ValidRules { cycles, start, months, rules: proof_only(rules) }
}

pub spec fn is_valid(rules: Rules) -> Bool {
  rules.has_valid_months()
    and rules.has_nested_cycles()
    and rules.has_valid_start()
    and has_few_stretches(rules)
}

// Whether a reason for refusing the rules is true of them.
pub spec fn is_true_reason(rules: Rules, error: RulesError) -> Bool {
  if error is :uneven_months(month) {
    rules.has_valid_start()
      and not has_few_stretches(rules)
      and month == first_month_too_many(rules)
  } else {
    rules.has_fault(error)
  }
}
