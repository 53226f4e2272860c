// A department's name, and its record of failed forecasts.
import time { Date }
import ./policy { Policy }

// What's left of a name without its spacing and its capitals from A to Z.
pub fn plain_spelling(name: Str) -> Text {
  name.replace(" ", "").replace("\t", "").replace("\u{a0}", "").lower_ascii()
}

pub type Department {
  pub readonly failures: List<Date> = [],  // Oldest first.
  pub readonly last_suspended: Date? = none,
  suspensions: ProofOnly<List<Date>> = proof_only([]),  // The first day of each.
}

// Whether `day` is one of the `length` days that begin with `first`.
spec fn is_within(day: Date, first: Date, length: Int) -> Bool {
  0 <= day.day_number() - first.day_number() < length
}

// Whether any suspension, and not just the latest, includes this day.
pub spec fn Department.was_suspended(self, policy: Policy, day: Date) -> Bool {
  @suspensions.any(first => is_within(day, first, policy.suspension_days))
}

// From today on, the latest suspension is all that needs to be known.
pub spec fn Department.is_up_to_date(self, policy: Policy, today: Date) -> Bool {
  (if @last_suspended is some(first) { first <= today } else { true }) and every day: Date {
    if day >= today { @is_suspended(policy, day) == @was_suspended(policy, day) }
  }
}

pub fn Department.new() -> Department { Department {} }

// Counts a failed forecast, and returns whether that starts a suspension. It can start one afresh
// for a department that's already suspended.
pub fn Department.count_failure(edit self, policy: Policy, today: Date) -> Bool {
  claim @failures == old @failures + [today]
  claim every day: Date {
    @was_suspended(policy, day)
      == ((old self).was_suspended(policy, day)
        or (result and is_within(day, today, policy.suspension_days)))
  }

  claim if (old self).is_up_to_date(policy, today) { @is_up_to_date(policy, today) }

  @failures.push(today)
  if @failures.size < policy.failures_to_suspend { return false }

  earliest = @failures[@failures.size - policy.failures_to_suspend]
  if time.days_between(earliest, today) >= policy.failure_window_days { return false }

  @last_suspended = today
  @suspensions = proof_only(@suspensions + [today])
  true
}

pub fn Department.is_suspended(self, policy: Policy, today: Date) -> Bool {
  @last_suspended is some(since) and time.days_between(since, today) < policy.suspension_days
}
