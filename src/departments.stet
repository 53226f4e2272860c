// A department's record of failed forecasts.
import time { Date }
import ./policy { Policy }

pub type Department {
  pub readonly failures: List<Date> = [],  // Oldest first.
  pub readonly last_suspended: Date? = none,
}

pub fn Department.new() -> Department { Department {} }

// Counts a failed forecast, and returns whether that starts a suspension. It can start one afresh
// for a department that's already suspended.
pub fn Department.count_failure(edit self, policy: Policy, today: Date) -> Bool {
  @failures.push(today)
  if @failures.size < policy.failures_to_suspend { return false }

  earliest = @failures[@failures.size - policy.failures_to_suspend]
  if time.days_between(earliest, today) >= policy.failure_window_days { return false }

  @last_suspended = today
  true
}

pub fn Department.is_suspended(self, policy: Policy, today: Date) -> Bool {
  @last_suspended is some(since) and time.days_between(since, today) < policy.suspension_days
}
