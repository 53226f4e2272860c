// When a forecast fails, and what that costs its department.
//
// A forecast may fail once, when it's outside the policy's tolerances. After that it may not, until
// a resize renews it by enlarging it. Its largest size then counts afresh, and it may fail once
// more, but only by shrinking.
part of hedges

// A forecast that has failed `count` times.
data Failed { count: FailureCount, may_fail: Bool = false }

type Verdict = stands | failed(Failure) | renewed

// That rule. `why` is the tolerance that the forecast is outside, from `Forecast.failure_with`.
table verdict_for(earlier: Failed?, why: Failure?, is_enlarged: Bool) -> Verdict {
  none                                 | some(failure) | _    => :failed(failure)
  some(Failed { may_fail: false, .. }) | _             | true => :renewed
  some(Failed { may_fail: true, .. })  | some(:shrank) | _    => :failed(:shrank)
  _                                    | _             | _    => :stands
}

// What a resize with this verdict does to the trade.
fn Verdict.resize_to(self, size: Units) -> Change {
  if self is :renewed { :renewal(size) } else { :resize(size) }
}

fn Book.verdict(self, id: Name, why: Failure?, is_enlarged: Bool = false) -> Verdict {
  claim is_right_verdict(result, id, why, is_enlarged, self)

  verdict_for(@failed_forecasts.get(id), why, is_enlarged)
}

// Judges a forecast as it stands today.
fn Book.judge(edit self, id: Name) {
  claim has_same_links(old @ledger, @ledger)
  claim suspends_from(@today.day_number(), old self, self)
  claim if (old self).heeds_suspensions() {
    @heeds_suspensions() and @has_stopped(old @ledger, @ledger)
  }

  verdict = @verdict(id, @ledger.forecasts[id].failure(@policy, @today))
  @note_all(@enforce(id, verdict))
}

// Decisions that the caller still has to note, since a shrink's releases go in the journal first.
type Unnoted = List<Decision>

fn Book.enforce(edit self, id: Name, verdict: Verdict) -> Unnoted {
  proved require if verdict is :failed(_) { @may_fail(id) }
  claim failures_follow_verdict(id, verdict, old self, self)
  claim suspends_from(@today.day_number(), old self, self)
  claim has_same_links(old @ledger, @ledger)
  claim if (old self).heeds_suspensions() {
    @heeds_suspensions() and @has_stopped(old @ledger, @ledger)
  }

  match verdict {
    :stands => []
    :failed(why) => @penalize(id, why)
    :renewed => {
      @failed_forecasts[id].may_fail = true
      []
    }
  }
}

// Counts a failure against the trade's department. If that's one too many, the department is
// suspended, and the links that were to start in that time break.
fn Book.penalize(edit self, id: Name, why: Failure) -> Unnoted {
  proved require @may_fail(id)
  claim failures_follow_verdict(id, :failed(why), old self, self)
  claim suspends_from(@today.day_number(), old self, self)
  claim has_same_links(old @ledger, @ledger)
  claim if (old self).heeds_suspensions() {
    @heeds_suspensions() and @has_stopped(old @ledger, @ledger)
  }

  if edit @failed_forecasts.get(id) is some(failed) {
    failed = Failed { count: failed.count + 1 }
  } else {
    @failed_forecasts[id] = Failed { count: 1 }
  }

  name = @ledger.forecasts[id].department
  edit department = @departments.get_or_insert(name, Department.new())
  starts_suspension = department.count_failure(@policy, @today)
  if not starts_suspension { return [:failed(id, why)] }

  spec suspended = self
  broken = @stop_waiting(name)
  proof if (old self).heeds_suspensions() { suspension_is_heeded(old self, suspended, self, name) }

  var decisions: Unnoted = [:failed(id, why), :suspended(name)]
  for movement in take broken { decisions.push(:moved(movement)) }
  decisions
}
