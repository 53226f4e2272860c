// When a forecast fails, and what that costs its department.
part of hedges

// A forecast that has failed `count` times. It's renewed if a resize has enlarged it since the
// last.
data Failed { count: FailureCount, is_renewed: Bool = false }

fn Book.judge(edit self, id: Name) {
  claim has_same_links(old @ledger, @ledger)
  claim suspends_from(@today.day_number(), old self, self)
  claim if (old self).heeds_suspensions() {
    @heeds_suspensions() and @has_stopped(old @ledger, @ledger)
  }

  @note_all(@count_failure(id, @ledger.forecasts[id].failure(@policy, @today)))
}

// Lets a forecast that has failed fail once more. Returns false if it already could.
fn Book.renew(edit self, id: Name) -> Bool {
  edit failed = @failed_forecasts.get(id) else return false
  if failed.is_renewed { return false }
  failed.is_renewed = true
  true
}

// Counts a failed forecast against its department, and returns what the journal should say of it.
// One that has failed before counts only if it's been renewed since, and has shrunk.
fn Book.count_failure(edit self, id: Name, failure: Failure?) -> List<Decision> {
  claim is_counted(id, failure, old self, self)
  claim suspends_from(@today.day_number(), old self, self)
  claim has_same_links(old @ledger, @ledger)
  claim if (old self).heeds_suspensions() {
    @heeds_suspensions() and @has_stopped(old @ledger, @ledger)
  }

  why = failure else return []
  earlier = @failed_forecasts.get(id)
  if earlier is some(failed) and not (failed.is_renewed and why == :shrank) { return [] }
  @failed_forecasts[id] = Failed { count: (earlier?.count else 0) + 1 }

  name = @ledger.forecasts[id].department
  edit department = @departments.get_or_insert(name, Department.new())
  if not department.count_failure(@policy, @today) { return [:failed(id, why)] }

  spec suspended = self
  broken = @stop_waiting(name)
  proof if (old self).heeds_suspensions() { suspension_is_heeded(old self, suspended, self, name) }

  verdict: List<Decision> = [:failed(id, why), :suspended(name)]
  verdict + broken.map(movement => Decision.moved(movement))
}
