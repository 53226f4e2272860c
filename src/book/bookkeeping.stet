// The words in which a Book's helpers say what they need and what they've done, under the name of
// the part that they serve. What users are promised is in promises.stet.
part of hedges

// ---- Days

// The trade is on the agenda for that day, if it's still to come.
spec fn Book.will_review(self, forecast: Str, date: Date?) -> Bool {
  if date is some(day) and day > @today { @agenda.has(day, forecast) } else { true }
}

// The trade has had today's review since the ledger was `before`.
spec fn Book.has_reviewed(self, id: Str, before: Ledger) -> Bool {
  before.forecasts.get(id) is some(was)
    and @ledger.forecasts.get(id) is some(now)
    and is_outcome(:new_day(@is_suspended(was.department)), was, now, @policy, @today)
}

// These trades have had today's review, and the others are as they were.
spec fn Book.has_reviewed_all(self, forecasts: Set<Name>, before: Ledger) -> Bool {
  every id: Text {
    if forecasts.has(id) {
      @has_reviewed(id, before)
    } else {
      @ledger.forecasts.get(id) == before.forecasts.get(id)
    }
  }
}

// ---- Handlers

// The roll's trade has every link that it names.
spec fn Book.has_named_links(self, roll: Roll) -> Bool {
  ids = roll.links else return true
  trade = @ledger.forecasts.get(roll.forecast) else return false
  every id in ids { trade.links.any(link => link.terms.id == id) }
}

// ---- Failures

// A forecast's first failure counts, and so does its first shrink after each renewal. Any other
// counts for nothing.
spec fn is_right_verdict(
  verdict: Verdict,
  id: Str,
  why: Failure?,
  is_enlarged: Bool,
  book: Book,
) -> Bool {
  if not book.may_fail(id) {
    return verdict == if is_enlarged { :renewed } else { :stands }
  }

  if why is some(failure) and (book.times_failed(id) == 0 or failure == :shrank) {
    verdict == :failed(failure)
  } else {
    verdict == :stands
  }
}

// A failure counts once, against the department that has the trade and no other, and the forecast
// may not fail again. A renewal lets it. No other forecast is touched.
spec fn failures_follow_verdict(id: Str, verdict: Verdict, before: Book, after: Book) -> Bool {
  counts = verdict is :failed(_)
  every other: Text {
    is_blamed = counts and other == id
    is_renewed = verdict is :renewed and other == id
    after.times_failed(other) == before.times_failed(other) + (if is_blamed { 1 } else { 0 })
      and after.may_fail(other) == (is_renewed or (before.may_fail(other) and not is_blamed))
  }
    and every name: Text {
      after.failure_count(name)
        == before.failure_count(name) + if counts and before.owns(name, id) { 1 } else { 0 }
    }
}

// ---- Suspensions

spec fn Book.knows_suspensions(self) -> Bool {
  every _, department in @departments { department.is_up_to_date(@policy, @today) }
}

// Those of the trade's first `count` links that are waiting to start are on its department's list,
// and nothing has left any list.
spec fn Book.has_listed_waiting(self, id: Str, before: Book, count: Int) -> Bool {
  trade = @ledger.forecasts.get(id) else return false
  every at, link in trade.links {
    if at < count and link.held > 0 and link.terms.starts > @today {
      @waiting.has(trade.department, link.terms.starts, id)
    }
  }
    and every name: Text {
      every day: Date {
        every other: Text {
          if before.waiting.has(name, day, other) { @waiting.has(name, day, other) }
        }
      }
    }
}

// The trade is this department's, and has lost the links that a suspension from today bars.
spec fn Book.has_swept(self, id: Str, department: Str, before: Ledger) -> Bool {
  before.forecasts.get(id) is some(was)
    and @ledger.forecasts.get(id) is some(now)
    and was.department == department
    and is_outcome(:suspension(@policy.suspended_through(@today)), was, now, @policy, @today)
}

// A suspension from today has taken its days off the department's agenda, and swept those of their
// trades that are still its own.
spec fn has_swept_all(department: Str, before: Book, after: Book) -> Bool {
  last_day = after.policy.suspended_through(after.today)
  every id: Text {
    (after.has_swept(id, department, before.ledger)
        or after.ledger.forecasts.get(id) == before.ledger.forecasts.get(id))
      and every name: Text {
        every day: Date {
          if before.waiting.has(name, day, id) and name == department and day <= last_day {
            not after.waiting.has(name, day, id)
              and (after.has_swept(id, department, before.ledger)
                or not before.owns(department, id))
          } else {
            after.waiting.has(name, day, id) == before.waiting.has(name, day, id)
          }
        }
      }
  }
}
