// The lemmas that a Book's proofs use. Nothing here adds to what's claimed. A name such as
// `took_roll_steps` lists what a helper has done by the time that it calls its lemma.
part of hedges

// ---- Time

// The book has gone to a later day, passing nothing on its agenda. That day's failures made its
// ledger `judged`, and then that day's trades were reviewed.
spec fn took_skip_steps(before: Book, judged: Ledger, after: Book, reviewed: Set<Name>) -> Bool {
  after.policy == before.policy
    and after.today > before.today
    and after.heeds_suspensions()
    and suspends_from(after.today.day_number(), before, after)
    and after.agenda.is_after(after.today)
    and every day: Date {
      every id: Text {
        if before.agenda.has(day, id) {
          after.agenda.has(day, id) or (day == after.today and reviewed.has(id))
        }
      }
    }
    and after.has_stopped(before.ledger, judged)
    and after.has_reviewed_all(reviewed, judged)
}

proof fn skip_is_sound(before: Book, judged: Ledger, after: Book, reviewed: Set<Name>) {
  require before.is_sound(), took_skip_steps(before, judged, after, reviewed)
  claim after.is_sound() and has_aged(before, after)

  prove every id: Text {
    every at: Int { after.is_sound_at(id, at) }
  } by {
    skip_is_sound_at(before, judged, after, reviewed, id, at)
  }

  prove every id: Text { has_trade_aged(id, before, after) } by {
    skip_ages(before, judged, after, reviewed, id)
  }
}

proof fn skip_is_sound_at(
  before: Book,
  judged: Ledger,
  after: Book,
  reviewed: Set<Name>,
  id: Text,
  at: Int,
) {
  require before.is_sound_at(id, at), took_skip_steps(before, judged, after, reviewed)
  claim after.is_sound_at(id, at)

  prove after.has_stopped_trade(id, before.ledger, judged)

  cases reviewed.has(id)
}

proof fn skip_ages(before: Book, judged: Ledger, after: Book, reviewed: Set<Name>, id: Text) {
  require before.is_sound(), took_skip_steps(before, judged, after, reviewed)
  claim has_trade_aged(id, before, after)

  prove after.has_stopped_trade(id, before.ledger, judged)

  if before.ledger.forecasts.get(id) is some(was) {
    prove after.is_suspended(was.department) == after.was_suspended(was.department, after.today)
    prove every at in 0..was.links.size {
      has_link_aged(was, after.ledger.forecasts[id], at, before, after)
    } by {
      prove before.is_sound_at(id, at)
      skip_ages_link(
        before,
        after,
        was,
        judged.forecasts[id],
        after.ledger.forecasts[id],
        reviewed.has(id),
        at,
      )
    }
  }
}

proof fn skip_ages_link(
  before: Book,
  after: Book,
  was: Forecast,
  judged: Forecast,
  now: Forecast,
  is_reviewed: Bool,
  at: Int,
) {
  require 0 <= at < was.links.size, before.today < after.today
  require is_stop(was, judged, starts => after.is_barred(was.department, starts))
  require if is_reviewed {
    is_outcome(
      :new_day(after.was_suspended(was.department, after.today)),
      judged,
      now,
      after.policy,
      after.today,
    )
  } else {
    now == judged
  }

  // The agenda let no day pass on which the link would start or drift.
  require if before.today < was.links[at].terms.starts {
    after.today < was.links[at].terms.starts
      or (is_reviewed and after.today == was.links[at].terms.starts)
  }

  require is_reviewed
    or was.links[at].held == 0
    or not was.is_too_far(was.links[at].terms.matures, after.policy, after.today)
  claim has_link_aged(was, now, at, before, after)
}

// Two stretches of time, one after the other, do what one long one does.
proof fn aging_adds_up(first: Book, second: Book, third: Book) {
  require first.policy == second.policy, second.policy == third.policy
  require first.today <= second.today, second.today <= third.today
  require first.is_sound(), has_aged(first, second), has_aged(second, third)
  require suspends_from(second.today.day_number() + 1, second, third)
  claim has_aged(first, third)

  // A link that was close enough at first can only become too far by the trade's being overdue, and
  // then stays so.
  prove every id, trade in first.ledger.forecasts {
    every at in 0..trade.links.size { first.is_sound_at(id, at) }
  }
}

// ---- Links

// The book has gained one link whose dates fit its trade, and has planned its reviews.
spec fn took_link_steps(before: Book, after: Book, id: Name, terms: Terms) -> Bool {
  after.policy == before.policy
    and after.today == before.today
    and identical(after.departments, before.departments)
    and after.agenda.includes(before.agenda)
    and after.agenda.is_after(after.today)
    and after.will_review(id, terms.starts)
    and after.will_review(id, after.policy.breaks_on(terms.matures))
    and keeps_others(id, before.ledger, after.ledger)
    and before.ledger.forecasts.get(id) is some(was)
    and not before.is_suspended(was.department)
    and every name: Text {
      every day: Date {
        every other: Text {
          after.waiting.has(name, day, other)
            == (before.waiting.has(name, day, other)
              or (name == was.department
                and day == terms.starts
                and day > before.today
                and other == id))
        }
      }
    }
    and after.ledger.forecasts.get(id) is some(now)
    and gained_link(was, now, terms)
    and not was.is_too_far(terms.matures, before.policy, before.today)
    and terms.starts <= was.expected_on(before.today)
    and not terms.is_ruled_out(before.policy)
}

proof fn link_is_sound(before: Book, after: Book, forecast: Name, terms: Terms) {
  require before.is_sound(), took_link_steps(before, after, forecast, terms)
  claim after.is_sound()

  prove every id: Text {
    every at: Int { after.is_sound_at(id, at) }
  }

  prove every id: Text {
    every at: Int { after.heeds_suspensions_at(id, at) }
  } by {
    prove before.heeds_suspensions_at(id, at)
  }
}

// ---- Rolls

proof fn transfer_heeds_suspensions(roll: Roll, before: Book, after: Book) {
  require before.heeds_suspensions(), ledger_follows_transfer(roll, before.ledger, after.ledger)
  require after.policy == before.policy, after.today == before.today
  require identical(after.departments, before.departments), identical(after.waiting, before.waiting)
  claim after.heeds_suspensions()

  prove every id: Text {
    every at: Int { after.heeds_suspensions_at(id, at) }
  } by {
    prove before.heeds_suspensions_at(id, at)
  }
}

// A roll's links were transferred, which made the ledger `after_transfer`. Then their review was
// planned, and the payment followed them.
spec fn took_roll_steps(roll: Roll, before: Book, after_transfer: Ledger, after: Book) -> Bool {
  after.policy == before.policy
    and after.today == before.today
    and after.heeds_suspensions()
    and after.agenda.includes(before.agenda)
    and after.agenda.is_after(after.today)
    and ledger_follows_transfer(roll, before.ledger, after_transfer)
    and is_applied(
      :roll(roll.due),
      roll.forecast,
      after_transfer,
      after.ledger,
      after.policy,
      after.today,
    )
    and before.ledger.forecasts.get(roll.forecast) is some(was)
    and (after.will_review(roll.forecast, after.policy.breaks_on(roll.maturity()))
      or every link in was.links { not link.is_moved_by(roll) })
}

proof fn roll_is_sound(roll: Roll, before: Book, after_transfer: Ledger, after: Book) {
  require before.is_sound(), took_roll_steps(roll, before, after_transfer, after)
  claim after.is_sound()
  claim ledger_follows_roll(roll, before.ledger, after.ledger, after.policy, after.today)

  prove every id: Text {
    every at: Int { after.is_sound_at(id, at) }
  } by {
    prove before.is_sound_at(id, at)
    cases id == roll.forecast
  }

  prove every at, link in before.ledger.forecasts[roll.forecast].links {
    link.held == 0 or not link.terms.is_ruled_out(before.policy)
  } by {
    prove before.is_sound_at(roll.forecast, at)
  }
}

// Breaking a roll's links leaves them on their contracts, and takes nothing from the journal.
proof fn named_links_stay_rolled_or_reported(
  roll: Roll,
  before: Book,
  after_transfer: Book,
  after: Book,
) {
  require named_links_rolled_or_reported(roll, before, after_transfer)
  require has_same_links(after_transfer.ledger, after.ledger), keeps_journal(after_transfer, after)
  claim named_links_rolled_or_reported(roll, before, after)
}

// ---- Reassignments

// Of the days to come, a department is barred for just those of its latest suspension.
proof fn latest_suspension_bars(book: Book, department: Name) {
  require book.knows_suspensions()
  claim every day: Date {
    book.is_barred(department, day)
      == (book.departments.get(department)?.last_suspended is some(since)
        and book.today < day
        and day <= book.policy.suspended_through(since))
  }
}

// The trade changed hands, which made the ledger `handed_over`. Then it lost the links that its new
// department's suspension bars, and those that still wait were listed.
spec fn took_reassignment_steps(
  id: Str,
  department: Str,
  before: Book,
  handed_over: Ledger,
  after: Book,
) -> Bool {
  after.policy == before.policy
    and after.today == before.today
    and identical(after.departments, before.departments)
    and identical(after.agenda, before.agenda)
    and has_changed_hands(id, department, before.ledger, handed_over)
    and keeps_others(id, handed_over, after.ledger)
    and after.has_stopped_trade(id, handed_over, after.ledger)
    and after.ledger.forecasts.get(id) is some(now)
    and after.has_listed_waiting(id, before, now.links.size)
}

proof fn reassignment_is_sound(
  forecast: Name,
  department: Name,
  before: Book,
  handed_over: Ledger,
  after: Book,
) {
  require before.is_sound(),
    took_reassignment_steps(forecast, department, before, handed_over, after)
  claim after.is_sound() and after.has_stopped(handed_over, after.ledger)
  claim has_same_cover(before, after) by { unstarted_links_give_no_cover(forecast, before, after) }

  prove every id: Text { after.has_stopped_trade(id, handed_over, after.ledger) } by {
    if id != forecast and before.ledger.forecasts.get(id) is some(was) {
      prove every at in 0..was.links.size { before.heeds_suspensions_at(id, at) }
    }
  }

  prove every id: Text {
    every at: Int { after.is_sound_at(id, at) }
  } by {
    prove before.is_sound_at(id, at)
    cases id == forecast
  }

  prove every id: Text {
    every at: Int { after.heeds_suspensions_at(id, at) }
  } by {
    prove before.heeds_suspensions_at(id, at)
    cases id == forecast
  }
}

// ---- Suspensions

// Two rounds of suspensions on one day break what one round would.
proof fn stops_add_up(first: Ledger, second: Book, third: Book) {
  require second.today == third.today, suspends_from(third.today.day_number(), second, third)
  require second.has_stopped(first, second.ledger), third.has_stopped(second.ledger, third.ledger)
  claim third.has_stopped(first, third.ledger)

  prove every id: Text { third.has_stopped_trade(id, first, third.ledger) } by {
    prove second.has_stopped_trade(id, first, second.ledger)
    prove third.has_stopped_trade(id, second.ledger, third.ledger)
  }
}

// The department has been suspended from today, and its links haven't been looked at yet.
spec fn is_newly_suspended(department: Str, before: Book, after: Book) -> Bool {
  after.policy == before.policy
    and after.today == before.today
    and identical(after.ledger, before.ledger)
    and identical(after.waiting, before.waiting)
    and after.knows_suspensions()
    and every name: Text {
      every day: Date {
        after.is_barred(name, day)
          == (before.is_barred(name, day)
            or (name == department
              and after.today < day
              and day <= after.policy.suspended_through(after.today)))
      }
    }
}

proof fn suspension_is_heeded(before: Book, suspended: Book, after: Book, department: Name) {
  require before.heeds_suspensions(), is_newly_suspended(department, before, suspended)
  require has_swept_all(department, suspended, after),
    identical(after.departments, suspended.departments)
  require after.policy == before.policy, after.today == before.today
  claim after.heeds_suspensions() and after.has_stopped(before.ledger, after.ledger)

  prove every id: Text { after.has_stopped_trade(id, before.ledger, after.ledger) } by {
    if before.ledger.forecasts.get(id) is some(was) {
      prove every at, link in was.links {
        after.ledger.forecasts[id].links[at].held
          == if after.is_barred(was.department, link.terms.starts) { 0 } else { link.held }
      } by {
        prove before.heeds_suspensions_at(id, at)
        prove after.is_barred(was.department, link.terms.starts)
          == suspended.is_barred(was.department, link.terms.starts)
        cases suspended.waiting.has(was.department, link.terms.starts, id)
      }
    }
  }

  prove every id: Text {
    every at: Int { after.heeds_suspensions_at(id, at) }
  } by {
    prove before.heeds_suspensions_at(id, at)
    prove after.has_stopped_trade(id, before.ledger, after.ledger)
  }
}

proof fn event_respects_suspension(
  event: Event,
  id: Text,
  before: Book,
  morning: Book,
  after: Book,
) {
  require before.is_sound(), morning.is_sound(), morning.policy == before.policy
  require before.today <= morning.today, morning.today == after.today
  require suspends_from(before.today.day_number(), before, morning)
  require respects_suspension(id, before, morning), has_trade_aged(id, before, morning)
  require trades_follow(event, morning, after)
  claim respects_suspension(id, before, after)

  if before.ledger.forecasts.get(id) is some(was)
      and before.departments.get(was.department) is some(department)
      and department.is_suspended(before.policy, after.today) {
    prove before.was_suspended(was.department, morning.today)
    prove morning.was_suspended(was.department, morning.today)
    prove morning.is_suspended(was.department)
    event_starts_nothing(event, id, morning, after)
  }
}

// An event gives a suspended department no link, and an empty link settles nothing.
proof fn event_starts_nothing(event: Event, id: Text, before: Book, after: Book) {
  require trades_follow(event, before, after)
  claim if before.ledger.forecasts.get(id) is some(was) and before.is_suspended(was.department) {
    after.ledger.forecasts.get(id) is some(now)
      and now.links.size == was.links.size
      and every at, link in was.links {
        if link.held == 0 {
          now.links[at].held == 0 and now.links[at].settled == link.settled
        }
      }
  }

  cases event
}
