// The lemmas that a Book's proofs use. Nothing here adds to what's claimed.
part of hedges

// The book has gone to a later day, passing nothing on its agenda, and reviewed that day's trades.
spec fn is_skip(before: Book, after: Book, reviewed: Set<Name>) -> Bool {
  after.policy == before.policy
    and after.today > before.today
    and after.knows_suspensions()
    and after.agenda.is_after(after.today)
    and every day: Date {
      every id: Text {
        if before.agenda.has(day, id) {
          after.agenda.has(day, id) or (day == after.today and reviewed.has(id))
        }
      }
    }
    and every id: Text {
      if reviewed.has(id) {
        after.has_reviewed(id, before.ledger)
      } else {
        after.ledger.forecasts.get(id) == before.ledger.forecasts.get(id)
      }
    }
}

proof fn skip_is_sound(before: Book, after: Book, reviewed: Set<Name>) {
  require before.is_sound(), is_skip(before, after, reviewed)
  claim after.is_sound() and has_aged(before, after)

  prove every id: Text {
    every at: Int { after.is_sound_at(id, at) }
  } by {
    skip_is_sound_at(before, after, reviewed, id, at)
  }

  prove every id: Text { has_trade_aged(id, before, after) } by {
    skip_ages(before, after, reviewed, id)
  }
}

proof fn skip_is_sound_at(before: Book, after: Book, reviewed: Set<Name>, id: Text, at: Int) {
  require before.is_sound_at(id, at), is_skip(before, after, reviewed)
  claim after.is_sound_at(id, at)

  cases reviewed.has(id)
}

proof fn skip_ages(before: Book, after: Book, reviewed: Set<Name>, id: Text) {
  require before.is_sound(), is_skip(before, after, reviewed)
  claim has_trade_aged(id, before, after)

  if before.ledger.forecasts.get(id) is some(was) {
    prove after.is_suspended(was.department) == after.was_suspended(was.department, after.today)
    prove every at in 0..was.links.size {
      has_link_aged(was, after.ledger.forecasts[id], at, before, after)
    } by {
      prove before.is_sound_at(id, at)
      cases reviewed.has(id)
    }
  }

  cases reviewed.has(id)
}

// Two stretches of time, one after the other, do what one long one does.
proof fn aging_adds_up(first: Book, second: Book, third: Book) {
  require first.policy == second.policy, second.policy == third.policy
  require first.today <= second.today, second.today <= third.today
  require first.is_sound(), has_aged(first, second), has_aged(second, third)
  require suspends_from(second.today.day_number() + 1, second, third)
  claim has_aged(first, third)

  // A link that was close enough at first can only become too far by the trade's being overdue, and
  // then stays so.
  prove every id, trade in first.ledger.forecasts {
    every at in 0..trade.links.size { first.is_sound_at(id, at) }
  }
}

// The book has gained one link whose dates fit its trade, and has planned its reviews.
spec fn is_linking(before: Book, after: Book, id: Name, terms: Terms) -> Bool {
  after.policy == before.policy
    and after.today == before.today
    and identical(after.departments, before.departments)
    and after.agenda.includes(before.agenda)
    and after.agenda.is_after(after.today)
    and after.will_review(id, terms.starts)
    and after.will_review(id, after.policy.breaks_on(terms.matures))
    and keeps_others(id, before.ledger, after.ledger)
    and before.ledger.forecasts.get(id) is some(was)
    and after.ledger.forecasts.get(id) is some(now)
    and gained_link(was, now, terms)
    and not was.is_too_far(terms.matures, before.policy, before.today)
    and terms.starts <= was.expected_on(before.today)
}

proof fn link_is_sound(before: Book, after: Book, forecast: Name, terms: Terms) {
  require before.is_sound(), is_linking(before, after, forecast, terms)
  claim after.is_sound()

  prove every id: Text {
    every at: Int { after.is_sound_at(id, at) }
  }
}

proof fn event_respects_suspension(
  event: Event,
  id: Text,
  before: Book,
  morning: Book,
  after: Book,
) {
  require before.is_sound(), morning.is_sound(), morning.policy == before.policy
  require before.today <= morning.today, morning.today == after.today
  require suspends_from(before.today.day_number(), before, morning)
  require respects_suspension(id, before, morning), has_trade_aged(id, before, morning)
  require trades_follow(event, morning, after.ledger)
  claim respects_suspension(id, before, after)

  if before.ledger.forecasts.get(id) is some(was)
      and before.departments.get(was.department) is some(department)
      and department.is_suspended(before.policy, after.today) {
    prove before.was_suspended(was.department, morning.today)
    prove morning.was_suspended(was.department, morning.today)
    prove morning.is_suspended(was.department)
    event_starts_nothing(event, id, morning, after.ledger)
  }
}

// An event gives a suspended department no link, and an empty link settles nothing.
proof fn event_starts_nothing(event: Event, id: Text, before: Book, after: Ledger) {
  require trades_follow(event, before, after)
  claim if before.ledger.forecasts.get(id) is some(was) and before.is_suspended(was.department) {
    after.forecasts.get(id) is some(now)
      and now.links.size == was.links.size
      and every at, link in was.links {
        if link.held == 0 {
          now.links[at].held == 0 and now.links[at].settled == link.settled
        }
      }
  }

  cases event
}
