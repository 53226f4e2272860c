// The lemmas that a Book's proofs use. Nothing here adds to what's claimed.
part of hedges

// The book has gone to a later day, passing nothing on its agenda, and reviewed that day's trades.
spec fn is_skip(before: Book, after: Book, reviewed: Set<Name>) -> Bool {
  after.policy == before.policy
    and after.today > before.today
    and after.agenda.is_after(after.today)
    and every day: Date {
      every id: Text {
        if before.agenda.has(day, id) {
          after.agenda.has(day, id) or (day == after.today and reviewed.has(id))
        }
      }
    }
    and every id: Text {
      if reviewed.has(id) {
        after.has_reviewed(id, before.ledger)
      } else {
        after.ledger.forecasts.get(id) == before.ledger.forecasts.get(id)
      }
    }
}

proof fn skip_is_sound(before: Book, after: Book, reviewed: Set<Name>) {
  require before.is_sound(), is_skip(before, after, reviewed)
  claim after.is_sound()

  prove every id: Text {
    every at: Int { after.is_sound_at(id, at) }
  } by {
    skip_is_sound_at(before, after, reviewed, id, at)
  }
}

proof fn skip_is_sound_at(before: Book, after: Book, reviewed: Set<Name>, id: Text, at: Int) {
  require before.is_sound_at(id, at), is_skip(before, after, reviewed)
  claim after.is_sound_at(id, at)

  cases reviewed.has(id)
}

// The book has gained one link that's close enough, and has planned its reviews.
spec fn is_linking(before: Book, after: Book, id: Name, terms: Terms) -> Bool {
  after.policy == before.policy
    and after.today == before.today
    and after.agenda.includes(before.agenda)
    and after.agenda.is_after(after.today)
    and after.will_review(id, terms.starts)
    and after.will_review(id, after.policy.breaks_on(terms.matures))
    and keeps_others(id, before.ledger, after.ledger)
    and before.ledger.forecasts.get(id) is some(was)
    and after.ledger.forecasts.get(id) is some(now)
    and gained_link(was, now, terms)
    and not was.is_too_far(terms.matures, before.policy, before.today)
}

proof fn link_is_sound(before: Book, after: Book, forecast: Name, terms: Terms) {
  require before.is_sound(), is_linking(before, after, forecast, terms)
  claim after.is_sound()

  prove every id: Text {
    every at: Int { after.is_sound_at(id, at) }
  } by {
    prove before.is_sound_at(id, at)
    cases id == forecast
  }
}
