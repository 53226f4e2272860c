// The heart of the library. A Book takes a history, one event at a time, and applies the policy.

part book/checks       // Finds an event's mistake.
part book/days         // Lets time pass.
part book/handlers     // Does what each event says.
part book/failures     // Decides when a forecast fails, and penalizes its department.
part book/suspensions  // Breaks the waiting links that a suspension bars.
part book/promises     // Defines the words of the claims in this file.
part book/bookkeeping  // Defines those of the helpers' claims.
part book/lemmas       // Helps to prove them all.

import time { Date }
import ./agenda { Agenda, Review }
import ./departments { Department }
import ./events { Event, Invoice, NewForecast, NewLink, Roll }
import ./forecasts {
  Change, Failure, Forecast, cancel_keeps_payment, gained_link, has_same_amounts, is_outcome,
  is_payment, is_same_trade, is_stop, trade_follows_roll,
}
import ./journal { Decision, Entry }
import ./ledger {
  Contract, Deal, Ledger, adds_links_from, deal_of, deals_follow_transfer, has_changed_hands,
  has_same_contracts, has_same_links, has_same_starts, has_same_totals, is_applied, is_respelling,
  keeps_others, ledger_follows_transfer, regains_nothing, settles_spelling,
}
import ./links { Movement, Terms, can_settle, only_shrank }
import ./mistakes { Mistake }
import ./policy { FailureCount, Policy }
import ./proposals { Proposal }
import ./standing { has_same_cover, unstarted_links_give_no_cover }
import ./units { Name, Units }
import ./waiting { Waiting }

pub type Book {
  pub readonly policy: Policy,
  pub readonly today: Date = Date { year: 0, month: 1, day: 1 },
  pub readonly ledger: Ledger = Ledger.new(),
  pub readonly departments: Map<Name, Department> = Map(),  // Those with a failed forecast.
  pub readonly journal: List<Entry> = [],
  link_ids: Set<Name> = Set(),
  invoice_ids: Set<(Name, Name)> = Set(),  // Each is a forecast's id, and then its invoice's.
  failed_forecasts: Map<Name, Failed> = Map(),
  empty_rolls: Map<Name, Date> = Map(),  // The latest day on which each id's roll moved nothing.
  agenda: Agenda = Agenda.new(),
  waiting: Waiting = Waiting.new(),
}
  // There are as many failures over all departments as there are over all forecasts.
  claim @departments.values().sum(department => department.failures.size)
    == @failed_forecasts.values().sum(failed => failed.count)
  // A failure that's been counted stays with its department and its forecast.
  claim every method { keeps_failures(old self, self) }
  // A forecast never fails twice unless a resize enlarged it in between.
  claim every method except [record, carry_out, resize, enforce] {
    none_fails_twice(old self, self)
  }
  claim every method { @policy == old @policy }
  claim every method { keeps_journal(old self, self) }
  // A link holds nothing unless its dates fit its trade and no suspension bars its start, and what
  // it has lost never comes back.
  claim every method except [judge_all, review, stop_waiting] {
    if (old self).is_sound() { @is_sound() }
  }
  claim every method {
    if (old self).is_sound() { suspends_from(old @today.day_number(), old self, self) }
  }
  // No link takes effect for a department while it's suspended.
  claim every pub method {
    if (old self).is_sound() {
      every id: Text { respects_suspension(id, old self, self) }
    }
  }
  claim every pub method except [record] { identical(@invoice_ids, old @invoice_ids) }
  claim every method { regains_nothing(old @ledger, @ledger) }
  claim every method except [record, carry_out, roll] {
    has_same_contracts(old @ledger.contracts, @ledger.contracts)
  }
  claim every method except [record, carry_out] {
    has_same_totals(old @ledger.contracts, @ledger.contracts)
  }

pub fn Book.new(take policy: Policy) -> Book {
  claim result.is_sound() and result.policy == old policy
  claim result.ledger.contracts.is_empty() and result.ledger.forecasts.is_empty()
  claim result.invoice_ids.is_empty() and result.ledger.spellings.is_empty()

  Book { policy }
}

// Events come in date order, and those of one day take effect in the order that they're recorded.
pub fn Book.record(edit self, on: Date, event: Event) fails Mistake {
  claim fails == (on < old @today or not (old self).makes_sense(on, event))
  claim if fails { identical(self, old self) } else { @today == on and on >= old @today }

  // A new link never takes effect in the past, and an existing one is never redated.
  claim links_follow(event, on, old @ledger, @ledger)
  claim if succeeds {
    contracts_follow(event, old @ledger.contracts, @ledger.contracts)
  }

  // A roll neither creates nor loses currency.
  claim if event is :roll(_) { has_same_totals(old @ledger.contracts, @ledger.contracts) }

  // Each link that a roll names is either moved or reported as passed over.
  claim if succeeds and event is :roll(roll) {
    named_links_rolled_or_reported(roll, old self, self)
  }

  claim if succeeds and (old self).is_sound() {
    trades_follow(event, (old self).brought_to(on), self)
  }

  // What's covered and what's exposed are the same just after a reassignment as just before it.
  claim if succeeds and (old self).is_sound() and event is :reassign(_) {
    has_same_cover((old self).brought_to(on), self)
  }

  // A forecast can fail again once a resize has enlarged it, and not before.
  claim if succeeds { failures_follow(event, (old self).brought_to(on), self) }

  claim if succeeds { spellings_follow(event, old @ledger, @ledger) }

  // Two invoices with one id never both count toward one forecast.
  claim if succeeds { invoice_ids_follow(event, old self, self) }

  @check(on, event)
  @advance_to(on)
  spec morning = self
  @carry_out(event)
  prove every id: Text {
    if (old self).is_sound() { respects_suspension(id, old self, self) }
  } by {
    event_respects_suspension(event, id, old self, morning, self)
  }
}

// Lets time pass, which it never does backward. What falls due on a day happens before its events.
pub fn Book.advance_to(edit self, date: Date) fails Mistake {
  claim fails == (date < old @today)
  claim if fails { identical(self, old self) } else { @today == date }
  claim has_same_links(old @ledger, @ledger)
  claim identical(@ledger.spellings, old @ledger.spellings)
  claim if (old self).is_sound() { has_aged(old self, self) }

  if date < @today { fail :out_of_order(@today) }
  while @today < date {
    // The days so far have done what one stretch of time should.
    invariant if (old self).is_sound() { @is_sound() and has_aged(old self, self) }

    spec earlier = self
    @skip_toward(date)
    proof if (old self).is_sound() { aging_adds_up(old self, earlier, self) }
  }
}

pub fn Book.is_suspended(self, department: Str) -> Bool {
  @departments.get(department) is some(record) and record.is_suspended(@policy, @today)
}

// Changes a trade, and notes what that took from its links.
fn Book.apply(edit self, forecast: Name, change: Change) {
  claim has_same_links(old @ledger, @ledger)
  claim is_applied(change, forecast, old @ledger, @ledger, @policy, @today)
  claim if (old self).heeds_suspensions() { @heeds_suspensions() }

  for movement in @ledger.apply(forecast, change, @policy, @today) { @note(:moved(movement)) }
}

fn Book.note(edit self, take decision: Decision) { @journal.push(Entry { on: @today, decision }) }

fn Book.note_all(edit self, take decisions: List<Decision>) {
  for decision in take decisions { @note(decision) }
}
