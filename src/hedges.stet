// The heart of the library. A Book takes a history, one event at a time, and applies the policy.
part book/checks, promises, reasons

import time { Date }
import ./agenda { Agenda, Review }
import ./departments { Department }
import ./events { Event, Invoice, NewForecast, NewLink, Roll }
import ./forecasts {
  Change, Failure, Forecast, cancel_keeps_payment, gained_link, has_same_amounts, is_outcome,
  is_payment, is_roll, is_same_trade, is_stop,
}
import ./journal { Decision, Entry }
import ./ledger {
  Contract, Deal, Ledger, adds_links_from, deal_of, deals_follow, has_changed_hands, has_moved,
  has_same_contracts, has_same_links, has_same_starts, has_same_totals, is_applied, is_respelling,
  keeps_others, regains_nothing, settles_spelling,
}
import ./links { Movement, Terms, can_settle, only_shrank }
import ./mistakes { Mistake }
import ./policy { FailureCount, Policy }
import ./proposals { Proposal }
import ./standing { has_same_cover, unstarted_links_give_no_cover }
import ./units { Name, Units }

// A forecast that has failed `count` times. It's renewed if a resize has enlarged it since the
// last.
data Failed { count: FailureCount, is_renewed: Bool = false }

pub type Book {
  pub readonly policy: Policy,
  pub readonly today: Date = Date { year: 0, month: 1, day: 1 },
  pub readonly ledger: Ledger = Ledger.new(),
  pub readonly departments: Map<Name, Department> = Map(),  // Those with a failed forecast.
  pub readonly journal: List<Entry> = [],
  link_ids: Set<Name> = Set(),
  invoice_ids: Set<(Name, Name)> = Set(),  // Each is a forecast's id, and then its invoice's.
  failed_forecasts: Map<Name, Failed> = Map(),
  empty_rolls: Map<Name, Date> = Map(),  // The latest day on which each id's roll moved nothing.
  agenda: Agenda = Agenda.new(),
  // For each department, the first days of its links that didn't start at once, with their trades.
  // A trade that's reassigned stays on its old department's list too.
  waiting: Map<Name, Agenda> = Map(),
}
  // There are as many failures over all departments as there are over all forecasts.
  claim @departments.values().sum(department => department.failures.size)
    == @failed_forecasts.values().sum(failed => failed.count)
  // A failure that's been counted stays with its department and its forecast.
  claim every method { keeps_failures(old self, self) }
  // A forecast never fails twice unless a resize enlarged it in between.
  claim every method except [record, carry_out, resize, renew] { none_fails_twice(old self, self) }
  claim every method { @policy == old @policy }
  claim every method { keeps_journal(old self, self) }
  // A link holds nothing unless its dates fit its trade and no suspension bars its start, and what
  // it has lost never comes back.
  claim every method except [judge_all, review, stop_waiting] {
    if (old self).is_sound() { @is_sound() }
  }
  claim every method {
    if (old self).is_sound() { suspends_from(old @today.day_number(), old self, self) }
  }
  // No link takes effect for a department while it's suspended.
  claim every pub method {
    if (old self).is_sound() {
      every id: Text { respects_suspension(id, old self, self) }
    }
  }
  claim every pub method except [record] { identical(@invoice_ids, old @invoice_ids) }
  claim every method { regains_nothing(old @ledger, @ledger) }
  claim every method except [record, carry_out, roll] {
    has_same_contracts(old @ledger.contracts, @ledger.contracts)
  }
  claim every method except [record, carry_out] {
    has_same_totals(old @ledger.contracts, @ledger.contracts)
  }

pub fn Book.new(take policy: Policy) -> Book {
  claim result.is_sound() and result.policy == old policy
  claim result.ledger.contracts.is_empty() and result.ledger.forecasts.is_empty()
  claim result.invoice_ids.is_empty() and result.ledger.spellings.is_empty()

  Book { policy }
}

// Events come in date order, and those of one day take effect in the order that they're recorded.
pub fn Book.record(edit self, on: Date, event: Event) fails Mistake {
  claim fails == (on < old @today or not (old self).makes_sense(on, event))
  claim if fails { identical(self, old self) } else { @today == on and on >= old @today }

  // A new link never takes effect in the past, and an existing one is never redated.
  claim links_follow(event, on, old @ledger, @ledger)
  claim if succeeds {
    contracts_follow(event, old @ledger.contracts, @ledger.contracts)
  }

  // A roll neither creates nor loses currency.
  claim if event is :roll(_) { has_same_totals(old @ledger.contracts, @ledger.contracts) }

  // Each link that a roll names is either moved or reported as passed over.
  claim if succeeds and event is :roll(roll) { answers_for_links(roll, old self, self) }

  claim if succeeds and (old self).is_sound() {
    trades_follow(event, (old self).brought_to(on), self)
  }

  // What's covered and what's exposed are the same just after a reassignment as just before it.
  claim if succeeds and (old self).is_sound() and event is :reassign(_) {
    has_same_cover((old self).brought_to(on), self)
  }

  // A forecast can fail again once a resize has enlarged it, and not before.
  claim if succeeds { failures_follow(event, (old self).brought_to(on), self) }

  claim if succeeds { spellings_follow(event, old @ledger, @ledger) }

  // Two invoices with one id never both count toward one forecast.
  claim if succeeds { invoice_ids_follow(event, old self, self) }

  @check(on, event)
  @advance_to(on)
  spec morning = self
  @carry_out(event)
  prove every id: Text {
    if (old self).is_sound() { respects_suspension(id, old self, self) }
  } by {
    event_respects_suspension(event, id, old self, morning, self)
  }
}

// Lets time pass, which it never does backward. What falls due on a day happens before its events.
pub fn Book.advance_to(edit self, date: Date) fails Mistake {
  claim fails == (date < old @today)
  claim if fails { identical(self, old self) } else { @today == date }
  claim has_same_links(old @ledger, @ledger)
  claim identical(@ledger.spellings, old @ledger.spellings)
  claim if (old self).is_sound() { has_aged(old self, self) }

  if date < @today { fail :out_of_order(@today) }
  while @today < date {
    // The days so far have done what one stretch of time should.
    invariant if (old self).is_sound() { @is_sound() and has_aged(old self, self) }

    spec earlier = self
    @skip_toward(date)
    proof if (old self).is_sound() { aging_adds_up(old self, earlier, self) }
  }
}

pub fn Book.is_suspended(self, department: Str) -> Bool {
  @departments.get(department) is some(record) and record.is_suspended(@policy, @today)
}

// Goes to the next day on the agenda, or to `date` if that comes first.
fn Book.skip_toward(edit self, date: Date) {
  proved require @today < date
  claim @today <= date
  claim if (old self).is_sound() {
    @today > old @today
      and has_aged(old self, self)
      and suspends_from(old @today.day_number() + 1, old self, self)
  }

  claim has_same_links(old @ledger, @ledger)

  next = @agenda.take_next(date) else Review { day: date, forecasts: Set() }
  @today = next.day
  proof if (old self).is_sound() { prove @heeds_suspensions() }

  // Failures come first, since a suspension stops the links that would start on the same day.
  @judge_all(next.forecasts)
  spec judged = @ledger
  @review(next.forecasts)
  proof if (old self).is_sound() { skip_is_sound(old self, judged, self, next.forecasts) }
}

fn Book.judge_all(edit self, forecasts: Set<Name>) {
  claim has_same_links(old @ledger, @ledger)
  claim suspends_from(@today.day_number(), old self, self)
  claim if (old self).heeds_suspensions() {
    @heeds_suspensions() and @has_stopped(old @ledger, @ledger)
  }

  for id in forecasts {
    invariant if (old self).heeds_suspensions() {
      @heeds_suspensions() and @has_stopped(old @ledger, @ledger)
    }

    spec earlier = self
    @judge(id)
    proof if (old self).heeds_suspensions() { stops_add_up(old @ledger, earlier, self) }
  }
}

fn Book.review(edit self, forecasts: Set<Name>) {
  claim has_same_links(old @ledger, @ledger)
  claim if (old self).heeds_suspensions() { @heeds_suspensions() }
  claim @has_reviewed_all(forecasts, old @ledger)

  for id in forecasts {
    invariant if (old self).heeds_suspensions() { @heeds_suspensions() }
    invariant every other: Text {
      if forecasts.has(other) and not _rest.has(other) {
        @has_reviewed(other, old @ledger)
      } else {
        @ledger.forecasts.get(other) == (old @ledger).forecasts.get(other)
      }
    }

    @apply(id, :new_day(@is_suspended(@ledger.forecasts[id].department)))
  }
}

fn Book.review_on(edit self, date: Date?, forecast: Name) {
  claim @will_review(forecast, date)
  claim @agenda.includes(old @agenda)
  claim if (old @agenda).is_after(@today) { @agenda.is_after(@today) }

  if date is some(day) and day > @today { @agenda.add(day, forecast) }
}

// Applies an event that has passed its check, on the book's current day.
fn Book.carry_out(edit self, event: Event) {
  proved require if event is :forecast(new) { @ledger.other_spelling(new.department) is none }
  proved require if event is :reassign(move) { @ledger.other_spelling(move.department) is none }
  claim spellings_follow(event, old @ledger, @ledger)
  claim failures_follow(event, old self, self)
  claim links_follow(event, @today, old @ledger, @ledger)
  claim contracts_follow(event, old @ledger.contracts, @ledger.contracts)
  claim if event is :roll(_) { has_same_totals(old @ledger.contracts, @ledger.contracts) }
  claim if (old self).is_sound() { trades_follow(event, old self, self) }
  claim if (old self).is_sound() and event is :reassign(_) { has_same_cover(old self, self) }
  claim if event is :roll(roll) and (old self).has_links_for(roll) {
    answers_for_links(roll, old self, self)
  }

  match event {
    :forecast(new) => @add_forecast(new)
    :contract(new) => @ledger.add_contract(new.id, new.currency, new.amount, new.matures)
    :link(request) => @link(request)
    :delay(delay) => @delay(delay.forecast, delay.due)
    :roll(roll) => @roll(roll)
    :reassign(move) => @reassign(move.forecast, move.department)
    :resize(resize) => @resize(resize.forecast, resize.amount)
    :cancel(cancel) => @resize(cancel.forecast, @ledger.forecasts[cancel.forecast].invoiced)
    :invoice(invoice) => @pay(invoice)
    :close_out(closing) => {
      amount = @ledger.close_out(closing.contract)
      @note(:closed_out(closing.contract, amount))
    }
  }
}

fn Book.add_forecast(edit self, new: NewForecast) {
  proved require @ledger.other_spelling(new.department) is none

  @ledger.add_forecast(new.id, Forecast.new(new))
  @review_on(@policy.too_late_on(new.due), new.id)
}

fn Book.link(edit self, request: NewLink) {
  claim adds_links_from(@today, old @ledger, @ledger)
  claim is_answered(request, old self, @ledger)

  contract = @ledger.contracts[request.contract]
  forecast = @ledger.forecasts[request.forecast]
  starts = request.starts else @today
  proposal = Proposal {
    contract,
    forecast,
    amount: request.amount,
    starts,
    today: @today,
    is_suspended: @is_suspended(forecast.department),
    policy: @policy,
  }

  amount = proposal.qualifying_amount() catch reason { return @note(:rejected(request.id, reason)) }

  terms = Terms {
    id: request.id,
    contract: request.contract,
    matures: contract.matures,
    starts,
    amount,
  }

  if starts > @today {
    @waiting.get_or_insert(forecast.department, Agenda.new()).add(starts, request.forecast)
  }

  @ledger.add_link(request.forecast, terms)
  @link_ids.add(request.id)
  @review_on(starts, request.forecast)
  @review_on(@policy.breaks_on(terms.matures), request.forecast)
  @note(:linked(request.id, amount, request.amount))
  proof if (old self).is_sound() { link_is_sound(old self, self, request.forecast, terms) }
}

fn Book.delay(edit self, id: Name, due: Date) {
  claim has_same_links(old @ledger, @ledger)
  claim if (old self).is_sound() { is_delayed(id, due, old @ledger, self) }

  @apply(id, :delay(due))
  @judge(id)
}

// The currency moves before any link is judged, so what a rolled link loses is left on the new
// contract.
fn Book.roll(edit self, roll: Roll) {
  claim has_same_starts(old @ledger, @ledger)
  claim contracts_follow(:roll(roll), old @ledger.contracts, @ledger.contracts)
  claim if (old self).is_sound() { is_rolled(roll, old @ledger, self) }
  claim if (old self).has_links_for(roll) { answers_for_links(roll, old self, self) }

  transfers = @ledger.move_currency(roll)
  if transfers.is_empty() {
    @empty_rolls[roll.id] = @today
    @note(:nothing_rolled(roll.id))
  } else {
    @review_on(@policy.breaks_on(roll.maturity()), roll.forecast)
    @note_all(transfers.map(transfer => Decision.rolled(transfer)))
  }

  @pass_over(roll)
  spec moved = self
  prove if (old self).has_links_for(roll) { answers_for_links(roll, old self, moved) }
  proof if (old self).is_sound() { move_heeds_suspensions(roll, old self, moved) }
  @apply(roll.forecast, :roll(roll.due))
  proof if (old self).is_sound() { roll_is_sound(roll, old self, moved.ledger, self) }
  @judge(roll.forecast)
  proof if (old self).has_links_for(roll) { answers_last(roll, old self, moved, self) }
}

// Says which of the links that a roll names hold nothing, oldest first.
fn Book.pass_over(edit self, roll: Roll) {
  claim every link in @ledger.forecasts[roll.forecast].links {
    if link.held == 0 and roll.links is some(ids) and ids.has(link.terms.id) {
      @has_noted(:passed_over(roll.id, link.terms.id), old @journal.size)
    }
  }

  left_out = @ledger.forecasts[roll.forecast].passed_over_by(roll)
  for at, link in left_out {
    invariant @journal.size == old @journal.size + at
    invariant every earlier in 0..at {
      @journal[old @journal.size + earlier].decision == :passed_over(roll.id, left_out[earlier])
    }

    @note(:passed_over(roll.id, link))
  }
}

// The links that are waiting to start answer to the new department's suspensions, including one
// that has already begun.
fn Book.reassign(edit self, id: Name, department: Name) {
  proved require @ledger.other_spelling(department) is none
  claim has_same_links(old @ledger, @ledger) and settles_spelling(department, old @ledger, @ledger)
  claim if (old self).is_sound() { is_reassigned(id, department, old self, self) }
  claim if (old self).is_sound() { has_same_cover(old self, self) }

  from = @ledger.forecasts[id].department
  if from == department { return }

  @note(:reassigned(id, from, department))
  @ledger.reassign(id, department)
  spec moved = @ledger
  proof if (old self).is_sound() { latest_suspension_bars(old self, department) }
  if @departments.get(department)?.last_suspended is some(since) {
    @apply(id, :suspension(@policy.suspended_through(since)))
  }

  @add_waiting(id)
  proof if (old self).is_sound() { reassignment_is_sound(id, department, old self, moved, self) }
}

// Lets the next suspension of a trade's department find the links that are waiting to start.
fn Book.add_waiting(edit self, id: Name) {
  claim @has_listed(id, old self, @ledger.forecasts[id].links.size)

  trade = @ledger.forecasts[id]
  for at, link in trade.links {
    invariant @has_listed(id, old self, at)

    if link.held == 0 or link.has_started(@today) { continue }
    @waiting.get_or_insert(trade.department, Agenda.new()).add(link.terms.starts, id)
  }
}

// The forecast is judged before anything is released, so that if it suspends its department, the
// links that can no longer start are the first to go. The journal still has the releases first.
fn Book.resize(edit self, id: Name, size: Units) {
  claim has_same_links(old @ledger, @ledger)
  claim if (old self).is_sound() { is_resized(id, size, old @ledger, self) }
  claim failures_follow_resize(id, size, old self, self)

  trade = @ledger.forecasts[id]
  if size > trade.expected and @renew(id) { return @apply(id, :renewal(size)) }

  verdict = @count_failure(id, trade.failure_with(size, trade.invoiced, @policy, @today))
  @apply(id, :resize(size))
  @note_all(verdict)
}

// Lets a forecast that has failed fail once more. Returns false if it already could.
fn Book.renew(edit self, id: Name) -> Bool {
  edit failed = @failed_forecasts.get(id) else return false
  if failed.is_renewed { return false }
  failed.is_renewed = true
  true
}

// Only a final invoice can fail a forecast. It's a shrink, and so is judged first too.
fn Book.pay(edit self, invoice: Invoice) {
  claim has_same_links(old @ledger, @ledger)
  claim if (old self).is_sound() { is_invoiced(invoice, old @ledger, self) }

  id = invoice.forecast
  if invoice.id is some(invoice_id) { @invoice_ids.add((id, invoice_id)) }
  if not invoice.is_final { return @apply(id, :invoice(invoice.amount)) }

  trade = @ledger.forecasts[id]
  total = trade.invoiced + invoice.amount
  verdict = @count_failure(id, trade.failure_with(total, total, @policy, @today))
  spec stopped = @ledger
  @apply(id, :invoice(invoice.amount))
  spec paid = @ledger.forecasts[id]
  @apply(id, :resize(total))
  proof if (old self).is_sound() {
    cancel_keeps_payment(
      stopped.forecasts[id],
      paid,
      @ledger.forecasts[id],
      invoice.amount,
      @policy,
      @today,
    )
  }

  prove if (old self).is_sound() { is_paid(invoice, stopped, self) }
  @note_all(verdict)
}

fn Book.apply(edit self, forecast: Name, change: Change) {
  claim has_same_links(old @ledger, @ledger)
  claim is_applied(change, forecast, old @ledger, @ledger, @policy, @today)
  claim if (old self).heeds_suspensions() { @heeds_suspensions() }

  for movement in @ledger.apply(forecast, change, @policy, @today) { @note(:moved(movement)) }
}

fn Book.judge(edit self, id: Name) {
  claim has_same_links(old @ledger, @ledger)
  claim suspends_from(@today.day_number(), old self, self)
  claim if (old self).heeds_suspensions() {
    @heeds_suspensions() and @has_stopped(old @ledger, @ledger)
  }

  @note_all(@count_failure(id, @ledger.forecasts[id].failure(@policy, @today)))
}

// Counts a failed forecast against its department, and returns what the journal should say of it.
// One that has failed before counts only if it's been renewed since, and has shrunk.
fn Book.count_failure(edit self, id: Name, failure: Failure?) -> List<Decision> {
  claim is_counted(id, failure, old self, self)
  claim suspends_from(@today.day_number(), old self, self)
  claim has_same_links(old @ledger, @ledger)
  claim if (old self).heeds_suspensions() {
    @heeds_suspensions() and @has_stopped(old @ledger, @ledger)
  }

  why = failure else return []
  earlier = @failed_forecasts.get(id)
  if earlier is some(failed) and not (failed.is_renewed and why == :shrank) { return [] }
  @failed_forecasts[id] = Failed { count: (earlier?.count else 0) + 1 }

  name = @ledger.forecasts[id].department
  edit department = @departments.get_or_insert(name, Department.new())
  if not department.count_failure(@policy, @today) { return [:failed(id, why)] }

  spec suspended = self
  broken = @stop_waiting(name)
  proof if (old self).heeds_suspensions() { suspension_is_heeded(old self, suspended, self, name) }

  verdict: List<Decision> = [:failed(id, why), :suspended(name)]
  verdict + broken.map(movement => Decision.moved(movement))
}

// Breaks the links that are waiting to start during a suspension that begins today. Their days are
// then forgotten, so the next suspension has none of this work to do again.
fn Book.stop_waiting(edit self, department: Name) -> List<Movement> {
  claim has_same_links(old @ledger, @ledger)
  claim is_sweep(department, old self, self)

  last_day = @policy.suspended_through(@today)
  edit waiting = @waiting.get(department) else return []
  trades = waiting.take_all(last_day)

  var movements = List<Movement>()
  for id in trades {
    invariant every other: Text {
      if trades.has(other) and not _rest.has(other) and (old self).owns(department, other) {
        @has_swept(other, department, old @ledger)
      } else {
        @ledger.forecasts.get(other) == (old @ledger).forecasts.get(other)
      }
    }

    if @ledger.forecasts[id].department != department { continue }  // It's been reassigned.
    movements += @ledger.apply(id, :suspension(last_day), @policy, @today)
  }

  movements
}

fn Book.note(edit self, take decision: Decision) { @journal.push(Entry { on: @today, decision }) }

fn Book.note_all(edit self, take decisions: List<Decision>) {
  for decision in take decisions { @note(decision) }
}
