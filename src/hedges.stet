// The library's front door. A Book takes a history, one event at a time, and applies the policy.
part promises

import time { Date }
import ./agenda { Agenda }
import ./departments { Department }
import ./events { Event, Invoice, NewForecast, NewLink }
import ./forecasts {
  Change, Forecast, cancel_keeps_payment, gained_link, is_payment, is_same_trade,
}
import ./journal { Decision, Entry }
import ./ledger {
  Contract, Deal, Ledger, adds_links_from, deal_of, has_same_contracts, has_same_links, is_applied,
  keeps_others,
}
import ./links { Terms, only_shrank }
import ./policy { Policy }
import ./proposals { Proposal }
import ./units { Name, Units }

// An event that can't be part of the history. A link that merely doesn't qualify isn't a mistake,
// and is noted in the journal instead.
pub type Mistake =
  | out_of_order(latest: Date)
  | duplicate(id: Name)
  | unknown_forecast(id: Name)
  | unknown_contract(id: Name)
  | already_past(date: Date)
  | below_invoiced(invoiced: Units)
  | too_large

Mistake is Shown {
  fn text(self) -> Text {
    match self {
      :out_of_order(latest) => "the history has already reached {latest}"
      :duplicate(id) => "the id {id} is already in use"
      :unknown_forecast(id) => "there's no forecast called {id}"
      :unknown_contract(id) => "there's no contract called {id}"
      :already_past(date) => "{date} is before the event's own date"
      :below_invoiced(invoiced) => "{invoiced} has already been invoiced"
      :too_large => "the invoices add up to more than {Int.max_value()}"
    }
  }
}

pub type Book {
  pub readonly policy: Policy,
  pub readonly today: Date = Date { year: 0, month: 1, day: 1 },
  pub readonly ledger: Ledger = Ledger.new(),
  pub readonly departments: Map<Name, Department> = Map(),  // Those with a failed forecast.
  pub readonly journal: List<Entry> = [],
  link_ids: Set<Name> = Set(),
  failed_forecasts: Set<Name> = Set(),
  agenda: Agenda = Agenda.new(),
}
  claim every method except [record, carry_out] {
    has_same_contracts(old @ledger.contracts, @ledger.contracts)
  }

pub fn Book.new(take policy: Policy) -> Book { Book { policy } }

// Events come in date order, and those of one day take effect in the order that they're recorded.
pub fn Book.record(edit self, on: Date, event: Event) fails Mistake {
  claim if fails { identical(self, old self) } else { @today == on and on >= old @today }

  // A new link never takes effect in the past, and an existing one is never redated.
  claim adds_links_from(on, old @ledger, @ledger)
  claim if succeeds {
    contracts_follow(event, old @ledger.contracts, @ledger.contracts)
  }

  claim if succeeds { trades_follow(event, (old self).brought_to(on), @ledger) }

  @check(on, event)
  @advance_to(on)
  @carry_out(event)
}

// Lets time pass, which it never does backward. What falls due on a day happens before its events.
pub fn Book.advance_to(edit self, date: Date) fails Mistake {
  claim fails == (date < old @today)
  claim if fails { identical(self, old self) } else { @today == date }
  claim has_same_links(old @ledger, @ledger)

  if date < @today { fail :out_of_order(@today) }
  while @agenda.take_next(date) is some(next) {
    @today = next.day
    @review(next.forecasts)
  }

  @today = date
}

pub fn Book.is_suspended(self, department: Str) -> Bool {
  @departments.get(department) is some(record) and record.is_suspended(@policy, @today)
}

fn Book.review(edit self, forecasts: Set<Name>) {
  claim has_same_links(old @ledger, @ledger)

  // Failures come first, since a suspension stops the links that would start on the same day.
  for id in forecasts { @judge(id) }
  for id in forecasts {
    @change(id, :new_day(@is_suspended(@ledger.forecasts[id].department)))
  }
}

fn Book.review_on(edit self, date: Date?, forecast: Name) {
  if date is some(day) and day > @today { @agenda.add(day, forecast) }
}

fn Book.check(self, on: Date, event: Event) fails Mistake {
  match event {
    :forecast(new) => {
      if @ledger.forecasts.has(new.id) { fail :duplicate(new.id) }
      if new.due < on { fail :already_past(new.due) }
    }
    :contract(new) => {
      if @ledger.contracts.has(new.id) { fail :duplicate(new.id) }
      if new.matures < on { fail :already_past(new.matures) }
    }
    :link(request) => {
      if @link_ids.has(request.id) { fail :duplicate(request.id) }
      _ = @contract(request.contract)
      _ = @forecast(request.forecast)
    }
    :delay(delay) => {
      _ = @forecast(delay.forecast)
      if delay.due < on { fail :already_past(delay.due) }
    }
    :resize(resize) => {
      invoiced = @forecast(resize.forecast).invoiced
      if resize.amount < invoiced { fail :below_invoiced(invoiced) }
    }
    :invoice(invoice) => {
      invoiced = @forecast(invoice.forecast).invoiced
      if invoiced.checked_add(invoice.amount) is none { fail :too_large }
    }
    :cancel(cancel) => _ = @forecast(cancel.forecast)
    :close_out(closing) => _ = @contract(closing.contract)
  }
}

fn Book.forecast(self, id: Name) -> read Forecast fails Mistake {
  @ledger.forecasts.get(id) else fail :unknown_forecast(id)
}

fn Book.contract(self, id: Name) -> read Contract fails Mistake {
  @ledger.contracts.get(id) else fail :unknown_contract(id)
}

// Applies an event that has passed its check, on the book's current day.
fn Book.carry_out(edit self, event: Event) {
  claim adds_links_from(@today, old @ledger, @ledger)
  claim contracts_follow(event, old @ledger.contracts, @ledger.contracts)
  claim trades_follow(event, old self, @ledger)

  match event {
    :forecast(new) => @add_forecast(new)
    :contract(new) => @ledger.add_contract(new.id, new.currency, new.amount, new.matures)
    :link(request) => @link(request)
    :delay(delay) => @change(delay.forecast, :delay(delay.due))
    :resize(resize) => @change(resize.forecast, :resize(resize.amount))
    :cancel(cancel) => @cancel_rest(cancel.forecast)
    :invoice(invoice) => @pay(invoice)
    :close_out(closing) => {
      amount = @ledger.close_out(closing.contract)
      @note(:closed_out(closing.contract, amount))
    }
  }
}

fn Book.add_forecast(edit self, new: NewForecast) {
  @ledger.add_forecast(new.id, Forecast.new(new))
  @review_on(@policy.too_late_on(new.due), new.id)
}

fn Book.link(edit self, request: NewLink) {
  claim adds_links_from(@today, old @ledger, @ledger)
  claim is_answered(request, old self, @ledger)

  contract = @ledger.contracts[request.contract]
  forecast = @ledger.forecasts[request.forecast]
  starts = request.starts else @today
  proposal = Proposal {
    contract,
    forecast,
    amount: request.amount,
    starts,
    today: @today,
    is_suspended: @is_suspended(forecast.department),
    policy: @policy,
  }

  amount = proposal.qualifying_amount() catch reason { return @note(:rejected(request.id, reason)) }

  terms = Terms {
    id: request.id,
    contract: request.contract,
    matures: contract.matures,
    starts,
    amount,
  }

  @ledger.add_link(request.forecast, terms)
  @link_ids.add(request.id)
  @review_on(starts, request.forecast)
  @review_on(@policy.breaks_on(terms.matures), request.forecast)
  @note(:linked(request.id, amount, request.amount))
}

fn Book.pay(edit self, invoice: Invoice) {
  claim has_same_links(old @ledger, @ledger)
  claim is_paid(invoice, old self, @ledger)

  @change(invoice.forecast, :invoice(invoice.amount))
  if invoice.is_final {
    spec paid = @ledger.forecasts[invoice.forecast]
    @cancel_rest(invoice.forecast)
    proof cancel_keeps_payment(
      old @ledger.forecasts[invoice.forecast],
      paid,
      @ledger.forecasts[invoice.forecast],
      invoice.amount,
      @policy,
      @today,
    )
  }
}

fn Book.cancel_rest(edit self, forecast: Name) {
  claim has_same_links(old @ledger, @ledger)
  claim is_applied(
    :resize(old @ledger.forecasts[forecast].invoiced),
    forecast,
    old @ledger,
    @ledger,
    @policy,
    @today,
  )

  @change(forecast, :resize(@ledger.forecasts[forecast].invoiced))
}

fn Book.change(edit self, forecast: Name, change: Change) {
  claim has_same_links(old @ledger, @ledger)
  claim is_applied(change, forecast, old @ledger, @ledger, @policy, @today)

  for movement in @ledger.apply(forecast, change, @policy, @today) { @note(:moved(movement)) }
  @judge(forecast)
}

// Counts a failed forecast against its department. Each forecast counts only once.
fn Book.judge(edit self, id: Name) {
  if @failed_forecasts.has(id) { return }
  why = @ledger.forecasts[id].failure(@policy, @today) else return
  @failed_forecasts.add(id)
  @note(:failed(id, why))

  name = @ledger.forecasts[id].department
  edit department = @departments.get_or_insert(name, Department.new())
  if department.count_failure(@policy, @today) { @note(:suspended(name)) }
}

fn Book.note(edit self, take decision: Decision) { @journal.push(Entry { on: @today, decision }) }
