// The words in which a Book's promises to its users are written.
//
// A name such as `book_follows_roll` says that the thing it begins with changed just as the event
// asks. It builds on `ledger_follows_roll`, and that on `trade_follows_roll`. A roll's "transfer"
// is its first step alone, which puts the links on the new contract before any is judged.
part of hedges

// ---- A sound book

// What's true of a book between calls. Its helpers break this while they work through a day, so it
// can't be a claim on the type itself.
pub spec fn Book.is_sound(self) -> Bool {
  @agenda.is_after(@today) and @heeds_suspensions() and every id: Text {
    every at: Int { @is_sound_at(id, at) }
  }
}

spec fn Book.is_sound_at(self, id: Str, at: Int) -> Bool {
  trade = @ledger.forecasts.get(id) else return true
  link = trade.links.get(at) else return true

  // A link that's too far from its trade's payment holds nothing.
  (link.held == 0 or not trade.is_too_far(link.terms.matures, @policy, @today))
    // Its dates let what it holds pay for the trade, on the day that the payment is expected.
    and (link.held == 0 or can_settle(link, @policy, trade.expected_on(@today)))
    // It starts by the day that its contract matures, and hasn't been rolled too often.
    and (link.held == 0 or not link.terms.is_ruled_out(@policy))
    // The agenda has the days on which it starts, and would break if its trade were unpaid.
    and @will_review(id, link.terms.starts)
    and @will_review(id, @policy.breaks_on(link.terms.matures))
}

// This part of soundness also holds partway through a day.
spec fn Book.heeds_suspensions(self) -> Bool {
  @knows_suspensions() and every id: Text {
    every at: Int { @heeds_suspensions_at(id, at) }
  }
}

spec fn Book.heeds_suspensions_at(self, id: Str, at: Int) -> Bool {
  trade = @ledger.forecasts.get(id) else return true
  link = trade.links.get(at) else return true
  if link.held == 0 or link.terms.starts <= @today { return true }

  // No link holds anything while its first day is still to come and lies within a suspension.
  not @was_suspended(trade.department, link.terms.starts)
    // The next suspension will find it.
    and @waiting.has(trade.department, link.terms.starts, id)
}

// ---- Which events are mistakes

// The event's new id is free, its other ids are known, its dates and amounts are possible, and it
// doesn't spell a department in a second way.
spec fn Book.makes_sense(self, on: Date, event: Event) -> Bool {
  trades = @ledger.forecasts
  contracts = @ledger.contracts
  match event {
    :forecast(new) => not trades.has(new.id) and on <= new.due and @is_well_spelled(new.department)
    :contract(new) => not contracts.has(new.id) and on <= new.matures
    :link(request) => not @link_ids.has(request.id)
      and contracts.has(request.contract)
      and trades.has(request.forecast)
    :delay(delay) => trades.has(delay.forecast) and on <= delay.due
    :roll(roll) => not contracts.has(roll.id)
      and trades.get(roll.forecast) is some(trade)
      and on <= roll.due
      and on <= (roll.matures else roll.due)
      and if roll.links is some(ids) { is_choice(ids, trade) } else { true }
    :reassign(reassignment) =>
      trades.has(reassignment.forecast) and @is_well_spelled(reassignment.department)
    :resize(resize) =>
      trades.get(resize.forecast) is some(trade) and trade.invoiced <= resize.amount
    :invoice(invoice) => trades.get(invoice.forecast) is some(trade)
      and not (invoice.id is some(id) and @invoice_ids.has((invoice.forecast, id)))
      and trade.invoiced + invoice.amount <= Int.max_value()
    :cancel(cancel) => trades.has(cancel.forecast)
    :close_out(closing) => contracts.has(closing.contract)
  }
}

spec fn Book.is_well_spelled(self, department: Str) -> Bool {
  every _, name in @ledger.spellings { not is_respelling(department, name) }
}

// These are the ids of one or more of the trade's links, and none is repeated.
spec fn is_choice(ids: [Name], trade: Forecast) -> Bool {
  ids.size > 0 and every at, id in ids {
    not ids[..at].has(id) and trade.links.any(link => link.terms.id == id)
  }
}

// ---- What time does

// The book after time has passed up to `date`, and before any further event.
spec fn Book.brought_to(self, date: Date) -> Book fails Mistake {
  var book = self
  book.advance_to(date)
  book
}

// Time alone breaks exactly the links that drift too far, and those that were to start on a day
// for which their department is by then suspended. It changes nothing else about a trade.
spec fn has_aged(before: Book, after: Book) -> Bool {
  every id: Text { has_trade_aged(id, before, after) }
}

spec fn has_trade_aged(id: Str, before: Book, after: Book) -> Bool {
  was = before.ledger.forecasts.get(id) else return not after.ledger.forecasts.has(id)
  now = after.ledger.forecasts.get(id) else return false
  is_same_trade(was, now)
    and has_same_amounts(was, now)
    and now.due == was.due
    and now.links.size == was.links.size
    and every at in 0..was.links.size { has_link_aged(was, now, at, before, after) }
}

spec fn has_link_aged(was: Forecast, now: Forecast, at: Int, before: Book, after: Book) -> Bool {
  link = was.links.get(at) else return false
  aged = now.links.get(at) else return false
  terms = link.terms
  is_stopped = before.today < terms.starts and after.was_suspended(was.department, terms.starts)
  breaks = is_stopped or was.is_too_far(terms.matures, after.policy, after.today)
  aged.terms == terms
    and aged.settled == link.settled
    and aged.held == if breaks { 0 } else { link.held }
}

// ---- What each event does to the trades

// An event does what it says to the trade that it names. If it brings a suspension, the links that
// this bars break too, and before a shrink releases anything. It does nothing else to any trade.
spec fn trades_follow(event: Event, before: Book, after: Book) -> Bool {
  match event {
    :forecast(new) => ledger_follows_forecast(new, before.ledger, after.ledger)
    :link(request) => ledger_follows_link(request, before, after.ledger)
    :delay(delay) => book_follows_delay(delay.forecast, delay.due, before.ledger, after)
    :roll(roll) => book_follows_roll(roll, before.ledger, after)
    :reassign(reassignment) =>
      book_follows_reassignment(reassignment.forecast, reassignment.department, before, after)
    :resize(resize) => book_follows_resize(resize.forecast, resize.amount, before.ledger, after)
    :cancel(cancel) => before.ledger.forecasts.get(cancel.forecast) is some(trade)
      and book_follows_resize(cancel.forecast, trade.invoiced, before.ledger, after)
    :invoice(invoice) => book_follows_invoice(invoice, before.ledger, after)
    :contract(_) | :close_out(_) => identical(after.ledger.forecasts, before.ledger.forecasts)
  }
}

spec fn ledger_follows_forecast(new: NewForecast, before: Ledger, after: Ledger) -> Bool {
  keeps_others(new.id, before, after)
    and not before.forecasts.has(new.id)
    and after.forecasts.get(new.id) is some(trade)
    and trade.department == new.department
    and trade.currency == new.currency
    and trade.due == new.due
    and trade.expected == new.amount
    and trade.invoiced == 0
    and trade.links.is_empty()
}

// A request adds one link for the part that qualifies, if any does, on the terms that it asked for.
spec fn ledger_follows_link(request: NewLink, before: Book, after: Ledger) -> Bool {
  amount = qualifying_part(request, before)
  if amount == 0 { return identical(after, before.ledger) }

  keeps_others(request.forecast, before.ledger, after)
    and before.ledger.forecasts.get(request.forecast) is some(was)
    and after.forecasts.get(request.forecast) is some(now)
    and now.links.last() is some(link)
    and gained_link(was, now, link.terms)
    and link.terms.id == request.id
    and link.terms.contract == request.contract
    and link.terms.starts == (request.starts else before.today)
    and link.terms.amount == amount
    and link.terms.rolls == 0
}

// How much of a request qualifies as a hedge, which is 0 if it has to be turned down.
spec fn qualifying_part(request: NewLink, book: Book) -> Int {
  contract = book.ledger.contracts.get(request.contract) else return 0
  trade = book.ledger.forecasts.get(request.forecast) else return 0
  starts = request.starts else book.today
  is_allowed = book.today <= starts
    and starts <= contract.matures
    and (starts <= trade.due or starts == book.today)
    and contract.currency == trade.currency
    and not trade.is_too_far(contract.matures, book.policy, book.today)
    and not book.is_suspended(trade.department)
  room = trade.expected - trade.invoiced - trade.links.sum(link => link.held)
  if is_allowed {
    min(request.amount, min(contract.amount - contract.linked, room))
  } else {
    0
  }
}

// The payment moved, and then any suspension that this brought stopped its links.
spec fn book_follows_delay(id: Str, due: Date, before: Ledger, after: Book) -> Bool {
  any delayed: Ledger {
    is_applied(:delay(due), id, before, delayed, after.policy, after.today)
      and after.has_stopped(delayed, after.ledger)
  }
}

// The same for a roll, whose currency also went to its new contract.
spec fn book_follows_roll(roll: Roll, before: Ledger, after: Book) -> Bool {
  before.forecasts.get(roll.forecast) is some(trade)
    and deals_follow_transfer(roll, trade, before.contracts, after.ledger.contracts)
    and any rolled: Ledger {
      ledger_follows_roll(roll, before, rolled, after.policy, after.today)
        and after.has_stopped(rolled, after.ledger)
    }
}

spec fn ledger_follows_roll(
  roll: Roll,
  before: Ledger,
  after: Ledger,
  policy: Policy,
  today: Date,
) -> Bool {
  keeps_others(roll.forecast, before, after)
    and before.forecasts.get(roll.forecast) is some(was)
    and after.forecasts.get(roll.forecast) is some(now)
    and trade_follows_roll(roll, was, now, policy, today)
}

// The trade changed hands, and then lost exactly the links that its new department's suspension
// bars. No failure or suspension was added, moved or taken away. Naming its own department
// changes nothing at all.
spec fn book_follows_reassignment(id: Str, department: Str, before: Book, after: Book) -> Bool {
  if before.owns(department, id) { return identical(after, before) }

  identical(after.departments, before.departments)
    and identical(after.failed_forecasts, before.failed_forecasts)
    and any handed_over: Ledger {
      has_changed_hands(id, department, before.ledger, handed_over)
        and after.has_stopped(handed_over, after.ledger)
    }
}

// Any suspension stopped its links first, and then the trade was resized.
spec fn book_follows_resize(id: Str, size: Units, before: Ledger, after: Book) -> Bool {
  any stopped: Ledger {
    after.has_stopped(before, stopped)
      and is_applied(:resize(size), id, stopped, after.ledger, after.policy, after.today)
  }
}

// The same for an invoice.
spec fn book_follows_invoice(invoice: Invoice, before: Ledger, after: Book) -> Bool {
  any stopped: Ledger {
    after.has_stopped(before, stopped) and ledger_follows_invoice(invoice, stopped, after)
  }
}

spec fn ledger_follows_invoice(invoice: Invoice, before: Ledger, after: Book) -> Bool {
  keeps_others(invoice.forecast, before, after.ledger)
    and before.forecasts.get(invoice.forecast) is some(was)
    and after.ledger.forecasts.get(invoice.forecast) is some(now)
    and is_same_trade(was, now)
    and only_shrank(was.links, now.links)
    and is_payment(was, now, invoice.amount, after.policy, after.today)
    and now.expected
      == if invoice.is_final { now.invoiced } else { max(was.expected, now.invoiced) }
}

// ---- What an event does to contracts, links' terms, spellings and invoice ids

// A contract is entered as it was recorded, and once only. After that a close-out lowers its amount
// to what's linked, a roll may lower it too, and nothing else changes it. `book_follows_roll` gives
// a roll's exact amounts.
spec fn contracts_follow(
  event: Event,
  before: Map<Name, Contract>,
  after: Map<Name, Contract>,
) -> Bool {
  every id: Text {
    was = deal_of(before, id)
    now = deal_of(after, id)
    match event {
      :contract(new) if new.id == id => was is none
        and now == Deal { currency: new.currency, matures: new.matures, amount: new.amount }
      :close_out(closing) if closing.contract == id => was is some(deal)
        and after.get(id) is some(contract)
        and contract.linked <= deal.amount
        and now == Deal { ..deal, amount: contract.linked }
      :roll(roll) if roll.id == id => was is none
      :roll(_) if was is some(deal) => now is some(rest)
        and rest.amount <= deal.amount
        and rest == Deal { ..deal, amount: rest.amount }
      else => now == was
    }
  }
}

// A roll adds no link and redates none. Any other event leaves every link's terms alone, and a link
// that it adds starts on its date or later.
spec fn links_follow(event: Event, on: Date, before: Ledger, after: Ledger) -> Bool {
  if event is :roll(_) {
    has_same_starts(before, after)
  } else {
    adds_links_from(on, before, after)
  }
}

// The known spellings are exactly those of the departments that events have named.
spec fn spellings_follow(event: Event, before: Ledger, after: Ledger) -> Bool {
  match event {
    :forecast(new) => settles_spelling(new.department, before, after)
    :reassign(reassignment) => settles_spelling(reassignment.department, before, after)
    else => identical(after.spellings, before.spellings)
  }
}

// An invoice's id was new to its forecast, and is now known. No other id comes or goes.
spec fn invoice_ids_follow(event: Event, before: Book, after: Book) -> Bool {
  every key: (Name, Name) {
    if event is :invoice(invoice) and invoice.forecast == key.0 and invoice.id == key.1 {
      after.invoice_ids.has(key) and not before.invoice_ids.has(key)
    } else {
      after.invoice_ids.has(key) == before.invoice_ids.has(key)
    }
  }
}

// ---- Failures

spec fn Book.owns(self, department: Str, id: Str) -> Bool {
  @ledger.forecasts.get(id) is some(trade) and trade.department == department
}

spec fn Book.failure_count(self, department: Str) -> Int {
  if @departments.get(department) is some(record) { record.failures.size } else { 0 }
}

spec fn Book.times_failed(self, id: Str) -> Int {
  if @failed_forecasts.get(id) is some(failed) { failed.count } else { 0 }
}

// The forecast has never failed, or a resize has renewed it since it last did.
spec fn Book.may_fail(self, id: Str) -> Bool {
  if @failed_forecasts.get(id) is some(failed) { failed.may_fail } else { true }
}

spec fn keeps_failures(before: Book, after: Book) -> Bool {
  every name: Text { after.failure_count(name) >= before.failure_count(name) }
    and every id: Text { after.times_failed(id) >= before.times_failed(id) }
}

// Each forecast has failed once more at most, and only if `may_fail` allowed it. None was renewed.
spec fn none_fails_twice(before: Book, after: Book) -> Bool {
  every id: Text {
    if after.times_failed(id) == before.times_failed(id) {
      after.may_fail(id) == before.may_fail(id)
    } else {
      after.times_failed(id) == before.times_failed(id) + 1
        and before.may_fail(id)
        and not after.may_fail(id)
    }
  }
}

spec fn failures_follow(event: Event, before: Book, after: Book) -> Bool {
  match event {
    :resize(resize) => failures_follow_resize(resize.forecast, resize.amount, before, after)
    :cancel(cancel) => before.ledger.forecasts.get(cancel.forecast) is some(trade)
      and failures_follow_resize(cancel.forecast, trade.invoiced, before, after)
      and none_fails_twice(before, after)
    else => none_fails_twice(before, after)
  }
}

// A resize that enlarges a forecast that may not fail renews it, and fails none. No other resize
// renews any.
spec fn failures_follow_resize(id: Str, size: Int, before: Book, after: Book) -> Bool {
  trade = before.ledger.forecasts.get(id) else return false
  if not before.may_fail(id) and size > trade.expected {
    return every other: Text {
      after.times_failed(other) == before.times_failed(other)
        and after.may_fail(other) == (before.may_fail(other) or other == id)
    }
  }

  // Unless the policy excuses any shrink, a forecast that may fail can't come to nothing for free.
  must_fail = size == 0 and before.may_fail(id) and before.policy.max_shrink_percent < 100
  none_fails_twice(before, after)
    and (not must_fail
      or after.failure_count(trade.department) == before.failure_count(trade.department) + 1)
}

// ---- Suspensions

spec fn Book.was_suspended(self, department: Str, day: Date) -> Bool {
  @departments.get(department) is some(record) and record.was_suspended(@policy, day)
}

// The day is still to come, and the department is already suspended for it.
spec fn Book.is_barred(self, department: Str, day: Date) -> Bool {
  day > @today and @was_suspended(department, day)
}

// Exactly the links whose first days this book bars were broken, and nothing else changed.
spec fn Book.has_stopped(self, before: Ledger, after: Ledger) -> Bool {
  every id: Text { @has_stopped_trade(id, before, after) }
}

spec fn Book.has_stopped_trade(self, id: Str, before: Ledger, after: Ledger) -> Bool {
  was = before.forecasts.get(id) else return not after.forecasts.has(id)
  after.forecasts.get(id) is some(now)
    and is_stop(was, now, starts => @is_barred(was.department, starts))
}

// No suspension was lifted, and any new one began on day number `first` or later.
spec fn suspends_from(first: Int, before: Book, after: Book) -> Bool {
  every name: Text {
    every day: Date {
      after.was_suspended(name, day) == before.was_suspended(name, day)
        or (after.was_suspended(name, day) and day.day_number() >= first)
    }
  }
}

// If a department's suspension lasted from one book's day to the other's, it gained no link, and
// each that was to start in between holds nothing and has settled nothing since.
spec fn respects_suspension(id: Str, before: Book, after: Book) -> Bool {
  was = before.ledger.forecasts.get(id) else return true
  department = before.departments.get(was.department) else return true
  if not department.is_suspended(before.policy, after.today) { return true }

  after.ledger.forecasts.get(id) is some(now)
    and now.links.size == was.links.size
    and every at, link in was.links {
      if before.today < link.terms.starts and link.terms.starts <= after.today {
        now.links[at].held == 0 and now.links[at].settled == link.settled
      }
    }
}

// ---- The journal

// The journal only grows.
spec fn keeps_journal(before: Book, after: Book) -> Bool {
  after.journal.size >= before.journal.size
    and every at in 0..before.journal.size { identical(after.journal[at], before.journal[at]) }
}

// The journal has this decision at position `first` or later.
spec fn Book.has_noted(self, decision: Decision, first: Int) -> Bool {
  any at in 0..@journal.size { at >= first and @journal[at].decision == decision }
}

// Each link that the roll names is now on the roll's contract, or else the journal has a new line
// that passes it over.
spec fn named_links_rolled_or_reported(roll: Roll, before: Book, after: Book) -> Bool {
  ids = roll.links else return true
  every id in ids {
    (after.ledger.forecasts.get(roll.forecast) is some(trade)
        and trade.links.any(link => link.terms.id == id and link.terms.contract == roll.id))
      or after.has_noted(:passed_over(roll.id, id), before.journal.size)
  }
}
