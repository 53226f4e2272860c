// What each kind of event does, once it has passed its check.
part of hedges

// The book has already been brought to the event's day.
fn Book.carry_out(edit self, event: Event) {
  proved require if event is :forecast(new) { @ledger.other_spelling(new.department) is none }
  proved require if event is :reassign(reassignment) {
    @ledger.other_spelling(reassignment.department) is none
  }

  claim spellings_follow(event, old @ledger, @ledger)
  claim failures_follow(event, old self, self)
  claim links_follow(event, @today, old @ledger, @ledger)
  claim contracts_follow(event, old @ledger.contracts, @ledger.contracts)
  claim if event is :roll(_) { has_same_totals(old @ledger.contracts, @ledger.contracts) }
  claim if (old self).is_sound() { trades_follow(event, old self, self) }
  claim if (old self).is_sound() and event is :reassign(_) { has_same_cover(old self, self) }
  claim if event is :roll(roll) and (old self).has_named_links(roll) {
    named_links_rolled_or_reported(roll, old self, self)
  }

  match event {
    :forecast(new) => @add_forecast(new)
    :contract(new) => @ledger.add_contract(new.id, new.currency, new.amount, new.matures)
    :link(request) => @link(request)
    :delay(delay) => @delay(delay.forecast, delay.due)
    :roll(roll) => @roll(roll)
    :reassign(reassignment) => @reassign(reassignment.forecast, reassignment.department)
    :resize(resize) => @resize(resize.forecast, resize.amount)
    :cancel(cancel) => @resize(cancel.forecast, @ledger.forecasts[cancel.forecast].invoiced)
    :invoice(invoice) => @pay(invoice)
    :close_out(closing) => {
      amount = @ledger.close_out(closing.contract)
      @note(:closed_out(closing.contract, amount))
    }
  }
}

fn Book.add_forecast(edit self, new: NewForecast) {
  proved require @ledger.other_spelling(new.department) is none

  @ledger.add_forecast(new.id, Forecast.new(new))
  @review_on(@policy.too_late_on(new.due), new.id)
}

fn Book.link(edit self, request: NewLink) {
  claim adds_links_from(@today, old @ledger, @ledger)
  claim ledger_follows_link(request, old self, @ledger)

  contract = @ledger.contracts[request.contract]
  forecast = @ledger.forecasts[request.forecast]
  starts = request.starts else @today
  proposal = Proposal {
    contract,
    forecast,
    amount: request.amount,
    starts,
    today: @today,
    is_suspended: @is_suspended(forecast.department),
    policy: @policy,
  }

  amount = proposal.qualifying_amount() catch reason { return @note(:rejected(request.id, reason)) }

  terms = Terms {
    id: request.id,
    contract: request.contract,
    matures: contract.matures,
    starts,
    amount,
  }

  @waiting.add(forecast.department, starts, request.forecast, @today)
  @ledger.add_link(request.forecast, terms)
  @link_ids.add(request.id)
  @review_on(starts, request.forecast)
  @review_on(@policy.breaks_on(terms.matures), request.forecast)
  @note(:linked(request.id, amount, request.amount))
  proof if (old self).is_sound() { link_is_sound(old self, self, request.forecast, terms) }
}

fn Book.delay(edit self, id: Name, due: Date) {
  claim has_same_links(old @ledger, @ledger)
  claim if (old self).is_sound() { book_follows_delay(id, due, old @ledger, self) }

  @apply(id, :delay(due))
  @judge(id)
}

// The currency moves before any link is judged, so what a rolled link loses is left on the new
// contract.
fn Book.roll(edit self, roll: Roll) {
  claim has_same_starts(old @ledger, @ledger)
  claim contracts_follow(:roll(roll), old @ledger.contracts, @ledger.contracts)
  claim if (old self).is_sound() { book_follows_roll(roll, old @ledger, self) }
  claim if (old self).has_named_links(roll) { named_links_rolled_or_reported(roll, old self, self) }

  transfers = @ledger.move_currency(roll)
  if transfers.is_empty() {
    @empty_rolls[roll.id] = @today
    @note(:nothing_rolled(roll.id))
  } else {
    @review_on(@policy.breaks_on(roll.maturity()), roll.forecast)
    @note_all(transfers.map(transfer => Decision.rolled(transfer)))
  }

  @pass_over(roll)
  spec after_transfer = self
  prove if (old self).has_named_links(roll) {
    named_links_rolled_or_reported(roll, old self, after_transfer)
  }

  proof if (old self).is_sound() { transfer_heeds_suspensions(roll, old self, after_transfer) }
  @apply(roll.forecast, :roll(roll.due))
  proof if (old self).is_sound() { roll_is_sound(roll, old self, after_transfer.ledger, self) }
  @judge(roll.forecast)
  proof if (old self).has_named_links(roll) {
    named_links_stay_rolled_or_reported(roll, old self, after_transfer, self)
  }
}

// Says which of the links that a roll names hold nothing, oldest first.
fn Book.pass_over(edit self, roll: Roll) {
  claim every link in @ledger.forecasts[roll.forecast].links {
    if link.held == 0 and roll.links is some(ids) and ids.has(link.terms.id) {
      @has_noted(:passed_over(roll.id, link.terms.id), old @journal.size)
    }
  }

  left_out = @ledger.forecasts[roll.forecast].passed_over_by(roll)
  for at, link in left_out {
    invariant @journal.size == old @journal.size + at
    invariant every earlier in 0..at {
      @journal[old @journal.size + earlier].decision == :passed_over(roll.id, left_out[earlier])
    }

    @note(:passed_over(roll.id, link))
  }
}

// The links that are waiting to start answer to the new department's suspensions, including one
// that has already begun.
fn Book.reassign(edit self, id: Name, department: Name) {
  proved require @ledger.other_spelling(department) is none
  claim has_same_links(old @ledger, @ledger) and settles_spelling(department, old @ledger, @ledger)
  claim if (old self).is_sound() { book_follows_reassignment(id, department, old self, self) }
  claim if (old self).is_sound() { has_same_cover(old self, self) }

  from = @ledger.forecasts[id].department
  if from == department { return }

  @note(:reassigned(id, from, department))
  @ledger.reassign(id, department)
  spec handed_over = @ledger
  proof if (old self).is_sound() { latest_suspension_bars(old self, department) }
  if @departments.get(department)?.last_suspended is some(since) {
    @apply(id, :suspension(@policy.suspended_through(since)))
  }

  @list_waiting(id)
  proof if (old self).is_sound() {
    reassignment_is_sound(id, department, old self, handed_over, self)
  }
}

// The forecast is judged before anything is released, so that if it suspends its department, the
// links that can no longer start are the first to go. The journal still has the releases first.
fn Book.resize(edit self, id: Name, size: Units) {
  claim has_same_links(old @ledger, @ledger)
  claim if (old self).is_sound() { book_follows_resize(id, size, old @ledger, self) }
  claim failures_follow_resize(id, size, old self, self)

  trade = @ledger.forecasts[id]
  why = trade.failure_with(size, trade.invoiced, @policy, @today)
  verdict = @verdict(id, why, is_enlarged: size > trade.expected)
  unnoted = @enforce(id, verdict)
  @apply(id, verdict.resize_to(size))
  @note_all(unnoted)
}

// Only a final invoice can fail a forecast. It's a shrink, and so is judged first too.
fn Book.pay(edit self, invoice: Invoice) {
  claim has_same_links(old @ledger, @ledger)
  claim if (old self).is_sound() { book_follows_invoice(invoice, old @ledger, self) }

  id = invoice.forecast
  if invoice.id is some(invoice_id) { @invoice_ids.add((id, invoice_id)) }
  if not invoice.is_final { return @apply(id, :invoice(invoice.amount)) }

  trade = @ledger.forecasts[id]
  total = trade.invoiced + invoice.amount
  verdict = @verdict(id, trade.failure_with(total, total, @policy, @today))
  unnoted = @enforce(id, verdict)
  spec stopped = @ledger
  @apply(id, :invoice(invoice.amount))
  spec paid = @ledger.forecasts[id]
  @apply(id, :resize(total))
  proof if (old self).is_sound() {
    cancel_keeps_payment(
      stopped.forecasts[id],
      paid,
      @ledger.forecasts[id],
      invoice.amount,
      @policy,
      @today,
    )
  }

  prove if (old self).is_sound() { ledger_follows_invoice(invoice, stopped, self) }
  @note_all(unnoted)
}
