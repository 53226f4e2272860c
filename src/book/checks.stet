// Finds the mistake in an event, if it has one, before anything is changed.
part of hedges

fn Book.check(self, on: Date, event: Event) fails Mistake {
  claim succeeds == @makes_sense(on, event)

  match event {
    :forecast(new) => {
      if @ledger.forecasts.has(new.id) { fail :duplicate(new.id) }
      if new.due < on { fail :already_past(new.due) }
      @check_spelling(new.department)
    }
    :contract(new) => {
      if @ledger.contracts.has(new.id) { fail :duplicate(new.id) }
      if new.matures < on { fail :already_past(new.matures) }
    }
    :link(request) => {
      if @link_ids.has(request.id) { fail :duplicate(request.id) }
      _ = @contract(request.contract)
      _ = @forecast(request.forecast)
    }
    :delay(delay) => {
      _ = @forecast(delay.forecast)
      if delay.due < on { fail :already_past(delay.due) }
    }
    :roll(roll) => {
      if @ledger.contracts.has(roll.id) { fail :duplicate(roll.id) }
      trade = @forecast(roll.forecast)
      if roll.due < on { fail :already_past(roll.due) }
      if roll.maturity() < on { fail :already_past(roll.maturity()) }
      if roll.links is some(ids) { check_choice(ids, roll.forecast, trade) }
    }
    :reassign(reassignment) => {
      _ = @forecast(reassignment.forecast)
      @check_spelling(reassignment.department)
    }
    :resize(resize) => {
      invoiced = @forecast(resize.forecast).invoiced
      if resize.amount < invoiced { fail :below_invoiced(invoiced) }
    }
    :invoice(invoice) => {
      invoiced = @forecast(invoice.forecast).invoiced
      if invoice.id is some(id) and @invoice_ids.has((invoice.forecast, id)) {
        fail :duplicate_invoice(invoice.forecast, id)
      }

      if invoiced.checked_add(invoice.amount) is none { fail :too_large }
    }
    :cancel(cancel) => _ = @forecast(cancel.forecast)
    :close_out(closing) => _ = @contract(closing.contract)
  }
}

fn Book.check_spelling(self, department: Name) fails Mistake {
  if @ledger.other_spelling(department) is some(earlier) { fail :respelled(department, earlier) }
}

// A roll's list names one or more of the trade's own links, once each.
fn check_choice(ids: [Name], forecast: Name, trade: Forecast) fails Mistake {
  claim succeeds == is_choice(ids, trade)

  if ids.is_empty() { fail :no_links }

  var unseen = Set<Name>()
  for at, id in ids {
    invariant every other: Name { unseen.has(other) == ids[..at].has(other) }
    invariant every earlier in 0..at { not ids[..earlier].has(ids[earlier]) }

    if not unseen.add(id) { fail :repeated_link(id) }
  }

  for at, link in trade.links {
    invariant every id: Name {
      unseen.has(id) == (ids.has(id) and not trade.links[..at].any(past => past.terms.id == id))
    }

    unseen.swap_remove(link.terms.id)
  }

  for id in ids {
    if unseen.has(id) { fail :unknown_link(forecast, id) }
  }
}

fn Book.forecast(self, id: Name) -> read Forecast fails Mistake {
  @ledger.forecasts.get(id) else fail :unknown_forecast(id)
}

fn Book.contract(self, id: Name) -> read Contract fails Mistake {
  @ledger.contracts.get(id) else {
    if @empty_rolls.get(id) is some(rolled_on) { fail :unmade_contract(id, rolled_on) }
    fail :unknown_contract(id)
  }
}
