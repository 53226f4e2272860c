// Why an event can be refused, and the words for each. book/checks.stet finds them.
import time { Date }
import ./units { Name, Units }

// An event that can't be part of the history. A link that merely doesn't qualify isn't a mistake,
// and is noted in the journal instead.
pub type Mistake =
  | out_of_order(latest: Date)
  | duplicate(id: Name)
  | duplicate_invoice(forecast: Name, id: Name)
  | respelled(department: Name, earlier: Name)
  | unknown_forecast(id: Name)
  | unknown_contract(id: Name)
  | unmade_contract(id: Name, rolled_on: Date)  // It's unknown because its roll moved nothing.
  | no_links
  | repeated_link(id: Name)
  | unknown_link(forecast: Name, id: Name)
  | already_past(date: Date)
  | below_invoiced(invoiced: Units)
  | too_large

Mistake is Shown {
  fn text(self) -> Text {
    match self {
      :out_of_order(latest) => "the history has already reached {latest}"
      :duplicate(id) => "the id {id} is already in use"
      :duplicate_invoice(forecast, id) =>
        "forecast {forecast} already has an invoice with the id {id}"
      :respelled(department, earlier) =>
        "the department \"{department}\" differs from \"{earlier}\" only in spacing or capitals"
      :unknown_forecast(id) => "there's no forecast called {id}"
      :unknown_contract(id) => "there's no contract called {id}"
      :unmade_contract(id, rolled_on) =>
        "there's no contract called {id}: the roll on {rolled_on} moved nothing"
      :no_links => "the list of links is empty"
      :repeated_link(id) => "the link {id} is listed twice"
      :unknown_link(forecast, id) => "forecast {forecast} has no link called {id}"
      :already_past(date) => "{date} is before the event's own date"
      :below_invoiced(invoiced) => "{invoiced} has already been invoiced"
      :too_large => "the invoices add up to more than {Int.max_value()}"
    }
  }
}
