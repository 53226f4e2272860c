// What is covered, what is exposed and what needs attention, on a book's current day.
import time { Date }
import ./forecasts { Forecast }
import ./hedges { Book }
import ./ledger { Contract }
import ./units { Amount, Currency, Name, Units }

pub data Standing {
  as_of: Date,
  currencies: List<Total>,        // By code.
  trades: List<Trade>,            // Those with something left to pay, by due date.
  links: List<LiveLink>,          // Those that still hold something, in the order of their trades.
  attention: List<Attention>,     // By maturity.
  suspensions: List<Suspension>,  // By department.
}

// A sum of many amounts may not fit in an Int.
pub data Total { currency: Currency, covered: i128 = 0, exposed: i128 = 0 }

pub data Trade {
  id: Name,
  department: Name,
  currency: Currency,
  due: Date,
  covered: Units,
  exposed: Units,
}

pub data LiveLink { id: Name, forecast: Name, contract: Name, starts: Date, held: Units }

pub table Concern  | explanation: Str {
  unlinked         | "not linked to a trade"
  matured_unlinked | "matured without a trade"
  maturing         | "matures soon, and its trade is unpaid"
  awaiting_invoice | "matured, and its trade is unpaid"
}

pub data Attention {
  contract: Name,
  currency: Currency,
  matures: Date,
  amount: Amount,
  concern: Concern,
}

// `ends` is the first day on which links are allowed again, or none if the calendar ends first.
pub data Suspension { department: Name, ends: Date? }

// Only links that have taken effect give cover, and all the rest of the trade is exposed.
spec fn cover(forecast: Forecast, today: Date) -> Int {
  forecast.links.sum(link => if link.terms.starts <= today { link.held } else { 0 })
}

spec fn exposure(forecast: Forecast, today: Date) -> Int {
  forecast.expected - forecast.invoiced - cover(forecast, today)
}

// The books have the same trades, each with as much of the same currency covered and exposed.
pub spec fn has_same_cover(before: Book, after: Book) -> Bool {
  every id: Text { figures(id, after) == figures(id, before) }
}

spec data Figures { currency: Currency, covered: Int, exposed: Int }

spec fn figures(id: Str, book: Book) -> Figures? {
  forecast = try book.ledger.forecasts.get(id)
  Figures {
    currency: forecast.currency,
    covered: cover(forecast, book.today),
    exposed: exposure(forecast, book.today),
  }
}

// A link that hasn't started gives no cover, so breaking it takes none away.
pub proof fn unstarted_links_give_no_cover(id: Text, before: Book, after: Book) {
  require after.today == before.today
  require before.ledger.forecasts.get(id) is some(was)
    and after.ledger.forecasts.get(id) is some(now)
    and now.links.size == was.links.size
    and every at, link in was.links {
      now.links[at].terms == link.terms
        and (link.terms.starts > before.today or now.links[at].held == link.held)
    }

  claim cover(after.ledger.forecasts[id], after.today)
    == cover(before.ledger.forecasts[id], before.today)
}

spec fn describes(trade: Trade, forecast: Forecast, today: Date) -> Bool {
  trade.covered == cover(forecast, today)
    and trade.exposed == exposure(forecast, today)
    and trade.currency == forecast.currency
    and trade.department == forecast.department
    and trade.due == forecast.due
}

// Each trade that has something left to pay is listed once, with its own figures, and no other is.
spec fn lists_open_trades(trades: [Trade], forecasts: Map<Name, Forecast>, today: Date) -> Bool {
  trades.all(
    trade => forecasts.get(trade.id) is some(forecast) and describes(trade, forecast, today)
  )
    and every id: Text {
      is_open = forecasts.get(id) is some(forecast) and forecast.invoiced < forecast.expected
      trades.count(trade => trade.id == id) == if is_open { 1 } else { 0 }
    }
}

// The cover and the exposure of all the book's trades in one currency.
spec fn cover_in(currency: Str, book: Book) -> Int {
  book.ledger.forecasts.values()
    .sum(forecast => if forecast.currency == currency { cover(forecast, book.today) } else { 0 })
}

spec fn exposure_in(currency: Str, book: Book) -> Int {
  book.ledger.forecasts.values()
    .sum(forecast => if forecast.currency == currency { exposure(forecast, book.today) } else { 0 })
}

spec fn covered_by(trades: [Trade], currency: Str) -> Int {
  trades.sum(trade => if trade.currency == currency { trade.covered } else { 0 })
}

spec fn exposed_by(trades: [Trade], currency: Str) -> Int {
  trades.sum(trade => if trade.currency == currency { trade.exposed } else { 0 })
}

// The currency has one total, with these figures. It may have none if they're both zero.
spec fn reports(totals: [Total], currency: Str, covered: Int, exposed: Int) -> Bool {
  totals.count(total => total.currency == currency) <= 1
    and totals.sum(total => if total.currency == currency { total.covered } else { 0 }) == covered
    and totals.sum(total => if total.currency == currency { total.exposed } else { 0 }) == exposed
}

pub fn Standing.of(book: Book) -> Standing {
  // Every unit that's still to be paid is reported once, as either covered or exposed.
  claim lists_open_trades(result.trades, book.ledger.forecasts, book.today)
  claim every currency: Text {
    reports(result.currencies, currency, cover_in(currency, book), exposure_in(currency, book))
  }

  trades = open_trades(book).sorted_by(trade => trade.due)
  links = trades.flat_map(trade => live_links(trade.id, book.ledger.forecasts[trade.id]))
  Standing {
    as_of: book.today,
    currencies: totals(trades),
    attention: attention(book, links),
    suspensions: suspensions(book),
    trades,
    links,
  }
}

fn open_trades(book: Book) -> List<Trade> {
  claim lists_open_trades(result, book.ledger.forecasts, book.today)
  claim every currency: Text { covered_by(result, currency) == cover_in(currency, book) }
  claim every currency: Text { exposed_by(result, currency) == exposure_in(currency, book) }

  var trades = List<Trade>()
  for id, forecast in book.ledger.forecasts {
    if forecast.outstanding() > 0 { trades.push(Trade.of(id, forecast, book.today)) }
  }

  trades
}

fn Trade.of(id: Name, forecast: Forecast, today: Date) -> Trade {
  claim result.id == id and describes(result, forecast, today)

  covered = forecast.links.sum(link => if link.has_started(today) { link.held } else { 0 })
  Trade {
    id,
    department: forecast.department,
    currency: forecast.currency,
    due: forecast.due,
    covered,
    exposed: forecast.outstanding() - covered,
  }
}

fn live_links(id: Name, forecast: Forecast) -> List<LiveLink> {
  forecast.links.filter(link => link.held > 0).map(link => LiveLink {
    id: link.terms.id,
    forecast: id,
    contract: link.terms.contract,
    starts: link.terms.starts,
    held: link.held,
  })
}

fn totals(trades: [Trade]) -> List<Total> {
  claim every currency: Text {
    reports(result, currency, covered_by(trades, currency), exposed_by(trades, currency))
  }

  var by_currency = Map<Currency, Total>()
  for at, trade in trades {
    invariant every currency, total in by_currency { total.currency == currency }
    invariant every currency: Text {
      by_currency.values().count(total => total.currency == currency)
        == if by_currency.has(currency) { 1 } else { 0 }
    }

    invariant every currency: Text {
      reports(
        by_currency.values(),
        currency,
        covered_by(trades[..at], currency),
        exposed_by(trades[..at], currency),
      )
    }

    edit total = by_currency.get_or_insert(trade.currency, Total { currency: trade.currency })
    total.covered += trade.covered
    total.exposed += trade.exposed
  }

  by_currency.values().sorted_by(total => total.currency[..])
}

fn attention(book: Book, links: [LiveLink]) -> List<Attention> {
  var held = Map<Name, Units>()
  for link in links { held.get_or_insert(link.contract, 0) += link.held }

  var items = List<Attention>()
  for id, contract in book.ledger.contracts {
    days_left = time.days_between(book.today, contract.matures)
    has_matured = days_left <= 0
    if Amount.of(contract.unlinked()) is some(amount) {
      items.push(
        Attention.of(id, contract, amount, if has_matured { :matured_unlinked } else { :unlinked })
      )
    }

    if held.get(id) is some(amount) and days_left <= book.policy.warning_days {
      items.push(
        Attention.of(id, contract, amount, if has_matured { :awaiting_invoice } else { :maturing })
      )
    }
  }

  items.sorted_by(item => item.matures)
}

fn Attention.of(id: Name, contract: Contract, amount: Amount, concern: Concern) -> Attention {
  Attention {
    contract: id,
    currency: contract.currency,
    matures: contract.matures,
    amount,
    concern,
  }
}

fn suspensions(book: Book) -> List<Suspension> {
  var found = List<Suspension>()
  for name, department in book.departments {
    if book.is_suspended(name) and department.last_suspended is some(since) {
      found.push(Suspension {
        department: name,
        ends: since.plus_days(book.policy.suspension_days),
      })
    }
  }

  found.sorted_by(suspension => suspension.department[..])
}
