// All the contracts and forecasts. A contract can be shared between trades, so this is where its
// limit is kept.
import time { Date }
import ./departments { plain_spelling }
import ./events { Roll }
import ./forecasts {
  Change, Forecast, gained_link, has_same_amounts, is_handover, is_outcome, is_same_trade,
}
import ./links {
  Movement, Terms, Transfer, freed, links_follow_transfer, taken_from, transferred,
  transferred_from, use_of,
}
import ./policy { Policy }
import ./units { Amount, Currency, Name, Units }

pub data Contract { currency: Currency, matures: Date, amount: Units, linked: Units = 0 }

pub fn Contract.unlinked(self) -> Units { @amount - @linked }

pub type Ledger {
  pub readonly contracts: Map<Name, Contract> = Map(),
  pub readonly forecasts: Map<Name, Forecast> = Map(),
  // Each department's name, by its plain spelling, even if it no longer has a trade.
  pub readonly spellings: Map<Text, Name> = Map(),
}
  // A contract's total is the sum of its links, over all trades, and never exceeds its amount.
  claim every id: Text { linked_to(@contracts, id) == total_use(@forecasts, id) }
  claim every _, contract in @contracts { contract.linked <= contract.amount }
  // A link's maturity is its contract's, and that contract is in the trade's currency.
  claim every _, trade in @forecasts {
    every link in trade.links { is_backed(@contracts, link.terms, trade.currency) }
  }
  // No two departments differ only in spacing or capitals.
  claim every _, first in @forecasts {
    every _, second in @forecasts { not is_respelling(first.department, second.department) }
  }
  claim every _, first in @spellings {
    every _, second in @spellings { not is_respelling(first, second) }
  }
  // Each trade's department is among the spellings, and a spelling is settled for good.
  claim every _, trade in @forecasts {
    @spellings.get(plain_spelling(trade.department)) == trade.department
  }
  claim every plain, name in @spellings { plain_spelling(name) == plain }
  claim every method except [add_forecast, reassign] { identical(@spellings, old @spellings) }
  claim every method { regains_nothing(old self, self) }
  // A contract stays as it was recorded, except that a close-out or a roll lowers its amount.
  claim every method except [add_contract, close_out, move_currency] {
    has_same_contracts(old @contracts, @contracts)
  }
  // A roll neither creates nor loses currency.
  claim every method except [add_contract, close_out] {
    has_same_totals(old @contracts, @contracts)
  }

pub spec fn is_respelling(first: Str, second: Str) -> Bool {
  first != second and plain_spelling(first) == plain_spelling(second)
}

// The department's spelling is now known, and no other has come, gone or changed.
pub spec fn settles_spelling(department: Name, before: Ledger, after: Ledger) -> Bool {
  every plain: Text {
    after.spellings.get(plain)
      == if plain == plain_spelling(department) and not before.spellings.has(plain) {
        some(department)
      } else {
        before.spellings.get(plain)
      }
  }
}

spec fn is_backed(contracts: Map<Name, Contract>, terms: Terms, currency: Str) -> Bool {
  contracts.get(terms.contract) is some(contract)
    and contract.matures == terms.matures
    and contract.currency == currency
}

// The part of a contract that doesn't depend on its links.
pub spec data Deal { currency: Currency, matures: Date, amount: Int }

pub spec fn deal_of(contracts: Map<Name, Contract>, id: Str) -> Deal? {
  contract = try contracts.get(id)
  Deal { currency: contract.currency, matures: contract.matures, amount: contract.amount }
}

pub spec fn has_same_contracts(before: Map<Name, Contract>, after: Map<Name, Contract>) -> Bool {
  every id: Text { deal_of(after, id) == deal_of(before, id) }
}

spec fn bought(contracts: Map<Name, Contract>, currency: Str) -> Int {
  contracts.values()
    .sum(contract => if contract.currency == currency { contract.amount } else { 0 })
}

// The contracts add up to as much of each currency as they did.
pub spec fn has_same_totals(before: Map<Name, Contract>, after: Map<Name, Contract>) -> Bool {
  every currency: Text { bought(after, currency) == bought(before, currency) }
}

// Each old contract fell by what left it, and if anything did, there's a new one for the sum.
pub spec fn deals_follow_transfer(
  roll: Roll,
  trade: Forecast,
  before: Map<Name, Contract>,
  after: Map<Name, Contract>,
) -> Bool {
  amount = transferred(trade.links, roll)
  every id: Text {
    deal_of(after, id)
      == if deal_of(before, id) is some(deal) {
        some(Deal { ..deal, amount: deal.amount - transferred_from(trade.links, roll, id) })
      } else if id == roll.id and amount > 0 {
        some(Deal { currency: trade.currency, matures: roll.matures else roll.due, amount })
      } else {
        none
      }
  }
}

spec fn linked_to(contracts: Map<Name, Contract>, id: Str) -> Int {
  if contracts.get(id) is some(contract) { contract.linked } else { 0 }
}

spec fn total_use(forecasts: Map<Name, Forecast>, contract: Str) -> Int {
  forecasts.values().sum(forecast => use_of(forecast.links, contract))
}

spec fn Ledger.terms_at(self, forecast: Str, at: Int) -> Terms? {
  trade = try @forecasts.get(forecast)
  if 0 <= at < trade.links.size { trade.links[at].terms } else { none }
}

// No link was added, removed or given other terms.
pub spec fn has_same_links(before: Ledger, after: Ledger) -> Bool {
  every forecast: Text {
    every at: Int {
      after.terms_at(forecast, at) == before.terms_at(forecast, at)
    }
  }
}

// Every link keeps its terms, and any new one starts on `date` or later.
pub spec fn adds_links_from(date: Date, before: Ledger, after: Ledger) -> Bool {
  every forecast: Text {
    every at: Int {
      was = before.terms_at(forecast, at)
      now = after.terms_at(forecast, at)
      now == was or (was is none and now is some(terms) and terms.starts >= date)
    }
  }
}

// No link was added or removed, and each has the id, the start and the amount that it had.
pub spec fn has_same_starts(before: Ledger, after: Ledger) -> Bool {
  every forecast: Text {
    every at: Int {
      if before.terms_at(forecast, at) is some(was) {
        after.terms_at(forecast, at) is some(now)
          and now.id == was.id
          and now.starts == was.starts
          and now.amount == was.amount
      } else {
        after.terms_at(forecast, at) is none
      }
    }
  }
}

spec fn Ledger.held_at(self, forecast: Str, at: Int) -> Int? {
  trade = try @forecasts.get(forecast)
  if 0 <= at < trade.links.size { trade.links[at].held } else { none }
}

// No link holds more than it did.
pub spec fn regains_nothing(before: Ledger, after: Ledger) -> Bool {
  every forecast: Text {
    every at: Int {
      if before.held_at(forecast, at) is some(was) {
        after.held_at(forecast, at) is some(now) and now <= was
      }
    }
  }
}

// Every trade but this one is as it was.
pub spec fn keeps_others(forecast: Str, before: Ledger, after: Ledger) -> Bool {
  every id: Text {
    id == forecast or after.forecasts.get(id) == before.forecasts.get(id)
  }
}

// The change was made to this trade, and to no other.
pub spec fn is_applied(
  change: Change,
  forecast: Str,
  before: Ledger,
  after: Ledger,
  policy: Policy,
  today: Date,
) -> Bool {
  keeps_others(forecast, before, after)
    and before.forecasts.get(forecast) is some(was)
    and after.forecasts.get(forecast) is some(now)
    and is_outcome(change, was, now, policy, today)
}

// The roll's links have been transferred, and none has been judged yet.
pub spec fn ledger_follows_transfer(roll: Roll, before: Ledger, after: Ledger) -> Bool {
  keeps_others(roll.forecast, before, after)
    and before.forecasts.get(roll.forecast) is some(was)
    and after.forecasts.get(roll.forecast) is some(now)
    and is_same_trade(was, now)
    and has_same_amounts(was, now)
    and links_follow_transfer(roll, was.links, now.links)
}

// This trade belongs to the department, and nothing else about any trade has changed.
pub spec fn has_changed_hands(
  forecast: Str,
  department: Str,
  before: Ledger,
  after: Ledger,
) -> Bool {
  keeps_others(forecast, before, after)
    and before.forecasts.get(forecast) is some(was)
    and after.forecasts.get(forecast) is some(now)
    and is_handover(department, was, now)
}

pub fn Ledger.new() -> Ledger { Ledger {} }

pub fn Ledger.add_contract(edit self, id: Name, currency: Currency, amount: Amount, matures: Date) {
  require not @contracts.has(id)
  claim every other: Text {
    deal_of(@contracts, other)
      == if other == id {
        some(Deal { currency, matures, amount })
      } else {
        deal_of(old @contracts, other)
      }
  }

  @contracts[id] = Contract { currency, matures, amount }
}

// The name of a department that differs from this one only in spacing or capitals, if there is one.
pub fn Ledger.other_spelling(self, department: Str) -> read Name? {
  claim (result is none) == every _, name in @spellings { not is_respelling(department, name) }

  known = try @spellings.get(plain_spelling(department))
  if known == department { none } else { known }
}

pub fn Ledger.add_forecast(edit self, id: Name, take forecast: Forecast) {
  require not @forecasts.has(id) and forecast.links.is_empty()
  proved require @other_spelling(forecast.department) is none
  claim settles_spelling(old forecast.department, old self, self)

  @spellings[plain_spelling(forecast.department)] = forecast.department
  @forecasts[id] = forecast
}

pub fn Ledger.reassign(edit self, forecast: Name, department: Name) {
  proved require @other_spelling(department) is none
  claim settles_spelling(department, old self, self) and has_same_links(old self, self)
  claim has_changed_hands(forecast, department, old self, self)

  @spellings[plain_spelling(department)] = department
  @forecasts[forecast].reassign(department)
}

pub fn Ledger.add_link(edit self, forecast: Name, take terms: Terms) {
  proved require @contracts.get(terms.contract) is some(contract)
    and terms.amount <= contract.unlinked()
  proved require @forecasts.get(forecast) is some(trade)
    and terms.amount <= trade.room()
    and is_backed(@contracts, terms, trade.currency)
  claim adds_links_from(old terms.starts, old self, self)
  claim keeps_others(forecast, old self, self)
  claim @forecasts.get(forecast) is some(now)
    and gained_link(old @forecasts[forecast], now, old terms)

  @contracts[terms.contract].linked += terms.amount
  @forecasts[forecast].add_link(terms)
}

// Takes the unlinked part off a contract, and returns how much that was.
pub fn Ledger.close_out(edit self, id: Name) -> Units {
  edit contract = @contracts[id]
  unlinked = contract.unlinked()
  contract.amount = contract.linked
  unlinked
}

// Moves what a roll's links hold out of their contracts, and makes a new one for exactly the sum.
pub fn Ledger.move_currency(edit self, roll: Roll) -> List<Transfer> {
  require not @contracts.has(roll.id)
  claim ledger_follows_transfer(roll, old self, self) and has_same_starts(old self, self)
  claim deals_follow_transfer(roll, old @forecasts[roll.forecast], old @contracts, @contracts)
  claim result.is_empty()
    == every link in old @forecasts[roll.forecast].links { not link.is_moved_by(roll) }

  transfers = @forecasts[roll.forecast].move_links(roll)
  if transfers.is_empty() { return transfers }

  currency = @forecasts[roll.forecast].currency
  take_out(edit @contracts, transfers)
  amount = transfers.sum(transfer => transfer.amount)
  prove every transfer in transfers {
    (old @contracts).get(transfer.from) is some(from) and from.currency == currency
  }

  prove every other: Text {
    taken_in(transfers, old @contracts, other) == if other == currency { Int(amount) } else { 0 }
  }

  prove every other: Text {
    bought(@contracts, other)
      == bought(old @contracts, other) - if other == currency { Int(amount) } else { 0 }
  }

  prove deal_of(@contracts, roll.id) is none
  @contracts[roll.id] = Contract { currency, matures: roll.maturity(), amount, linked: amount }
  transfers
}

spec fn taken_in(transfers: [Transfer], contracts: Map<Name, Contract>, currency: Str) -> Int {
  transfers.sum(
    transfer => if contracts.get(transfer.from) is some(contract)
        and contract.currency == currency {
      transfer.amount
    } else {
      0
    }
  )
}

spec fn has_given_up(
  transfers: [Transfer],
  before: Map<Name, Contract>,
  after: Map<Name, Contract>,
) -> Bool {
  every id: Text {
    taken = taken_from(transfers, id)
    linked_to(after, id) == linked_to(before, id) - taken
      and deal_of(after, id)
        == deal_of(before, id).map(deal => Deal { ..deal, amount: deal.amount - taken })
  }
    and every currency: Text {
      bought(after, currency) == bought(before, currency) - taken_in(transfers, before, currency)
    }
}

fn take_out(edit contracts: Map<Name, Contract>, transfers: [Transfer]) {
  proved require every _, contract in contracts { contract.linked <= contract.amount }
  claim every _, contract in contracts { contract.linked <= contract.amount }
  claim has_given_up(transfers, old contracts, contracts)

  for at, transfer in transfers {
    invariant has_given_up(transfers[..at], old contracts, contracts)

    edit contract = contracts[transfer.from]
    contract.linked -= transfer.amount
    contract.amount -= transfer.amount
  }
}

// Changes a forecast, and gives what its links lose back to their contracts.
pub fn Ledger.apply(
  edit self,
  forecast: Name,
  change: Change,
  policy: Policy,
  today: Date,
) -> List<Movement> {
  claim has_same_links(old self, self)
  claim is_applied(change, forecast, old self, self, policy, today)

  movements = @forecasts[forecast].apply(change, policy, today)
  give_back(edit @contracts, movements)
  movements
}

fn give_back(edit contracts: Map<Name, Contract>, movements: [Movement]) {
  proved require every _, contract in contracts { contract.linked <= contract.amount }
  claim every _, contract in contracts { contract.linked <= contract.amount }
  claim has_same_contracts(old contracts, contracts)
  claim every id: Text {
    linked_to(contracts, id) == linked_to(old contracts, id) - freed(movements, id)
  }

  for at, movement in movements {
    invariant every id: Text {
      linked_to(contracts, id) == linked_to(old contracts, id) - freed(movements[..at], id)
    }

    // What has been settled is spent, and can't be linked again.
    if movement.cause != :settled { contracts[movement.contract].linked -= movement.amount }
  }
}
