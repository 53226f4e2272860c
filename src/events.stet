// What the accountants can record.
import json { Json }
import time { Date }
import ./units { Amount, Currency, Name, Units }

pub type Event =
  | forecast(NewForecast)
  | contract(NewContract)
  | link(NewLink)
  | delay(Delay)
  | roll(Roll)
  | reassign(Reassign)
  | resize(Resize)
  | cancel(Cancel)
  | invoice(Invoice)
  | close_out(CloseOut)

pub Event is Json { tag = :member("event") }

// A department expects to pay `amount` on `due`.
pub data NewForecast { id: Name, department: Name, currency: Currency, amount: Amount, due: Date }

// The company will receive `amount` of the currency, at a fixed rate, on `matures`.
pub data NewContract { id: Name, currency: Currency, amount: Amount, matures: Date }

// Asks for part of a contract to hedge a forecast. Without `starts`, it takes effect at once.
pub data NewLink { id: Name, contract: Name, forecast: Name, amount: Amount, starts: Date? = none }

// The payment is now due on another day, which may also be an earlier one.
pub data Delay { forecast: Name, due: Date }

// The payment is now due on another day, and the bank has moved what the forecast's links hold to a
// new contract, `id`, which matures on that day unless `matures` gives another. Without `links`,
// they all move.
pub data Roll {
  id: Name,
  forecast: Name,
  due: Date,
  matures: Date? = none,
  links: List<Name>? = none,
}

pub fn Roll.maturity(self) -> Date { @matures else @due }

pub spec fn Roll.chooses(self, link: Name) -> Bool {
  if @links is some(ids) { ids.has(link) } else { true }
}

// From now on, the trade belongs to this department, which may be a new one.
pub data Reassign { forecast: Name, department: Name }

// The whole shipment is now expected to come to `amount`, including what's been invoiced.
pub data Resize { forecast: Name, amount: Units }

// Nothing more is expected of this shipment.
pub data Cancel { forecast: Name }

// Part of the shipment is paid for today. After a final invoice, nothing more is expected. An `id`
// keeps the invoice from counting twice toward this forecast.
pub data Invoice { forecast: Name, amount: Amount, is_final: Bool = false, id: Name? = none }
pub Invoice is Json { is_final as "final" }

// The company has disposed of whatever part of this contract isn't linked.
pub data CloseOut { contract: Name }
