// A claim says nothing of a call that panics, and the model's histories are small and well formed.
// These have any policy, amounts of any size, mistakes, and dates at both ends of the calendar.
import time { Date }
import ./events {
  Cancel, CloseOut, Delay, Event, Invoice, NewContract, NewForecast, NewLink, Reassign, Resize,
  Roll,
}
import ./hedges { Book }
import ./history { Tally }
import ./policy { Policy }
import ./report
import ./standing { Standing }
import ./units { Amount, Name, Units }

const last_day = Date { year: 9999, month: 12, day: 31 }

table Start | date: Date {
  dawn      | Date { year: 0, month: 1, day: 1 }
  dusk      | Date { year: 9999, month: 12, day: 20 }
}

type Id = a | b | c  // With so few, steps often meet.

table Desk  | spelling: Str {
  first     | "D"
  second    | "E"
  respelled | "e"
}

type Offset = Int where -1 <= it <= 8

type Step =
  | wait(Offset)
  | forecast(Id, Amount, due: Offset)
  | contract(Id, Amount, matures: Offset)
  | link(contract: Id, forecast: Id, Amount, starts: Offset)
  | delay(Id, due: Offset)
  | roll(Id, due: Offset, matures: Offset?, links: List<Id>?)
  | reassign(Id, department: Desk)
  | resize(Id, Units)
  | cancel(Id)
  | invoice(Id, Amount, is_final: Bool)
  | close_out(Id)

fn later(today: Date, days: Offset) -> Date { today.plus_days(days) else today }

fn Book.take_step(edit self, step: Step) {
  event: Event = match step {
    :wait(days) => return @advance_to(later(@today, days))
    :forecast(id, amount, due) => :forecast(NewForecast {
      id: id.name,
      department: "D",
      currency: "EUR",
      amount,
      due: later(@today, due),
    })
    :contract(id, amount, matures) => :contract(NewContract {
      id: id.name,
      currency: "EUR",
      amount,
      matures: later(@today, matures),
    })
    :link(from, to, amount, starts) => :link(NewLink {
      id: "L{@journal.size}",
      contract: from.name,
      forecast: to.name,
      amount,
      starts: later(@today, starts),
    })
    :delay(id, due) => :delay(Delay { forecast: id.name, due: later(@today, due) })
    :roll(id, due, matures, links) => :roll(Roll {
      id: "R{@journal.size}",
      forecast: id.name,
      due: later(@today, due),
      matures: matures.map(days => later(@today, days)),
      links: links.map(ids => ids.map(link => Name("L{Int(link)}"))),
    })
    :reassign(id, desk) => :reassign(Reassign { forecast: id.name, department: desk.spelling })
    :resize(id, amount) => :resize(Resize { forecast: id.name, amount })
    :cancel(id) => :cancel(Cancel { forecast: id.name })
    :invoice(id, amount, is_final) => :invoice(Invoice { forecast: id.name, amount, is_final })
    :close_out(id) => :close_out(CloseOut { contract: id.name })
  }

  @record(@today, event)
}

fn expect_all_to_be_reported(book: Book) {
  standing = Standing.of(book)
  expect standing.currencies.sum(total => total.covered + total.exposed)
    == book.ledger.forecasts.values().sum(trade => i128(trade.expected - trade.invoiced))
  expect report.standing_text(standing, Tally {}).starts_with("Standing on {book.today}\n")
  expect report.journal_text(book.journal).lines().size
    == book.journal.size + if book.journal.is_empty() { 2 } else { 3 }
}

test "no history panics, and all that's left to pay is reported" (
  policy: Policy,
  start: Start,
  steps: List<Step>,
) {
  var book = Book.new(policy)
  book.advance_to(start.date)

  // Two of the largest trades share the largest contract.
  most = Int.max_value()
  book.take_step(:contract(:a, most, 4))
  for id in [Id.a, :b] {
    book.take_step(:forecast(id, most, 4))
    book.take_step(:link(:a, id, most / 2, Int(id)))
  }

  for step in steps {
    book.take_step(step) catch _ {}  // A mistake is refused, and the history goes on.
    expect_all_to_be_reported(book)
  }

  book.advance_to(last_day)
  expect_all_to_be_reported(book)
}
