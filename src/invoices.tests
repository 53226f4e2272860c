// How an invoice is settled, and what its id guards against.
import ./events { Event, Invoice }
import ./helpers {
  book_on, book_with, cancel, complaint, contract, date, dated, day, decide, forecast, held,
  invoice, link, moved, resize, usual_policy,
}
import ./policy { Policy, ReleaseOrder }
import ./standing { Standing }

test "an invoice settles the earliest contract first, and what's settled is spent" {
  var book = book_with([
    forecast("F", 100),
    forecast("G", 100),
    contract("C", 60, day(55)),
    contract("D", 40, day(50)),
    link("L1", "C", "F", 60),
    link("L2", "D", "F", 40),
  ])
  expect decide(edit book, day(50), invoice("F", 70))
    == [moved("L2", "D", 40, :settled), moved("L1", "C", 30, :settled)]
  expect decide(edit book, day(50), link("L3", "D", "G", 1)) == [:rejected("L3", :contract_full)]
  expect decide(edit book, day(51), invoice("F", 25, is_final: true))
    == [moved("L1", "C", 25, :settled), moved("L1", "C", 5, :released)]
  expect book.ledger.contracts["C"].unlinked() == 5
}

test "an invoice far ahead of maturity is paid unhedged, and squeezes the links" {
  var book = book_with([forecast("F", 100), contract("C", 100), link("L", "C", "F", 90)])
  expect decide(edit book, day(39), invoice("F", 30)) == [moved("L", "C", 20, :released)]
  expect decide(edit book, day(40), invoice("F", 30)) == [moved("L", "C", 30, :settled)]
}

test "what an invoice squeezes out is released in the policy's order" {
  (release_order, expected) = each(
    (ReleaseOrder.newest_first, [20, 20, 0]),
    (ReleaseOrder.oldest_first, [0, 10, 30]),
    (ReleaseOrder.latest_maturity_first, [10, 0, 30]),
    (ReleaseOrder.earliest_maturity_first, [10, 30, 0]),
  )
  var book = book_with(
    [
      forecast("F", 100),
      contract("C", 30, day(52)),
      contract("D", 30, day(55)),
      contract("E", 30, day(51)),
      link("L1", "C", "F", 20),
      link("L2", "D", "F", 30),
      link("L3", "E", "F", 30),
    ],
    Policy { ..usual_policy, release_order },
  )
  book.record(day(10), invoice("F", 60))
  expect held(book, "F") == expected
}

test "a link settles nothing before it starts" {
  var book = book_with([forecast("F", 100), contract("C", 100), link("L", "C", "F", 50, day(48))])
  expect decide(edit book, day(47), invoice("F", 10)).is_empty()
  expect decide(edit book, day(48), invoice("F", 10)) == [moved("L", "C", 10, :settled)]
}

test "an invoice may exceed the forecast, but a shipment can't shrink below its invoices" {
  var book = book_with([forecast("F", 100), contract("C", 200), link("L", "C", "F", 200)])
  expect decide(edit book, day(50), invoice("F", 120)) == [moved("L", "C", 100, :settled)]
  expect book.ledger.forecasts["F"].outstanding() == 0
  expect book.record(day(50), resize("F", 119)) fails :below_invoiced(120)
  expect book.record(day(50), invoice("F", Int.max_value() - 119)) fails :too_large
  expect decide(edit book, day(50), invoice("F", Int.max_value() - 120)).is_empty()
}

test "a shipment can shrink to exactly what's been invoiced" {
  var book = book_with([forecast("F", 100), contract("C", 100), link("L", "C", "F", 100)])
  book.record(day(50), invoice("F", 70))
  expect decide(edit book, day(50), resize("F", 70)) == [moved("L", "C", 30, :released)]
}

const three_trades: List<Text> = [
  forecast("copper", 1000, date("04-30")),
  forecast("tin", 100, date("04-30")),
  forecast("zinc", 100, date("04-30")),
  contract("FX", 1000, date("04-30")),
  link("L1", "FX", "copper", 800),
  link("L2", "FX", "copper", 200, date("03-01")),
].map(event => dated("01-04", event))

// Each open trade's cover and exposure, once these invoices have come on the day that they're due.
fn open_after(invoices: [Event]) -> Text {
  book = book_on("04-30", three_trades + invoices.map(event => dated("04-30", event)))
  Standing.of(book).trades.map(trade => "{trade.id} {trade.covered} {trade.exposed}").join(", ")
}

test "a second invoice with one id is a mistake, whatever its date or amount" {
  first = dated("04-30", invoice("copper", 400, id: "A"))
  again = invoice("copper", each(400, 1, Int.max_value()), id: "A")
  expect complaint(three_trades + [first, dated(each("04-30", "04-29", "06-01"), again)])
    == "line 8: forecast copper already has an invoice with the id A"
}

test "invoices count if their ids or their forecasts differ" {
  expect open_after([
    invoice("copper", 400, id: "A"),
    invoice("tin", 100, id: "A"),
    invoice("copper", 400, id: each("B", "a", "A ", "copper", "FX", "L1")),
  ]) == "copper 200 0, zinc 0 100"
}

test "invoices without an id all count" {
  expect open_after([invoice("copper", 400), invoice("copper", 400)])
    == "copper 200 0, tin 0 100, zinc 0 100"
}

test "an invoice's id can't be blank" {
  blank = dated("04-30", invoice("copper", 400, id: "ID")).replace("ID", each("", " "))
  expect complaint(three_trades + [blank]) == `line 7: "id": can't be blank`
}

// These are few, so that they often meet, and "x" with "xx" can't be told from "xx" with "x" if the
// two are run together.
type Word = x | xx | xxx
type Payment = Int where 1 <= it <= 1000
type Step = pay(forecast: Word, id: Word?, Payment, is_final: Bool) | cancel(Word) | wait

test "whatever else happens, each invoice counts exactly once" (steps: List<Step>) {
  var book = book_with(Word.all.map(word => forecast(word.name, 2000)))
  var counted = List<Invoice>(), today = 0
  for step in steps {
    match step {
      :wait => today += 40
      :cancel(word) => book.record(day(today), cancel(word.name))
      :pay(word, id, amount, is_final) => {
        new = Invoice { forecast: word.name, amount, is_final, id: id.map(some_id => some_id.name) }
        if id is not none
            and counted.any(past => past.forecast == new.forecast and past.id == new.id) {
          expect book.record(day(today), :invoice(new)) fails _
        } else {
          book.record(day(today), :invoice(new))
          counted.push(new)
        }
      }
    }

    for name, trade in book.ledger.forecasts {
      expect trade.invoiced
        == counted.filter(past => past.forecast == name).sum(past => past.amount)
    }
  }
}
