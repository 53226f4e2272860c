// What an invoice's id guards against.
import ./events { Event, Invoice }
import ./helpers {
  book_on, book_with, cancel, complaint, contract, date, dated, day, forecast, invoice, link,
}
import ./standing { Standing }

const three_trades: List<Text> = [
  forecast("copper", 1000, date("04-30")),
  forecast("tin", 100, date("04-30")),
  forecast("zinc", 100, date("04-30")),
  contract("FX", 1000, date("04-30")),
  link("L1", "FX", "copper", 800),
  link("L2", "FX", "copper", 200, date("03-01")),
].map(event => dated("01-04", event))

// Each open trade's cover and exposure, once these invoices have come on the day that they're due.
fn open_after(invoices: [Event]) -> Text {
  book = book_on("04-30", three_trades + invoices.map(event => dated("04-30", event)))
  Standing.of(book).trades.map(trade => "{trade.id} {trade.covered} {trade.exposed}").join(", ")
}

test "a second invoice with one id is a mistake, whatever its date or amount" {
  first = dated("04-30", invoice("copper", 400, id: "A"))
  again = invoice("copper", each(400, 1, Int.max_value()), id: "A")
  expect complaint(three_trades + [first, dated(each("04-30", "04-29", "06-01"), again)])
    == "line 8: forecast copper already has an invoice with the id A"
}

test "invoices count if their ids or their forecasts differ" {
  expect open_after([
    invoice("copper", 400, id: "A"),
    invoice("tin", 100, id: "A"),
    invoice("copper", 400, id: each("B", "a", "A ", "copper", "FX", "L1")),
  ]) == "copper 200 0, zinc 0 100"
}

test "invoices without an id all count" {
  expect open_after([invoice("copper", 400), invoice("copper", 400)])
    == "copper 200 0, tin 0 100, zinc 0 100"
}

test "an invoice's id can't be blank" {
  blank = dated("04-30", invoice("copper", 400, id: "ID")).replace("ID", each("", " "))
  expect complaint(three_trades + [blank]) == `line 7: "id": can't be blank`
}

// These are few, so that they often meet, and "x" with "xx" can't be told from "xx" with "x" if the
// two are run together.
type Word = x | xx | xxx
type Payment = Int where 1 <= it <= 1000
type Step = pay(forecast: Word, id: Word?, Payment, is_final: Bool) | cancel(Word) | wait

test "whatever else happens, each invoice counts exactly once" (steps: List<Step>) {
  var book = book_with(Word.all.map(word => forecast(word.name, 2000)))
  var counted = List<Invoice>(), today = 0
  for step in steps {
    match step {
      :wait => today += 40
      :cancel(word) => book.record(day(today), cancel(word.name))
      :pay(word, id, amount, is_final) => {
        new = Invoice { forecast: word.name, amount, is_final, id: id.map(some_id => some_id.name) }
        if id is not none
            and counted.any(past => past.forecast == new.forecast and past.id == new.id) {
          expect book.record(day(today), :invoice(new)) fails _
        } else {
          book.record(day(today), :invoice(new))
          counted.push(new)
        }
      }
    }

    for name, trade in book.ledger.forecasts {
      expect trade.invoiced
        == counted.filter(past => past.forecast == name).sum(past => past.amount)
    }
  }
}
