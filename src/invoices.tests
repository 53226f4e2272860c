// What an invoice's id guards against.
import time { Date }
import ./events { Invoice }
import ./helpers { book_with, cancel, day, forecast, usual_policy }
import ./history { replay }
import ./standing { Standing }

const payday = Date { year: 2027, month: 4, day: 30 }

const opening = """
  \{"on":"2027-01-04","event":"forecast","id":"copper","department":"Metals","currency":"USD","amount":1000,"due":"2027-04-30"}
  \{"on":"2027-01-04","event":"forecast","id":"tin","department":"Metals","currency":"USD","amount":100,"due":"2027-04-30"}
  \{"on":"2027-01-04","event":"forecast","id":"zinc","department":"Metals","currency":"USD","amount":100,"due":"2027-04-30"}
  \{"on":"2027-01-04","event":"contract","id":"FX","currency":"USD","amount":1000,"matures":"2027-04-30"}
  \{"on":"2027-01-04","event":"link","id":"L1","contract":"FX","forecast":"copper","amount":800}
  \{"on":"2027-01-04","event":"link","id":"L2","contract":"FX","forecast":"copper","amount":200,"starts":"2027-03-01"}
  """

fn invoice_line(forecast: Str, amount: Int, id: Str?, on: Str = "2027-04-30") -> Text {
  id_field = if id is some(text) { ",\"id\":\"{text}\"" } else { "" }
  "\{\"on\":\"{on}\",\"event\":\"invoice\",\"forecast\":\"{forecast}\",\"amount\":{amount}{id_field}}"
}

// Each open trade's cover and exposure on payday, or else the mistake in these further lines.
fn outcome(lines: [Text]) -> Text {
  book = replay(usual_policy, "{opening}\n{lines.join("\n")}", payday) catch e { return "{e}" }
  Standing.of(book).trades.map(trade => "{trade.id} {trade.covered} {trade.exposed}").join(", ")
}

test "a second invoice with one id is a mistake, whatever its date or amount" {
  again = invoice_line(
    "copper",
    each(400, 1, Int.max_value()),
    "A",
    each("2027-04-30", "2027-04-29", "2027-06-01"),
  )
  expect outcome([invoice_line("copper", 400, "A"), again])
    == "line 8: forecast copper already has an invoice with the id A"
}

test "invoices count if their ids or their forecasts differ" {
  expect outcome([
    invoice_line("copper", 400, "A"),
    invoice_line("tin", 100, "A"),
    invoice_line("copper", 400, each("B", "a", "A ", "copper", "FX", "L1")),
  ]) == "copper 200 0, zinc 0 100"
}

test "invoices without an id all count" {
  expect outcome([invoice_line("copper", 400, none), invoice_line("copper", 400, none)])
    == "copper 200 0, tin 0 100, zinc 0 100"
}

test "an invoice's id can't be blank" {
  expect outcome([invoice_line("copper", 400, each("", " "))]) == `line 7: "id": can't be blank`
}

// These are few, so that they often meet, and "x" with "xx" can't be told from "xx" with "x" if the
// two are run together.
type Word = x | xx | xxx
type Payment = Int where 1 <= it <= 1000
type Step = pay(forecast: Word, id: Word?, Payment, is_final: Bool) | cancel(Word) | wait

test "whatever else happens, each invoice counts exactly once" (steps: List<Step>) {
  var book = book_with(Word.all.map(word => forecast(word.name, 2000)))
  var counted = List<Invoice>(), today = 0
  for step in steps {
    match step {
      :wait => today += 40
      :cancel(word) => book.record(day(today), cancel(word.name))
      :pay(word, id, amount, is_final) => {
        new = Invoice { forecast: word.name, amount, is_final, id: id.map(some_id => some_id.name) }
        if id is not none
            and counted.any(past => past.forecast == new.forecast and past.id == new.id) {
          expect book.record(day(today), :invoice(new)) fails _
        } else {
          book.record(day(today), :invoice(new))
          counted.push(new)
        }
      }
    }

    for name, trade in book.ledger.forecasts {
      expect trade.invoiced
        == counted.filter(past => past.forecast == name).sum(past => past.amount)
    }
  }
}
