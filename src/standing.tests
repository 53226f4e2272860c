import ./events { NewForecast }
import ./helpers {
  book_with, cancel, close_out, concerns, contract, day, forecast, invoice, link, trade,
  usual_policy,
}
import ./policy { Policy }

test "a link gives cover from the day that it starts" {
  var book = book_with([
    forecast("F", 100),
    contract("C", 100),
    link("L1", "C", "F", 30),
    link("L2", "C", "F", 50, day(10)),
  ])
  (on, covered) = each((9, 30), (10, 80))
  book.advance_to(day(on))
  standing = Standing.of(book)
  expect standing.trades.map(open => (Int(open.covered), Int(open.exposed)))
    == [(covered, 100 - covered)]
  expect standing.links.map(live => live.id[..]) == ["L1", "L2"]
}

test "currencies are totaled apart, even beyond the largest amount" {
  most = Int.max_value()
  francs = NewForecast { ..trade(7), id: "H", currency: "CHF" }
  book = book_with([forecast("F", most), forecast("G", most), :forecast(francs)])
  expect Standing.of(book).currencies
    == [Total { currency: "CHF", exposed: 7 }, Total { currency: "USD", exposed: i128(most) * 2 }]
}

test "a contract needs attention for what's unlinked, and for what's unpaid near maturity" {
  var book = book_with([forecast("F", 100), contract("C", 100), link("L", "C", "F", 70)])
  book.advance_to(day(44))
  expect concerns(book) == ["C 30 unlinked"]
  book.advance_to(day(45))
  expect concerns(book) == ["C 30 unlinked", "C 70 maturing"]
  book.advance_to(day(50))
  expect concerns(book) == ["C 30 matured_unlinked", "C 70 awaiting_invoice"]
  book.record(day(50), invoice("F", 100))
  expect concerns(book) == ["C 30 matured_unlinked"]
  expect Standing.of(book).trades.is_empty()
  book.record(day(51), close_out("C"))
  expect concerns(book).is_empty()
}

test "a suspension is listed until it ends" {
  var book = book_with([forecast("F", 1), forecast("G", 1), cancel("F"), cancel("G")])
  book.advance_to(day(19))
  expect Standing.of(book).suspensions == [Suspension { department: "Metals", ends: day(20) }]
  book.advance_to(day(20))
  expect Standing.of(book).suspensions.is_empty()
}

test "a contract needs attention for all that its links hold, over all trades" {
  var book = book_with([
    forecast("F", 100),
    forecast("G", 100),
    contract("C", 70),
    link("L1", "C", "F", 10),
    link("L2", "C", "F", 20),
    link("L3", "C", "G", 40),
  ])
  book.advance_to(day(45))
  expect concerns(book) == ["C 70 maturing"]
}

test "suspensions are listed by department, whichever began first" {
  var book = Book.new(Policy { ..usual_policy, failures_to_suspend: 1 })
  for on, name in ["Metals", "Softs", "Grain"] {
    book.record(day(on), forecast(name, 1, department: name))
    book.record(day(on), cancel(name))
  }

  expect Standing.of(book).suspensions == [
    Suspension { department: "Grain", ends: day(22) },
    Suspension { department: "Metals", ends: day(20) },
    Suspension { department: "Softs", ends: day(21) },
  ]
}
