// Which links qualify, what delays and shrinkage do to them, and which events are mistakes.
import ./events { NewContract }
import ./helpers {
  book_on, book_with, cancel, close_out, concerns, contract, copper_opening, dated, day, decide,
  delay, forecast, held, invoice, link, moved, resize, said, usual_policy,
}

test "a link keeps the portion that fits the contract and the trade" {
  var book = book_with([forecast("F", 100), contract("C", 70), contract("D", 70)])
  expect decide(edit book, day(1), link("L1", "C", "F", 90)) == [:linked("L1", 70, 90)]
  expect decide(edit book, day(1), link("L2", "C", "F", 1)) == [:rejected("L2", :contract_full)]
  expect decide(edit book, day(1), link("L2", "D", "F", 70)) == [:linked("L2", 30, 70)]
  expect decide(edit book, day(1), link("L3", "D", "F", 1)) == [:rejected("L3", :trade_full)]
}

test "a link starts between today and the earlier of maturity and the due date" {
  var book =
    book_with([forecast("F", 100), contract("C", 100, day(45)), contract("D", 100, day(55))])
  expect decide(edit book, day(5), link("L1", "C", "F", 1, day(4))) == [:rejected("L1", :backdated)]
  expect decide(edit book, day(5), link("L1", "C", "F", 1, day(5))) == [:linked("L1", 1, 1)]
  expect decide(edit book, day(5), link("L2", "C", "F", 1, day(46)))
    == [:rejected("L2", :starts_too_late)]
  expect decide(edit book, day(5), link("L2", "C", "F", 1, day(45))) == [:linked("L2", 1, 1)]
  expect decide(edit book, day(5), link("L3", "D", "F", 1, day(51)))
    == [:rejected("L3", :starts_too_late)]
  expect decide(edit book, day(5), link("L3", "D", "F", 1, day(50))) == [:linked("L3", 1, 1)]
}

test "a link can't be backdated by dating its event in the past" {
  var book = book_with([forecast("F", 100), contract("C", 100)])
  book.advance_to(day(5))
  expect book.record(day(4), link("L", "C", "F", 1)) fails :out_of_order(_)
}

test "a contract only hedges a trade in its own currency" {
  yen = NewContract { id: "C", currency: "JPY", amount: 100, matures: day(50) }
  var book = book_with([forecast("F", 100), :contract(yen)])
  expect decide(edit book, day(0), link("L", "C", "F", 1)) == [:rejected("L", :other_currency)]
}

test "shrinking and canceling free the contract" {
  var book = book_with([
    forecast("F", 100),
    contract("C", 100),
    link("L1", "C", "F", 60),
    link("L2", "C", "F", 40),
  ])
  book.record(day(1), resize("F", 70))
  expect held(book, "F") == [60, 10] and book.ledger.contracts["C"].unlinked() == 30
  book.record(day(2), cancel("F"))
  expect held(book, "F") == [0, 0] and book.ledger.contracts["C"].unlinked() == 100
}

test "a mistake is refused, and doesn't move the date" {
  var book = book_with([forecast("F", 100), contract("C", 100), link("L", "C", "F", 1)])
  expect book.record(day(9), forecast("F", 1)) fails :duplicate("F")
  expect book.record(day(9), contract("C", 1)) fails :duplicate("C")
  expect book.record(day(9), link("L", "C", "F", 1)) fails :duplicate("L")
  expect book.record(day(9), link("M", "X", "F", 1)) fails :unknown_contract("X")
  expect book.record(day(9), link("M", "C", "X", 1)) fails :unknown_forecast("X")
  expect book.record(day(9), resize("X", 1)) fails :unknown_forecast("X")
  expect book.record(day(9), cancel("X")) fails :unknown_forecast("X")
  expect book.record(day(9), forecast("G", 1, day(8))) fails :already_past(_)
  expect book.record(day(9), contract("D", 1, day(8))) fails :already_past(_)
  expect book.record(day(9), delay("X", day(9))) fails :unknown_forecast("X")
  expect book.record(day(9), delay("F", day(8))) fails :already_past(_)
  expect book.record(day(9), invoice("X", 1)) fails :unknown_forecast("X")
  expect book.record(day(9), close_out("X")) fails :unknown_contract("X")
  expect book.today == day(0)
}

test "a new link's contract has to mature near the payment" {
  (matures, qualifies) = each((39, false), (40, true), (60, true), (61, false))
  var book = book_with([forecast("F", 100), contract("C", 100, day(matures))])
  expect decide(edit book, day(0), link("L", "C", "F", 100))
    == [if qualifies { :linked("L", 100, 100) } else { :rejected("L", :too_far_apart) }]
}

test "a delay breaks the links that it leaves too far away, and for good" {
  var book = book_with([
    forecast("F", 100),
    contract("C", 60, day(45)),
    contract("D", 40, day(55)),
    link("L1", "C", "F", 60),
    link("L2", "D", "F", 40),
  ])
  expect decide(edit book, day(1), delay("F", day(55))).is_empty()
  expect decide(edit book, day(2), delay("F", day(56))) == [moved("L1", "C", 60, :drifted)]
  expect decide(edit book, day(3), delay("F", day(45))).is_empty()
  expect held(book, "F") == [0, 40] and book.ledger.contracts["C"].unlinked() == 60
  expect decide(edit book, day(4), delay("F", day(44))) == [moved("L2", "D", 40, :drifted)]
}

test "a payment that's brought forward to before a link's start can be hedged again" {
  var book = book_with([
    forecast("F", 100),
    contract("C", 100),
    link("L1", "C", "F", 30),
    link("L2", "C", "F", 70, day(48)),
  ])
  expect decide(edit book, day(1), delay("F", day(48))).is_empty()
  expect decide(edit book, day(2), delay("F", day(47))) == [moved("L2", "C", 70, :starts_too_late)]
  expect held(book, "F") == [30, 0]
  expect decide(edit book, day(2), link("L3", "C", "F", 70)) == [:linked("L3", 70, 70)]
}

test "an overdue trade drifts even if nobody reports a delay" {
  patient = Policy { ..usual_policy, max_delay_days: 500 }
  var book = book_with([forecast("F", 100), contract("C", 100), link("L", "C", "F", 100)], patient)
  book.advance_to(day(60))
  expect held(book, "F") == [100]
  book.advance_to(day(each(61, 500)))
  expect book.journal[1..] == [Entry { on: day(61), decision: moved("L", "C", 100, :drifted) }]
}

test "closing out leaves a contract's links, and nothing more to link" {
  var book = book_with([forecast("F", 100), contract("C", 100), link("L1", "C", "F", 70)])
  expect decide(edit book, day(1), close_out("C")) == [:closed_out("C", 30)]
  expect decide(edit book, day(1), link("L2", "C", "F", 1)) == [:rejected("L2", :contract_full)]
  expect held(book, "F") == [70]
}

test "each close-out takes what's unlinked by then, even if that's nothing" {
  lines = copper_opening + [
    dated("02-01", close_out("A")),
    dated("02-02", close_out("A")),
    dated("02-03", resize("copper", 500)),
    dated("02-04", close_out("A")),
  ]
  book = book_on("02-04", lines)
  expect said(book, "02-01") == ["1,400 of contract A is closed out"]
  expect said(book, "02-02") == ["0 of contract A is closed out"]
  expect said(book, "02-04") == ["100 of contract A is closed out"]
  expect concerns(book).is_empty()
}

test "the longest tolerances work at the end of the calendar" {
  longest = 3_652_425
  policy = Policy {
    ..usual_policy,
    max_gap_days: longest,
    max_delay_days: longest,
    failures_to_suspend: 1,
    suspension_days: longest,
  }

  last = time.days_between(day(0), Date { year: 9999, month: 12, day: 31 })
  var book = book_with(
    [
      forecast("F", 100, day(last)),
      contract("C", 100, day(last)),
      link("L", "C", "F", 100, day(last)),
    ],
    policy,
  )
  book.record(day(last), resize("F", 10))
  expect held(book, "F") == [10] and book.is_suspended("Metals")
}
