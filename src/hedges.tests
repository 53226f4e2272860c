import ./events { NewContract }
import ./helpers {
  book_with, cancel, close_out, contract, day, delay, forecast, invoice, link, resize, usual_policy,
}
import ./links { Cause, Movement }
import ./policy { ReleaseOrder }

// Records an event, and returns what was decided from then on.
fn Book.decide(edit self, on: Int, event: Event) -> List<Decision> {
  before = @journal.size
  @record(day(on), event)
  @journal[before..].map(entry => entry.decision)
}

fn moved(link: Name, contract: Name, amount: Int, cause: Cause) -> Decision {
  :moved(Movement { link, contract, amount, cause })
}

// What each of a forecast's links still holds.
fn Book.held(self, id: Name) -> List<Int> {
  @ledger.forecasts[id].links.map(link => Int(link.held))
}

test "a link keeps the portion that fits the contract and the trade" {
  var book = book_with([forecast("F", 100), contract("C", 70), contract("D", 70)])
  expect book.decide(1, link("L1", "C", "F", 90)) == [:linked("L1", 70, 90)]
  expect book.decide(1, link("L2", "C", "F", 1)) == [:rejected("L2", :contract_full)]
  expect book.decide(1, link("L2", "D", "F", 70)) == [:linked("L2", 30, 70)]
  expect book.decide(1, link("L3", "D", "F", 1)) == [:rejected("L3", :trade_full)]
}

test "a link starts between today and the earlier of maturity and the due date" {
  var book =
    book_with([forecast("F", 100), contract("C", 100, day(45)), contract("D", 100, day(55))])
  expect book.decide(5, link("L1", "C", "F", 1, day(4))) == [:rejected("L1", :backdated)]
  expect book.decide(5, link("L1", "C", "F", 1, day(5))) == [:linked("L1", 1, 1)]
  expect book.decide(5, link("L2", "C", "F", 1, day(46))) == [:rejected("L2", :starts_too_late)]
  expect book.decide(5, link("L2", "C", "F", 1, day(45))) == [:linked("L2", 1, 1)]
  expect book.decide(5, link("L3", "D", "F", 1, day(51))) == [:rejected("L3", :starts_too_late)]
  expect book.decide(5, link("L3", "D", "F", 1, day(50))) == [:linked("L3", 1, 1)]
}

test "a link can't be backdated by dating its event in the past" {
  var book = book_with([forecast("F", 100), contract("C", 100)])
  book.advance_to(day(5))
  expect book.record(day(4), link("L", "C", "F", 1)) fails :out_of_order(_)
}

test "a contract only hedges a trade in its own currency" {
  yen = NewContract { id: "C", currency: "JPY", amount: 100, matures: day(50) }
  var book = book_with([forecast("F", 100), :contract(yen)])
  expect book.decide(0, link("L", "C", "F", 1)) == [:rejected("L", :other_currency)]
}

test "shrinking and canceling free the contract" {
  var book = book_with([
    forecast("F", 100),
    contract("C", 100),
    link("L1", "C", "F", 60),
    link("L2", "C", "F", 40),
  ])
  book.record(day(1), resize("F", 70))
  expect book.held("F") == [60, 10] and book.ledger.contracts["C"].unlinked() == 30
  book.record(day(2), cancel("F"))
  expect book.held("F") == [0, 0] and book.ledger.contracts["C"].unlinked() == 100
}

test "a mistake is refused, and doesn't move the date" {
  var book = book_with([forecast("F", 100), contract("C", 100), link("L", "C", "F", 1)])
  expect book.record(day(9), forecast("F", 1)) fails :duplicate("F")
  expect book.record(day(9), contract("C", 1)) fails :duplicate("C")
  expect book.record(day(9), link("L", "C", "F", 1)) fails :duplicate("L")
  expect book.record(day(9), link("M", "X", "F", 1)) fails :unknown_contract("X")
  expect book.record(day(9), link("M", "C", "X", 1)) fails :unknown_forecast("X")
  expect book.record(day(9), resize("X", 1)) fails :unknown_forecast("X")
  expect book.record(day(9), cancel("X")) fails :unknown_forecast("X")
  expect book.record(day(9), forecast("G", 1, day(8))) fails :already_past(_)
  expect book.record(day(9), contract("D", 1, day(8))) fails :already_past(_)
  expect book.record(day(9), delay("X", day(9))) fails :unknown_forecast("X")
  expect book.record(day(9), delay("F", day(8))) fails :already_past(_)
  expect book.record(day(9), invoice("X", 1)) fails :unknown_forecast("X")
  expect book.record(day(9), close_out("X")) fails :unknown_contract("X")
  expect book.today == day(0)
}

test "a new link's contract has to mature near the payment" {
  (matures, qualifies) = each((39, false), (40, true), (60, true), (61, false))
  var book = book_with([forecast("F", 100), contract("C", 100, day(matures))])
  expect book.decide(0, link("L", "C", "F", 100))
    == [if qualifies { :linked("L", 100, 100) } else { :rejected("L", :too_far_apart) }]
}

test "a delay breaks the links that it leaves too far away, and for good" {
  var book = book_with([
    forecast("F", 100),
    contract("C", 60, day(45)),
    contract("D", 40, day(55)),
    link("L1", "C", "F", 60),
    link("L2", "D", "F", 40),
  ])
  expect book.decide(1, delay("F", day(55))).is_empty()
  expect book.decide(2, delay("F", day(56))) == [moved("L1", "C", 60, :drifted)]
  expect book.decide(3, delay("F", day(45))).is_empty()
  expect book.held("F") == [0, 40] and book.ledger.contracts["C"].unlinked() == 60
  expect book.decide(4, delay("F", day(44))) == [moved("L2", "D", 40, :drifted)]
}

test "a payment that's brought forward to before a link's start can be hedged again" {
  var book = book_with([
    forecast("F", 100),
    contract("C", 100),
    link("L1", "C", "F", 30),
    link("L2", "C", "F", 70, day(48)),
  ])
  expect book.decide(1, delay("F", day(48))).is_empty()
  expect book.decide(2, delay("F", day(47))) == [moved("L2", "C", 70, :starts_too_late)]
  expect book.held("F") == [30, 0]
  expect book.decide(2, link("L3", "C", "F", 70)) == [:linked("L3", 70, 70)]
}

test "an overdue trade drifts even if nobody reports a delay" {
  patient = Policy { ..usual_policy, max_delay_days: 500 }
  var book = book_with([forecast("F", 100), contract("C", 100), link("L", "C", "F", 100)], patient)
  book.advance_to(day(60))
  expect book.held("F") == [100]
  book.advance_to(day(each(61, 500)))
  expect book.journal[1..] == [Entry { on: day(61), decision: moved("L", "C", 100, :drifted) }]
}

test "an invoice settles the earliest contract first, and what's settled is spent" {
  var book = book_with([
    forecast("F", 100),
    forecast("G", 100),
    contract("C", 60, day(55)),
    contract("D", 40, day(50)),
    link("L1", "C", "F", 60),
    link("L2", "D", "F", 40),
  ])
  expect book.decide(50, invoice("F", 70))
    == [moved("L2", "D", 40, :settled), moved("L1", "C", 30, :settled)]
  expect book.decide(50, link("L3", "D", "G", 1)) == [:rejected("L3", :contract_full)]
  expect book.decide(51, invoice("F", 25, is_final: true))
    == [moved("L1", "C", 25, :settled), moved("L1", "C", 5, :released)]
  expect book.ledger.contracts["C"].unlinked() == 5
}

test "an invoice far ahead of maturity is paid unhedged, and squeezes the links" {
  var book = book_with([forecast("F", 100), contract("C", 100), link("L", "C", "F", 90)])
  expect book.decide(39, invoice("F", 30)) == [moved("L", "C", 20, :released)]
  expect book.decide(40, invoice("F", 30)) == [moved("L", "C", 30, :settled)]
}

test "what an invoice squeezes out is released in the policy's order" {
  (release_order, held) = each(
    (ReleaseOrder.newest_first, [20, 20, 0]),
    (ReleaseOrder.oldest_first, [0, 10, 30]),
    (ReleaseOrder.latest_maturity_first, [10, 0, 30]),
    (ReleaseOrder.earliest_maturity_first, [10, 30, 0]),
  )
  var book = book_with(
    [
      forecast("F", 100),
      contract("C", 30, day(52)),
      contract("D", 30, day(55)),
      contract("E", 30, day(51)),
      link("L1", "C", "F", 20),
      link("L2", "D", "F", 30),
      link("L3", "E", "F", 30),
    ],
    Policy { ..usual_policy, release_order },
  )
  book.record(day(10), invoice("F", 60))
  expect book.held("F") == held
}

test "a link settles nothing before it starts" {
  var book = book_with([forecast("F", 100), contract("C", 100), link("L", "C", "F", 50, day(48))])
  expect book.decide(47, invoice("F", 10)).is_empty()
  expect book.decide(48, invoice("F", 10)) == [moved("L", "C", 10, :settled)]
}

test "an invoice may exceed the forecast, but a shipment can't shrink below its invoices" {
  var book = book_with([forecast("F", 100), contract("C", 200), link("L", "C", "F", 200)])
  expect book.decide(50, invoice("F", 120)) == [moved("L", "C", 100, :settled)]
  expect book.ledger.forecasts["F"].outstanding() == 0
  expect book.record(day(50), resize("F", 119)) fails :below_invoiced(120)
  expect book.record(day(50), invoice("F", Int.max_value() - 119)) fails :too_large
  expect book.decide(50, invoice("F", Int.max_value() - 120)).is_empty()
}

test "a shipment can shrink to exactly what's been invoiced" {
  var book = book_with([forecast("F", 100), contract("C", 100), link("L", "C", "F", 100)])
  book.record(day(50), invoice("F", 70))
  expect book.decide(50, resize("F", 70)) == [moved("L", "C", 30, :released)]
}

test "a forecast fails when it shrinks too far from its largest size, and not as it shrinks on" {
  var book = book_with([forecast("F", 50), resize("F", 100)])
  expect book.decide(1, resize("F", 60)).is_empty()
  expect book.decide(2, resize("F", 59)) == [:failed("F", :shrank)]
  expect book.decide(3, cancel("F")).is_empty()
}

test "small delays add up to a failure" {
  var book = book_with([forecast("F", 100), delay("F", day(65)), delay("F", day(80))])
  expect book.journal.is_empty()
  expect book.decide(1, delay("F", day(81))) == [:failed("F", :slipped)]
}

test "an overdue forecast fails by itself, unless enough of it was paid" {
  var book = book_with([forecast("F", 100), forecast("G", 100), invoice("F", 59), invoice("G", 60)])
  book.advance_to(day(500))
  expect book.journal == [Entry { on: day(81), decision: :failed("F", :slipped) }]
}

test "the largest amounts are judged exactly" {
  var book =
    book_with([forecast("F", Int.max_value())], Policy { ..usual_policy, max_shrink_percent: 0 })
  expect book.decide(1, resize("F", Int.max_value() - 1)) == [:failed("F", :shrank)]
}

test "only a department's own failures within the window suspend it" {
  var book = book_with([
    forecast("F", 100, day(200)),
    forecast("G", 100, day(200)),
    forecast("H", 100, day(200), department: "Grain"),
    cancel("F"),
    cancel("H"),
  ])
  (on, is_suspended) = each((99, true), (100, false))
  book.record(day(on), cancel("G"))
  expect book.is_suspended("Metals") == is_suspended and not book.is_suspended("Grain")
}

test "a suspension stops links from taking effect, and leaves those that already have" {
  var book = book_with([
    forecast("F", 100),
    forecast("X", 100),
    forecast("Y", 100),
    contract("C", 100),
    link("now", "C", "F", 10),
    link("during", "C", "F", 10, day(24)),
    link("after", "C", "F", 10, day(25)),
    cancel("X"),
  ])
  expect book.decide(5, cancel("Y"))
    == [:failed("Y", :shrank), :suspended("Metals"), moved("during", "C", 10, :suspended)]
  expect book.decide(24, link("L", "C", "F", 10)) == [:rejected("L", :suspended)]
  expect book.decide(25, link("L", "C", "F", 10)) == [:linked("L", 10, 10)]
  expect book.held("F") == [10, 0, 10, 10]
}

test "a link doesn't start on the day that an overdue forecast suspends its department" {
  var book = book_with([
    forecast("F", 100, day(90)),
    contract("C", 100, day(90)),
    link("L", "C", "F", 10, day(81)),
    forecast("X", 100),
    forecast("Y", 100),
  ])
  book.advance_to(day(81))
  expect book.journal.last() == Entry { on: day(81), decision: moved("L", "C", 10, :suspended) }
}

test "closing out leaves a contract's links, and nothing more to link" {
  var book = book_with([forecast("F", 100), contract("C", 100), link("L1", "C", "F", 70)])
  expect book.decide(1, close_out("C")) == [:closed_out("C", 30)]
  expect book.decide(1, link("L2", "C", "F", 1)) == [:rejected("L2", :contract_full)]
  expect book.held("F") == [70]
}

test "the longest tolerances work at the end of the calendar" {
  longest = 3_652_425
  policy = Policy {
    ..usual_policy,
    max_gap_days: longest,
    max_delay_days: longest,
    failures_to_suspend: 1,
    suspension_days: longest,
  }

  last = time.days_between(day(0), Date { year: 9999, month: 12, day: 31 })
  var book = book_with(
    [
      forecast("F", 100, day(last)),
      contract("C", 100, day(last)),
      link("L", "C", "F", 100, day(last)),
    ],
    policy,
  )
  book.record(day(last), resize("F", 10))
  expect book.held("F") == [10] and book.is_suspended("Metals")
}
