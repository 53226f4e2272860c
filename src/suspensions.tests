// What a suspension does to the links that are waiting to start.
import time { Date }
import ./hedges { Book }
import ./helpers { cancel, contract, day, delay, forecast, invoice, link, resize }
import ./links { Cause, Movement }
import ./policy { Policy, ReleaseOrder }
import ./standing { Standing }

const strict_policy = Policy {
  max_gap_days: 15,
  release_order: :oldest_first,
  max_delay_days: 45,
  max_shrink_percent: 25,
  failures_to_suspend: 1,
  failure_window_days: 365,
  suspension_days: 90,
  warning_days: 14,
}

// The number that the helpers use for a day of 2027.
fn date(month: Int, day_of_month: Int) -> Int {
  time.days_between(day(0), Date { year: 2027, month, day: day_of_month })
}

// L1 covers 800 of copper from 4 January, and L2 is to cover the other 200 from `starts`.
fn metals(
  starts: Int = date(3, 1),
  tin_due: Int = date(4, 30),
  policy: Policy = strict_policy,
) -> Book {
  var book = Book.new(policy)
  for event in [
    forecast("copper", 1000, date(4, 30)),
    forecast("tin", 100, tin_due),
    forecast("zinc", 100, date(4, 30)),
    contract("FX", 1000, date(4, 30)),
    link("L1", "FX", "copper", 800),
    link("L2", "FX", "copper", 200, starts),
  ] {
    book.record(day(date(1, 4)), event)
  }

  book
}

// All that links have lost or settled so far, and on which days.
fn moves(book: Book) -> List<(Int, Text, Int, Cause)> {
  book.journal.filter_map(entry => {
    :moved(movement) = entry.decision else return none
    (time.days_between(day(0), entry.on), movement.link, movement.amount, movement.cause)
  })
}

fn qualifying(book: Book) -> List<Text> { Standing.of(book).links.map(live => live.id) }

// What's covered and what's exposed of copper on a later day.
fn copper_on(take book: Book, on: Int) -> (Int, Int) {
  book.advance_to(day(on))
  copper = Standing.of(book).trades.filter(trade => trade.id == "copper")[0]
  (copper.covered, copper.exposed)
}

test "a shrink doesn't give up real cover for a link that can never start" {
  var book = metals()
  book.record(day(date(1, 10)), cancel("tin"))
  expect qualifying(book) == ["L1"] and book.ledger.contracts["FX"].unlinked() == 200
  book.record(day(date(2, 1)), resize("copper", 800))
  expect moves(book) == [(date(1, 10), "L2", 200, :suspended)]
  expect copper_on(book, date(3, 1)) == (800, 0)
}

test "a shrink that brings the suspension releases only what then doesn't fit" {
  var book = metals(policy: Policy { ..strict_policy, release_order: each(ReleaseOrder.all) })
  book.record(day(date(2, 1)), resize("copper", 700))
  expect moves(book).sorted_by(move => move.1[..])
    == [(date(2, 1), "L1", 100, :released), (date(2, 1), "L2", 200, :suspended)]
  expect copper_on(book, date(3, 1)) == (700, 0)
}

test "a cancellation or a final invoice that brings the suspension breaks the link first too" {
  var book = metals(policy: Policy { ..strict_policy, release_order: each(ReleaseOrder.all) })
  book.record(day(date(2, 1)), each(cancel("copper"), invoice("copper", 100, is_final: true)))
  expect moves(book).sorted_by(move => move.1[..])
    == [(date(2, 1), "L1", 800, :released), (date(2, 1), "L2", 200, :suspended)]
}

test "a link breaks if it would start on any later day of the suspension" {
  var book = metals(each(date(1, 11), date(4, 9)))
  book.record(day(date(1, 10)), cancel("tin"))
  expect moves(book) == [(date(1, 10), "L2", 200, :suspended)]
}

test "a link stays if it has started, or starts after the suspension" {
  var book = metals(each(date(1, 10), date(4, 10)))
  book.record(day(date(1, 10)), cancel("tin"))
  expect moves(book).is_empty() and copper_on(book, date(4, 10)) == (1000, 0)
}

test "a suspension that begins afresh breaks the links that it now reaches" {
  var book = metals(date(4, 10))
  book.record(day(date(1, 10)), cancel("tin"))
  book.record(day(date(1, 11)), cancel("zinc"))
  expect moves(book) == [(date(1, 11), "L2", 200, :suspended)]
}

test "a suspension that time alone brings breaks links on its first day" {
  var book = metals(tin_due: date(1, 4))
  book.advance_to(day(date(2, 18)))
  expect qualifying(book) == ["L1", "L2"]
  book.advance_to(day(each(date(2, 19), date(3, 1))))
  expect moves(book) == [(date(2, 19), "L2", 200, :suspended)]
}

test "a suspension reaches all of its department's trades, and no other department's" {
  var book = metals()
  for event in [
    forecast("wheat", 100, date(4, 30), department: "Grain"),
    contract("FY", 200, date(4, 30)),
    link("L3", "FY", "wheat", 100, date(3, 1)),
    link("L4", "FY", "zinc", 100, date(3, 2)),
  ] {
    book.record(day(date(1, 4)), event)
  }

  book.record(day(date(1, 10)), each(cancel("tin"), delay("tin", date(12, 1))))
  expect qualifying(book) == ["L1", "L3"]
}

test "a suspension that outlasts the calendar breaks every link that's waiting" {
  var book = metals(date(4, 30), policy: Policy { ..strict_policy, suspension_days: 3_652_425 })
  book.record(day(date(1, 10)), cancel("tin"))
  expect qualifying(book) == ["L1"]
}

test "a link that drifts with the delay that brings the suspension breaks for its drift" {
  var book = metals()
  book.record(day(date(1, 10)), delay("copper", date(12, 1)))
  expect moves(book) == [(date(1, 10), "L1", 800, :drifted), (date(1, 10), "L2", 200, :drifted)]
}
