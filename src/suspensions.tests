// When a department is suspended, and what that does to the links that are waiting to start.
import time { Date }
import ./hedges { Book }
import ./helpers {
  book_on, book_with, cancel, contract, copper_opening, copper_row, date, dated, day, decide, delay,
  forecast, held, invoice, link, moved, resize, said, strict_policy,
}
import ./journal { Entry }
import ./links { Cause }
import ./policy { Policy, ReleaseOrder }
import ./standing { Standing }

test "only a department's own failures within the window suspend it" {
  var book = book_with([
    forecast("F", 100, day(200)),
    forecast("G", 100, day(200)),
    forecast("H", 100, day(200), department: "Grain"),
    cancel("F"),
    cancel("H"),
  ])
  (on, is_suspended) = each((99, true), (100, false))
  book.record(day(on), cancel("G"))
  expect book.is_suspended("Metals") == is_suspended and not book.is_suspended("Grain")
}

test "a suspension stops links from taking effect, and leaves those that already have" {
  var book = book_with([
    forecast("F", 100),
    forecast("X", 100),
    forecast("Y", 100),
    contract("C", 100),
    link("now", "C", "F", 10),
    link("during", "C", "F", 10, day(24)),
    link("after", "C", "F", 10, day(25)),
    cancel("X"),
  ])
  expect decide(edit book, day(5), cancel("Y"))
    == [:failed("Y", :shrank), :suspended("Metals"), moved("during", "C", 10, :suspended)]
  expect decide(edit book, day(24), link("L", "C", "F", 10)) == [:rejected("L", :suspended)]
  expect decide(edit book, day(25), link("L", "C", "F", 10)) == [:linked("L", 10, 10)]
  expect held(book, "F") == [10, 0, 10, 10]
}

test "a link doesn't start on the day that an overdue forecast suspends its department" {
  var book = book_with([
    forecast("F", 100, day(90)),
    contract("C", 100, day(90)),
    link("L", "C", "F", 10, day(81)),
    forecast("X", 100),
    forecast("Y", 100),
  ])
  book.advance_to(day(81))
  expect book.journal.last() == Entry { on: day(81), decision: moved("L", "C", 10, :suspended) }
}

const oldest_first = Policy { ..strict_policy, release_order: :oldest_first }

// L1 covers 800 of copper from 4 January, and L2 is to cover the other 200 from `starts`.
fn metals(
  starts: Date = date("03-01"),
  tin_due: Date = date("04-30"),
  policy: Policy = oldest_first,
) -> Book {
  var book = Book.new(policy)
  for event in [
    forecast("copper", 1000, date("04-30")),
    forecast("tin", 100, tin_due),
    forecast("zinc", 100, date("04-30")),
    contract("FX", 1000, date("04-30")),
    link("L1", "FX", "copper", 800),
    link("L2", "FX", "copper", 200, starts),
  ] {
    book.record(date("01-04"), event)
  }

  book
}

// All that links have lost or settled so far, and on which days.
fn movements(book: Book) -> List<(Date, Text, Int, Cause)> {
  book.journal.filter_map(entry => {
    :moved(movement) = entry.decision else return none
    (entry.on, movement.link, movement.amount, movement.cause)
  })
}

fn qualifying(book: Book) -> List<Text> { Standing.of(book).links.map(live => live.id) }

test "a shrink doesn't give up real cover for a link that can never start" {
  var book = metals()
  book.record(date("01-10"), cancel("tin"))
  expect qualifying(book) == ["L1"] and book.ledger.contracts["FX"].unlinked() == 200
  book.record(date("02-01"), resize("copper", 800))
  expect movements(book) == [(date("01-10"), "L2", 200, :suspended)]
  book.advance_to(date("03-01"))
  expect copper_row(book) == "Metals 2027-04-30 800 0"
}

test "a shrink that brings the suspension releases only what then doesn't fit" {
  var book = metals(policy: Policy { ..strict_policy, release_order: each(ReleaseOrder.all) })
  book.record(date("02-01"), resize("copper", 700))
  expect movements(book).sorted_by(movement => movement.1[..])
    == [(date("02-01"), "L1", 100, :released), (date("02-01"), "L2", 200, :suspended)]
  book.advance_to(date("03-01"))
  expect copper_row(book) == "Metals 2027-04-30 700 0"
}

test "a cancellation or a final invoice that brings the suspension breaks the link first too" {
  var book = metals(policy: Policy { ..strict_policy, release_order: each(ReleaseOrder.all) })
  book.record(date("02-01"), each(cancel("copper"), invoice("copper", 100, is_final: true)))
  expect movements(book).sorted_by(movement => movement.1[..])
    == [(date("02-01"), "L1", 800, :released), (date("02-01"), "L2", 200, :suspended)]
}

test "the journal still has such a shrink's releases first" {
  (shrink, released) =
    each((resize("copper", 500), 100), (invoice("copper", 100, is_final: true), 600))
  lines = copper_opening
    + [dated("01-04", link("L2", "A", "copper", 400, date("03-01"))), dated("02-01", shrink)]
  expect said(book_on("02-01", lines, strict_policy)) == [
    "link L1 releases {released} of A: less of the trade is left",
    "forecast copper fails: it shrank too much",
    "department Metals is suspended",
    "link L2 can't start, freeing 400 of A: the department is suspended",
  ]
}

test "a link breaks if it would start on any later day of the suspension" {
  var book = metals(each(date("01-11"), date("04-09")))
  book.record(date("01-10"), cancel("tin"))
  expect movements(book) == [(date("01-10"), "L2", 200, :suspended)]
}

test "a link stays if it has started, or starts after the suspension" {
  var book = metals(each(date("01-10"), date("04-10")))
  book.record(date("01-10"), cancel("tin"))
  expect movements(book).is_empty()
  book.advance_to(date("04-10"))
  expect copper_row(book) == "Metals 2027-04-30 1000 0"
}

test "a suspension that begins afresh breaks the links that it now reaches" {
  var book = metals(date("04-10"))
  book.record(date("01-10"), cancel("tin"))
  book.record(date("01-11"), cancel("zinc"))
  expect movements(book) == [(date("01-11"), "L2", 200, :suspended)]
}

test "a suspension that time alone brings breaks links on its first day" {
  var book = metals(tin_due: date("01-04"))
  book.advance_to(date("02-18"))
  expect qualifying(book) == ["L1", "L2"]
  book.advance_to(each(date("02-19"), date("03-01")))
  expect movements(book) == [(date("02-19"), "L2", 200, :suspended)]
}

test "a suspension reaches all of its department's trades, and no other department's" {
  var book = metals()
  for event in [
    forecast("wheat", 100, date("04-30"), department: "Grain"),
    contract("FY", 200, date("04-30")),
    link("L3", "FY", "wheat", 100, date("03-01")),
    link("L4", "FY", "zinc", 100, date("03-02")),
  ] {
    book.record(date("01-04"), event)
  }

  book.record(date("01-10"), each(cancel("tin"), delay("tin", date("12-01"))))
  expect qualifying(book) == ["L1", "L3"]
}

test "a suspension that outlasts the calendar breaks every link that's waiting" {
  var book = metals(date("04-30"), policy: Policy { ..oldest_first, suspension_days: 3_652_425 })
  book.record(date("01-10"), cancel("tin"))
  expect qualifying(book) == ["L1"]
}

test "a link that drifts with the delay that brings the suspension breaks for its drift" {
  var book = metals()
  book.record(date("01-10"), delay("copper", date("12-01")))
  expect movements(book)
    == [(date("01-10"), "L1", 800, :drifted), (date("01-10"), "L2", 200, :drifted)]
}
