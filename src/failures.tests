// When a forecast fails, and when it may fail again.
import ./helpers {
  book_on, book_with, cancel, copper_opening, date, dated, day, decide, delay, forecast, invoice,
  link, reassign, resize, said, suspended, usual_policy,
}
import ./journal { Entry }
import ./policy { Policy }

test "a forecast fails when it shrinks too far from its largest size, and not as it shrinks on" {
  var book = book_with([forecast("F", 50), resize("F", 100)])
  expect decide(edit book, day(1), resize("F", 60)).is_empty()
  expect decide(edit book, day(2), resize("F", 59)) == [:failed("F", :shrank)]
  expect decide(edit book, day(3), cancel("F")).is_empty()
}

test "small delays add up to a failure" {
  var book = book_with([forecast("F", 100), delay("F", day(65)), delay("F", day(80))])
  expect book.journal.is_empty()
  expect decide(edit book, day(1), delay("F", day(81))) == [:failed("F", :slipped)]
}

test "an overdue forecast fails by itself, unless enough of it was paid" {
  var book = book_with([forecast("F", 100), forecast("G", 100), invoice("F", 59), invoice("G", 60)])
  book.advance_to(day(500))
  expect book.journal == [Entry { on: day(81), decision: :failed("F", :slipped) }]
}

test "the largest amounts are judged exactly" {
  var book =
    book_with([forecast("F", Int.max_value())], Policy { ..usual_policy, max_shrink_percent: 0 })
  expect decide(edit book, day(1), resize("F", Int.max_value() - 1)) == [:failed("F", :shrank)]
}

// The day and the reason of each failure, by the end of the year.
fn failures(lines: [Text]) -> List<Text> {
  book_on("12-31", lines).journal.filter_map(entry => {
    :failed(_, why) = entry.decision else return none
    "{entry.on} {why.name}"
  })
}

test "a forecast that's reopened fails at each cancellation" {
  var lines = copper_opening
  for month in ["01", "02", "03"] {
    lines += [
      dated("{month}-10", cancel("copper")),
      dated("{month}-11", resize("copper", 1000)),
      dated("{month}-11", link("M{month}", "A", "copper", 600)),
    ]
  }

  expect failures(lines) == ["2027-01-10 shrank", "2027-02-10 shrank", "2027-03-10 shrank"]
  expect suspended(book_on("02-11", lines)) == ["Metals until 2027-05-11"]
  expect suspended(book_on("03-11", lines)) == ["Metals until 2027-06-08"]

  book = book_on("03-11", lines)
  expect said(book, "01-11") == ["link M01 qualifies for 600"]
  expect said(book, "02-11") == ["link M02 is turned down: the department is suspended"]
  expect said(book, "03-11") == ["link M03 is turned down: the department is suspended"]
}

const once: List<Text> = ["2027-01-10 shrank"]
const twice: List<Text> = ["2027-01-10 shrank", "2027-02-10 shrank"]

// Copper fails by shrinking to 700, and is then enlarged to 800.
const shrunk: List<Text> = copper_opening + [dated("01-10", resize("copper", 700))]
const enlarged: List<Text> = shrunk + [dated("01-11", resize("copper", 800))]
const canceled: Text = dated("02-10", cancel("copper"))

test "a forecast doesn't fail again unless a resize has enlarged it" {
  expect failures(shrunk + [canceled]) == once
  expect failures(shrunk + [dated("01-11", resize("copper", each(700, 699))), canceled]) == once
}

test "an excess invoice doesn't let a forecast fail again" {
  excess = dated("01-11", invoice("copper", 900, is_final: each(false, true)))
  expect failures(shrunk + [excess, dated("01-12", resize("copper", 900)), canceled]) == once

  // It's the resize to 2,000 that does, and not the invoice before it.
  expect failures(shrunk + [excess, dated("01-12", resize("copper", 2000)), canceled]) == twice
}

test "shrinkage counts afresh from the first resize that enlarges a failed forecast" {
  expect failures(enlarged + [dated("02-10", resize("copper", 600))]) == once
  expect failures(enlarged + [dated("02-10", resize("copper", 599))]) == twice
  expect suspended(book_on("02-10", enlarged + [dated("02-10", resize("copper", 599))]))
    == ["Metals until 2027-05-11"]
}

test "a later enlargement can raise the largest size, but doesn't lower it" {
  expect failures(
    enlarged + [
      dated("01-12", resize("copper", 650)),
      dated("01-13", resize("copper", 700)),
      dated("02-10", resize("copper", 599)),
    ]
  ) == twice
  expect failures(
    enlarged + [dated("01-12", resize("copper", 900)), dated("02-10", resize("copper", 674))]
  ) == twice
}

test "each enlargement after a failure allows only one more" {
  lines = enlarged + [
    dated("01-12", resize("copper", 900)),
    dated("02-10", resize("copper", 599)),
    dated("02-11", cancel("copper")),
  ]
  expect failures(lines) == twice
}

test "a forecast never fails again as too late" {
  expect failures(enlarged + [dated("02-10", delay("copper", date("06-30")))]) == once
  expect failures(enlarged) == once
}

test "a second failure counts against the department that has the trade then" {
  lines = enlarged + [dated("02-01", reassign("copper", "Softs")), canceled]
  book = book_on("02-10", lines)
  expect book.departments["Metals"].failures == [date("01-10")]
  expect book.departments["Softs"].failures == [date("02-10")]
  expect suspended(book).is_empty()
}

test "a forecast that was too late can fail again by shrinking, once it's been enlarged" {
  late = copper_opening + [dated("01-10", delay("copper", date("05-16")))]
  lines = late + [
    dated("01-11", resize("copper", 1100)),
    dated("05-16", invoice("copper", 800, is_final: true)),
  ]
  expect failures(lines) == ["2027-01-10 slipped", "2027-05-16 shrank"]
  expect suspended(book_on("05-16", lines)) == ["Metals until 2027-08-14"]
  expect failures(late + [dated("05-16", invoice("copper", 700, is_final: true))])
    == ["2027-01-10 slipped"]
}

test "the resize that makes a forecast too late doesn't also let it fail again" {
  lines = copper_opening + [
    dated("03-31", invoice("copper", 1000)),
    dated("06-01", resize("copper", 1400)),
    dated("06-02", cancel("copper")),
  ]
  expect failures(lines) == ["2027-06-01 slipped"]
}

test "a resize on the day that time fails a forecast comes after the failure" {
  expect failures(
    copper_opening + [dated("05-16", resize("copper", 1001)), dated("05-16", cancel("copper"))]
  ) == ["2027-05-16 slipped", "2027-05-16 shrank"]
}
