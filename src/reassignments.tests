// What a reassignment does, from the lines of a history to the standing and the journal's own
// words.
import server/scenarios
import ./hedges { Book }
import ./helpers {
  book_on, cancel, complaint, copper_opening, copper_row, date, dated, delay, forecast, invoice,
  link, link_rows, reassign, refusal, resize, run_on, said, strict_policy, suspended, with_tool,
}
import ./policy { Policy }
import ./standing { Standing }

// Metals has copper and tin, and Softs has cocoa and sugar.
const two_departments: List<Text> = copper_opening + [
  dated("01-04", forecast("tin", 300, date("03-31"))),
  dated("01-04", forecast("cocoa", 500, date("03-31"), "Softs")),
  dated("01-04", forecast("sugar", 200, date("03-31"), "Softs")),
]

const to_softs: Text = dated("02-01", reassign("copper", "Softs"))
const to_energy: Text = dated("02-01", reassign("copper", "Energy"))
const tin_fails: Text = dated("01-10", cancel("tin"))
const cocoa_fails: Text = dated("01-10", cancel("cocoa"))

// L2 is to cover the rest of copper from `starts`.
fn l2_waits_until(starts: Str) -> List<Text> {
  two_departments + [dated("01-04", link("L2", "A", "copper", 400, date(starts)))]
}

const moves: Text = "forecast copper moves from Metals to Softs"
const turned_down: Text = "link L2 is turned down: the department is suspended"

test "a trade moves to another department, and its hedge goes with it" {
  lines = two_departments + [to_softs, dated("03-31", invoice("copper", 1000))]
  before = book_on("01-31", lines)
  after = book_on("02-01", lines)
  expect copper_row(before) == "Metals 2027-03-31 600 400"
    and copper_row(after) == "Softs 2027-03-31 600 400"
  expect said(after, "02-01") == [moves]
  expect link_rows(after) == ["L1 A 2027-01-04 600"]
  expect after.ledger.forecasts["copper"].links == before.ledger.forecasts["copper"].links
  expect said(book_on("03-31", lines), "03-31") == ["link L1 settles 600 of A"]
}

test "a later failure counts against the new department, by the trade's largest size" {
  shrink = dated("02-10", resize("copper", 700))
  book = book_on("02-10", two_departments + [tin_fails, cocoa_fails, to_softs, shrink])
  expect said(book, "02-10")
    == ["forecast copper fails: it shrank too much", "department Softs is suspended"]
  expect suspended(book) == ["Softs until 2027-05-11"]
}

test "shrinkage before and after a move adds up" {
  lines = two_departments
    + [dated("01-10", resize("copper", 800)), to_softs, dated("02-10", resize("copper", 700))]
  expect suspended(book_on("02-10", lines, strict_policy)) == ["Softs until 2027-05-11"]
}

test "a failure stays with the department that it was counted against" {
  lines = two_departments + [
    dated("01-10", resize("copper", 700)),
    to_softs,
    dated("02-10", cancel("cocoa")),
    dated("02-11", cancel("copper")),
    dated("02-12", cancel("tin")),
  ]
  book = book_on("02-11", lines)
  expect said(book, "01-10") == ["forecast copper fails: it shrank too much"]
  expect said(book, "02-11") == ["link L1 releases 600 of A: less of the trade is left"]
  expect suspended(book).is_empty()
  expect suspended(book_on("02-12", lines)) == ["Metals until 2027-05-13"]
}

test "a suspended department takes a trade with its cover, but can't add to it" {
  lines = two_departments + [
    cocoa_fails,
    dated("01-10", cancel("sugar")),
    to_softs,
    dated("02-02", link("L2", "A", "copper", 400)),
  ]
  book = book_on("02-02", lines)
  expect said(book, "02-01") == [moves] and said(book, "02-02") == [turned_down]
  expect copper_row(book) == "Softs 2027-03-31 600 400"
}

test "a trade that has left a suspended department can be linked at once" {
  linking = dated("02-01", link("L2", "A", "copper", 400))
  moved_first = book_on("02-01", two_departments + [tin_fails, to_softs, linking], strict_policy)
  linked_first = book_on("02-01", two_departments + [tin_fails, linking, to_softs], strict_policy)
  expect said(moved_first, "02-01") == [moves, "link L2 qualifies for 400"]
  expect said(linked_first, "02-01") == [turned_down, moves]
  expect suspended(each(moved_first, linked_first)) == ["Metals until 2027-04-10"]
}

test "lateness still counts from the first due date" {
  earlier = two_departments + [dated("01-20", delay("copper", date("04-10"))), to_softs]
  late = book_on("02-10", earlier + [dated("02-10", delay("copper", date("05-16")))], strict_policy)
  expect said(late, "02-10").has("forecast copper fails: it's too late")
  expect suspended(late) == ["Softs until 2027-05-11"]

  just = book_on("02-10", earlier + [dated("02-10", delay("copper", date("05-15")))], strict_policy)
  expect not just.journal.any(entry => entry.decision is :failed(_, _))
}

test "an overdue trade fails against the department that has it as the day begins" {
  (on, blamed) = each(("05-15", "Energy"), ("05-16", "Metals"))
  paid = dated("03-31", invoice("tin", 300))
  book = book_on(
    "05-16",
    two_departments + [paid, dated(on, reassign("copper", "Energy"))],
    strict_policy,
  )
  expect suspended(book) == ["{blamed} until 2027-08-14", "Softs until 2027-08-14"]
}

test "a paid or canceled trade can be moved, and is reopened in its new department" {
  closing = each(dated("01-10", cancel("copper")), dated("01-10", invoice("copper", 1000)))
  book =
    book_on("02-02", two_departments + [closing, to_softs, dated("02-02", resize("copper", 1100))])
  expect said(book, "02-01") == [moves] and copper_row(book).starts_with("Softs ")
}

test "naming the trade's own department changes nothing" {
  book = book_on("02-01", two_departments + [dated("02-01", reassign("copper", "Metals"))])
  without = book_on("02-01", two_departments)
  expect Standing.of(book) == Standing.of(without) and book.journal == without.journal
}

test "a new department's name settles its spelling" {
  expect copper_row(book_on("02-01", two_departments + [to_energy])) == "Energy 2027-03-31 600 400"

  oil = dated("02-02", forecast("oil", 1, date("03-31"), "energy"))
  expect complaint(two_departments + [to_energy, oil])
    == `line 8: the department "energy" differs from "Energy" only in spacing or capitals`
}

test "a department with no trades left keeps its spelling, failures and suspension" {
  emptying: List<Text> = [to_energy, dated("02-01", reassign("tin", "Energy"))]
  respelling = each(
    dated("02-02", forecast("lead", 1, date("03-31"), "metals")),
    dated("02-01", reassign("copper", "metals")),
  )
  expect complaint(two_departments + emptying + [respelling])
    == `line 9: the department "metals" differs from "Metals" only in spacing or capitals`

  lines = two_departments + [tin_fails] + emptying
  expect suspended(book_on("02-01", lines, strict_policy)) == ["Metals until 2027-04-10"]

  second_failure = [dated("02-02", reassign("sugar", "Metals")), dated("02-12", cancel("sugar"))]
  expect suspended(book_on("02-12", lines + second_failure)) == ["Metals until 2027-05-13"]
}

test "a move that's a mistake changes nothing, and settles no spelling" {
  before = book_on("01-15", two_departments)
  var book = copy before
  expect book.record(date("02-01"), reassign("zinc", "Energy")) fails :unknown_forecast("zinc")
  expect book.record(date("02-01"), reassign("copper", "softs")) fails :respelled("softs", "Softs")
  expect Standing.of(book) == Standing.of(before) and book.journal == before.journal
  expect book.ledger.spellings == before.ledger.spellings
}

test "a bad reassignment prints no report, even of an earlier day" with scenarios {
  (good, bad, why) = each(
    ("copper", "zinc", "there's no forecast called zinc"),
    ("Softs", "softs", `the department "softs" differs from "Softs" only in spacing or capitals`),
    ("Softs", " ", `"department": can't be blank`),
  )
  with_tool(() => {
    expect run_on("01-15", two_departments + [to_softs.replace(good, bad)])
      == refusal("line 7: {why}")
  })
}

const cannot_start: Text = "link L2 can't start, freeing 400 of A: the department is suspended"

// Softs is suspended from 10 January to 19 February.
fn into_suspension(as_of: Str, starts: Str, later: [Text] = []) -> Book {
  lines = l2_waits_until(starts) + [cocoa_fails, to_softs]
  book_on(as_of, lines + later, Policy { ..strict_policy, suspension_days: 41 })
}

test "a link that would start within the new department's suspension breaks at the move" {
  starts = each("02-02", "02-19")
  expect copper_row(into_suspension("01-31", starts)) == "Metals 2027-03-31 600 400"

  book = into_suspension("02-01", starts)
  expect said(book, "02-01") == [moves, cannot_start]
    and copper_row(book) == "Softs 2027-03-31 600 400"
  expect book.ledger.contracts["A"].unlinked() == 1400

  back = dated("02-01", reassign("copper", "Metals"))
  expect copper_row(into_suspension("03-01", starts, [back])) == "Metals 2027-03-31 600 400"
}

test "the links that a move breaks are listed oldest first, whichever was to start first" {
  lines = copper_opening + [
    dated("01-04", link("L2", "A", "copper", 100, date("03-10"))),
    dated("01-04", link("L3", "A", "copper", 200, date("03-01"))),
    dated("01-04", forecast("tin", 300, date("03-31"), "Softs")),
    tin_fails,
    to_softs,
  ]
  expect said(book_on("02-01", lines, strict_policy)) == [
    moves,
    "link L2 can't start, freeing 100 of A: the department is suspended",
    "link L3 can't start, freeing 200 of A: the department is suspended",
  ]
}

test "a link goes along if it has started that day, or starts after the suspension" {
  book = into_suspension("02-20", each("02-01", "02-20"))
  expect said(book, "02-01") == [moves] and copper_row(book) == "Softs 2027-03-31 1000 0"
}

test "a later suspension of the new department breaks a waiting link" {
  book = book_on(
    "02-10",
    l2_waits_until("03-01") + [to_softs, dated("02-10", cancel("cocoa"))],
    strict_policy,
  )
  expect said(book, "02-10")[1..] == ["department Softs is suspended", cannot_start]

  afresh = into_suspension("02-10", "02-20", [dated("02-10", cancel("sugar"))])
  expect said(afresh, "02-10")[1..] == ["department Softs is suspended", cannot_start]
}

test "a later suspension of the old department leaves a waiting link alone" {
  book = book_on(
    "03-01",
    l2_waits_until("03-01") + [to_softs, dated("02-10", cancel("tin"))],
    strict_policy,
  )
  expect suspended(book) == ["Metals until 2027-05-11"]
    and copper_row(book) == "Softs 2027-03-31 1000 0"
}

test "a trade that comes back answers to its first department again" {
  away = l2_waits_until("03-01") + [to_softs, dated("02-10", cancel("tin"))]
  back = dated("02-11", reassign("copper", "Metals"))
  expect said(book_on("02-11", away + [back], strict_policy), "02-11")
    == ["forecast copper moves from Softs to Metals", cannot_start]

  lines = l2_waits_until("03-01") + [to_softs, back, dated("02-12", cancel("tin"))]
  expect said(book_on("02-12", lines, strict_policy), "02-12")[1..]
    == ["department Metals is suspended", cannot_start]
}
