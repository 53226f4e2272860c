// What a reassignment does, from the lines of a history to the standing and the journal's own
// words.
import ./events { Reassign }
import ./hedges { Book }
import ./helpers { date, example_policy, line, on_copper }
import ./history { replay }
import ./policy { Policy }
import ./report
import ./standing { Standing }

fn strict() -> Policy { Policy { ..example_policy, failures_to_suspend: 1 } }

fn forecast(on: Str, id: Str, department: Str, amount: Int) -> Text {
  terms = `"currency":"USD","due":"2027-03-31"`
  line(
    on,
    "forecast",
    "\"id\":\"{id}\",\"department\":\"{department}\",\"amount\":{amount},{terms}",
  )
}

fn opening() -> List<Text> {
  [
    forecast("01-04", "copper", "Metals", 1000),
    forecast("01-04", "tin", "Metals", 300),
    forecast("01-04", "cocoa", "Softs", 500),
    forecast("01-04", "sugar", "Softs", 200),
    line("01-04", "contract", `"id":"A","currency":"USD","amount":2000,"matures":"2027-03-31"`),
    on_copper("01-04", "link", `"id":"L1","contract":"A","amount":600`),
  ]
}

fn move(on: Str = "02-01", id: Str = "copper", to: Str = "Softs") -> Text {
  line(on, "reassign", "\"forecast\":\"{id}\",\"department\":\"{to}\"")
}

fn cancel(on: Str, id: Str) -> Text { line(on, "cancel", "\"forecast\":\"{id}\"") }

// Asks for A to cover the rest of copper.
fn link(on: Str) -> Text {
  on_copper(on, "link", `"id":"L2","contract":"A","amount":400`)
}

// The same on 4 January, for a link that waits until `starts`.
fn waiting_link(starts: Str) -> Text {
  link("01-04").replace("}", ",\"starts\":\"2027-{starts}\"}")
}

// The book at the end of a day, with these lines after the opening.
fn book_on(as_of: Str, lines: [Text], policy: Policy = example_policy) -> Book {
  replay(policy, (opening() + lines).join("\n"), date(as_of))
}

fn complaint(lines: [Text]) -> Text {
  _ = book_on("01-15", lines) catch e { return "{e}" }
  "accepted"
}

// The journal's lines for one day.
fn Book.said(self, on: Str) -> List<Text> {
  report.journal_text(@journal).lines().filter_map(row => {
    text: Text = try row.strip_prefix("{date(on)}  ")
    text
  })
}

// Whose copper is, and how much of it is covered and exposed.
fn Book.copper(self) -> (Text, Int, Int) {
  trade = Standing.of(self).trades.filter(trade => trade.id == "copper")[0]
  (trade.department, trade.covered, trade.exposed)
}

fn Book.suspended(self) -> List<Text> {
  Standing.of(self).suspensions.map(suspension => {
    ends = suspension.ends else panic("the suspension ends")
    "{suspension.department} until {ends}"
  })
}

const moves: Text = "forecast copper moves from Metals to Softs"
const turned_down: Text = "link L2 is turned down: the department is suspended"

test "a trade moves to another department, and its hedge goes with it" {
  lines = [move(), on_copper("03-31", "invoice", `"amount":1000`)]
  before = book_on("01-31", lines)
  after = book_on("02-01", lines)
  expect before.copper() == ("Metals", 600, 400) and after.copper() == ("Softs", 600, 400)
  expect after.said("02-01") == [moves]
  expect Standing.of(after).links.map(live => "{live.id} {live.starts}") == ["L1 2027-01-04"]
  expect after.ledger.forecasts["copper"].links == before.ledger.forecasts["copper"].links
  expect book_on("03-31", lines).said("03-31") == ["link L1 settles 600 of A"]
}

test "a later failure counts against the new department, by the trade's largest size" {
  shrink = on_copper("02-10", "resize", `"amount":700`)
  book = book_on("02-10", [cancel("01-10", "tin"), cancel("01-10", "cocoa"), move(), shrink])
  expect book.said("02-10")
    == ["forecast copper fails: it shrank too much", "department Softs is suspended"]
  expect book.suspended() == ["Softs until 2027-05-11"]
}

test "shrinkage before and after a move adds up" {
  lines = [
    on_copper("01-10", "resize", `"amount":800`),
    move(),
    on_copper("02-10", "resize", `"amount":700`),
  ]
  expect book_on("02-10", lines, strict()).suspended() == ["Softs until 2027-05-11"]
}

test "a failure stays with the department that it was counted against" {
  lines = [
    on_copper("01-10", "resize", `"amount":700`),
    move(),
    cancel("02-10", "cocoa"),
    cancel("02-11", "copper"),
    cancel("02-12", "tin"),
  ]
  book = book_on("02-11", lines)
  expect book.said("01-10") == ["forecast copper fails: it shrank too much"]
  expect book.said("02-11") == ["link L1 releases 600 of A: less of the trade is left"]
  expect book.suspended().is_empty()
  expect book_on("02-12", lines).suspended() == ["Metals until 2027-05-13"]
}

test "a suspended department takes a trade with its cover, but can't add to it" {
  book =
    book_on("02-02", [cancel("01-10", "cocoa"), cancel("01-10", "sugar"), move(), link("02-02")])
  expect book.said("02-01") == [moves] and book.said("02-02") == [turned_down]
  expect book.copper() == ("Softs", 600, 400)
}

test "a trade that has left a suspended department can be linked at once" {
  moved_first = book_on("02-01", [cancel("01-10", "tin"), move(), link("02-01")], strict())
  linked_first = book_on("02-01", [cancel("01-10", "tin"), link("02-01"), move()], strict())
  expect moved_first.said("02-01") == [moves, "link L2 qualifies for 400"]
  expect linked_first.said("02-01") == [turned_down, moves]
  expect each(moved_first, linked_first).suspended() == ["Metals until 2027-04-10"]
}

test "lateness still counts from the first due date" {
  earlier = [on_copper("01-20", "delay", `"due":"2027-04-10"`), move()]
  late = book_on("02-10", earlier + [on_copper("02-10", "delay", `"due":"2027-05-16"`)], strict())
  expect late.said("02-10").has("forecast copper fails: it's too late")
  expect late.suspended() == ["Softs until 2027-05-11"]

  just = book_on("02-10", earlier + [on_copper("02-10", "delay", `"due":"2027-05-15"`)], strict())
  expect not just.journal.any(entry => entry.decision is :failed(_, _))
}

test "an overdue trade fails against the department that has it as the day begins" {
  (on, blamed) = each(("05-15", "Energy"), ("05-16", "Metals"))
  paid = line("03-31", "invoice", `"forecast":"tin","amount":300`)
  book = book_on("05-16", [paid, move(on, to: "Energy")], strict())
  expect book.suspended() == ["{blamed} until 2027-08-14", "Softs until 2027-08-14"]
}

test "a paid or canceled trade can be moved, and is reopened in its new department" {
  closing = each(cancel("01-10", "copper"), on_copper("01-10", "invoice", `"amount":1000`))
  book = book_on("02-02", [closing, move(), on_copper("02-02", "resize", `"amount":1100`)])
  expect book.said("02-01") == [moves] and book.copper().0 == "Softs"
}

test "naming the trade's own department changes nothing" {
  book = book_on("02-01", [move(to: "Metals")])
  without = book_on("02-01", [])
  expect Standing.of(book) == Standing.of(without) and book.journal == without.journal
}

test "a new department's name settles its spelling" {
  expect book_on("02-01", [move(to: "Energy")]).copper() == ("Energy", 600, 400)
  expect complaint([move(to: "Energy"), forecast("02-02", "oil", "energy", 1)])
    == `line 8: the department "energy" differs from "Energy" only in spacing or capitals`
}

test "a department with no trades left keeps its spelling, failures and suspension" {
  emptying: List<Text> = [move(to: "Energy"), move(id: "tin", to: "Energy")]
  expect complaint(emptying + [each(forecast("02-02", "lead", "metals", 1), move(to: "metals"))])
    == `line 9: the department "metals" differs from "Metals" only in spacing or capitals`

  lines = [cancel("01-10", "tin")] + emptying
  expect book_on("02-01", lines, strict()).suspended() == ["Metals until 2027-04-10"]

  second_failure = [move("02-02", "sugar", "Metals"), cancel("02-12", "sugar")]
  expect book_on("02-12", lines + second_failure).suspended() == ["Metals until 2027-05-13"]
}

test "a move that's a mistake changes nothing, and settles no spelling" {
  before = book_on("01-15", [])
  var book = copy before
  expect book.record(
    date("02-01"),
    :reassign(Reassign { forecast: "zinc", department: "Energy" }),
  ) fails :unknown_forecast("zinc")
  expect book.record(
    date("02-01"),
    :reassign(Reassign { forecast: "copper", department: "softs" }),
  ) fails :respelled("softs", "Softs")
  expect Standing.of(book) == Standing.of(before) and book.journal == before.journal
  expect book.ledger.spellings == before.ledger.spellings
}

const cannot_start: Text = "link L2 can't start, freeing 400 of A: the department is suspended"

// Softs is suspended from 10 January to 19 February.
fn into_suspension(as_of: Str, starts: Str, later: [Text] = []) -> Book {
  lines: List<Text> = [waiting_link(starts), cancel("01-10", "cocoa"), move()]
  book_on(as_of, lines + later, Policy { ..strict(), suspension_days: 41 })
}

test "a link that would start within the new department's suspension breaks at the move" {
  starts = each("02-02", "02-19")
  expect into_suspension("01-31", starts).copper() == ("Metals", 600, 400)

  book = into_suspension("02-01", starts)
  expect book.said("02-01") == [moves, cannot_start] and book.copper() == ("Softs", 600, 400)
  expect book.ledger.contracts["A"].unlinked() == 1400
  expect into_suspension("03-01", starts, [move(to: "Metals")]).copper() == ("Metals", 600, 400)
}

test "a link goes along if it has started that day, or starts after the suspension" {
  book = into_suspension("02-20", each("02-01", "02-20"))
  expect book.said("02-01") == [moves] and book.copper() == ("Softs", 1000, 0)
}

test "a later suspension of the new department breaks a waiting link" {
  book = book_on("02-10", [waiting_link("03-01"), move(), cancel("02-10", "cocoa")], strict())
  expect book.said("02-10")[1..] == ["department Softs is suspended", cannot_start]

  afresh = into_suspension("02-10", "02-20", [cancel("02-10", "sugar")])
  expect afresh.said("02-10")[1..] == ["department Softs is suspended", cannot_start]
}

test "a later suspension of the old department leaves a waiting link alone" {
  book = book_on("03-01", [waiting_link("03-01"), move(), cancel("02-10", "tin")], strict())
  expect book.suspended() == ["Metals until 2027-05-11"] and book.copper() == ("Softs", 1000, 0)
}

test "a trade that comes back answers to its first department again" {
  away: List<Text> = [waiting_link("03-01"), move(), cancel("02-10", "tin")]
  back = move("02-11", to: "Metals")
  expect book_on("02-11", away + [back], strict()).said("02-11")
    == ["forecast copper moves from Softs to Metals", cannot_start]

  lines = [waiting_link("03-01"), move(), back, cancel("02-12", "tin")]
  expect book_on("02-12", lines, strict()).said("02-12")[1..]
    == ["department Metals is suspended", cannot_start]
}
