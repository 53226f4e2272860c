// What a roll does, from the lines of a history to the standing and the journal's own words.
import time { Date }
import ./events { Roll }
import ./hedges { Book }
import ./helpers { date, example, line, on_copper }
import ./history { replay }
import ./links { Spent }
import ./policy { Policy }
import ./report
import ./standing { Standing }

fn opening() -> List<Text> {
  metals = `"department":"Metals","currency":"USD","due":"2027-03-31"`
  [
    line("01-04", "forecast", `"id":"copper","amount":1000,` + metals),
    line("01-04", "forecast", `"id":"tin","amount":300,` + metals),
    line("01-04", "contract", `"id":"A","currency":"USD","amount":1000,"matures":"2027-03-31"`),
    line("01-04", "contract", `"id":"B","currency":"USD","amount":400,"matures":"2027-04-07"`),
    line("01-04", "link", `"id":"L1","contract":"A","forecast":"copper","amount":600`),
    line("01-04", "link", `"id":"L2","contract":"B","forecast":"copper","amount":400`),
    line("01-04", "link", `"id":"L3","contract":"A","forecast":"tin","amount":300`),
  ]
}

fn roll(
  on: Str = "03-20",
  id: Str = "R",
  due: Str = "04-30",
  matures: Str? = none,
  links: Str? = none,
) -> Text {
  var fields = "\"id\":\"{id}\",\"due\":\"2027-{due}\""
  if matures is some(day) { fields.add(",\"matures\":\"2027-{day}\"") }
  if links is some(list) { fields.add(",\"links\":{list}") }
  on_copper(on, "roll", fields)
}

// The book at the end of a day, with these lines after the opening.
fn book_on(as_of: Str, lines: [Text], policy: Policy = example()) -> Book {
  replay(policy, (opening() + lines).join("\n"), date(as_of))
}

// The same, except that L2 waits until 1 March to start.
fn waiting_book_on(as_of: Str, lines: [Text], policy: Policy = example()) -> Book {
  history = (opening() + lines).join("\n").replace(`"id":"L2"`, `"id":"L2","starts":"2027-03-01"`)
  replay(policy, history, date(as_of))
}

fn complaint(lines: [Text]) -> Text {
  _ = book_on("03-01", lines) catch e { return "{e}" }
  "accepted"
}

// The journal's lines for the book's current day.
fn Book.said(self) -> List<Text> {
  report.journal_text(@journal).lines().filter_map(row => {
    text: Text = try row.strip_prefix("{@today}  ")
    text
  })
}

// When copper is due, and how much of it is covered and exposed.
fn Book.copper(self) -> (Date, Int, Int) {
  trade = Standing.of(self).trades.filter(trade => trade.id == "copper")[0]
  (trade.due, trade.covered, trade.exposed)
}

fn Book.listed_links(self) -> List<Text> {
  Standing.of(self).links.map(link => "{link.id} {link.contract} {link.starts} {link.held}")
}

fn Book.concerns(self) -> List<Text> {
  Standing.of(self).attention.map(item => "{item.contract} {item.amount} {item.concern.name}")
}

fn Book.amounts(self) -> List<Text> {
  @ledger.contracts.map((id, contract) => "{id} {contract.amount}")
}

const both_roll: List<Text> = ["link L1 rolls 600 from A to R", "link L2 rolls 400 from B to R"]
const too_far = "the payment is too far from maturity"

test "a roll moves the links to a new contract, and the hedge goes on" {
  book = book_on("03-20", [roll()])
  expect book.said() == both_roll
  expect book.copper() == (date("04-30"), 1000, 0)
  expect book.listed_links()
    == ["L3 A 2027-01-04 300", "L1 R 2027-01-04 600", "L2 R 2027-01-04 400"]
  expect book.concerns() == ["A 100 unlinked", "A 300 maturing"]
}

test "the new maturity decides when a rolled link drifts" {
  expect book_on("05-15", [roll()]).copper() == (date("04-30"), 1000, 0)
  expect book_on("05-16", [roll()]).said().filter(text => text.starts_with("link")) == [
    "link L1 breaks, freeing 600 of R: {too_far}",
    "link L2 breaks, freeing 400 of R: {too_far}",
  ]
}

test "a matured contract can be rolled, and keeps what it has settled" {
  lines = [
    on_copper("03-31", "invoice", `"amount":250`),
    roll(on: "04-10"),
    on_copper("04-30", "invoice", `"amount":700,"final":true`),
  ]
  expect book_on("03-31", lines).said() == ["link L1 settles 250 of A"]

  book = book_on("04-10", lines)
  expect book.said() == ["link L1 rolls 350 from A to R", "link L2 rolls 400 from B to R"]
  expect book.ledger.forecasts["copper"].links.map(link => link.left_behind)
    == [[Spent { contract: "A", amount: 250 }], []]
  expect book.amounts() == ["A 650", "B 0", "R 750"]
  expect book.concerns() == ["A 100 matured_unlinked", "A 300 awaiting_invoice"]
  expect book_on("04-30", lines).said() == [
    "link L1 settles 350 of R",
    "link L2 settles 350 of R",
    "link L2 releases 50 of R: less of the trade is left",
  ]
}

test "a roll can bring a suspension, and a suspended department may roll" {
  strict = Policy { ..example(), failures_to_suspend: 1 }
  lines = [roll(due: "05-16"), roll("03-21", "S", "05-31")]
  expect book_on("03-20", lines, strict).said()
    == both_roll + ["forecast copper fails: it's too late", "department Metals is suspended"]

  book = book_on("03-21", lines, strict)
  expect book.said() == ["link L1 rolls 600 from R to S", "link L2 rolls 400 from R to S"]
  expect book.copper() == (date("05-31"), 1000, 0)
  expect book_on("03-20", [roll(due: "05-15")], strict).said() == both_roll
}

test "a roll that moves nothing is only a delay, and leaves its id free" {
  lines = [on_copper("03-20", "delay", `"due":"2027-04-30"`), roll(due: "05-03")]
  book = book_on("03-20", lines)
  expect book.said() == [
    "link L1 breaks, freeing 600 of A: {too_far}",
    "link L2 breaks, freeing 400 of B: {too_far}",
    "roll R moves nothing",
  ]
  expect book.copper() == (date("05-03"), 0, 1000)
  expect book.concerns() == ["A 700 unlinked", "A 300 maturing", "B 400 unlinked"]

  contract =
    line("03-20", "contract", `"id":"R","currency":"USD","amount":1,"matures":"2027-05-03"`)
  expect complaint(lines + [contract]) == "accepted"
  expect complaint([roll(), contract]) == "line 9: the id R is already in use"
}

test "a link that drifts on the morning of a roll doesn't come back" {
  expect book_on("04-16", [roll(on: "04-16")]).said() == [
    "link L1 breaks, freeing 600 of A: {too_far}",
    "link L3 breaks, freeing 300 of A: {too_far}",
    "link L2 rolls 400 from B to R",
  ]
}

test "a roll needs a free id, a known forecast and dates that haven't passed" {
  expect complaint([roll(id: "A")]) == "line 8: the id A is already in use"
  expect complaint([roll().replace("copper", "zinc")]) == "line 8: there's no forecast called zinc"
  expect complaint([roll(due: "03-19")]) == "line 8: 2027-03-19 is before the event's own date"
  expect complaint([roll(matures: "03-19")]) == "line 8: 2027-03-19 is before the event's own date"
  expect complaint([roll(due: "03-19", matures: "03-20")])
    == "line 8: 2027-03-19 is before the event's own date"
  expect complaint([roll(due: "03-20")]) == "accepted"
}

test "a link that isn't chosen is treated as by a delay" {
  book = book_on("03-20", [roll(links: `["L1"]`)])
  expect book.said()
    == ["link L1 rolls 600 from A to R", "link L2 breaks, freeing 400 of B: {too_far}"]
  expect book.copper() == (date("04-30"), 600, 400)

  nearer = book_on("03-20", [roll(due: "04-20", links: `["L1"]`)])
  expect nearer.listed_links()[1..] == ["L1 R 2027-01-04 600", "L2 B 2027-01-04 400"]
  expect nearer.copper() == (date("04-20"), 1000, 0)
}

test "a rolled link keeps its age, and settles and gives way by its new maturity" {
  rolled = roll(due: "04-20", links: `["L1"]`)
  expect book_on("04-20", [rolled, on_copper("04-20", "invoice", `"amount":500`)]).said()
    == ["link L2 settles 400 of B", "link L1 settles 100 of R"]

  lines = [rolled, on_copper("03-21", "resize", `"amount":900`)]
  expect book_on("03-21", lines).said() == ["link L2 releases 100 of B: less of the trade is left"]
  expect book_on("03-21", lines, Policy { ..example(), release_order: :latest_maturity_first })
      .said()
    == ["link L1 releases 100 of R: less of the trade is left"]
}

test "links roll oldest first, however they're listed" {
  expect book_on("03-20", [roll(links: each(`["L2","L1"]`, "null"))]).said() == both_roll
}

test "a chosen link that holds nothing is passed over" {
  passed_over: Text = "roll R passes over link L1: it holds nothing"
  paid = on_copper("03-20", "invoice", `"amount":600`)
  expect book_on("03-20", [paid, roll(links: `["L1","L2"]`)]).said()
    == ["link L1 settles 600 of A", "link L2 rolls 400 from B to R", passed_over]
  expect book_on("03-20", [paid, roll(links: `["L1"]`)]).said() == [
    "link L1 settles 600 of A",
    "roll R moves nothing",
    passed_over,
    "link L2 breaks, freeing 400 of B: {too_far}",
  ]
}

test "a roll lists some of its own forecast's links, once each" {
  expect complaint([roll(links: `[]`)]) == "line 8: the list of links is empty"
  expect complaint([roll(links: `["L1","L1"]`)]) == "line 8: the link L1 is listed twice"
  expect complaint([roll(links: `["L3"]`)]) == "line 8: forecast copper has no link called L3"
  expect complaint([roll(links: `["L9"]`)]) == "line 8: forecast copper has no link called L9"
  expect complaint([roll(links: `["L1","L9","L8","L2"]`)])
    == "line 8: forecast copper has no link called L9"

  turned_down = on_copper("01-04", "link", `"id":"L4","contract":"A","amount":1`)
  expect complaint([turned_down, roll(links: `["L4"]`)])
    == "line 9: forecast copper has no link called L4"
}

test "the bank's deal stands, even if it matures too far from the payment" {
  book = book_on("03-20", [roll(matures: each("04-14", "05-16"))])
  expect book.said()
    == both_roll + [
      "link L1 breaks, freeing 600 of R: {too_far}",
      "link L2 breaks, freeing 400 of R: {too_far}",
    ]
  expect book.concerns() == ["A 100 unlinked", "A 300 maturing", "R 1000 unlinked"]
  expect book_on("03-20", [roll(matures: each("04-15", "05-15"))]).said() == both_roll
}

test "a rolled link can't start after the payment" {
  lines = [roll(on: "02-01", due: "02-10"), on_copper("02-10", "invoice", `"amount":1000`)]
  expect waiting_book_on("02-01", lines).said()
    == both_roll + ["link L2 can't start, freeing 400 of R: the payment now comes first"]
  expect waiting_book_on("02-10", lines).said() == ["link L1 settles 600 of R"]
}

test "a rolled link can't start after the new maturity" {
  expect waiting_book_on("02-01", [roll(on: "02-01", due: "03-05", matures: "02-25")]).said()
    == both_roll + ["link L2 can't start, freeing 400 of R: the contract now matures first"]
}

test "a rolled link still waits for its first day" {
  lines = [roll(on: "02-01", due: "03-01")]
  expect waiting_book_on("02-01", lines).said() == both_roll
  expect waiting_book_on("02-28", lines).copper() == (date("03-01"), 600, 400)
  expect waiting_book_on("03-01", lines).copper() == (date("03-01"), 1000, 0)
}

test "a suspension that a roll brings breaks a waiting link on the new contract" {
  strict = Policy { ..example(), failures_to_suspend: 1 }
  expect waiting_book_on("02-01", [roll(on: "02-01", due: "05-16")], strict).said()
    == both_roll + [
      "forecast copper fails: it's too late",
      "department Metals is suspended",
      "link L2 can't start, freeing 400 of R: the department is suspended",
    ]
}

const too_often = "it's been rolled too often"

test "a link that's rolled too often breaks, and its contract can be linked again" {
  once = Policy { ..example(), max_rolls: 1 }
  lines = [roll(), roll("03-21", "S", "05-10")]
  expect book_on("03-20", lines, once).said() == both_roll

  book = book_on("03-21", lines, once)
  expect book.said() == [
    "link L1 rolls 600 from R to S",
    "link L2 rolls 400 from R to S",
    "link L1 breaks, freeing 600 of S: {too_often}",
    "link L2 breaks, freeing 400 of S: {too_often}",
  ]
  expect book.copper() == (date("05-10"), 0, 1000)
  expect book.concerns() == ["A 100 unlinked", "A 300 maturing", "S 1000 unlinked"]

  relink = on_copper("03-21", "link", `"id":"L4","contract":"S","amount":1000`)
  expect book_on("03-21", lines + [relink], once).listed_links()[1..] == ["L4 S 2027-03-21 1000"]
}

test "each link counts only the rolls that moved it" {
  lines = [roll(due: "04-20", links: `["L1"]`), roll("03-21", "S")]
  expect book_on("03-21", lines, Policy { ..example(), max_rolls: 1 }).said() == [
    "link L1 rolls 600 from R to S",
    "link L2 rolls 400 from B to S",
    "link L1 breaks, freeing 600 of S: {too_often}",
  ]
}

test "a rolled link breaks for the first reason that applies" {
  (due, matures, why) = each(
    ("02-10", "02-26", too_far),
    ("02-10", "02-25", "the payment now comes first"),
    ("03-01", "02-25", "the contract now matures first"),
    ("03-01", "03-01", too_often),
  )
  book = waiting_book_on("02-01", [roll("02-01", "R", due, matures)], Policy {
    ..example(),
    max_rolls: 0,
  })

  [_, broken] =
    book.said().filter(text => text.starts_with("link L2")) else panic("L2 rolls, and breaks once")
  expect broken.ends_with("freeing 400 of R: {why}")
}

test "a roll that's a mistake changes nothing" {
  good = Roll { id: "R", forecast: "copper", due: date("04-30") }
  bad = each(
    Roll { ..good, id: "A" },
    Roll { ..good, forecast: "zinc" },
    Roll { ..good, due: date("03-19") },
    Roll { ..good, matures: date("03-19") },
    Roll { ..good, links: some([]) },
    Roll { ..good, links: some(["L1", "L1"]) },
    Roll { ..good, links: some(["L3"]) },
    Roll { ..good, links: some(["L1", "L9"]) },
  )
  before = book_on("03-01", [])
  var book = copy before
  expect book.record(date("03-20"), :roll(bad)) fails _
  expect Standing.of(book) == Standing.of(before) and book.journal == before.journal
  expect book.amounts() == before.amounts()
}
