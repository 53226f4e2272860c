// When a forecast that has failed may fail again, from the lines of a history to the standing.
import ./hedges { Book }
import ./helpers { copper_history, date, example, line, on_copper, said_on }
import ./history { replay }
import ./report
import ./standing { Standing }

fn resize(on: Str, amount: Int) -> Text { on_copper(on, "resize", "\"amount\":{amount}") }
fn delay(on: Str, due: Str) -> Text { on_copper(on, "delay", "\"due\":\"2027-{due}\"") }
fn cancel(on: Str) -> Text { line(on, "cancel", `"forecast":"copper"`) }

fn invoice(on: Str, amount: Int, is_final: Bool = false) -> Text {
  on_copper(on, "invoice", "\"amount\":{amount},\"final\":{is_final}")
}

fn book_on(as_of: Str, lines: [Text]) -> Book {
  replay(example(), copper_history(lines), date(as_of))
}

// The day and the reason of each failure, by the end of the year.
fn failures(lines: [Text]) -> List<Text> {
  book_on("12-31", lines).journal.filter_map(entry => {
    :failed(_, why) = entry.decision else return none
    "{entry.on} {why.name}"
  })
}

fn suspended_on(as_of: Str, lines: [Text]) -> List<Text> {
  Standing.of(book_on(as_of, lines)).suspensions.map(suspension => {
    ends = suspension.ends else panic("the suspension ends")
    "{suspension.department} until {ends}"
  })
}

test "a forecast that's reopened fails at each cancellation" {
  var lines = List<Text>()
  for month in ["01", "02", "03"] {
    relink =
      on_copper("{month}-11", "link", "\"id\":\"M{month}\",\"contract\":\"A\",\"amount\":600")
    lines += [cancel("{month}-10"), resize("{month}-11", 1000), relink]
  }

  expect failures(lines) == ["2027-01-10 shrank", "2027-02-10 shrank", "2027-03-10 shrank"]
  expect suspended_on("02-11", lines) == ["Metals until 2027-05-11"]
  expect suspended_on("03-11", lines) == ["Metals until 2027-06-08"]

  journal = report.journal_text(book_on("03-11", lines).journal)
  expect said_on("01-11", journal) == ["link M01 qualifies for 600"]
  expect said_on("02-11", journal) == ["link M02 is turned down: the department is suspended"]
  expect said_on("03-11", journal) == ["link M03 is turned down: the department is suspended"]
}

const once: List<Text> = ["2027-01-10 shrank"]
const twice: List<Text> = ["2027-01-10 shrank", "2027-02-10 shrank"]

// Copper fails by shrinking to 700 on 10 January. These lines follow.
fn shrunk(lines: [Text]) -> List<Text> {
  first: List<Text> = [resize("01-10", 700)]
  first + lines
}

// The same, with a resize to 800 on the next day.
fn enlarged(lines: [Text]) -> List<Text> { shrunk([resize("01-11", 800)]) + lines }

test "a forecast doesn't fail again unless a resize has enlarged it" {
  expect failures(shrunk([cancel("02-10")])) == once
  expect failures(shrunk([resize("01-11", each(700, 699)), cancel("02-10")])) == once
}

test "an excess invoice doesn't let a forecast fail again" {
  excess = invoice("01-11", 900, is_final: each(false, true))
  expect failures(shrunk([excess, resize("01-12", 900), cancel("02-10")])) == once

  // It's the resize to 2,000 that does, and not the invoice before it.
  expect failures(shrunk([excess, resize("01-12", 2000), cancel("02-10")])) == twice
}

test "shrinkage counts afresh from the first resize that enlarges a failed forecast" {
  expect failures(enlarged([resize("02-10", 600)])) == once
  expect failures(enlarged([resize("02-10", 599)])) == twice
  expect suspended_on("02-10", enlarged([resize("02-10", 599)])) == ["Metals until 2027-05-11"]
}

test "a later enlargement can raise the largest size, but doesn't lower it" {
  expect failures(enlarged([resize("01-12", 650), resize("01-13", 700), resize("02-10", 599)]))
    == twice
  expect failures(enlarged([resize("01-12", 900), resize("02-10", 674)])) == twice
}

test "each enlargement after a failure allows only one more" {
  lines = enlarged([resize("01-12", 900), resize("02-10", 599), cancel("02-11")])
  expect failures(lines) == twice
}

test "a forecast never fails again as too late" {
  expect failures(enlarged([delay("02-10", "06-30")])) == once
  expect failures(enlarged([])) == once
}

test "a second failure counts against the department that has the trade then" {
  move = on_copper("02-01", "reassign", `"department":"Softs"`)
  lines = enlarged([move, cancel("02-10")])
  book = book_on("02-10", lines)
  expect book.departments["Metals"].failures == [date("01-10")]
  expect book.departments["Softs"].failures == [date("02-10")]
  expect suspended_on("02-10", lines).is_empty()
}

test "a forecast that was too late can fail again by shrinking, once it's been enlarged" {
  late = delay("01-10", "05-16")
  lines = [late, resize("01-11", 1100), invoice("05-16", 800, is_final: true)]
  expect failures(lines) == ["2027-01-10 slipped", "2027-05-16 shrank"]
  expect suspended_on("05-16", lines) == ["Metals until 2027-08-14"]
  expect failures([late, invoice("05-16", 700, is_final: true)]) == ["2027-01-10 slipped"]
}

test "the resize that makes a forecast too late doesn't also let it fail again" {
  lines = [invoice("03-31", 1000), resize("06-01", 1400), cancel("06-02")]
  expect failures(lines) == ["2027-06-01 slipped"]
}

test "a resize on the day that time fails a forecast comes after the failure" {
  expect failures([resize("05-16", 1001), cancel("05-16")])
    == ["2027-05-16 slipped", "2027-05-16 shrank"]
}
