// The one set of helpers that the tests share.
import format
import json { Json }
import time { Date }
import server/scenarios { CommandResult, run_command, write_file }
import ./events {
  Cancel, CloseOut, Delay, Event, Invoice, NewContract, NewForecast, NewLink, Reassign, Resize,
  Roll,
}
import ./hedges { Book }
import ./history { read_policy, replay }
import ./journal { Decision }
import ./links { Cause, Movement }
import ./main as command
import ./policy { Policy }
import ./report
import ./standing { Standing }
import ./units { Amount, Name, Units }

// ---- Policies and dates

pub const usual_policy = Policy {
  max_gap_days: 10,
  release_order: :newest_first,
  max_delay_days: 30,
  max_shrink_percent: 40,
  failures_to_suspend: 2,
  failure_window_days: 100,
  suspension_days: 20,
  warning_days: 5,
}

pub const example_policy_source: Str = embed "../example/policy.json"
pub const example_policy: Policy = read_policy(example_policy_source)
pub const strict_policy = Policy { ..example_policy, failures_to_suspend: 1 }

// A test either counts days from the start of 2027, or names one of its days, as in "03-20".
pub fn day(number: Int) -> Date {
  Date { year: 2027, month: 1, day: 1 }.plus_days(number) else panic("the day is in the calendar")
}

pub fn date(month_and_day: Str) -> Date {
  Date.parse("2027-{month_and_day}") else panic("that's a day of 2027")
}

// ---- Events

pub fn trade(amount: Amount) -> NewForecast {
  NewForecast { id: "F", department: "Metals", currency: "USD", amount, due: day(50) }
}

pub fn forecast(
  id: Name,
  amount: Amount,
  due: Date = day(50),
  department: Name = "Metals",
) -> Event {
  :forecast(NewForecast { id, department, currency: "USD", amount, due })
}

pub fn contract(id: Name, amount: Amount, matures: Date = day(50)) -> Event {
  :contract(NewContract { id, currency: "USD", amount, matures })
}

pub fn link(id: Name, from: Name, to: Name, amount: Amount, starts: Date? = none) -> Event {
  :link(NewLink { id, contract: from, forecast: to, amount, starts })
}

pub fn delay(id: Name, due: Date) -> Event { :delay(Delay { forecast: id, due }) }

pub fn roll(
  id: Name = "R",
  of: Name = "copper",
  due: Date = date("04-30"),
  matures: Date? = none,
  links: List<Name>? = none,
) -> Event {
  :roll(Roll { id, forecast: of, due, matures, links })
}

pub fn reassign(id: Name, department: Name) -> Event {
  :reassign(Reassign { forecast: id, department })
}

pub fn resize(id: Name, amount: Units) -> Event { :resize(Resize { forecast: id, amount }) }

pub fn cancel(id: Name) -> Event { :cancel(Cancel { forecast: id }) }

pub fn invoice(of: Name, amount: Amount, is_final: Bool = false, id: Name? = none) -> Event {
  :invoice(Invoice { forecast: of, amount, is_final, id })
}

pub fn close_out(id: Name) -> Event { :close_out(CloseOut { contract: id }) }

// ---- A book that a test records events in

// A book in which these events were recorded on day 0.
pub fn book_with(history: [Event], policy: Policy = usual_policy) -> Book {
  var book = Book.new(policy)
  for event in history { book.record(day(0), event) }
  book
}

// Records an event, and returns what was decided from then on.
pub fn decide(edit book: Book, on: Date, event: Event) -> List<Decision> {
  before = book.journal.size
  book.record(on, event)
  book.journal[before..].map(entry => entry.decision)
}

pub fn moved(id: Name, from: Name, amount: Amount, cause: Cause) -> Decision {
  :moved(Movement { link: id, contract: from, amount, cause })
}

// ---- A history, as a list of lines

data Line is Json { on: Date, event: format.Flat<Event> }

// One line of a history. history.tests checks how each kind of line is spelled.
pub fn dated(on: Str, event: Event) -> Text {
  json.encode(Line { on: date(on), event: format.Flat { value: event } })
}

// Metals forecasts 1,000 of copper for 31 March, and L1 ties 600 of A to it.
pub const copper_opening: List<Text> = [
  dated("01-04", forecast("copper", 1000, date("03-31"))),
  dated("01-04", contract("A", 2000, date("03-31"))),
  dated("01-04", link("L1", "A", "copper", 600)),
]

pub const example_history: Str = embed "../example/history.jsonl"
pub const example_lines: List<Text> = example_history.lines().map(text => Text(text))

// The book that these lines give at the end of a day.
pub fn book_on(as_of: Str, lines: [Text], policy: Policy = example_policy) -> Book {
  replay(policy, lines.join("\n"), date(as_of))
}

// The mistake in these lines, or "accepted". It has to be the same whichever day is asked for.
pub fn complaint(lines: [Text]) -> Text {
  answers: List<Text> = ["01-01", "03-01", "12-31"].map(as_of => {
    _ = book_on(as_of, lines) catch e { return "{e}" }
    "accepted"
  })

  expect answers.all(answer => answer == answers[0])
  answers[0]
}

// ---- What a book shows

// The journal's words for one day, or else for the book's current day.
pub fn said(book: Book, on: Str? = none) -> List<Text> {
  rows_of(on.map(date) else book.today, report.journal_text(book.journal))
}

fn rows_of(on: Date, journal: Str) -> List<Text> {
  journal.lines().filter_map(row => {
    text: Text = try row.strip_prefix("{on}  ")
    text
  })
}

// What each of a forecast's links still holds.
pub fn held(book: Book, id: Name) -> List<Int> {
  book.ledger.forecasts[id].links.map(link => Int(link.held))
}

// Copper's department and due date, and how much of it is covered and exposed.
pub fn copper_row(book: Book) -> Text {
  copper = Standing.of(book).trades.filter(open => open.id == "copper")[0]
  "{copper.department} {copper.due} {copper.covered} {copper.exposed}"
}

pub fn link_rows(book: Book) -> List<Text> {
  Standing.of(book).links.map(live => "{live.id} {live.contract} {live.starts} {live.held}")
}

pub fn concerns(book: Book) -> List<Text> {
  Standing.of(book).attention.map(item => "{item.contract} {item.amount} {item.concern.name}")
}

pub fn suspended(book: Book) -> List<Text> {
  Standing.of(book).suspensions.map(suspension => {
    ends = suspension.ends else panic("the suspension ends")
    "{suspension.department} until {ends}"
  })
}

// ---- The command

// Runs a scene on a simulated machine that has the real command. Its files "policy" and "history"
// are the example's.
pub fn with_tool(scene: fn()) {
  files = [("policy", example_policy_source.bytes), ("history", example_history.bytes)]
  scenarios.run(command.main, autostart: false, files: files, scene)
}

// Within such a scene, runs the command on a file "lines" that has these lines.
pub fn run_on(
  as_of: Str,
  lines: [Text],
  policy: Policy = example_policy,
  options: Str = "",
) -> CommandResult {
  write_file("rules", json.encode(policy))
  write_file("lines", lines.join("\n"))
  run_command("rules lines --as-of {date(as_of)} {options}")
}

// What the command prints, if it has no complaint.
pub fn report_on(
  as_of: Str,
  lines: [Text],
  policy: Policy = example_policy,
  options: Str = "",
) -> Text {
  ran = run_on(as_of, lines, policy, options)
  expect ran.exit_code == 0 and ran.stderr == ""
  ran.stdout
}

// That day's words in the journal that the command prints.
pub fn printed_on(on: Str, lines: [Text], policy: Policy = example_policy) -> List<Text> {
  rows_of(date(on), report_on(on, lines, policy, "--journal"))
}

// How `run_on` ends if the lines have this mistake.
pub fn refusal(mistake: Str) -> CommandResult {
  CommandResult { exit_code: 1, stderr: "hedges: lines: {mistake}\n" }
}
