# Currency Hedge Standing

A trading house that expects to pay for a shipment in a foreign currency can fix the exchange rate
in advance, by making a contract to buy that currency. This is called hedging. But shipments are
delayed, shrink or fall through, and then a contract may no longer match the trade that it was meant
for.

This library, with its small command, reads the company's policy and the history of its trades and
contracts. It decides which hedges still qualify, and reports what is covered, what is exposed and
which contracts need attention. It uses these words:

- A **forecast**, or **trade**, is a payment that a department expects to make for a shipment.
- A **contract** buys an amount of currency on the day that it matures.
- A **link** ties part of a contract to a trade. While it qualifies under the policy, it's a
  **hedge**. It **breaks** for good if it stops qualifying, as when the payment **drifts** too far
  from maturity.
- What's left to pay of a trade is **covered** as far as links that have started hold it. The rest
  is **exposed** to the exchange rate.
- A forecast **fails** if it's too late or shrinks too much. A department whose forecasts keep
  failing is **suspended**, and no new link takes effect for it for a while.

## An example
Metals expects to pay 1,000 dollars for copper. The company buys 800 in advance, and links 600 of
them to that trade. Then the shipment shrinks to 900. Run this from the project's folder:

```sh
stet build
cat > tmp/copper.jsonl <<'END'
{"on":"2027-01-04","event":"forecast","id":"copper","department":"Metals","currency":"USD","amount":1000,"due":"2027-03-31"}
{"on":"2027-01-04","event":"contract","id":"A","currency":"USD","amount":800,"matures":"2027-03-31"}
{"on":"2027-01-04","event":"link","id":"L1","contract":"A","forecast":"copper","amount":600}
{"on":"2027-02-01","event":"resize","forecast":"copper","amount":900}
END
tmp/main example/policy.json tmp/copper.jsonl --as-of 2027-02-01 --journal
```

The last command prints:

```text
Standing on 2027-02-01
Events up to that day: 4, the last on 2027-02-01

Totals
Currency  Covered  Exposed
USD           600      300

Open trades
Trade   Department  Due         Currency  Covered  Exposed
copper  Metals      2027-03-31  USD           600      300

Qualifying links
Link  Trade   Contract  Starts      Amount
L1    copper  A         2027-01-04     600

Contracts that need attention
Contract  Matures     Currency  Amount  Why
A         2027-03-31  USD          200  not linked to a trade

Suspended departments: none

Journal
Date        Decision
2027-01-04  link L1 qualifies for 600
```

So 600 of the 900 is covered and 300 is exposed, while 200 of the contract hedges nothing.
[example/history.jsonl](example/history.jsonl) is a longer history, with a broken link, a suspension
and an invoice. Its report as of 2027-03-31 is [example/report.txt](example/report.txt).

## The command
The command takes a policy and a history, and prints the standing at the end of the day that
`--as-of` gives. `--journal` adds every decision so far, with its reason.

The report's second line counts all the events through `--as-of`, even links that were turned down.
**Check that line against your export. Only it reveals a history that was cut between lines,** since
what's left is a valid history.

The exit code is 1 for a mistake in the policy or the history, or for a history with no events. It's
2 for a bad option or an unreadable file, and 3 if output was lost. If a pipe's reader stops early,
as `head` does, it's the usual 141.

### The policy
The policy is a JSON object, like [example/policy.json](example/policy.json). Every field but
`max_rolls` is required.

| Field | Meaning |
|-|-|
| `max_gap_days` | How far a contract's maturity may be from the payment, either way. A link that drifts further breaks. |
| `release_order` | Which link gives way when a shipment shrinks: `newest_first`, `oldest_first`, `latest_maturity_first` or `earliest_maturity_first`. |
| `max_delay_days` | A forecast fails if it slips further than this from its first due date, unless what's unpaid could be canceled within `max_shrink_percent`. |
| `max_shrink_percent` | A forecast fails if it shrinks by more than this from its largest size. At 100, no forecast fails, however late. |
| `failures_to_suspend`, `failure_window_days` | This many failed forecasts within this many days suspend a department. |
| `suspension_days` | How long none of its links may take effect. Those that were to start in that time break at once. |
| `warning_days` | How long before maturity a contract with an unpaid trade needs attention. |
| `max_rolls` | How many times one link may be rolled, from 0 up. One more roll breaks it. Without this there's no limit. |

**A policy applies to the whole history, so changing it can make later lines mistakes,** whatever
`--as-of` says. With a smaller `max_gap_days`, a link may break before its roll, which then makes no
contract. A line that uses that contract is refused, with the date of the latest such roll:

    line 5: there's no contract called R: the roll on 2027-04-12 moved nothing

### The history
The history has one JSON object on each line, in date order. Each has `on`, which is its date, and
`event`. Amounts are whole units of the trade's currency.

| `event` | Other fields | Meaning |
|-|-|-|
| `forecast` | `id`, `department`, `currency`, `amount`, `due` | A department expects to pay for a shipment. |
| `contract` | `id`, `currency`, `amount`, `matures` | The company buys currency in advance. |
| `link` | `id`, `contract`, `forecast`, `amount`, optional `starts` | Asks for part of a contract to hedge a forecast. It's trimmed to fit both. |
| `delay` | `forecast`, `due` | The payment moves to another day. |
| `roll` | `id`, `forecast`, `due`, optional `matures` and `links` | The payment moves, and the bank moves its links' currency to a new contract, `id`. |
| `reassign` | `forecast`, `department` | The trade belongs to that department from now on, and its links go with it. |
| `resize` | `forecast`, `amount` | The whole shipment's new size, including what's been invoiced. |
| `cancel` | `forecast` | Nothing more is expected. |
| `invoice` | `forecast`, `amount`, optional `id` and `final` | A payment is made. If `final` is true, the rest is canceled. |
| `close_out` | `contract` | The company disposes of the contract's unlinked part. |

A second invoice with the same `id` for the same forecast is a mistake, whatever its date or amount.
Different forecasts may use one id. An invoice without an id always counts, even if it's a repeat.

It's also a mistake for the department of a forecast or a reassignment to differ from an earlier one
only in spaces, tabs, no-break spaces (U+00A0) or the case of the letters A to Z. Any other
difference makes another department, which escapes the first one's suspensions. That includes a
typo, the case of an accented letter, and any other kind of space or invisible character.

In the report and the journal, each character of an id or a department that Unicode calls default
ignorable is shown as its code, as in `Metals<U+200E>`. The library's values keep the character
itself, and names are compared and sorted by it.

### Failing again
A forecast that has failed may not fail again until a resize enlarges it. That resize renews it: its
largest size counts afresh from the new amount, and it may fail once more, but only by shrinking. So
a trade that's canceled and reopened fails at each cancellation, and each failure counts like any
other. An invoice for more than was expected doesn't renew a forecast.

### Rolling a hedge
When a payment moves and the bank moves the currency with it, record a `roll` in place of the delay.
Say that copper is due on 31 March, and is hedged by L1 for 600 of contract A and L2 for 400 of B:

    {"on":"2027-03-20","event":"roll","id":"R","forecast":"copper","due":"2027-04-30"}

That makes a contract R for 1,000, and lowers A by 600 and B by 400. The links keep their ids, start
dates and ages, copper stays covered, and the journal says:

    link L1 rolls 600 from A to R
    link L2 rolls 400 from B to R

R matures on `due`, unless `matures` gives another day. To roll only some of the forecast's links,
list them, as in `"links":["L1"]`. The others are treated as by a delay. Lateness still counts from
the first due date, so a roll can fail a forecast. A suspended department may roll.

**A roll doesn't bring back a broken link, so it can move less than the bank did.** Don't record a
delay first, since that may break the links. Time alone or an earlier roll may also have broken one.
If they're all broken, the journal says `roll R moves nothing`, and no contract is made. For each
link in `links` that holds nothing, it says:

    roll R passes over link L1: it holds nothing

**Only named links are reported.** A roll without `links` moves those that are left, and says
nothing of the others. Without `--journal`, the report ends by counting the rolls so far that moved
nothing or passed over a named link, if there are any:

    Rolls that fell short: 1. The journal says why.

If two banks hold the contracts, don't record one roll for each bank's links, since the first may
break the second's. Roll everything, and then roll the second bank's links again, to a contract of
their own. Both rolls count toward those links' `max_rolls`.

A rolled link breaks at once if the new maturity is too far from the payment, if it would start
after the payment or the new maturity, or if it's now been rolled more than `max_rolls` times. The
bank's deal stands, so its amount is left unlinked on the new contract.

### Reassigning a trade
When a shipment changes hands, even one that's paid or canceled, record a `reassign`:

    {"on":"2027-02-01","event":"reassign","forecast":"copper","department":"Softs"}

From then on the report lists copper under Softs, and the journal says:

    forecast copper moves from Metals to Softs

The trade keeps its amounts, dates and links, so what's covered and exposed stays the same. Lateness
and shrinkage still count from its first due date and largest size. New links are judged by the new
department's standing, and a later failure counts against it. A failure that's already been counted
stays where it is, and the move itself doesn't let the forecast fail again.

The department may be a new one, and either may be suspended. One that's left with no trades keeps
its spelling, failures and suspension. Naming the trade's own department does nothing.

**A link that hasn't started yet breaks if the new department is suspended for its first day.** The
journal says so after the move, and its amount is left unlinked on its contract.

[NOTES.md](NOTES.md) has the finer rules.

## The library
It uses no files and no clock. In your own project, run `stet add DIR house/hedges`, where DIR is
this folder. [hedges.stet](hedges.stet) lists what you can import.

```stet
import time { Date }
import house/hedges { Book, NewContract, NewForecast, NewLink, Policy, Standing }

pub fn copper_hedge(policy: Policy) -> Standing {
  today = Date { year: 2027, month: 1, day: 4 }
  due = Date { year: 2027, month: 3, day: 31 }
  copper = NewForecast { id: "copper", department: "Metals", currency: "USD", amount: 500, due }

  var book = Book.new(policy)
  book.record(today, :forecast(copper))
  book.record(today, :contract(NewContract { id: "FX", currency: "USD", amount: 300, matures: due }))
  book.record(today, :link(NewLink { id: "L1", contract: "FX", forecast: "copper", amount: 400 }))
  book.advance_to(due)
  Standing.of(book)  // 300 is covered, and 200 is exposed.
}
```

`record` fails with a `Mistake` for an event that makes no sense, such as an unknown id. A missing
contract is `unmade_contract` if a roll with its id moved nothing, and otherwise `unknown_contract`.
A link that doesn't qualify is noted in `book.journal` instead. `read_policy` and `replay` read the
text of the files above.

## What's proved
These hold for every book that `Book.new` made, after any calls of `record` and `advance_to`. The
numbers are those of the rules in [NOTES.md](NOTES.md).

1. A contract's links, over all trades and counting what they've settled, never exceed the amount
   that was recorded for it. Only a roll or a close-out changes a contract, and a close-out lowers
   its amount to what's linked. What's settled stays with the contract that paid it. Each link has
   its contract's maturity, and that contract is in the trade's currency.
2. A trade's links never hold more than is left to pay, and never settle more than was invoiced.
3. No event adds a link that starts before that event's date or changes an existing link's start,
   and the book's date never goes back. A link covers and settles nothing before it starts.
4. When a trade is resized, canceled or invoiced, its links give way in the policy's order, and by
   exactly as much as is needed. If the event brings a suspension, the links that it stops break
   first. An invoice is settled before anything gives way, by the links that have started and mature
   within `max_gap_days` of it: earliest maturity first, and then oldest first.
5. No link holds anything if it's too far from its trade's payment or would start after it, however
   many days were skipped. Nor does one that would start after its contract matures, or that's been
   rolled more than `max_rolls` times. A delay or a roll breaks only such links, unless it brings a
   suspension, and no link gets back what it has lost.
6. A new link is turned down while its trade's department is suspended, and a link that's waiting to
   start during the suspension breaks. A suspension breaks no other link, and time alone breaks only
   those and the ones that drift too far. A suspended department can still gain links by a
   reassignment, even of a trade that it gave away earlier that day.
7. The standing lists each trade that has something left to pay exactly once. Its cover is what's
   held by its links that have started, and all the rest is exposed. Each currency's totals are the
   sums over all of the book's trades in that currency.
8. Two invoices with one id never both count toward one forecast, however far apart they are.
9. No two departments' names differ only in spacing or capitals, even if one has no trades left.
10. A roll leaves the contracts' total in each currency as it was. Each old contract falls by
    exactly what its chosen links held, and the new one is for their sum, in the trade's currency
    and with the roll's maturity. If they held nothing, there's no new contract.
11. A roll adds no link, and no link holds more, starts on another day or comes back by it. Exactly
    the chosen links that hold something go to the new contract, and each counts one more roll.
12. A reassignment leaves what's covered and what's exposed of every trade as it was. The trade
    keeps its due date, what's expected and what's invoiced, and no failure or suspension changes.
    The only links that break are those waiting to start during the new department's suspension.
13. A forecast never fails twice unless a resize enlarged it in between. Each failure counts once,
    against the department that has the trade then, and no department ever loses one. Canceling a
    forecast with nothing invoiced always counts, unless `max_shrink_percent` is 100 or it has
    failed and not been enlarged since.
14. Each link that a roll names either goes to the new contract or gets a new entry in the journal
    that passes it over. No entry is ever changed or removed.

The library doesn't keep those rules just by refusing things. A link that qualifies is accepted, for
as much as fits both sides. An event sets its trade's due date, what's expected and what's invoiced
as it says. It leaves those of other trades alone, and their links too unless it brings a
suspension. An event is refused only for a mistake, and then changes nothing.

**Apart from rule 13, it isn't proved that the right forecasts fail, or that the right departments
are suspended.** Rule 6 only says what happens after a suspension. See "What's only tested" below.

The claims on `Book` are in [src/hedges.stet](src/hedges.stet), and
[src/book/promises.stet](src/book/promises.stet) defines their words.

### Where the proofs stop
They start from the policy and the events as values, and end at the standing's trades and totals.
They cover the calls that return, so they don't rule out a panic. These are checked at run time:
- Amounts, dates, names, currencies and tolerances are checked against their limits as they're read.
- An overflow or a failed lookup that the compiler couldn't rule out would stop the program with a
  panic, and not give a wrong figure.

## What's only tested
These parts have tests, but no proof:
- When a forecast fails, and when failures suspend a department. That includes counting a day's
  overdue forecasts before that day's links start.
- A trade's first due date and largest size, from which lateness and shrinkage count. That includes
  keeping its largest size through a reassignment or a suspension, and when it counts afresh.
- Remembering which link ids are in use, and which reason is given for a mistake, a rejection or a
  break.
- Which characters count as spacing or capitals in a department's name, for rule 9.
- The rest of the journal, and the count of rolls that fell short.
- The lists of links, suspensions and contracts that need attention, and each list's order.
- Reading the files, counting their events, stopping at `--as-of`, the report's text and date, and
  the exit codes.

Besides examples, the whole standing is compared with a plain day-by-day model after each of 156,000
random events. Generated histories with any policy, the largest amounts and dates at both ends of
the calendar look for panics.

## Time and memory
| History | Time | Memory |
|-|-|-|
| A million ordinary events | 2 or 3 seconds | 300 MB |
| A million, of which a third are rolls or reassignments | 2 or 3 seconds | 650 MB |
| A million, of which half are new trades | 2 or 3 seconds | Up to 1 GB |
| A million rolls that each pass over a link, with their journal | 5 seconds | 1 GB |
| A million trades that all become overdue | 6 seconds | 1.1 GB |
| A million reassignments of a trade with 100 waiting links | 4 seconds | |
| 10,000 links made and settled on one trade | 0.3 seconds | |
| 100,000 links made and settled on one trade | A minute | |

An event's cost grows with the number of links on its own trade, and on any trade whose links it
breaks. A million events still take 2 or 3 seconds if one department has all the trades and is
suspended again and again. Each department that a trade passes through keeps about 200 bytes for
each day on which one of its links was waiting to start.
