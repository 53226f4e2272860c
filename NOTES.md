# Notes

## Rules that must always hold
1. No contract is linked for more than its amount, counting what has already been settled.
2. No trade is linked for more than is expected of it, and no more is settled than was invoiced.
3. A new link never takes effect in the past, and covers nothing before it takes effect.
4. When a shipment shrinks, links are released in the policy's order, and no more than is needed.
5. A link that has drifted too far, or would start after the payment, holds nothing and never comes
   back.
6. No link takes effect for a department while it's suspended. Nor does one hold anything while its
   first day is still to come and lies within its department's suspension.
7. Every unit that is still to be paid is reported as either covered or exposed.
8. Two invoices with one id never both count toward one forecast.
9. No two departments in a book differ only in spaces, tabs, no-break spaces or the case of A to Z.
10. A roll neither creates nor loses currency: the new contract is for exactly what the old ones give
    up.
11. A roll never adds cover: no link holds more, starts earlier or comes back by it.
12. What's covered and what's exposed are the same just after a reassignment as just before it.
13. A forecast never fails twice unless a resize enlarged it in between, and each failure counts
    against one department only.
14. Each link that a roll names is either moved or reported as passed over.

## Other rules
These are the ones that README.md doesn't give.

### Trades and time
- Every trade is a payment, and every contract buys the currency. There are no sales, rates or
  valuations.
- An invoice's date is the day it's paid, which is also what a forecast's due date predicts.
- What time alone brings about on a day (a break, a failure, a link's start) comes before that day's
  events, which take effect in the order that they're written. So a trade that becomes too late on
  the day that it's reassigned fails against its old department.
- An overdue trade stays open until it's invoiced or canceled, and is taken to be due today. So it
  drifts and can fail even if nobody reports a delay.
- A delay may also bring a payment forward, and a resize may also enlarge or reopen a shipment.
- An invoice may exceed what was expected, or come after a cancellation. What no link settles is paid
  unhedged.

### Links and contracts
- A link is turned down if it's backdated, its department is suspended, the currencies differ, it
  would start after maturity or after the expected payment, the dates are too far apart, or either
  side is full. The history goes on, and the link's id can be used again.
- A link that starts later takes up room on both sides at once.
- Drift is about dates alone. When a shipment shrinks, its unlinked part goes first, and it keeps the
  portion of its links that still fits, however small.
- A link's age is its place in the history, and where maturities tie, the newer link gives way. Start
  dates play no part, so a shrink can give up cover and keep a link that hasn't started.
- What a link releases or loses can be linked again until its contract matures, but the link itself
  never grows back. What it settles is spent.
- A contract needs attention for any unlinked part, even after maturity, until that's closed out.

### Failures and suspensions
- A failure counts for good, and that alone breaks none of the forecast's links. Its largest size
  counts even if a resize corrects it on the same day.
- A resize enlarges a forecast if it's for more than was expected just before, counting any excess
  invoice.
- A paid shipment that's reopened keeps its first due date. If it's enlarged enough after
  `max_delay_days` have passed, it fails at once as too late, unless it has failed before. That resize
  doesn't also let it fail again. A new forecast avoids the failure.
- The failure window and a suspension both count the day of the latest failure as one of their days.
  A further failure that reaches the count starts the suspension afresh, and breaks the waiting links
  that it now reaches.
- A waiting link answers only to the suspensions of the department that has its trade now.
- Any new name makes a department, so one that sees a failure coming can avoid it by reassigning the
  trade first.

### Rolls
- A roll can move a link off a contract that has matured.
- A roll's `links` may name a link that has broken or been used up, but not one that was turned down.
- A roll that moves nothing is only a delay. Its `id` has to be free all the same, and stays free.
- A rolled link is judged only by the new dates. If it breaks for several of the reasons that
  README.md lists, the first of them is given.
- A new link starts with no rolls counted. So linking the new contract again gets round `max_rolls`,
  even on the day that the old link broke.

### The journal and the report
- A roll's moves come first, and then the named links that it passes over, each oldest first. Its
  breaks follow, chosen or not, by reason in README.md's order and then by age, and then any failure
  and suspension. The links that a reassignment breaks are oldest first too.
- If a resize, a cancellation or a final invoice brings a suspension, the journal lists the releases
  first, though the waiting links broke first. If a delay or a roll brings one, the links that the
  event itself breaks keep the event's reason.
- A final invoice can release one link in two lines.
- A roll falls short once at most, however many links it passes over, and rolls that share an id
  count separately. That count directly follows the one of links turned down, and neither has commas.
- The message for a mistake has an invisible character itself, and not its code. In the report, a name
  that has the eight characters `<U+200E>` looks like one with that code, but is another name.

### Mistakes
- A mistake anywhere in the history stops the report, even if it's after `--as-of`: a malformed line,
  an unknown field or id, a repeated field or id, a date out of order, a due date or maturity that has
  already passed, a resize below what's been invoiced, a roll whose `links` is empty or has another
  forecast's link, or an amount that doesn't fit in 63 bits.
- Ids are compared exactly, and can't be blank. Forecasts, contracts and links each have their own
  ids. A currency is any three capital letters.
- The first forecast or reassignment that names a department settles its spelling for good.
- Only the command refuses a history with no events. The library's `replay` returns an empty book.
