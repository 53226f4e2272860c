# Notes

## Open questions
None.

## Rules that must always hold
1. No contract is linked for more than its amount, counting what has already been settled.
2. No trade is linked for more than is expected of it, and no more is settled than was invoiced.
3. A new link never takes effect in the past, and covers nothing before it takes effect.
4. When a shipment shrinks, links are released in the policy's order, and no more than is needed.
5. A link that has drifted too far, or would start after the payment, holds nothing and never comes
   back.
6. No link takes effect for a department while it's suspended. Nor does one hold anything while its
   first day is still to come and lies within its department's suspension.
7. Every unit that is still to be paid is reported as either covered or exposed.
8. Two invoices with one id never both count toward one forecast.
9. No two departments in a book differ only in spaces, tabs, no-break spaces or the case of A to Z.
10. A roll neither creates nor loses currency: the new contract is for exactly what the old ones give
    up.
11. A roll never adds cover: no link holds more, starts earlier or comes back by it.
12. What's covered and what's exposed are the same just after a reassignment as just before it.
13. A forecast never fails twice unless a resize enlarged it in between, and each failure counts
    against one department only.
14. Each link that a roll names is either moved or reported as passed over.

## Other rules
- Every trade is a payment, and every contract buys the currency. Amounts are in that currency, so
  there are no sales, rates or valuations.
- An invoice's date is the day it's paid, which is also what a forecast's due date predicts.
- What time alone brings about on a day (a break, a failure, a link's start) comes before that day's
  events. Events of one day take effect in the order that they're written.
- A link is turned down if it's backdated, its department is suspended, the currencies differ, it
  would start after maturity or after the expected payment, the dates are too far apart, or either
  side is full. The history goes on, and the link's id can be used again. A backdated link is never
  moved to the day that it's recorded.
- Drift is about dates alone. A shipment that shrinks keeps the portion of its links that still fits,
  however small. Shrinkage counts against the department instead.
- A link breaks if its payment is brought forward to before its start. The contract can be linked
  again at once.
- A suspension leaves alone the links that are already in effect.
- A link that starts later takes up room on both sides at once. It breaks as soon as a suspension of
  its department begins, or begins afresh, that includes its first day.
- If a resize, a cancellation or a final invoice brings a suspension, those links break first, and
  only what still doesn't fit is released. The journal lists the releases first all the same. If a
  delay or a roll brings one, the links that the event itself breaks keep the event's reason.
- An overdue trade stays open until it's invoiced or canceled, and is taken to be due today. So it
  drifts and can fail even if nobody reports a delay.
- A delay may also bring a payment forward, and a resize may also enlarge or reopen a shipment. Links
  never grow back.
- A roll moves all that each chosen link holds to one new contract, even from one that has matured.
  An old contract keeps its other links, its unlinked part and what it has settled. A chosen link
  that holds nothing is passed over, and that doesn't count as one of its rolls. If nothing moves, no
  contract is made, the id stays free, and the roll is only a delay.
- A rolled link keeps its id, start date and age, and is judged only by the new dates. Links that
  aren't chosen, and the forecast's lateness, are treated as by a delay. A suspended department may
  roll.
- A rolled link breaks at once, and leaves its amount unlinked on the new contract, for the first of
  these that applies: the new maturity is too far from the payment, the link would start after the
  payment, it would start after the new maturity, or it's been rolled more than `max_rolls` times.
- The journal lists a roll's moves first, and then the named links that it passes over, each oldest
  first. Its breaks follow, chosen or not, by reason in the order above and then by age, and then any
  failure and suspension.
- A roll falls short once at most, however many links it passes over, and rolls that share an id
  count separately. That count directly follows the one of links turned down, and neither has commas.
- A roll's `links` may name a link that has broken or been used up, but not one that was turned down.
  Its `id` has to be free even if nothing moves.
- A reassigned trade's waiting links answer to its new department's suspensions, and no longer to the
  old one's. Those that would start within a suspension that has already begun break at once, and the
  journal lists them after the move, oldest first. Moving the trade back doesn't restore them.
- A trade that becomes too late on the day that it's reassigned fails against its old department,
  since time comes before that day's events.
- A shipment's unlinked part shrinks first. Where maturities tie, the newer link gives way. A link's
  age is its place in the history, and not its start date.
- An invoice is settled by links that have started and whose contracts mature within `max_gap_days`
  of it, earliest maturity first and then oldest first. The rest is paid unhedged, and links that no
  longer fit are released in the policy's order.
- An invoice may exceed what was expected, or come after a cancellation. The excess is unhedged.
- What a link releases or loses can be linked again until its contract matures. What it settles is
  spent.
- A failure counts for good, and that alone breaks none of the forecast's links. Its largest size
  counts even if a resize corrects it on the same day.
- A resize enlarges a forecast if it's for more than was expected just before, counting any excess
  invoice. One that itself makes the forecast too late doesn't also let it fail again.
- `max_shrink_percent` excuses lateness, for a remainder that's small enough to cancel. So at 100 no
  forecast ever fails, even one that's years late with nothing paid.
- A paid shipment that's reopened keeps its first due date. If it's enlarged enough after
  `max_delay_days` have passed, it fails at once as too late, unless it has failed before. A new
  forecast avoids that.
- The failure window and a suspension both count the day of the latest failure as one of their days.
  A further failure that reaches the count starts the suspension afresh.
- A contract needs attention for any unlinked part, even after maturity, until that's closed out. It
  also does for what its links still hold, from `warning_days` before maturity.
- Ids are compared exactly, and can't be blank. Forecasts, contracts and links each have their own
  ids, and so do each forecast's invoices. A currency is any three capital letters.
- Only the report and the journal show an invisible character as `<U+200E>`, and not the message for a
  mistake. A name that has those eight characters themselves looks the same, but is another name.
- The first forecast or reassignment that names a department settles its spelling for good, even if
  its trades are all canceled or reassigned.
- Only the command refuses a history with no events. The library's `replay` returns an empty book.
- A mistake anywhere in the history stops the report, even if it's after `--as-of`: a malformed line,
  an unknown field or id, a repeated field or id, a department that's spelled in a second way, a date
  out of order, a due date or maturity that has already passed, a resize below what's been invoiced,
  a roll whose `links` is empty or has another forecast's link, or an amount that doesn't fit in 63
  bits.
