# Notes

## Open questions
SPEC.md is a short brief. These are the choices that the owner is most likely to want otherwise.

- **Should a backdated link be turned down, or start on the day it's recorded?** It's turned down,
  so that nobody believes in cover that didn't exist. It can be entered again with a fair date.
- **Does a suspension end the links that a department already has?** No. It only stops links from
  taking effect, since ending good hedges would add to the company's exposure.
- **Is drift about dates, amounts or both?** Dates. A shipment that shrinks keeps the portion of its
  links that still fits, however small. Shrinkage counts against the department instead.
- **Is an invoice's date the day it's issued or the day it's paid?** The day it's paid, which is
  also what a forecast's due date predicts.
- **Are there sales, rates or valuations?** No. Every trade is a payment and every contract buys the
  currency. Amounts are in that currency, so the agreed rate decides nothing and isn't recorded.

## Rules that must always hold
1. No contract is linked for more than its amount, counting what has already been settled.
2. No trade is linked for more than is expected of it, and no more is settled than was invoiced.
3. A new link never takes effect in the past, and covers nothing before it takes effect.
4. When a shipment shrinks, links are released in the policy's order, and no more than is needed.
5. A link that has drifted too far covers nothing, and never comes back.
6. No link takes effect for a department while it's suspended.
7. Every unit that is still to be paid is reported as either covered or exposed.
