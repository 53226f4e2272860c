// The example's report has the common lines. These are the rest.
import ./helpers { book_with, cancel, contract, day, forecast, link, usual_policy }
import ./links { Cause, Movement }
import ./policy { Policy }
import ./proposals { Rejection }

fn moved(cause: Cause) -> Decision {
  :moved(Movement { link: "L", contract: "C", amount: 1200, cause })
}

test "the journal says why a link couldn't start, and what was closed out" {
  expect describe(moved(:suspended))
    == "link L can't start, freeing 1,200 of C: the department is suspended"
  expect describe(moved(:starts_too_late))
    == "link L can't start, freeing 1,200 of C: the payment now comes first"
  expect describe(:closed_out("C", 1200)) == "1,200 of contract C is closed out"
}

test "the journal gives each reason for turning a link down" {
  expect Rejection.all.map(reason => describe(:rejected("L", reason))) == [
    "link L is turned down: it would take effect in the past",
    "link L is turned down: the department is suspended",
    "link L is turned down: the contract and the trade are in different currencies",
    "link L is turned down: it would start after the contract matures or the trade is due",
    "link L is turned down: the contract matures too far from the payment",
    "link L is turned down: nothing is left of the contract",
    "link L is turned down: nothing of the trade is left to hedge",
  ]
}

test "an empty section says so" {
  expect standing_text(Standing.of(book_with([]))) == """
    Standing on 0000-01-01

    Totals: none

    Open trades: none

    Qualifying links: none

    Contracts that need attention: none

    Suspended departments: none

    """
}

test "a matured contract whose trade is unpaid is named" {
  var book = book_with([forecast("F", 100), contract("C", 100), link("L", "C", "F", 100)])
  book.advance_to(day(50))
  expect attention(Standing.of(book).attention).lines().last()
    == "C         2027-02-20  EUR          100  matured, and its trade is unpaid"
}

test "a suspension that outlasts the calendar never ends" {
  policy = Policy { ..usual_policy, failures_to_suspend: 1, suspension_days: 3_652_425 }
  book = book_with([forecast("F", 1), cancel("F")], policy)
  expect suspensions(Standing.of(book).suspensions).lines().last() == "Metals      never"
}

test "a name can't add a line to the report" {
  plain = standing_text(Standing.of(book_with([forecast("F", 1)])))
  forged = standing_text(Standing.of(book_with([forecast("F\nEUR 1 0", 1)])))
  expect forged.lines().size == plain.lines().size
}
