// Decides how much of a new link qualifies as a hedge.
import time { Date }
import ./forecasts { Forecast }
import ./ledger { Contract }
import ./policy { Policy }
import ./units { Amount }

pub table Rejection | explanation: Str {
  backdated         | "it would take effect in the past"
  suspended         | "the department is suspended"
  other_currency    | "the contract and the trade are in different currencies"
  starts_too_late   | "it would start after the contract matures or the trade is due"
  too_far_apart     | "the contract matures too far from the payment"
  contract_full     | "nothing is left of the contract"
  trade_full        | "nothing of the trade is left to hedge"
}

// A request for a link, with the facts that decide it.
pub data Proposal {
  contract: read Contract,
  forecast: read Forecast,
  amount: Amount,
  starts: Date,
  today: Date,
  is_suspended: Bool,
  policy: read Policy,
}

// Returns the most that fits both sides. If there are several objections, the first is given.
pub fn Proposal.qualifying_amount(self) -> Amount fails Rejection {
  claim if succeeds {
    result == min(@amount, min(@contract.unlinked(), @forecast.room()))
  }

  claim succeeds
    == (@today <= @starts
      and not @is_suspended
      and @contract.currency == @forecast.currency
      and @starts <= @contract.matures
      and @starts <= @forecast.expected_on(@today)
      and @policy.is_close_enough(@contract.matures, @forecast.expected_on(@today))
      and @contract.unlinked() > 0
      and @forecast.room() > 0)

  if @starts < @today { fail :backdated }
  if @is_suspended { fail :suspended }
  if @contract.currency != @forecast.currency { fail :other_currency }

  paid = @forecast.expected_on(@today)
  if @starts > @contract.matures or @starts > paid { fail :starts_too_late }
  if not @policy.is_close_enough(@contract.matures, paid) { fail :too_far_apart }

  if @contract.unlinked() == 0 { fail :contract_full }
  room = @forecast.room()
  if room == 0 { fail :trade_full }
  min(@amount, min(@contract.unlinked(), room))
}
