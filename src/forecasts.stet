// One expected trade, with the links that hedge it.
import time { Date }
import ./events { NewForecast, Roll }
import ./links {
  Link, Movement, Terms, Transfer, accounts_for, break_where, is_release, is_release_of_rest,
  is_settlement, links_follow_transfer, lists_transfers, move_links, none_settled, only_shrank,
  release, settle, terms_follow_transfer,
}
import ./policy { Policy, ReleaseOrder }
import ./units { Amount, Currency, Name, Units }

pub type Failure = shrank | slipped

// What can happen to a trade.
pub type Change =
  | delay(Date)
  | roll(due: Date)  // The payment follows links that have just been moved.
  | resize(Units)
  | renewal(Amount)  // A resize from which the largest size counts afresh. See book/failures.stet.
  | invoice(Amount)
  | new_day(is_suspended: Bool)
  | suspension(last_day: Date)

pub type Forecast {
  pub readonly department: Name,
  pub readonly currency: Currency,
  pub readonly first_due: Date,
  pub readonly due: Date,
  pub readonly largest: Amount,  // The most that was forecast, since any renewal.
  pub readonly expected: Units,  // The whole shipment, including what's been invoiced.
  pub readonly invoiced: Units = 0,
  pub readonly links: List<Link> = [],  // Oldest first.
}
  // A trade is never linked for more than is expected of it.
  claim @links.sum(link => link.held) <= @expected - @invoiced
  claim @links.sum(link => link.settled) <= @invoiced

// Whether a contract matures too far from the payment, which an overdue trade can't make before
// today.
pub spec fn Forecast.is_too_far(self, matures: Date, policy: Policy, today: Date) -> Bool {
  gap = max(@due.day_number(), today.day_number()) - matures.day_number()
  gap > policy.max_gap_days or -gap > policy.max_gap_days
}

pub spec fn is_same_trade(before: Forecast, after: Forecast) -> Bool {
  after.department == before.department
    and after.currency == before.currency
    and after.first_due == before.first_due
}

pub spec fn has_same_amounts(before: Forecast, after: Forecast) -> Bool {
  after.expected == before.expected and after.invoiced == before.invoiced
}

// The trade has one more link, which holds all of its amount, and is otherwise as it was.
pub spec fn gained_link(before: Forecast, after: Forecast, terms: Terms) -> Bool {
  is_same_trade(before, after)
    and has_same_amounts(before, after)
    and after.due == before.due
    and after.links == before.links + [Link { terms, held: terms.amount }]
}

// The trade belongs to this department, and is otherwise as it was.
pub spec fn is_handover(department: Str, before: Forecast, after: Forecast) -> Bool {
  after.department == department
    and after.currency == before.currency
    and after.first_due == before.first_due
    and after.due == before.due
    and after.largest == before.largest
    and has_same_amounts(before, after)
    and identical(after.links, before.links)
}

// Exactly these links broke: those too far from the payment, and those that are otherwise unfit.
spec fn is_review(
  before: Forecast,
  after: Forecast,
  policy: Policy,
  today: Date,
  is_unfit: pure fn(Terms) -> Bool,
) -> Bool {
  has_same_amounts(before, after)
    and none_settled(before.links, after.links)
    and every at, link in before.links {
      breaks = after.is_too_far(link.terms.matures, policy, today) or is_unfit(link.terms)
      after.links[at].held == if breaks { 0 } else { link.held }
    }
}

// Exactly the links that can't start broke, and the trade is otherwise as it was.
pub spec fn is_stop(
  before: Forecast,
  after: Forecast,
  cannot_start: pure fn(Date) -> Bool,
) -> Bool {
  is_same_trade(before, after)
    and has_same_amounts(before, after)
    and after.due == before.due
    and only_shrank(before.links, after.links)
    and none_settled(before.links, after.links)
    and every at, link in before.links {
      after.links[at].held == if cannot_start(link.terms.starts) { 0 } else { link.held }
    }
}

// The shipment has this size, and its links gave way to fit what's left to pay.
spec fn is_resize(before: Forecast, after: Forecast, expected: Int, policy: Policy) -> Bool {
  after.due == before.due
    and after.expected == expected
    and after.invoiced == before.invoiced
    and is_release(before.links, after.links, expected - after.invoiced, policy.release_order)
}

// The links settled what they could of an invoice, and then gave way to fit what's left to pay.
pub spec fn is_payment(
  before: Forecast,
  after: Forecast,
  amount: Int,
  policy: Policy,
  today: Date,
) -> Bool {
  after.due == before.due
    and after.invoiced == before.invoiced + amount
    and is_settlement(before.links, after.links, amount, policy, today)
    and is_release_of_rest(
      before.links,
      after.links,
      after.expected - after.invoiced,
      policy.release_order,
    )
}

// The chosen links moved, the payment did too, and then exactly these links broke: those that a
// delay would break with their new terms, and the moved ones that those terms rule out.
pub spec fn trade_follows_roll(
  roll: Roll,
  before: Forecast,
  after: Forecast,
  policy: Policy,
  today: Date,
) -> Bool {
  is_same_trade(before, after)
    and has_same_amounts(before, after)
    and after.due == roll.due
    and none_settled(before.links, after.links)
    and every at, link in before.links {
      terms = after.links[at].terms
      breaks = after.is_too_far(terms.matures, policy, today)
        or (terms.starts > roll.due and terms.starts > today)
        or (link.is_moved_by(roll) and terms.is_ruled_out(policy))
      terms_follow_transfer(roll, link, terms)
        and after.links[at].held == if breaks { 0 } else { link.held }
    }
}

// What each change does to a trade. None gives a link back what it has lost.
pub spec fn is_outcome(
  change: Change,
  before: Forecast,
  after: Forecast,
  policy: Policy,
  today: Date,
) -> Bool {
  is_same_trade(before, after) and only_shrank(before.links, after.links) and match change {
    :delay(due) => after.due == due
      and is_review(
        before,
        after,
        policy,
        today,
        terms => terms.starts > due and terms.starts > today,
      )
    :roll(due) => after.due == due
      and is_review(
        before,
        after,
        policy,
        today,
        terms => (terms.starts > due and terms.starts > today) or terms.is_ruled_out(policy),
      )
    :new_day(is_suspended) => after.due == before.due
      and is_review(before, after, policy, today, terms => is_suspended and terms.starts == today)
    :suspension(last_day) => is_stop(before, after, starts => today < starts and starts <= last_day)
    :resize(expected) => is_resize(before, after, expected, policy)
    :renewal(expected) => is_resize(before, after, expected, policy) and after.largest == expected
    :invoice(amount) => after.expected == max(before.expected, after.invoiced)
      and is_payment(before, after, amount, policy, today)
  }
}

// An invoice and then a cancellation of the rest are one payment, which leaves nothing to pay.
pub proof fn cancel_keeps_payment(
  before: Forecast,
  paid: Forecast,
  after: Forecast,
  amount: Amount,
  policy: Policy,
  today: Date,
) {
  require is_outcome(:invoice(amount), before, paid, policy, today)
  require is_outcome(:resize(paid.invoiced), paid, after, policy, today)
  claim is_payment(before, after, amount, policy, today) and only_shrank(before.links, after.links)
}

pub fn Forecast.new(new: NewForecast) -> Forecast {
  Forecast {
    department: new.department,
    currency: new.currency,
    first_due: new.due,
    due: new.due,
    largest: new.amount,
    expected: new.amount,
  }
}

// An overdue trade can't be paid any earlier than today.
pub fn Forecast.expected_on(self, today: Date) -> Date {
  if @due < today { today } else { @due }
}

pub fn Forecast.outstanding(self) -> Units { @expected - @invoiced }

fn Forecast.held(self) -> Units { @links.sum(link => link.held) }

// How much more could be linked to this trade.
pub fn Forecast.room(self) -> Units { @outstanding() - @held() }

pub fn Forecast.failure(self, policy: Policy, today: Date) -> Failure? {
  @failure_with(@expected, @invoiced, policy, today)
}

// Why the forecast would fail if it had these amounts, supposing that it may. It fails when too
// little of it can still be paid in time. So a remainder that's small enough to cancel can also be
// late.
pub fn Forecast.failure_with(
  self,
  expected: Units,
  invoiced: Units,
  policy: Policy,
  today: Date,
) -> Failure? {
  largest = max(@largest, expected)
  if is_too_little(expected, largest, policy) { return :shrank }

  is_late = time.days_between(@first_due, @expected_on(today)) > policy.max_delay_days
  if is_late and is_too_little(invoiced, largest, policy) { :slipped } else { none }
}

fn is_too_little(amount: Units, largest: Units, policy: Policy) -> Bool {
  i128(amount) * 100 < i128(largest) * (100 - policy.max_shrink_percent)
}

pub fn Forecast.reassign(edit self, department: Name) { @department = department }

pub fn Forecast.add_link(edit self, take terms: Terms) {
  proved require terms.amount <= @room()

  @links.push(Link { held: terms.amount, terms })
}

// Breaks nothing, since the links can't be judged until the payment has moved too.
pub fn Forecast.move_links(edit self, roll: Roll) -> List<Transfer> {
  claim links_follow_transfer(roll, old @links, @links)
    and lists_transfers(result, roll, old @links, @links)
  claim result.is_empty() == every link in old @links { not link.is_moved_by(roll) }
  claim every transfer in result {
    any link in old @links { link.terms.contract == transfer.from }
  }

  move_links(edit @links, roll)
}

// The links that a roll names but can't move, since they hold nothing. They're oldest first.
pub fn Forecast.passed_over_by(self, roll: Roll) -> List<Name> {
  claim every link in @links {
    if link.held == 0 and roll.links is some(ids) and ids.has(link.terms.id) {
      result.has(link.terms.id)
    }
  }

  named = Set.of(roll.links else return [])
  var ids = List<Name>()
  for link in @links {
    if link.held == 0 and named.has(link.terms.id) { ids.push(link.terms.id) }
  }

  ids
}

// Returns what the change took from each link.
pub fn Forecast.apply(edit self, change: Change, policy: Policy, today: Date) -> List<Movement> {
  claim is_outcome(change, old self, self, policy, today)
  claim accounts_for(result, old @links, @links)

  match change {
    :delay(due) => @delay(due, policy, today)
    :roll(due) => {
      delayed = @delay(due, policy, today)
      too_late = break_where(edit @links, :matures_first, terms => terms.starts > terms.matures)
      too_often =
        break_where(edit @links, :rolled_too_often, terms => not policy.allows_rolls(terms.rolls))
      delayed + too_late + too_often
    }
    :invoice(amount) => @invoice(amount, policy, today)
    :new_day(is_suspended) => {
      drifted = @break_drifted(policy, today)
      drifted
        + break_where(edit @links, :suspended, terms => is_suspended and terms.starts == today)
    }
    :resize(expected) => @resize(expected, policy.release_order)
    :renewal(expected) => {
      @largest = expected
      @resize(expected, policy.release_order)
    }
    :suspension(last_day) => break_where(
      edit @links,
      :suspended,
      terms => today < terms.starts and terms.starts <= last_day,
    )
  }
}

fn Forecast.delay(edit self, due: Date, policy: Policy, today: Date) -> List<Movement> {
  claim is_outcome(:delay(due), old self, self, policy, today)
  claim accounts_for(result, old @links, @links)

  @due = due
  paid = @expected_on(today)
  drifted = @break_drifted(policy, today)
  drifted + break_where(edit @links, :starts_too_late, terms => terms.starts > paid)
}

fn Forecast.break_drifted(edit self, policy: Policy, today: Date) -> List<Movement> {
  // Exactly the links that are too far from the payment are broken.
  claim only_shrank(old @links, @links) and every at, link in old @links {
    @links[at].held == if @is_too_far(link.terms.matures, policy, today) { 0 } else { link.held }
  }

  claim none_settled(old @links, @links)
  claim accounts_for(result, old @links, @links)

  paid = @expected_on(today)
  break_where(edit @links, :drifted, terms => not policy.is_close_enough(terms.matures, paid))
}

// Sets the size of the shipment. Links don't grow back if it grows.
fn Forecast.resize(edit self, expected: Units, order: ReleaseOrder) -> List<Movement> {
  require expected >= @invoiced
  claim @expected == expected and @invoiced == old @invoiced
  claim is_release(old @links, @links, expected - @invoiced, order)
  claim accounts_for(result, old @links, @links)

  movements = release(edit @links, expected - @invoiced, order)
  @expected = expected
  @largest = max(@largest, expected)
  movements
}

// Links pay for as much of the invoice as they can. If they can't pay for it all, less of the trade
// is left than they may hold, as if it had shrunk.
fn Forecast.invoice(edit self, amount: Amount, policy: Policy, today: Date) -> List<Movement> {
  claim @invoiced == old @invoiced + amount and @expected == max(old @expected, @invoiced)
  claim only_shrank(old @links, @links)
  claim is_settlement(old @links, @links, amount, policy, today)
  claim is_release_of_rest(old @links, @links, @expected - @invoiced, policy.release_order)
  claim accounts_for(result, old @links, @links)

  invoiced = @invoiced + amount
  expected = max(@expected, invoiced)
  settlements = settle(edit @links, amount, policy, today)
  releases = release(edit @links, expected - invoiced, policy.release_order)
  @expected = expected
  @invoiced = invoiced
  settlements + releases
}
