// The links of one trade, and how they're broken, settled, released and rolled. A list of links is
// always oldest first.
import time { Date }
import ./events { Roll }
import ./policy { Policy, ReleaseOrder, RollCount }
import ./units { Amount, Name, Units }

// What was agreed when a link was recorded. Only a roll changes it, by moving the link to another
// contract and counting that in `rolls`.
pub data Terms {
  id: Name,
  contract: Name,
  matures: Date,
  starts: Date,
  amount: Amount,
  rolls: RollCount = 0,
}

// The link would start after its contract matures, or has been rolled too often.
pub spec fn Terms.is_ruled_out(self, policy: Policy) -> Bool {
  @starts > @matures or (policy.max_rolls is some(most) and @rolls > most)
}

// `held` is the portion of the link that still qualifies and waits for an invoice, and `settled` is
// the portion that has paid one. The rest was released or broken.
pub data Link {
  terms: Terms,
  held: Units,
  settled: Units = 0,
  settled_earlier: Units = 0,     // The part of `settled` that came before its latest roll.
  left_behind: List<Spent> = [],  // The contracts that paid that part.
} where settled <= terms.amount - held

pub data Spent { contract: Name, amount: Amount }

pub fn Link.has_started(self, today: Date) -> Bool { @terms.starts <= today }

// Why part of a link stopped being held.
pub type Cause =
  | released
  | drifted
  | starts_too_late
  | matures_first
  | rolled_too_often
  | suspended
  | settled

// Part of a link was settled, released or broken.
pub data Movement { link: Name, contract: Name, amount: Amount, cause: Cause }

// A roll took all that a link held from one contract to another.
pub data Transfer { link: Name, from: Name, to: Name, amount: Amount }

// What a link has settled stays with the contract that paid it.
spec fn Link.use_of(self, contract: Str) -> Int {
  (if @terms.contract == contract { @held + @settled - @settled_earlier } else { 0 })
    + @left_behind.sum(spent => if spent.contract == contract { spent.amount } else { 0 })
}

// How much of a contract these links take up.
pub spec fn use_of(links: [Link], contract: Str) -> Int { links.sum(link => link.use_of(contract)) }

// How much of a contract these movements leave free to be linked again.
pub spec fn freed(movements: [Movement], contract: Str) -> Int {
  movements.sum(movement => {
    if movement.contract == contract and movement.cause != :settled { movement.amount } else { 0 }
  })
}

// The movements explain the whole change in each contract's use.
pub spec fn accounts_for(movements: [Movement], before: [Link], after: [Link]) -> Bool {
  every contract: Text {
    use_of(after, contract) == use_of(before, contract) - freed(movements, contract)
  }
}

// Whether the policy has the link at `a` give way before the one at `b`.
spec fn goes_before(order: ReleaseOrder, links: [Link], a: Int, b: Int) -> Bool {
  if not (0 <= a < links.size and 0 <= b < links.size) { return false }
  first = links[a].terms.matures
  second = links[b].terms.matures
  match order {
    :newest_first => a > b
    :oldest_first => a < b
    :latest_maturity_first => first > second or (first == second and a > b)
    :earliest_maturity_first => first < second or (first == second and a > b)
  }
}

// The same links, none of which holds more than it did.
pub spec fn only_shrank(before: [Link], after: [Link]) -> Bool {
  after.size == before.size and every at in 0..before.size {
    after[at].terms == before[at].terms and after[at].held <= before[at].held
  }
}

pub spec fn none_settled(before: [Link], after: [Link]) -> Bool {
  after.size == before.size
    and after.sum(link => link.settled) == before.sum(link => link.settled)
    and every at in 0..before.size { after[at].settled == before[at].settled }
}

// No link released anything while one that goes before it kept something.
spec fn is_in_order(before: [Link], after: [Link], order: ReleaseOrder) -> Bool {
  after.size == before.size and every a in 0..before.size {
    every b in 0..before.size {
      has_released = after[b].held + after[b].settled < before[b].held + before[b].settled
      if has_released and goes_before(order, before, a, b) { after[a].held == 0 }
    }
  }
}

// The links were cut down to `limit`, in the policy's order and no further.
pub spec fn is_release(before: [Link], after: [Link], limit: Int, order: ReleaseOrder) -> Bool {
  only_shrank(before, after)
    and none_settled(before, after)
    and is_in_order(before, after, order)
    and after.sum(link => link.held) == min(before.sum(link => link.held), limit)
}

// How much more the links have settled than they had.
pub spec fn newly_settled(before: [Link], after: [Link]) -> Int {
  after.sum(link => link.settled) - before.sum(link => link.settled)
}

// What the links still held after settling an invoice was cut down to `limit`, in the policy's
// order and no further.
pub spec fn is_release_of_rest(
  before: [Link],
  after: [Link],
  limit: Int,
  order: ReleaseOrder,
) -> Bool {
  rest = before.sum(link => link.held) - newly_settled(before, after)
  is_in_order(before, after, order) and after.sum(link => link.held) == min(rest, limit)
}

// Whether the link at `a` is used for an invoice before the one at `b`.
spec fn settles_before(links: [Link], a: Int, b: Int) -> Bool {
  if not (0 <= a < links.size and 0 <= b < links.size) { return false }
  first = links[a].terms.matures
  second = links[b].terms.matures
  first < second or (first == second and a < b)
}

spec fn is_used_up(before: Link, after: Link) -> Bool {
  after.settled == before.settled + before.held
}

// Only links that can settle did so, out of what they held, and each only after those before it.
spec fn is_settled_in_order(before: [Link], after: [Link], policy: Policy, today: Date) -> Bool {
  after.size == before.size and every b in 0..before.size {
    after[b].settled == before[b].settled
      or (can_settle(before[b], policy, today)
        and before[b].settled < after[b].settled <= before[b].settled + before[b].held
        and every a in 0..before.size {
          if settles_before(before, a, b) and can_settle(before[a], policy, today) {
            is_used_up(before[a], after[a])
          }
        })
  }
}

// The links paid as much of `amount` as they could, in order.
pub spec fn is_settlement(
  before: [Link],
  after: [Link],
  amount: Int,
  policy: Policy,
  today: Date,
) -> Bool {
  is_settled_in_order(before, after, policy, today)
    and newly_settled(before, after) <= amount
    and (newly_settled(before, after) == amount or every at in 0..before.size {
      if can_settle(before[at], policy, today) { is_used_up(before[at], after[at]) }
    })
}

// Each link has settled all that it no longer holds.
spec fn none_released(before: [Link], after: [Link]) -> Bool {
  after.size == before.size
    and after.sum(link => link.held) == before.sum(link => link.held) - newly_settled(before, after)
    and every at in 0..before.size {
      after[at].held + after[at].settled == before[at].held + before[at].settled
    }
}

pub fn break_where(
  edit links: List<Link>,
  cause: Cause,
  must_break: pure fn(Terms) -> Bool,
) -> List<Movement> {
  proved require cause != :settled
  claim none_settled(old links, links)
  claim only_shrank(old links, links) and every at, link in old links {
    links[at].held == if must_break(link.terms) { 0 } else { link.held }
  }

  claim links.sum(link => link.held) <= (old links).sum(link => link.held)
  claim accounts_for(result, old links, links)

  var movements = List<Movement>()
  for at in 0..links.size {
    held = links[at].held
    if held > 0 and must_break(links[at].terms) { movements.push(links[at].give_up(held, cause)) }
  }

  movements
}

pub fn can_settle(link: Link, policy: Policy, today: Date) -> Bool {
  claim result
    == (link.held > 0
      and link.terms.starts <= today
      and policy.is_close_enough(link.terms.matures, today))

  link.held > 0 and link.has_started(today) and policy.is_close_enough(link.terms.matures, today)
}

// Uses the contract that matures first, since its link would be the first to drift too far.
pub fn settle(
  edit links: List<Link>,
  amount: Amount,
  policy: Policy,
  today: Date,
) -> List<Movement> {
  claim only_shrank(old links, links) and none_released(old links, links)
  claim is_settlement(old links, links, amount, policy, today)
  claim accounts_for(result, old links, links)

  var movements = List<Movement>(), left: Units = amount
  while left > 0 {
    invariant only_shrank(old links, links) and none_released(old links, links)
    invariant is_settled_in_order(old links, links, policy, today)
    invariant links.sum(link => link.settled) + left
      == (old links).sum(link => link.settled) + amount

    at = next_to_settle(links, policy, today) else break
    paid = min(links[at].held, left)
    movements.push(links[at].give_up(paid, :settled))
    left -= paid
  }

  movements
}

// Of the first `count` links, `next` is the first to be used, or none if none of them can be.
spec fn is_next_to_settle(
  next: Size?,
  links: [Link],
  count: Int,
  policy: Policy,
  today: Date,
) -> Bool {
  count <= links.size
    and if next is some(best) {
      best < count and can_settle(links[best], policy, today) and every other in 0..count {
        if settles_before(links, other, best) { not can_settle(links[other], policy, today) }
      }
    } else {
      every other in 0..count { not can_settle(links[other], policy, today) }
    }
}

fn next_to_settle(links: [Link], policy: Policy, today: Date) -> Size? {
  claim is_next_to_settle(result, links, links.size, policy, today)

  var next: Size? = none
  for at, link in links {
    if not can_settle(link, policy, today) { continue }
    if next is some(older) and links[older].terms.matures <= link.terms.matures { continue }
    next = at
  }

  next
}

pub fn release(edit links: List<Link>, limit: Units, order: ReleaseOrder) -> List<Movement> {
  claim is_release(old links, links, limit, order)
  claim accounts_for(result, old links, links)

  var movements = List<Movement>(), excess = max(links.sum(link => link.held) - limit, 0)
  while excess > 0 {
    invariant only_shrank(old links, links) and is_in_order(old links, links, order)
    invariant links.sum(link => link.held) - excess
      == min((old links).sum(link => link.held), limit)

    at = next_to_release(links, order) else panic("the excess is part of what the links hold")
    amount = min(links[at].held, excess)
    movements.push(links[at].give_up(amount, :released))
    excess -= amount
  }

  movements
}

fn next_to_release(links: [Link], order: ReleaseOrder) -> Size? {
  claim if result is some(next) {
    next < links.size and links[next].held > 0 and every other in 0..links.size {
      if goes_before(order, links, other, next) { links[other].held == 0 }
    }
  }

  var next: Size? = none
  for at, link in links {
    invariant if next is some(best) {
      best < at and links[best].held > 0 and every other in 0..at {
        if goes_before(order, links, other, best) { links[other].held == 0 }
      }
    } else {
      every other in 0..at { links[other].held == 0 }
    }

    if link.held == 0 { continue }
    if next is some(older) and not overtakes(order, link.terms, links[older].terms) { continue }
    next = at
  }

  next
}

fn overtakes(order: ReleaseOrder, newer: Terms, older: Terms) -> Bool {
  match order {
    :newest_first => true
    :oldest_first => false
    :latest_maturity_first => newer.matures >= older.matures
    :earliest_maturity_first => newer.matures <= older.matures
  }
}

pub spec fn Link.is_moved_by(self, roll: Roll) -> Bool { @held > 0 and roll.chooses(@terms.id) }

// How much a roll transfers, in all and out of one contract.
pub spec fn transferred(links: [Link], roll: Roll) -> Int {
  links.sum(link => if link.is_moved_by(roll) { link.held } else { 0 })
}

pub spec fn transferred_from(links: [Link], roll: Roll, contract: Str) -> Int {
  links.sum(link => if link.is_moved_by(roll) and link.terms.contract == contract {
    link.held
  } else {
    0
  })
}

pub spec fn taken_from(transfers: [Transfer], contract: Str) -> Int {
  transfers.sum(transfer => if transfer.from == contract { transfer.amount } else { 0 })
}

// A link that moves gets the roll's contract and maturity, and counts one more roll. No other term
// of any link changes.
pub spec fn terms_follow_transfer(roll: Roll, link: Link, after: Terms) -> Bool {
  before = link.terms
  if not link.is_moved_by(roll) { return after == before }

  after.id == before.id
    and after.starts == before.starts
    and after.amount == before.amount
    and after.contract == roll.id
    and after.matures == (roll.matures else roll.due)
    and after.rolls == before.rolls + 1
}

// A roll's first step, its transfer: the links have their new terms, and still hold all that they
// did.
pub spec fn links_follow_transfer(roll: Roll, before: [Link], after: [Link]) -> Bool {
  none_settled(before, after)
    and after.sum(link => link.held) == before.sum(link => link.held)
    and every at, link in before {
      after[at].held == link.held and terms_follow_transfer(roll, link, after[at].terms)
    }
}

// The transfers are what the roll moves, and explain the whole change in each contract's use.
pub spec fn lists_transfers(
  transfers: [Transfer],
  roll: Roll,
  before: [Link],
  after: [Link],
) -> Bool {
  total = transfers.sum(transfer => transfer.amount)
  total == transferred(before, roll) and every contract: Text {
    taken = taken_from(transfers, contract)
    taken == transferred_from(before, roll, contract)
      and use_of(after, contract)
        == use_of(before, contract) - taken + if contract == roll.id { total } else { 0 }
  }
}

// Puts the chosen links that hold something on the roll's contract.
pub fn move_links(edit links: List<Link>, roll: Roll) -> List<Transfer> {
  claim links_follow_transfer(roll, old links, links)
    and lists_transfers(result, roll, old links, links)
  claim result.is_empty() == every link in old links { not link.is_moved_by(roll) }
  claim every transfer in result {
    any link in old links { link.terms.contract == transfer.from }
  }

  chosen = roll.links.map(ids => Set.of(ids))
  var transfers = List<Transfer>()
  for at in 0..links.size {
    invariant links.size == (old links).size
    invariant every other in 0..at {
      links[other].held == (old links)[other].held
        and links[other].settled == (old links)[other].settled
        and terms_follow_transfer(roll, (old links)[other], links[other].terms)
    }

    invariant every other in at..links.size { identical(links[other], (old links)[other]) }
    invariant transfers.sum(transfer => transfer.amount) == transferred((old links)[..at], roll)
    invariant every contract: Text {
      taken_from(transfers, contract) == transferred_from((old links)[..at], roll, contract)
    }

    invariant every contract: Text {
      use_of(links, contract)
        == use_of(old links, contract)
          - taken_from(transfers, contract)
          + if contract == roll.id { transfers.sum(transfer => transfer.amount) } else { 0 }
    }

    invariant transfers.is_empty()
      == every other in 0..at { not (old links)[other].is_moved_by(roll) }
    invariant every transfer in transfers {
      any link in old links { link.terms.contract == transfer.from }
    }

    if links[at].held == 0 { continue }
    if chosen is some(ids) and not ids.has(links[at].terms.id) { continue }
    transfers.push(links[at].move_to(roll.id, roll.maturity()))
  }

  transfers
}

fn Link.move_to(edit self, contract: Name, matures: Date) -> Transfer {
  require @held > 0

  transfer = Transfer { link: @terms.id, from: @terms.contract, to: contract, amount: @held }
  if @settled != @settled_earlier {
    @left_behind.push(Spent { contract: @terms.contract, amount: @settled - @settled_earlier })
    @settled_earlier = @settled
  }

  @terms.contract = contract
  @terms.matures = matures
  @terms.rolls += 1
  transfer
}

fn Link.give_up(edit self, amount: Amount, cause: Cause) -> Movement {
  require amount <= @held

  @held -= amount
  if cause == :settled { @settled += amount }
  Movement { link: @terms.id, contract: @terms.contract, amount, cause }
}
