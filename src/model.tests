// Compares the library with a slow, plain model on random histories. The model calls none of the
// library's rules. It keeps no totals and no agenda: it lives through every day, and moves money
// one unit at a time.
import random
import ./events { Event, NewContract, NewForecast, Roll }
import ./helpers { cancel, close_out, day, delay, invoice, link, reassign, resize }
import ./hedges { Book }
import ./policy { Policy, ReleaseOrder }
import ./report
import ./standing { Attention, Concern, LiveLink, Standing, Suspension, Total }
import ./units { Currency, Name }

data Trade {
  department: Int,
  currency: Currency,
  first_due: Int,
  due: Int,
  largest: Int,
  left: Int,
  paid: Int = 0,
  may_fail: Bool = true,
}

data Lapse { trade: Int, on: Int, department: Int, is_shrink: Bool }

data Deal { amount: Int, matures: Int, currency: Currency, spent: Int = 0 }

data Hedge {
  id: Text,
  trade: Int,
  deal: Int,
  starts: Int,
  held: Int,
  settled: Int = 0,
  rolls: Int = 0,
}

data Model {
  policy: Policy,
  lead: Int,  // Trades and contracts fall due this many days later, so that links can wait longer.
  today: Int = 0,
  trades: List<Trade> = [],
  deals: List<Deal> = [],
  hedges: List<Hedge> = [],
  lapses: List<Lapse> = [],  // Every failure, with the department that had the trade then.
  suspended_until: [Int; 3] = [0, 0, 0],  // The last department only gets trades by reassignment.
  roll_lines: List<Text> = [],  // What the journal should say of rolls, apart from their breaks.
  short_rolls: Int = 0,
  empty_rolls: List<(Text, Int)> = [],  // The id and the day of each that moved nothing.
}

fn Model.payday(self, trade: Int) -> Int { max(@trades[trade].due, @today) }

fn Model.is_near(self, deal: Int, on: Int) -> Bool {
  (@deals[deal].matures - on).abs() <= @policy.max_gap_days
}

fn Model.is_suspended(self, trade: Int) -> Bool {
  @today < @suspended_until[@trades[trade].department]
}

fn Model.held(self, trade: Int) -> Int {
  @hedges.filter(hedge => hedge.trade == trade).sum(hedge => hedge.held)
}

fn Model.spare(self, deal: Int) -> Int {
  held = @hedges.filter(hedge => hedge.deal == deal).sum(hedge => hedge.held)
  @deals[deal].amount - @deals[deal].spent - held
}

// The positions of a trade's links that still hold something, oldest first.
fn Model.live(self, trade: Int) -> List<Int> {
  var found = List<Int>()
  for at, hedge in @hedges {
    if hedge.trade == trade and hedge.held > 0 { found.push(at) }
  }

  found
}

fn Model.matures(self, hedge: Int) -> Int { @deals[@hedges[hedge].deal].matures }

// Enforces every rule, on everything, whatever has just happened.
fn Model.enforce(edit self) {
  for trade in 0..@trades.size { @judge(trade) }

  for at in 0..@hedges.size {
    hedge = @hedges[at]
    payday = @payday(hedge.trade)
    is_barred = @today < hedge.starts < @suspended_until[@trades[hedge.trade].department]
    if is_barred or not @is_near(hedge.deal, payday) or hedge.starts > payday {
      @hedges[at].held = 0
    }
  }

  for trade in 0..@trades.size {
    while @held(trade) > @trades[trade].left {
      in_order = @live(trade).sorted_by(at => match @policy.release_order {
        :newest_first => (0, -at)
        :oldest_first => (0, at)
        :latest_maturity_first => (-@matures(at), -at)
        :earliest_maturity_first => (@matures(at), -at)
      })

      @hedges[in_order[0]].held -= 1
    }
  }
}

fn Model.judge(edit self, at: Int) {
  trade = @trades[at]
  is_first = not @lapses.any(lapse => lapse.trade == at)
  is_late = is_first and @payday(at) > trade.first_due + @policy.max_delay_days
  allowed = trade.largest * @policy.max_shrink_percent
  is_shrink = (trade.largest - trade.paid - trade.left) * 100 > allowed
  is_slip = is_late and (trade.largest - trade.paid) * 100 > allowed
  if not trade.may_fail or not (is_shrink or is_slip) { return }

  @trades[at].may_fail = false
  @lapses.push(Lapse { trade: at, on: @today, department: trade.department, is_shrink })
  recent = @lapses.count(
    lapse => lapse.department == trade.department
      and lapse.on > @today - @policy.failure_window_days
  )
  if recent >= @policy.failures_to_suspend {
    @suspended_until[trade.department] = @today + @policy.suspension_days
  }
}

fn Model.next_day(edit self) {
  @today += 1
  @enforce()
  for at in 0..@hedges.size {
    if @hedges[at].starts == @today and @is_suspended(@hedges[at].trade) { @hedges[at].held = 0 }
  }
}

fn Model.link(edit self, take hedge: Hedge) {
  payday = @payday(hedge.trade)
  room = min(@spare(hedge.deal), @trades[hedge.trade].left - @held(hedge.trade))
  qualifies = room > 0
    and @today <= hedge.starts <= min(payday, @deals[hedge.deal].matures)
    and @is_near(hedge.deal, payday)
    and @deals[hedge.deal].currency == @trades[hedge.trade].currency
    and not @is_suspended(hedge.trade)
  if qualifies { @hedges.push(Hedge { ..hedge, held: min(hedge.held, room) }) }
}

fn Model.pay_one_unit(edit self, trade: Int) {
  @trades[trade].paid += 1
  @trades[trade].left = max(@trades[trade].left - 1, 0)
  usable =
    @live(trade).filter(at => @hedges[at].starts <= @today and @is_near(@hedges[at].deal, @today))
  if usable.min_by(at => (@matures(at), at)) is some(first) {
    @hedges[first].held -= 1
    @hedges[first].settled += 1
    @deals[@hedges[first].deal].spent += 1
  }
}

// `enforce` then judges the links by the payment's new date, whether or not they moved.
fn Model.roll(edit self, trade: Int, due: Int, matures: Int, chosen: List<Text>?) {
  @trades[trade].due = due
  moving =
    @live(trade).filter(at => if chosen is some(ids) { ids.has(@hedges[at].id) } else { true })
  id = "C{@deals.size}"
  left_out = @hedges.filter(hedge => hedge.held == 0 and chosen is some(ids) and ids.has(hedge.id))
  @roll_lines += moving.map(at => "{id} moves {@hedges[at].id}")
  if moving.is_empty() {
    @roll_lines.push("{id} moves nothing")
    @empty_rolls.push((id, @today))
  }

  @roll_lines += left_out.map(hedge => "{id} passes over {hedge.id}")
  if moving.is_empty() or not left_out.is_empty() { @short_rolls += 1 }
  if moving.is_empty() { return }

  @deals.push(Deal { amount: 0, matures, currency: @trades[trade].currency })
  new = @deals.size - 1
  for at in moving {
    edit hedge = @hedges[at]
    for _ in 0..hedge.held {
      @deals[hedge.deal].amount -= 1
      @deals[new].amount += 1
    }

    hedge.deal = new
    hedge.rolls += 1
    if hedge.starts > matures or hedge.rolls > (@policy.max_rolls else hedge.rolls) {
      hedge.held = 0
    }
  }
}

// Makes up a roll, mostly of a trade that has something to move.
fn Model.invent_roll(edit self, edit rng: random.Rng, recent: Int, due: Int) -> Event {
  live = @hedges.filter(hedge => hedge.held > 0)
  trade = if rng.below(5) > 0 and rng.choice(live) is some(hedge) { hedge.trade } else { recent }
  matures = if rng.below(2) == 0 { none } else { some(@today + rng.below(10)) }
  var ids =
    @hedges.filter(hedge => hedge.trade == trade and rng.below(2) == 0).map(hedge => hedge.id)
  rng.shuffle(edit ids)
  chosen = if ids.is_empty() or rng.below(3) == 0 { none } else { some(ids) }
  id = "C{@deals.size}"
  @roll(trade, due, matures else due, chosen)
  :roll(Roll {
    id,
    forecast: "F{trade}",
    due: day(due),
    matures: matures.map(on => day(on)),
    links: chosen.map(names => names.map(name => Name(name))),
  })
}

// Makes up a reassignment, often of a trade with a link that's waiting to start.
fn Model.invent_reassignment(edit self, edit rng: random.Rng, recent: Int) -> Event {
  waiting = @hedges.filter(hedge => hedge.held > 0 and hedge.starts > @today)
  trade = if rng.below(3) > 0 and rng.choice(waiting) is some(hedge) { hedge.trade } else { recent }
  department = rng.below(3)
  @trades[trade].department = department
  reassign("F{trade}", "D{department}")
}

// Makes up an event, applies it to the model and returns it. Events mostly concern the latest
// trades and contracts, so that they meet.
fn Model.invent(edit self, edit rng: random.Rng, step: Int) -> Event {
  kind = if step < 2 { step * 2 } else { rng.below(26) }
  trade = max(@trades.size - 1 - rng.below(3), 0)
  deal = max(@deals.size - 1 - rng.below(3), 0)
  amount = 1 + rng.below(12)
  date = @today + @lead + rng.below(10)
  currency: Currency = if rng.below(10) == 0 { "CHF" } else { "EUR" }
  match kind {
    0 | 1 => {
      department = rng.below(2)
      size = amount * 2
      @trades.push(Trade {
        department,
        currency,
        first_due: date,
        due: date,
        largest: size,
        left: size,
      })

      id = "F{@trades.size - 1}"
      :forecast(NewForecast {
        id,
        department: "D{department}",
        currency,
        amount: size,
        due: day(date),
      })
    }
    2..=4 => {
      @deals.push(Deal { amount, matures: date, currency })
      :contract(NewContract { id: "C{@deals.size - 1}", currency, amount, matures: day(date) })
    }
    5..=12 => {
      starts = if rng.below(2) == 0 { @today } else { @today - 1 + rng.below(5 + @lead) }
      @link(Hedge { id: "L{step}", trade, deal, starts, held: amount })
      link("L{step}", "C{deal}", "F{trade}", amount, day(starts))
    }
    13 => {
      @trades[trade].due = date
      delay("F{trade}", day(date))
    }
    14 | 15 => {
      edit resized = @trades[trade]
      if not resized.may_fail and amount > resized.left {
        resized.may_fail = true
        resized.largest = 0
      }

      resized.left = amount
      resized.largest = max(resized.largest, resized.paid + amount)
      resize("F{trade}", resized.paid + amount)
    }
    16 | 17 => {
      is_final = rng.below(4) == 0
      for _ in 0..amount { @pay_one_unit(trade) }
      if is_final { @trades[trade].left = 0 }
      invoice("F{trade}", amount, is_final)
    }
    18 => {
      @trades[trade].left = 0
      cancel("F{trade}")
    }
    19..=21 => @invent_roll(edit rng, trade, date)
    22..=24 => @invent_reassignment(edit rng, trade)
    else => {
      @deals[deal].amount -= @spare(deal)
      close_out("C{deal}")
    }
  }
}

fn Model.standing(self) -> Standing {
  var trades = List<standing.Trade>(), links = List<LiveLink>()
  for at in List.filled_by(@trades.size, at => at).sorted_by(at => (@trades[at].due, at)) {
    trade = @trades[at]
    if trade.left == 0 { continue }

    var covered = 0
    for hedge in @live(at).map(live => @hedges[live]) {
      if hedge.starts <= @today { covered += hedge.held }
      links.push(LiveLink {
        id: hedge.id,
        forecast: "F{at}",
        contract: "C{hedge.deal}",
        starts: day(hedge.starts),
        held: hedge.held,
      })
    }

    trades.push(standing.Trade {
      id: "F{at}",
      department: "D{trade.department}",
      currency: trade.currency,
      due: day(trade.due),
      covered,
      exposed: trade.left - covered,
    })
  }

  var currencies = List<Total>()
  for currency in ["CHF", "EUR"] {
    open = trades.filter(trade => trade.currency == currency)
    if open.is_empty() { continue }
    covered = open.sum(trade => trade.covered)
    currencies.push(Total { currency, covered, exposed: open.sum(trade => trade.exposed) })
  }

  var suspensions = List<Suspension>()
  for department, until in @suspended_until {
    if @today < until {
      suspensions.push(Suspension { department: "D{department}", ends: day(until) })
    }
  }

  Standing { as_of: day(@today), currencies, trades, links, attention: @attention(), suspensions }
}

fn Model.attention(self) -> List<Attention> {
  var items = List<Attention>()
  for at in List.filled_by(@deals.size, at => at).sorted_by(at => (@deals[at].matures, at)) {
    deal = @deals[at]
    held = @hedges.filter(hedge => hedge.deal == at).sum(hedge => hedge.held)
    concerns: List<(Concern, Int)> = if @today >= deal.matures {
      [(:matured_unlinked, @spare(at)), (:awaiting_invoice, held)]
    } else if @today >= deal.matures - @policy.warning_days {
      [(:unlinked, @spare(at)), (:maturing, held)]
    } else {
      [(:unlinked, @spare(at))]
    }

    for (concern, amount) in concerns {
      if amount == 0 { continue }
      items.push(Attention {
        contract: "C{at}",
        currency: deal.currency,
        matures: day(deal.matures),
        amount,
        concern,
      })
    }
  }

  items
}

fn expect_agreement(book: Book, model: Model) {
  expect Standing.of(book) == model.standing()
  for at, trade in model.trades {
    hedges = model.hedges.filter(hedge => hedge.trade == at)
    links = book.ledger.forecasts["F{at}"].links
    expect links.map(real => "{real.terms.id} {real.held} {real.settled}")
      == hedges.map(hedge => "{hedge.id} {hedge.held} {hedge.settled}")
    expect book.is_suspended("D{trade.department}") == model.is_suspended(at)
  }

  for department in 0..3 {
    expect (book.departments.get("D{department}")?.failures.size else 0)
      == model.lapses.count(lapse => lapse.department == department)
  }

  expect book.ledger.contracts.values().map(real => Int(real.amount))
    == model.deals.map(deal => deal.amount)

  failures = book.journal.filter_map(entry => {
    :failed(id, why) = entry.decision else return none
    "{entry.on} {id} {why == :shrank}"
  })

  expect failures.sorted()
    == model.lapses.map(lapse => "{day(lapse.on)} F{lapse.trade} {lapse.is_shrink}").sorted()
}

// Each way of naming a contract that doesn't exist is refused, and the latest roll that would have
// made it is named.
fn expect_missing_contracts_to_be_explained(edit book: Book, model: Model) {
  for id in ["C{model.deals.size}", "C{model.deals.size + 1}"] {
    var expected = "there's no contract called {id}"
    if model.empty_rolls.last_where(roll => roll.0 == id) is some((_, on)) {
      expected.add(": the roll on {day(on)} moved nothing")
    }

    for event in [close_out(id), link("unused", id, "F0", 1)] {
      var said = "accepted"
      book.record(book.today, event) catch e { said = "{e}" }
      expect said == expected
    }
  }
}

// A reader who adds up the journal arrives at what each link holds and has settled.
fn expect_journal_to_add_up(book: Book, model: Model) {
  var balances = Map<Text, (Int, Int)>()
  for entry in book.journal {
    if entry.decision is :linked(id, amount, _) { balances[id] = (amount, 0) }
    if entry.decision is :rolled(transfer) { expect transfer.amount == balances[transfer.link].0 }
    if entry.decision is :moved(movement) {
      edit balance = balances[movement.link]
      balance.0 -= movement.amount
      if movement.cause == :settled { balance.1 += movement.amount }
    }
  }

  expect balances == Map.of(model.hedges, hedge => (hedge.id, (hedge.held, hedge.settled)))
  expect book.journal.map(entry => entry.on).is_sorted()
}

// The journal accounts for every link that a roll chose, and the report counts those that fell
// short.
fn expect_rolls_to_be_reported(book: Book, model: Model) {
  said: List<Text> = book.journal.filter_map(entry => match entry.decision {
    :rolled(transfer) => some("{transfer.to} moves {transfer.link}")
    :nothing_rolled(roll) => some("{roll} moves nothing")
    :passed_over(roll, link) => some("{roll} passes over {link}")
    else => none
  })

  expect said == model.roll_lines

  ending = report.warnings_text(book.journal)
  if model.short_rolls == 0 {
    expect not ending.contains("Rolls")
  } else {
    expect ending.ends_with("\nRolls that fell short: {model.short_rolls}. The journal says why.\n")
  }
}

fn any_policy(edit rng: random.Rng) -> Policy {
  Policy {
    max_gap_days: rng.below(8),
    release_order: ReleaseOrder.all[rng.below(ReleaseOrder.all.size)],
    max_delay_days: rng.below(10),
    max_shrink_percent: 25 * rng.below(5),
    failures_to_suspend: 1 + rng.below(3),
    failure_window_days: 1 + rng.below(12),
    suspension_days: 1 + rng.below(6),
    warning_days: rng.below(4),
    max_rolls: if rng.below(2) == 0 { none } else { rng.below(3) },
  }
}

fn compare_one_history(edit rng: random.Rng, policy: Policy, lead: Int = 0) {
  var model = Model { policy, lead }
  var book = Book.new(model.policy)
  for step in 0..104 {
    if rng.below(4) == 0 {
      for _ in 0..=rng.below(4) { model.next_day() }
    }

    event = model.invent(edit rng, step)
    model.enforce()
    book.record(day(model.today), event)
    expect_missing_contracts_to_be_explained(edit book, model)
    expect_agreement(book, model)
  }

  // Then nothing more is reported, and every open trade becomes overdue.
  for _ in 0..20 {
    model.next_day()
    if rng.below(3) > 0 { continue }
    book.advance_to(day(model.today))
    expect_agreement(book, model)
  }

  book.advance_to(day(model.today))
  expect_journal_to_add_up(book, model)
  expect_rolls_to_be_reported(book, model)
}

test "the library agrees with a plain model after every event" {
  set_time_limit(120s)
  for seed in 0..500 {
    var rng = random.new(u64(seed))
    policy = any_policy(edit rng)
    compare_one_history(edit rng, policy)
  }
}

// Under most policies few links last long enough to be part settled and rolled again.
test "it also agrees under a lenient policy, where links last" {
  set_time_limit(120s)
  for seed in 500..1000 {
    var rng = random.new(u64(seed))
    policy = Policy {
      ..any_policy(edit rng),
      max_gap_days: 6 + rng.below(20),
      failures_to_suspend: 4,
    }

    compare_one_history(edit rng, policy)
  }
}

// Otherwise a link is seldom still waiting when its trade moves and a department is suspended.
test "it also agrees when links wait long, and each failure brings a suspension" {
  set_time_limit(120s)
  for seed in 1000..1500 {
    var rng = random.new(u64(seed))
    policy = Policy {
      ..any_policy(edit rng),
      max_gap_days: 6 + rng.below(20),
      failures_to_suspend: 1,
      suspension_days: 1 + rng.below(12),
    }

    compare_one_history(edit rng, policy, lead: 9)
  }
}
