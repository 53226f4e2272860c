// Writes a standing and a journal as plain text.
import unicode { Align }
import ./history { Tally }
import ./journal { Decision, Entry, count_short_rolls }
import ./standing { Attention, LiveLink, Standing, Suspension, Total, Trade }

type Row = List<Text>

data Column { heading: Text, align: Align }

fn left(heading: Str) -> Column { Column { heading, align: :left } }
fn right(heading: Str) -> Column { Column { heading, align: :right } }

pub fn standing_text(standing: Standing, tally: Tally) -> Text {
  "Standing on {standing.as_of}\n"
    + events(tally)
    + totals(standing.currencies)
    + trades(standing.trades)
    + links(standing.links)
    + attention(standing.attention)
    + suspensions(standing.suspensions)
}

// Nothing else would show that a history was cut between two lines.
fn events(tally: Tally) -> Text {
  last = tally.last else return "Events up to that day: none\n"
  "Events up to that day: {tally.count.with_commas()}, the last on {last}\n"
}

fn totals(all: [Total]) -> Text {
  rows: List<Row> = all.map(total => [total.currency, money(total.covered), money(total.exposed)])
  section("Totals", [left("Currency"), right("Covered"), right("Exposed")], rows)
}

fn trades(all: [Trade]) -> Text {
  rows: List<Row> = all.map(trade => [
    trade.id,
    trade.department,
    "{trade.due}",
    trade.currency,
    money(trade.covered),
    money(trade.exposed),
  ])
  columns = [
    left("Trade"),
    left("Department"),
    left("Due"),
    left("Currency"),
    right("Covered"),
    right("Exposed"),
  ]
  section("Open trades", columns, rows)
}

fn links(all: [LiveLink]) -> Text {
  rows: List<Row> =
    all.map(link => [link.id, link.forecast, link.contract, "{link.starts}", money(link.held)])
  columns = [left("Link"), left("Trade"), left("Contract"), left("Starts"), right("Amount")]
  section("Qualifying links", columns, rows)
}

fn attention(all: [Attention]) -> Text {
  rows: List<Row> = all.map(item => [
    item.contract,
    "{item.matures}",
    item.currency,
    money(item.amount),
    item.concern.explanation,
  ])
  columns = [left("Contract"), left("Matures"), left("Currency"), right("Amount"), left("Why")]
  section("Contracts that need attention", columns, rows)
}

fn suspensions(all: [Suspension]) -> Text {
  rows: List<Row> = all.map(suspension => [
    suspension.department,
    if suspension.ends is some(date) { "{date}" } else { "never" },
  ])
  section("Suspended departments", [left("Department"), left("May link again")], rows)
}

pub fn journal_text(journal: [Entry]) -> Text {
  rows: List<Row> = journal.map(entry => ["{entry.on}", describe(entry.decision)])
  section("Journal", [left("Date"), left("Decision")], rows)
}

// A link that was turned down or a roll that fell short appears nowhere in the standing, so a
// reader has to be told of it.
pub fn warnings_text(journal: [Entry]) -> Text {
  rejections = journal.count(entry => entry.decision is :rejected(_, _))
  warnings = warning("Links turned down", rejections)
    + warning("Rolls that fell short", count_short_rolls(journal))
  if warnings.is_empty() { "" } else { "\n{warnings}" }
}

fn warning(subject: Str, count: Int) -> Text {
  if count == 0 { "" } else { "{subject}: {count}. The journal says why.\n" }
}

fn describe(decision: Decision) -> Text {
  match decision {
    :linked(link, amount, asked) if amount < asked =>
      "link {link} qualifies for {money(amount)} of the {money(asked)} asked for"
    :linked(link, amount, _) => "link {link} qualifies for {money(amount)}"
    :rejected(link, reason) => "link {link} is turned down: {reason.explanation}"
    :moved(movement) => {
      part = "{money(movement.amount)} of {movement.contract}"
      match movement.cause {
        :settled => "link {movement.link} settles {part}"
        :released => "link {movement.link} releases {part}: less of the trade is left"
        :drifted =>
          "link {movement.link} breaks, freeing {part}: the payment is too far from maturity"
        :starts_too_late =>
          "link {movement.link} can't start, freeing {part}: the payment now comes first"
        :matures_first =>
          "link {movement.link} can't start, freeing {part}: the contract now matures first"
        :rolled_too_often =>
          "link {movement.link} breaks, freeing {part}: it's been rolled too often"
        :suspended =>
          "link {movement.link} can't start, freeing {part}: the department is suspended"
      }
    }
    :rolled(transfer) =>
      "link {transfer.link} rolls {money(transfer.amount)} from {transfer.from} to {transfer.to}"
    :nothing_rolled(roll) => "roll {roll} moves nothing"
    :passed_over(roll, link) => "roll {roll} passes over link {link}: it holds nothing"
    :reassigned(forecast, from, to) => "forecast {forecast} moves from {from} to {to}"
    :closed_out(contract, amount) => "{money(amount)} of contract {contract} is closed out"
    :failed(forecast, :shrank) => "forecast {forecast} fails: it shrank too much"
    :failed(forecast, :slipped) => "forecast {forecast} fails: it's too late"
    :suspended(department) => "department {department} is suspended"
  }
}

fn money(amount: i128) -> Text { "{amount}".with_commas() }

fn section(title: Str, columns: [Column], take rows: List<Row>) -> Text {
  if rows.is_empty() { return "\n{title}: none\n" }

  for edit row in rows {
    for edit cell in row {
      // No ASCII character is shown as a code, so most cells of a long journal needn't be rebuilt.
      if not cell.bytes.is_ascii() { cell = visible(cell) }
    }
  }

  alignments = columns.map(column => column.align)
  rows.insert(0, columns.map(column => column.heading))
  "\n{title}\n{unicode.format_table(rows, alignments)}"
}

// Spells out each invisible character, since names that differ by one would otherwise look the
// same.
fn visible(text: Str) -> Text {
  var shown = ""
  for c in text.chars {
    if unicode.is_default_ignorable(c) {
      shown.add("<U+{Int(c).hex(4).upper_ascii()}>")
    } else {
      shown.push_char(c)
    }
  }

  shown
}
