// What a roll does, and what's said of one that falls short, from the lines of a history to the
// standing and the journal's own words.
import time { Date }
import server/scenarios { CommandResult, run_command, write_file }
import ./events { Event }
import ./hedges { Book }
import ./helpers {
  book_on, close_out, complaint, concerns, contract, copper_opening, copper_row, date, dated, delay,
  example_lines, example_policy, example_policy_source, forecast, invoice, link, link_rows,
  printed_on, refusal, report_on, resize, roll, run_on, said, strict_policy, with_tool,
}
import ./links { Spent }
import ./policy { Policy }
import ./standing { Standing }

// L1 and L2 tie all of copper to A and B, and L3 ties tin to A.
fn shared_contracts(l2_starts: Date?) -> List<Text> {
  [
    forecast("copper", 1000, date("03-31")),
    forecast("tin", 300, date("03-31")),
    contract("A", 1000, date("03-31")),
    contract("B", 400, date("04-07")),
    link("L1", "A", "copper", 600),
    link("L2", "B", "copper", 400, l2_starts),
    link("L3", "A", "tin", 300),
  ].map(event => dated("01-04", event))
}

const hedged: List<Text> = shared_contracts(none)
const l2_waits: List<Text> = shared_contracts(date("03-01"))

fn hedged_then(event: Event) -> List<Text> { hedged + [dated("03-20", event)] }

fn Book.amounts(self) -> List<Text> {
  @ledger.contracts.map((id, contract) => "{id} {contract.amount}")
}

const both_roll: List<Text> = ["link L1 rolls 600 from A to R", "link L2 rolls 400 from B to R"]
const too_far = "the payment is too far from maturity"

test "a roll moves the links to a new contract, and the hedge goes on" {
  book = book_on("03-20", hedged_then(roll()))
  expect said(book) == both_roll
  expect copper_row(book) == "Metals 2027-04-30 1000 0"
  expect link_rows(book) == ["L3 A 2027-01-04 300", "L1 R 2027-01-04 600", "L2 R 2027-01-04 400"]
  expect concerns(book) == ["A 100 unlinked", "A 300 maturing"]
}

test "the new maturity decides when a rolled link drifts" {
  expect copper_row(book_on("05-15", hedged_then(roll()))) == "Metals 2027-04-30 1000 0"
  expect said(book_on("05-16", hedged_then(roll()))).filter(text => text.starts_with("link")) == [
    "link L1 breaks, freeing 600 of R: {too_far}",
    "link L2 breaks, freeing 400 of R: {too_far}",
  ]
}

test "a matured contract can be rolled, and keeps what it has settled" {
  lines = hedged + [
    dated("03-31", invoice("copper", 250)),
    dated("04-10", roll()),
    dated("04-30", invoice("copper", 700, is_final: true)),
  ]
  expect said(book_on("03-31", lines)) == ["link L1 settles 250 of A"]

  book = book_on("04-10", lines)
  expect said(book) == ["link L1 rolls 350 from A to R", "link L2 rolls 400 from B to R"]
  expect book.ledger.forecasts["copper"].links.map(link => link.left_behind)
    == [[Spent { contract: "A", amount: 250 }], []]
  expect book.amounts() == ["A 650", "B 0", "R 750"]
  expect concerns(book) == ["A 100 matured_unlinked", "A 300 awaiting_invoice"]
  expect said(book_on("04-30", lines)) == [
    "link L1 settles 350 of R",
    "link L2 settles 350 of R",
    "link L2 releases 50 of R: less of the trade is left",
  ]
}

test "a roll can bring a suspension, and a suspended department may roll" {
  lines = hedged
    + [dated("03-20", roll(due: date("05-16"))), dated("03-21", roll("S", due: date("05-31")))]
  expect said(book_on("03-20", lines, strict_policy))
    == both_roll + ["forecast copper fails: it's too late", "department Metals is suspended"]

  book = book_on("03-21", lines, strict_policy)
  expect said(book) == ["link L1 rolls 600 from R to S", "link L2 rolls 400 from R to S"]
  expect copper_row(book) == "Metals 2027-05-31 1000 0"
  expect said(book_on("03-20", hedged_then(roll(due: date("05-15"))), strict_policy)) == both_roll
}

test "a roll that moves nothing is only a delay, and leaves its id free" {
  lines = hedged
    + [dated("03-20", delay("copper", date("04-30"))), dated("03-20", roll(due: date("05-03")))]
  book = book_on("03-20", lines)
  expect said(book) == [
    "link L1 breaks, freeing 600 of A: {too_far}",
    "link L2 breaks, freeing 400 of B: {too_far}",
    "roll R moves nothing",
  ]
  expect copper_row(book) == "Metals 2027-05-03 0 1000"
  expect concerns(book) == ["A 700 unlinked", "A 300 maturing", "B 400 unlinked"]

  same_id = dated("03-20", contract("R", 1, date("05-03")))
  expect complaint(lines + [same_id]) == "accepted"
  expect complaint(hedged + [dated("03-20", roll()), same_id])
    == "line 9: the id R is already in use"
}

test "a link that drifts on the morning of a roll doesn't come back" {
  expect said(book_on("04-16", hedged + [dated("04-16", roll())])) == [
    "link L1 breaks, freeing 600 of A: {too_far}",
    "link L3 breaks, freeing 300 of A: {too_far}",
    "link L2 rolls 400 from B to R",
  ]
}

test "a roll needs a free id, a known forecast and dates that haven't passed" {
  expect complaint(hedged_then(roll("A"))) == "line 8: the id A is already in use"
  expect complaint(hedged_then(roll(of: "zinc"))) == "line 8: there's no forecast called zinc"
  expect complaint(hedged_then(roll(due: date("03-19"))))
    == "line 8: 2027-03-19 is before the event's own date"
  expect complaint(hedged_then(roll(matures: date("03-19"))))
    == "line 8: 2027-03-19 is before the event's own date"
  expect complaint(hedged_then(roll(due: date("03-19"), matures: date("03-20"))))
    == "line 8: 2027-03-19 is before the event's own date"
  expect complaint(hedged_then(roll(due: date("03-20")))) == "accepted"
}

test "a link that isn't chosen is treated as by a delay" {
  book = book_on("03-20", hedged_then(roll(links: ["L1"])))
  expect said(book)
    == ["link L1 rolls 600 from A to R", "link L2 breaks, freeing 400 of B: {too_far}"]
  expect copper_row(book) == "Metals 2027-04-30 600 400"

  nearer = book_on("03-20", hedged_then(roll(due: date("04-20"), links: ["L1"])))
  expect link_rows(nearer)[1..] == ["L1 R 2027-01-04 600", "L2 B 2027-01-04 400"]
  expect copper_row(nearer) == "Metals 2027-04-20 1000 0"
}

test "a rolled link keeps its age, and settles and gives way by its new maturity" {
  rolled = dated("03-20", roll(due: date("04-20"), links: ["L1"]))
  expect said(book_on("04-20", hedged + [rolled, dated("04-20", invoice("copper", 500))]))
    == ["link L2 settles 400 of B", "link L1 settles 100 of R"]

  lines = hedged + [rolled, dated("03-21", resize("copper", 900))]
  expect said(book_on("03-21", lines)) == ["link L2 releases 100 of B: less of the trade is left"]

  by_maturity = Policy { ..example_policy, release_order: :latest_maturity_first }
  expect said(book_on("03-21", lines, by_maturity))
    == ["link L1 releases 100 of R: less of the trade is left"]
}

test "links roll oldest first, however they're listed" {
  expect said(book_on("03-20", hedged_then(roll(links: ["L2", "L1"])))) == both_roll
  expect said(book_on("03-20", hedged + [dated("03-20", roll()).replace("}", `,"links":null}`)]))
    == both_roll
}

test "a chosen link that holds nothing is passed over" {
  passed_over: Text = "roll R passes over link L1: it holds nothing"
  paid = dated("03-20", invoice("copper", 600))
  expect said(book_on("03-20", hedged + [paid, dated("03-20", roll(links: ["L1", "L2"]))]))
    == ["link L1 settles 600 of A", "link L2 rolls 400 from B to R", passed_over]
  expect said(book_on("03-20", hedged + [paid, dated("03-20", roll(links: ["L1"]))])) == [
    "link L1 settles 600 of A",
    "roll R moves nothing",
    passed_over,
    "link L2 breaks, freeing 400 of B: {too_far}",
  ]
}

test "a roll lists some of its own forecast's links, once each" {
  expect complaint(hedged_then(roll(links: []))) == "line 8: the list of links is empty"
  expect complaint(hedged_then(roll(links: ["L1", "L1"]))) == "line 8: the link L1 is listed twice"
  expect complaint(hedged_then(roll(links: ["L3"])))
    == "line 8: forecast copper has no link called L3"
  expect complaint(hedged_then(roll(links: ["L9"])))
    == "line 8: forecast copper has no link called L9"
  expect complaint(hedged_then(roll(links: ["L1", "L9", "L8", "L2"])))
    == "line 8: forecast copper has no link called L9"

  turned_down = dated("01-04", link("L4", "A", "copper", 1))
  expect complaint(hedged + [turned_down, dated("03-20", roll(links: ["L4"]))])
    == "line 9: forecast copper has no link called L4"
}

test "the bank's deal stands, even if it matures too far from the payment" {
  book = book_on("03-20", hedged_then(roll(matures: each(date("04-14"), date("05-16")))))
  expect said(book)
    == both_roll + [
      "link L1 breaks, freeing 600 of R: {too_far}",
      "link L2 breaks, freeing 400 of R: {too_far}",
    ]
  expect concerns(book) == ["A 100 unlinked", "A 300 maturing", "R 1000 unlinked"]
  expect said(book_on("03-20", hedged_then(roll(matures: each(date("04-15"), date("05-15"))))))
    == both_roll
}

test "a rolled link can't start after the payment" {
  lines =
    l2_waits + [dated("02-01", roll(due: date("02-10"))), dated("02-10", invoice("copper", 1000))]
  expect said(book_on("02-01", lines))
    == both_roll + ["link L2 can't start, freeing 400 of R: the payment now comes first"]
  expect said(book_on("02-10", lines)) == ["link L1 settles 600 of R"]
}

test "a rolled link can't start after the new maturity" {
  expect said(
    book_on("02-01", l2_waits + [dated("02-01", roll(due: date("03-05"), matures: date("02-25")))])
  ) == both_roll + ["link L2 can't start, freeing 400 of R: the contract now matures first"]
}

test "a rolled link still waits for its first day" {
  lines = l2_waits + [dated("02-01", roll(due: date("03-01")))]
  expect said(book_on("02-01", lines)) == both_roll
  expect copper_row(book_on("02-28", lines)) == "Metals 2027-03-01 600 400"
  expect copper_row(book_on("03-01", lines)) == "Metals 2027-03-01 1000 0"
}

test "a suspension that a roll brings breaks a waiting link on the new contract" {
  expect said(
    book_on("02-01", l2_waits + [dated("02-01", roll(due: date("05-16")))], strict_policy)
  )
    == both_roll + [
      "forecast copper fails: it's too late",
      "department Metals is suspended",
      "link L2 can't start, freeing 400 of R: the department is suspended",
    ]
}

const too_often = "it's been rolled too often"

test "a link that's rolled too often breaks, and its contract can be linked again" {
  once = Policy { ..example_policy, max_rolls: 1 }
  lines = hedged + [dated("03-20", roll()), dated("03-21", roll("S", due: date("05-10")))]
  expect said(book_on("03-20", lines, once)) == both_roll

  book = book_on("03-21", lines, once)
  expect said(book) == [
    "link L1 rolls 600 from R to S",
    "link L2 rolls 400 from R to S",
    "link L1 breaks, freeing 600 of S: {too_often}",
    "link L2 breaks, freeing 400 of S: {too_often}",
  ]
  expect copper_row(book) == "Metals 2027-05-10 0 1000"
  expect concerns(book) == ["A 100 unlinked", "A 300 maturing", "S 1000 unlinked"]

  relink = dated("03-21", link("L4", "S", "copper", 1000))
  expect link_rows(book_on("03-21", lines + [relink], once))[1..] == ["L4 S 2027-03-21 1000"]
}

test "each link counts only the rolls that moved it" {
  lines =
    hedged + [dated("03-20", roll(due: date("04-20"), links: ["L1"])), dated("03-21", roll("S"))]
  expect said(book_on("03-21", lines, Policy { ..example_policy, max_rolls: 1 })) == [
    "link L1 rolls 600 from R to S",
    "link L2 rolls 400 from B to S",
    "link L1 breaks, freeing 600 of S: {too_often}",
  ]
}

test "a rolled link breaks for the first reason that applies" {
  (due, matures, why) = each(
    ("02-10", "02-26", too_far),
    ("02-10", "02-25", "the payment now comes first"),
    ("03-01", "02-25", "the contract now matures first"),
    ("03-01", "03-01", too_often),
  )
  book = book_on(
    "02-01",
    l2_waits + [dated("02-01", roll(due: date(due), matures: date(matures)))],
    Policy { ..example_policy, max_rolls: 0 },
  )

  [_, broken] =
    said(book).filter(text => text.starts_with("link L2")) else panic("L2 rolls, and breaks once")
  expect broken.ends_with("freeing 400 of R: {why}")
}

test "a roll's breaks follow its moves, by reason and then by age" {
  lines = copper_opening + [
    dated("01-04", link("L2", "A", "copper", 100, date("02-28"))),
    dated("01-04", link("L3", "A", "copper", 100, date("03-10"))),
    dated("01-04", link("L4", "A", "copper", 100)),
    dated("02-01", roll(due: date("03-01"), matures: date("02-25"), links: ["L1", "L2", "L3"])),
  ]
  expect said(book_on("02-01", lines, Policy { ..example_policy, max_rolls: 0 })) == [
    "link L1 rolls 600 from A to R",
    "link L2 rolls 100 from A to R",
    "link L3 rolls 100 from A to R",
    "link L4 breaks, freeing 100 of A: {too_far}",
    "link L3 can't start, freeing 100 of R: the payment now comes first",
    "link L2 can't start, freeing 100 of R: the contract now matures first",
    "link L1 breaks, freeing 600 of R: {too_often}",
  ]
}

test "a roll that's a mistake changes nothing" {
  bad = each(
    roll("A"),
    roll(of: "zinc"),
    roll(due: date("03-19")),
    roll(matures: date("03-19")),
    roll(links: []),
    roll(links: ["L1", "L1"]),
    roll(links: ["L3"]),
    roll(links: ["L1", "L9"]),
  )
  before = book_on("03-01", hedged)
  var book = copy before
  expect book.record(date("03-20"), bad) fails _
  expect Standing.of(book) == Standing.of(before) and book.journal == before.journal
  expect book.amounts() == before.amounts()
}

test "a bad roll or a bad limit on rolls prints no report" with scenarios {
  with_tool(() => {
    expect run_on("03-01", example_lines + [dated("04-01", roll(links: ["L3"]))])
      == refusal("line 15: forecast copper has no link called L3")

    write_file("bad", example_policy_source.replace("}", `,"max_rolls":-1}`))
    expect run_command("bad history --as-of 2027-03-01")
      == CommandResult { exit_code: 1, stderr: "hedges: bad: \"max_rolls\": must be at least 0\n" }
  })
}

test "a contract that a stricter policy leaves unmade is traced to its roll" with scenarios {
  rolled = copper_opening + [dated("04-12", roll())]
  closing = dated("05-01", close_out("R"))
  linking = dated("04-13", link("L2", "R", "copper", 1))
  stricter = Policy { ..example_policy, max_gap_days: 10 }
  with_tool(() => {
    _ = report_on("01-31", rolled + [closing])

    for last in [closing, linking] {
      expect run_on("01-31", rolled + [last], stricter)
        == refusal("line 5: there's no contract called R: the roll on 2027-04-12 moved nothing")
    }

    expect run_on("01-31", rolled + [dated("05-01", close_out("Q"))], stricter)
      == refusal("line 5: there's no contract called Q")

    again = rolled + [dated("04-13", roll()), dated("04-14", roll("S"))]
    expect run_on("01-31", again + [closing], stricter)
      == refusal("line 7: there's no contract called R: the roll on 2027-04-13 moved nothing")
  })
}

// What follows the standing, when no department is suspended.
fn ending_on(as_of: Str, lines: [Text]) -> Text {
  report_on(as_of, lines).cut_text("Suspended departments: none\n").1
    else panic("none is suspended")
}

// L2 ties the rest of copper to a contract that matures a week after A.
const two_banks: List<Text> = copper_opening + [
  dated("01-04", contract("B", 400, date("04-07"))),
  dated("01-04", link("L2", "B", "copper", 400)),
]

const first_breaks: Text = "link L1 breaks, freeing 600 of A: the payment is too far from maturity"
const one_fell_short = "\nRolls that fell short: 1. The journal says why.\n"

test "a roll says which of the links that it names it left out" with scenarios {
  with_tool(() => {
    lines = two_banks + [dated("04-16", roll(links: ["L1", "L2"]))]
    expect printed_on("04-16", lines) == [
      first_breaks,
      "link L2 rolls 400 from B to R",
      "roll R passes over link L1: it holds nothing",
    ]
    expect report_on("04-16", lines).contains("\nUSD           400      600\n")
    expect ending_on("04-16", lines) == one_fell_short
    expect not report_on("04-16", lines, options: "--journal").contains("fell short")
  })
}

test "a roll that's in time, or names no links and moves some, doesn't fall short" with scenarios {
  lines = two_banks + [each(dated("04-15", roll(links: ["L1", "L2"])), dated("04-16", roll()))]
  with_tool(() => {
    expect not report_on("04-16", lines, options: "--journal").contains("passes over")
    expect ending_on("04-16", lines) == ""
  })
}

test "a roll that moves nothing falls short once, whether or not it names links" with scenarios {
  with_tool(() => {
    named = dated("04-16", roll(links: ["L1"]))
    expect printed_on("04-16", copper_opening + [named])
      == [first_breaks, "roll R moves nothing", "roll R passes over link L1: it holds nothing"]
    expect printed_on("04-16", copper_opening + [dated("04-16", roll())])
      == [first_breaks, "roll R moves nothing"]
    for one in [named, dated("04-16", roll())] {
      expect ending_on("04-16", copper_opening + [one]) == one_fell_short
        and ending_on("04-15", copper_opening + [one]) == ""
    }
  })
}

test "a roll for each of two banks falls short, unless the first moves everything" with scenarios {
  with_tool(() => {
    second = dated("03-20", roll("S", links: ["L2"]))
    apart = two_banks + [dated("03-20", roll(links: ["L1"])), second]
    expect printed_on("03-20", apart) == [
      "link L1 rolls 600 from A to R",
      "link L2 breaks, freeing 400 of B: the payment is too far from maturity",
      "roll S moves nothing",
      "roll S passes over link L2: it holds nothing",
    ]
    expect ending_on("03-20", apart) == one_fell_short

    together = two_banks + [dated("03-20", roll()), second]
    expect report_on("03-20", together).contains(
      "\nL1    copper  R         2027-01-04     600\nL2    copper  S         2027-01-04     400\n"
    )
    expect ending_on("03-20", together) == ""
  })
}

test "rolls that fell short directly follow links turned down, even with one id" with scenarios {
  with_tool(() => {
    lines = two_banks + [
      dated("01-04", link("L3", "A", "copper", 1)),
      dated("04-16", roll(due: date("04-20"), links: ["L1"])),
      dated("04-16", roll(due: date("04-20"), links: ["L1"])),
      dated("04-16", roll(links: ["L1", "L2"])),
    ]
    expect ending_on("04-16", lines) == """

      Links turned down: 1. The journal says why.
      Rolls that fell short: 3. The journal says why.

      """
  })
}

test "the counts at the end of the report have no commas" with scenarios {
  backdated = dated("02-01", link("L2", "A", "copper", 1, date("01-31")))
  lines = copper_opening + List.filled(1000, backdated) + List.filled(1200, dated("04-16", roll()))
  with_tool(() => {
    expect report_on("04-16", lines).lines()[1]
      == "Events up to that day: 2,203, the last on 2027-04-16"
    expect ending_on("04-16", lines) == """

      Links turned down: 1000. The journal says why.
      Rolls that fell short: 1200. The journal says why.

      """
  })
}
