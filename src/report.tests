// The report's layout, and how it shows names. The words for a roll, a reassignment or a failure
// are tested with those rules.
import server/scenarios
import ./helpers {
  book_with, cancel, close_out, contract, copper_opening, date, dated, day, forecast, link, moved,
  printed_on, reassign, refusal, report_on, roll, run_on, strict_policy, usual_policy, with_tool,
}
import ./policy { Policy }
import ./proposals { Rejection }
import ./units { Name }

test "the journal says why a link couldn't start, and what was closed out" {
  expect describe(moved("L", "C", 1200, :suspended))
    == "link L can't start, freeing 1,200 of C: the department is suspended"
  expect describe(moved("L", "C", 1200, :starts_too_late))
    == "link L can't start, freeing 1,200 of C: the payment now comes first"
  expect describe(:closed_out("C", 1200)) == "1,200 of contract C is closed out"
}

test "the journal gives each reason for turning a link down" {
  expect Rejection.all.map(reason => describe(:rejected("L", reason))) == [
    "link L is turned down: it would take effect in the past",
    "link L is turned down: the department is suspended",
    "link L is turned down: the contract and the trade are in different currencies",
    "link L is turned down: it would start after the contract matures or the trade is due",
    "link L is turned down: the contract matures too far from the payment",
    "link L is turned down: nothing is left of the contract",
    "link L is turned down: nothing of the trade is left to hedge",
  ]
}

test "an empty section says so" {
  expect standing_text(Standing.of(book_with([])), Tally {}) == """
    Standing on 0000-01-01
    Events up to that day: none

    Totals: none

    Open trades: none

    Qualifying links: none

    Contracts that need attention: none

    Suspended departments: none

    """
}

test "a matured contract whose trade is unpaid is named" {
  var book = book_with([forecast("F", 100), contract("C", 100), link("L", "C", "F", 100)])
  book.advance_to(day(50))
  expect attention(Standing.of(book).attention).lines().last()
    == "C         2027-02-20  USD          100  matured, and its trade is unpaid"
}

test "a suspension that outlasts the calendar never ends" {
  policy = Policy { ..usual_policy, failures_to_suspend: 1, suspension_days: 3_652_425 }
  book = book_with([forecast("F", 1), cancel("F")], policy)
  expect suspensions(Standing.of(book).suspensions).lines().last() == "Metals      never"
}

test "a name can't add a line to the report" {
  plain = standing_text(Standing.of(book_with([forecast("F", 1)])), Tally {})
  forged = standing_text(Standing.of(book_with([forecast("F\nUSD 1 0", 1)])), Tally {})
  expect forged.lines().size == plain.lines().size
}

test "a name's invisible characters are shown as their codes" with scenarios {
  lines = copper_opening + [
    dated("01-04", forecast("tin", 300, date("03-31"))),
    dated("01-10", cancel("tin")),
    dated("02-01", reassign("copper", "Metals\u{200e}")),
    dated("02-01", link("L2", "A", "copper", 400)),
    dated("02-01", contract("A\u{200b}", 300, date("03-31"))),
    dated("02-01", forecast("zinc", 300, date("03-31"), "Métaux")),
  ]
  with_tool(() => {
    expect printed_on("02-01", lines, strict_policy)
      == ["forecast copper moves from Metals to Metals<U+200E>", "link L2 qualifies for 400"]
    expect report_on("02-01", lines, strict_policy).cut_text("Open trades\n").1 == """
      Trade   Department      Due         Currency  Covered  Exposed
      copper  Metals<U+200E>  2027-03-31  USD         1,000        0
      zinc    Métaux          2027-03-31  USD             0      300

      Qualifying links
      Link  Trade   Contract  Starts      Amount
      L1    copper  A         2027-01-04     600
      L2    copper  A         2027-02-01     400

      Contracts that need attention
      Contract   Matures     Currency  Amount  Why
      A          2027-03-31  USD        1,000  not linked to a trade
      A<U+200B>  2027-03-31  USD          300  not linked to a trade

      Suspended departments
      Department  May link again
      Metals      2027-04-10

      """
  })
}

test "a name that spells out a code looks like one with that character, but is another"
    with scenarios {
  lines = copper_opening + [
    dated("01-04", contract("B\u{200b}", 100, date("03-31"))),
    dated("01-04", contract("B<U+200B>", 200, date("03-31"))),
  ]
  with_tool(() => {
    expect report_on("01-04", lines).lines().filter(row => row.starts_with("B")) == [
      "B<U+200B>  2027-03-31  USD          100  not linked to a trade",
      "B<U+200B>  2027-03-31  USD          200  not linked to a trade",
    ]
  })
}

test "the message for a mistake has an invisible character itself" with scenarios {
  lines = copper_opening + [dated("01-04", link("L2", "A\u{200b}", "copper", 100))]
  with_tool(() => {
    expect run_on("01-04", lines) == refusal("line 4: there's no contract called A\u{200b}")
  })
}

// A report with every section and every kind of decision, in which each name has `mark` in it.
fn report_with(mark: Str) -> Text {
  names = ["F", "G", "C", "R", "L", "M", "D", "E"].map(letter => Name("{mark}{letter}{mark}"))
  [f, g, c, r, l, m, d, e] = names else panic("there are eight names")
  book = book_with(
    [
      forecast(f, 100, department: d),
      forecast(g, 100, department: d),
      contract(c, 300),
      link(l, c, f, 100),
      link(m, c, f, 100),
      link(m, c, g, 100),
      reassign(f, e),
      cancel(g),
      roll(r, g, day(50), links: [m]),
      roll(r, f, day(50), matures: day(45)),
      close_out(c),
      contract("{c}2", 1),
    ],
    Policy { ..usual_policy, failures_to_suspend: 1 },
  )
  standing_text(Standing.of(book), Tally {}) + journal_text(book.journal)
}

fn character(code: Int) -> Char { Char.of(u32(code)) else panic("that's a character") }

// Default_Ignorable_Code_Point, from Unicode's DerivedCoreProperties.txt.
const ignorable_ranges: List<(Int, Int)> = [
  (0xAD, 0xAD),
  (0x34F, 0x34F),
  (0x61C, 0x61C),
  (0x115F, 0x1160),
  (0x17B4, 0x17B5),
  (0x180B, 0x180F),
  (0x200B, 0x200F),
  (0x202A, 0x202E),
  (0x2060, 0x206F),
  (0x3164, 0x3164),
  (0xFE00, 0xFE0F),
  (0xFEFF, 0xFEFF),
  (0xFFA0, 0xFFA0),
  (0xFFF0, 0xFFF8),
  (0x1BCA0, 0x1BCA3),
  (0x1D173, 0x1D17A),
  (0xE0000, 0xE0FFF),
]

test "any invisible character, in any name, is laid out just as its code would be" {
  for (first, last) in ignorable_ranges {
    for code in first..=last {
      shown = "<U+{code.to_radix(16, 4).upper_ascii()}>"
      expect report_with("{character(code)}") == report_with(shown)
    }
  }

  expect report_with("é\u{ad}\u{e0001}") == report_with("é<U+00AD><U+E0001>")
}

test "no other character is shown as a code" (drawn: Char) {
  edges = ignorable_ranges.flat_map(((first, last)) => [first - 1, last + 1])
  for code in edges + [Int(drawn)] {
    is_ignorable = ignorable_ranges.any(((first, last)) => first <= code <= last)
    expect report_with("{character(code)}").contains("<U+") == is_ignorable
  }
}

test "departments are sorted by their names, and not by how those are shown" {
  book = book_with(
    [
      forecast("F", 1, department: "A\u{200e}"),
      forecast("G", 1, department: "AZ"),
      cancel("F"),
      cancel("G"),
    ],
    Policy { ..usual_policy, failures_to_suspend: 1 },
  )
  listed = Standing.of(book).suspensions
  expect listed.map(suspension => suspension.department) == ["AZ", "A\u{200e}"]
  expect suspensions(listed).ends_with("\nAZ          2027-01-21\nA<U+200E>   2027-01-21\n")
}
