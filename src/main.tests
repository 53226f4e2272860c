// These tests run the real main on a simulated machine.
import system { FakeDisk, FakeEnv, FakeLog, FakeStdout }
import server/scenarios { CommandResult, run_command, write_file }
import ./helpers {
  cancel, contract, copper_opening, date, dated, day, example_history, example_lines,
  example_policy, example_policy_source, forecast, link, printed_on, reassign, refusal, report_on,
  roll, run_on, strict_policy, with_tool, close_out,
}
import ./policy { Policy }

const example_report: Str = embed "../example/report.txt"

test "the example's report and journal" with scenarios {
  with_tool(() => {
    expect run_command("policy history --as-of 2027-03-31 --journal")
      == CommandResult { stdout: example_report }
  })
}

test "a report without the journal still mentions links that were turned down" with scenarios {
  with_tool(() => {
    expect run_command("policy history --as-of 2027-03-02").stdout.contains("turned down: 1.")
    expect not run_command("policy history --as-of 2027-03-01").stdout.contains("turned down")
  })
}

test "bad input prints no report" with scenarios {
  with_tool(() => {
    write_file("bad", `{"on":"2027-01-04","event":"cancel","forecast":"tin"}`)
    expect run_command("policy bad --as-of 2027-03-31") == CommandResult {
      exit_code: 1,
      stderr: "hedges: bad: line 1: there's no forecast called tin\n",
    }

    expect run_command("bad history --as-of 2027-03-31").exit_code == 1
    expect run_command("policy x --as-of 2027-03-31")
      == CommandResult { exit_code: 2, stderr: "hedges: \"x\": no such file or folder\n" }
    expect run_command("policy history --as-of 2027-02-30").exit_code == 2
  })
}

test "a misspelled department is a mistake, even after the day that was asked for" with scenarios {
  with_tool(() => {
    last = dated("04-01", forecast("tin", 1, date("04-30"), "Metals "))
    expect run_on("03-31", example_lines + [last]) == refusal(
      `line 15: the department "Metals " differs from "Metals" only in spacing or capitals`
    )
  })
}

test "a bad roll or a bad limit on rolls prints no report" with scenarios {
  with_tool(() => {
    expect run_on("03-01", example_lines + [dated("04-01", roll(links: ["L3"]))])
      == refusal("line 15: forecast copper has no link called L3")

    write_file("bad", example_policy_source.replace("}", `,"max_rolls":-1}`))
    expect run_command("bad history --as-of 2027-03-01")
      == CommandResult { exit_code: 1, stderr: "hedges: bad: \"max_rolls\": must be at least 0\n" }
  })
}

test "a bad reassignment prints no report, even of an earlier day" with scenarios {
  two_departments = copper_opening + [
    dated("01-04", forecast("tin", 300, date("03-31"))),
    dated("01-04", forecast("cocoa", 500, date("03-31"), "Softs")),
    dated("01-04", forecast("sugar", 200, date("03-31"), "Softs")),
  ]
  to_softs = dated("02-01", reassign("copper", "Softs"))
  (good, bad, why) = each(
    ("copper", "zinc", "there's no forecast called zinc"),
    ("Softs", "softs", `the department "softs" differs from "Softs" only in spacing or capitals`),
    ("Softs", " ", `"department": can't be blank`),
  )
  with_tool(() => {
    expect run_on("01-15", two_departments + [to_softs.replace(good, bad)])
      == refusal("line 7: {why}")
  })
}

test "a report that's lost ends with its own exit code" {
  var env = FakeEnv.new(), disk = FakeDisk.new(), stdout = FakeStdout.new()
  env.arguments = ["policy", "history", "--as-of", "2027-03-31"]
  disk.files["policy"] = example_policy_source.bytes
  disk.files["history"] = example_history.bytes
  (is_lost, expected) = each((false, 0), (true, 3))
  stdout.lost = is_lost
  with Env = take env,
      Fs, Disk, FileInfo, FileControl = take disk,
      Stdout, Console = take stdout,
      Log = FakeLog.new() {
    expect Int(main()) == expected
  }
}

// What follows the standing, when no department is suspended.
fn ending_on(as_of: Str, lines: [Text]) -> Text {
  report_on(as_of, lines).cut_text("Suspended departments: none\n").1
    else panic("none is suspended")
}

// L2 ties the rest of copper to a contract that matures a week after A.
const two_banks: List<Text> = copper_opening + [
  dated("01-04", contract("B", 400, date("04-07"))),
  dated("01-04", link("L2", "B", "copper", 400)),
]

const first_breaks: Text = "link L1 breaks, freeing 600 of A: the payment is too far from maturity"
const one_fell_short = "\nRolls that fell short: 1. The journal says why.\n"

test "a roll says which of the links that it names it left out" with scenarios {
  with_tool(() => {
    lines = two_banks + [dated("04-16", roll(links: ["L1", "L2"]))]
    expect printed_on("04-16", lines) == [
      first_breaks,
      "link L2 rolls 400 from B to R",
      "roll R passes over link L1: it holds nothing",
    ]
    expect report_on("04-16", lines).contains("\nUSD           400      600\n")
    expect ending_on("04-16", lines) == one_fell_short
    expect not report_on("04-16", lines, options: "--journal").contains("fell short")
  })
}

test "a roll that's in time, or names no links and moves some, doesn't fall short" with scenarios {
  lines = two_banks + [each(dated("04-15", roll(links: ["L1", "L2"])), dated("04-16", roll()))]
  with_tool(() => {
    expect not report_on("04-16", lines, options: "--journal").contains("passes over")
    expect ending_on("04-16", lines) == ""
  })
}

test "a roll that moves nothing falls short once, whether or not it names links" with scenarios {
  with_tool(() => {
    named = dated("04-16", roll(links: ["L1"]))
    expect printed_on("04-16", copper_opening + [named])
      == [first_breaks, "roll R moves nothing", "roll R passes over link L1: it holds nothing"]
    expect printed_on("04-16", copper_opening + [dated("04-16", roll())])
      == [first_breaks, "roll R moves nothing"]
    for one in [named, dated("04-16", roll())] {
      expect ending_on("04-16", copper_opening + [one]) == one_fell_short
        and ending_on("04-15", copper_opening + [one]) == ""
    }
  })
}

test "a roll for each of two banks falls short, unless the first moves everything" with scenarios {
  with_tool(() => {
    second = dated("03-20", roll("S", links: ["L2"]))
    apart = two_banks + [dated("03-20", roll(links: ["L1"])), second]
    expect printed_on("03-20", apart) == [
      "link L1 rolls 600 from A to R",
      "link L2 breaks, freeing 400 of B: the payment is too far from maturity",
      "roll S moves nothing",
      "roll S passes over link L2: it holds nothing",
    ]
    expect ending_on("03-20", apart) == one_fell_short

    together = two_banks + [dated("03-20", roll()), second]
    expect report_on("03-20", together).contains(
      "\nL1    copper  R         2027-01-04     600\nL2    copper  S         2027-01-04     400\n"
    )
    expect ending_on("03-20", together) == ""
  })
}

test "rolls that fell short directly follow links turned down, even with one id" with scenarios {
  with_tool(() => {
    lines = two_banks + [
      dated("01-04", link("L3", "A", "copper", 1)),
      dated("04-16", roll(due: date("04-20"), links: ["L1"])),
      dated("04-16", roll(due: date("04-20"), links: ["L1"])),
      dated("04-16", roll(links: ["L1", "L2"])),
    ]
    expect ending_on("04-16", lines) == """

      Links turned down: 1. The journal says why.
      Rolls that fell short: 3. The journal says why.

      """
  })
}

test "a name's invisible characters are shown as their codes" with scenarios {
  lines = copper_opening + [
    dated("01-04", forecast("tin", 300, date("03-31"))),
    dated("01-10", cancel("tin")),
    dated("02-01", reassign("copper", "Metals\u{200e}")),
    dated("02-01", link("L2", "A", "copper", 400)),
    dated("02-01", contract("A\u{200b}", 300, date("03-31"))),
    dated("02-01", forecast("zinc", 300, date("03-31"), "Métaux")),
  ]
  with_tool(() => {
    expect printed_on("02-01", lines, strict_policy)
      == ["forecast copper moves from Metals to Metals<U+200E>", "link L2 qualifies for 400"]
    expect report_on("02-01", lines, strict_policy).cut_text("Open trades\n").1 == """
      Trade   Department      Due         Currency  Covered  Exposed
      copper  Metals<U+200E>  2027-03-31  USD         1,000        0
      zinc    Métaux          2027-03-31  USD             0      300

      Qualifying links
      Link  Trade   Contract  Starts      Amount
      L1    copper  A         2027-01-04     600
      L2    copper  A         2027-02-01     400

      Contracts that need attention
      Contract   Matures     Currency  Amount  Why
      A          2027-03-31  USD        1,000  not linked to a trade
      A<U+200B>  2027-03-31  USD          300  not linked to a trade

      Suspended departments
      Department  May link again
      Metals      2027-04-10

      """
  })
}

test "a history with no events is refused" with scenarios {
  with_tool(() => {
    for empty in ["", "\n", " \t\r\n\n", "\u{feff}"] {
      write_file("bad", empty)
      expect run_command("policy bad --as-of 2027-03-31")
        == CommandResult { exit_code: 1, stderr: "hedges: bad: the history has no events\n" }
    }
  })
}

test "the second line says how many events there were, and when the last was" with scenarios {
  lines = copper_opening + ["", dated("01-10", cancel("copper")), " "]
  (as_of, said) = each(
    ("01-03", "none"),
    ("01-09", "3, the last on 2027-01-04"),
    ("01-10", "4, the last on 2027-01-10"),
  )
  with_tool(() => {
    expect report_on(as_of, lines, options: each("", "--journal")).lines()[..3]
      == ["Standing on 2027-{as_of}", "Events up to that day: {said}", ""]
  })
}

test "links that are turned down count as events" with scenarios {
  backdated = dated("03-02", link("L2", "A", "copper", 1, date("03-01")))
  with_tool(() => {
    expect report_on("03-31", copper_opening + List.filled(1201, backdated)).lines()[1]
      == "Events up to that day: 1,204, the last on 2027-03-02"
  })
}

table Padding | characters: Str {
  nothing     | ""
  empty_line  | "\n"
  blank_lines | " \t\r\n\u{a0}\n"
}

test "wherever a history is cut, it's refused or the report says how much was read" (
  padding: Padding,
  days: u8,
) with scenarios {
  as_of = day(days / 2)
  with_tool(() => {
    for size in 0..=example_lines.size {
      kept = example_lines[..size]
      write_file(
        "cut",
        padding.characters + kept.map(text => "{text}\n{padding.characters}").join(""),
      )
      ran = run_command("policy cut --as-of {as_of}")
      if size == 0 {
        expect ran.exit_code == 1 and ran.stdout == ""
        continue
      }

      // Each of the example's lines begins with its date.
      dates = kept.map(text => Text(text[7..17])).filter(on => on <= "{as_of}")
      said = if dates.last() is some(last) { "{dates.size}, the last on {last}" } else { "none" }
      expect ran.exit_code == 0 and ran.stdout.lines()[1] == "Events up to that day: {said}"
    }
  })
}

test "a contract that a stricter policy leaves unmade is traced to its roll" with scenarios {
  rolled = copper_opening + [dated("04-12", roll())]
  closing = dated("05-01", close_out("R"))
  linking = dated("04-13", link("L2", "R", "copper", 1))
  stricter = Policy { ..example_policy, max_gap_days: 10 }
  with_tool(() => {
    _ = report_on("01-31", rolled + [closing])

    for last in [closing, linking] {
      expect run_on("01-31", rolled + [last], stricter)
        == refusal("line 5: there's no contract called R: the roll on 2027-04-12 moved nothing")
    }

    expect run_on("01-31", rolled + [dated("05-01", close_out("Q"))], stricter)
      == refusal("line 5: there's no contract called Q")

    again = rolled + [dated("04-13", roll()), dated("04-14", roll("S"))]
    expect run_on("01-31", again + [closing], stricter)
      == refusal("line 7: there's no contract called R: the roll on 2027-04-13 moved nothing")
  })
}
