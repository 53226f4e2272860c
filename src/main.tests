// These tests run the real main on a simulated machine.
import system { FakeDisk, FakeEnv, FakeLog, FakeStdout }
import server/scenarios { CommandResult, run_command, write_file }
import ./helpers { copper_history, day, line, on_copper, said_on }

const example_policy: [u8] = embed "../example/policy.json"
const example_history: [u8] = embed "../example/history.jsonl"
const example_report: Str = embed "../example/report.txt"

fn with_tool(scene: fn()) {
  files = [("policy", example_policy), ("history", example_history)]
  scenarios.run(main, autostart: false, files: files, scene)
}

test "the example's report and journal" with scenarios {
  with_tool(() => {
    expect run_command("policy history --as-of 2027-03-31 --journal")
      == CommandResult { stdout: example_report }
  })
}

test "a report without the journal still mentions links that were turned down" with scenarios {
  with_tool(() => {
    expect run_command("policy history --as-of 2027-03-02").stdout.contains("turned down: 1.")
    expect not run_command("policy history --as-of 2027-03-01").stdout.contains("turned down")
  })
}

test "bad input prints no report" with scenarios {
  with_tool(() => {
    write_file("bad", `{"on":"2027-01-04","event":"cancel","forecast":"tin"}`)
    expect run_command("policy bad --as-of 2027-03-31") == CommandResult {
      exit_code: 1,
      stderr: "hedges: bad: line 1: there's no forecast called tin\n",
    }

    expect run_command("bad history --as-of 2027-03-31").exit_code == 1
    expect run_command("policy x --as-of 2027-03-31")
      == CommandResult { exit_code: 2, stderr: "hedges: \"x\": no such file or folder\n" }
    expect run_command("policy history --as-of 2027-02-30").exit_code == 2
  })
}

test "a misspelled department is a mistake, even after the day that was asked for" with scenarios {
  with_tool(() => {
    last = `{"on":"2027-04-01","event":"forecast","id":"tin","department":"Metals ","currency":"USD","amount":1,"due":"2027-04-30"}`
    write_file("bad", concat([example_history, last]))
    expect run_command("policy bad --as-of 2027-03-31") == CommandResult {
      exit_code: 1,
      stderr: "hedges: bad: line 15: the department \"Metals \" differs from \"Metals\" only in spacing or capitals\n",
    }
  })
}

test "a bad roll or a bad limit on rolls prints no report" with scenarios {
  with_tool(() => {
    last = `{"on":"2027-04-01","event":"roll","id":"R","forecast":"copper","due":"2027-04-30","links":["L3"]}`
    write_file("bad", concat([example_history, last]))
    expect run_command("policy bad --as-of 2027-03-01") == CommandResult {
      exit_code: 1,
      stderr: "hedges: bad: line 15: forecast copper has no link called L3\n",
    }

    write_file("bad", example_policy.replace("}", `,"max_rolls":-1}`))
    expect run_command("bad history --as-of 2027-03-01")
      == CommandResult { exit_code: 1, stderr: "hedges: bad: \"max_rolls\": must be at least 0\n" }
  })
}

test "a bad reassignment prints no report, even of an earlier day" with scenarios {
  opening = """
    \{"on":"2027-01-04","event":"forecast","id":"copper","department":"Metals","currency":"USD","amount":1000,"due":"2027-03-31"}
    \{"on":"2027-01-04","event":"forecast","id":"tin","department":"Metals","currency":"USD","amount":300,"due":"2027-03-31"}
    \{"on":"2027-01-04","event":"forecast","id":"cocoa","department":"Softs","currency":"USD","amount":500,"due":"2027-03-31"}
    \{"on":"2027-01-04","event":"forecast","id":"sugar","department":"Softs","currency":"USD","amount":200,"due":"2027-03-31"}
    \{"on":"2027-01-04","event":"contract","id":"A","currency":"USD","amount":2000,"matures":"2027-03-31"}
    \{"on":"2027-01-04","event":"link","id":"L1","contract":"A","forecast":"copper","amount":600}
    """
  move = `{"on":"2027-02-01","event":"reassign","forecast":"copper","department":"Softs"}`
  (good, bad, why) = each(
    ("copper", "zinc", "there's no forecast called zinc"),
    ("Softs", "softs", `the department "softs" differs from "Softs" only in spacing or capitals`),
    ("Softs", " ", `"department": can't be blank`),
  )
  with_tool(() => {
    write_file("bad", "{opening}\n{move.replace(good, bad)}")
    expect run_command("policy bad --as-of 2027-01-15")
      == CommandResult { exit_code: 1, stderr: "hedges: bad: line 7: {why}\n" }
  })
}

test "a report that's lost ends with its own exit code" {
  var env = FakeEnv.new(), disk = FakeDisk.new(), stdout = FakeStdout.new()
  env.arguments = ["policy", "history", "--as-of", "2027-03-31"]
  disk.files["policy"] = example_policy
  disk.files["history"] = example_history
  (is_lost, expected) = each((false, 0), (true, 3))
  stdout.lost = is_lost
  with Env = take env,
      Fs, Disk, FileInfo, FileControl = take disk,
      Stdout, Console = take stdout,
      Log = FakeLog.new() {
    expect Int(main()) == expected
  }
}

// The report on the copper history, with these further lines.
fn report_on(as_of: Str, lines: [Text], options: Str = "") -> Text {
  write_file("copper", copper_history(lines))
  ran = run_command("policy copper --as-of 2027-{as_of} {options}")
  expect ran.exit_code == 0 and ran.stderr == ""
  ran.stdout
}

// That day's lines of the journal.
fn decisions_on(on: Str, lines: [Text]) -> List<Text> {
  said_on(on, report_on(on, lines, "--journal"))
}

// What follows the standing, when no department is suspended.
fn ending_on(as_of: Str, lines: [Text]) -> Text {
  report_on(as_of, lines).cut_text("Suspended departments: none\n").1
    else panic("none is suspended")
}

fn roll(on: Str = "04-16", id: Str = "R", links: Str = "null") -> Text {
  on_copper(on, "roll", "\"id\":\"{id}\",\"due\":\"2027-04-30\",\"links\":{links}")
}

// L2 ties the rest of copper to a contract that matures a week after A. These lines follow.
fn with_second_link(lines: [Text]) -> List<Text> {
  second: List<Text> = [
    line("01-04", "contract", `"id":"B","currency":"USD","amount":400,"matures":"2027-04-07"`),
    on_copper("01-04", "link", `"id":"L2","contract":"B","amount":400`),
  ]
  second + lines
}

const first_breaks: Text = "link L1 breaks, freeing 600 of A: the payment is too far from maturity"
const one_fell_short = "\nRolls that fell short: 1. The journal says why.\n"

test "a roll says which of the links that it names it left out" with scenarios {
  with_tool(() => {
    lines = with_second_link([roll(links: `["L1","L2"]`)])
    expect decisions_on("04-16", lines) == [
      first_breaks,
      "link L2 rolls 400 from B to R",
      "roll R passes over link L1: it holds nothing",
    ]
    expect report_on("04-16", lines).contains("\nUSD           400      600\n")
    expect ending_on("04-16", lines) == one_fell_short
    expect not report_on("04-16", lines, "--journal").contains("fell short")
  })
}

test "a roll that's in time, or names no links and moves some, doesn't fall short" with scenarios {
  lines = with_second_link([each(roll("04-15", links: `["L1","L2"]`), roll())])
  with_tool(() => {
    expect not report_on("04-16", lines, "--journal").contains("passes over")
    expect ending_on("04-16", lines) == ""
  })
}

test "a roll that moves nothing falls short once, whether or not it names links" with scenarios {
  with_tool(() => {
    named = roll(links: `["L1"]`)
    expect decisions_on("04-16", [named])
      == [first_breaks, "roll R moves nothing", "roll R passes over link L1: it holds nothing"]
    expect decisions_on("04-16", [roll()]) == [first_breaks, "roll R moves nothing"]
    for one in [named, roll()] {
      expect ending_on("04-16", [one]) == one_fell_short and ending_on("04-15", [one]) == ""
    }
  })
}

test "a roll for each of two banks falls short, unless the first moves everything" with scenarios {
  with_tool(() => {
    second = roll("03-20", "S", `["L2"]`)
    apart = with_second_link([roll("03-20", "R", `["L1"]`), second])
    expect decisions_on("03-20", apart) == [
      "link L1 rolls 600 from A to R",
      "link L2 breaks, freeing 400 of B: the payment is too far from maturity",
      "roll S moves nothing",
      "roll S passes over link L2: it holds nothing",
    ]
    expect ending_on("03-20", apart) == one_fell_short

    together = with_second_link([roll("03-20"), second])
    expect report_on("03-20", together).contains(
      "\nL1    copper  R         2027-01-04     600\nL2    copper  S         2027-01-04     400\n"
    )
    expect ending_on("03-20", together) == ""
  })
}

test "rolls that fell short directly follow links turned down, even with one id" with scenarios {
  with_tool(() => {
    lines = with_second_link([
      on_copper("01-04", "link", `"id":"L3","contract":"A","amount":1`),
      roll(links: `["L1"]`).replace("04-30", "04-20"),
      roll(links: `["L1"]`).replace("04-30", "04-20"),
      roll(links: `["L1","L2"]`),
    ])
    expect ending_on("04-16", lines) == """

      Links turned down: 1. The journal says why.
      Rolls that fell short: 3. The journal says why.

      """
  })
}

test "a name's invisible characters are shown as their codes" with scenarios {
  terms = `"currency":"USD","amount":300`
  lines = [
    line("01-04", "forecast", `"id":"tin","department":"Metals","due":"2027-03-31",` + terms),
    line("01-10", "cancel", `"forecast":"tin"`),
    on_copper("02-01", "reassign", `"department":"Metals\u200e"`),
    on_copper("02-01", "link", `"id":"L2","contract":"A","amount":400`),
    line("02-01", "contract", `"id":"A\u200b","matures":"2027-03-31",` + terms),
    line("02-01", "forecast", `"id":"zinc","department":"Métaux","due":"2027-03-31",` + terms),
  ]
  with_tool(() => {
    write_file("policy", example_policy.replace(`suspend": 2`, `suspend": 1`))
    expect decisions_on("02-01", lines)
      == ["forecast copper moves from Metals to Metals<U+200E>", "link L2 qualifies for 400"]
    expect report_on("02-01", lines).cut_text("Open trades\n").1 == """
      Trade   Department      Due         Currency  Covered  Exposed
      copper  Metals<U+200E>  2027-03-31  USD         1,000        0
      zinc    Métaux          2027-03-31  USD             0      300

      Qualifying links
      Link  Trade   Contract  Starts      Amount
      L1    copper  A         2027-01-04     600
      L2    copper  A         2027-02-01     400

      Contracts that need attention
      Contract   Matures     Currency  Amount  Why
      A          2027-03-31  USD        1,000  not linked to a trade
      A<U+200B>  2027-03-31  USD          300  not linked to a trade

      Suspended departments
      Department  May link again
      Metals      2027-04-10

      """
  })
}

test "a history with no events is refused" with scenarios {
  with_tool(() => {
    for empty in ["", "\n", " \t\r\n\n", "\u{feff}"] {
      write_file("bad", empty)
      expect run_command("policy bad --as-of 2027-03-31")
        == CommandResult { exit_code: 1, stderr: "hedges: bad: the history has no events\n" }
    }
  })
}

test "the second line says how many events there were, and when the last was" with scenarios {
  lines: List<Text> = ["", line("01-10", "cancel", `"forecast":"copper"`), " "]
  (as_of, said) = each(
    ("01-03", "none"),
    ("01-09", "3, the last on 2027-01-04"),
    ("01-10", "4, the last on 2027-01-10"),
  )
  with_tool(() => {
    expect report_on(as_of, lines, each("", "--journal")).lines()[..3]
      == ["Standing on 2027-{as_of}", "Events up to that day: {said}", ""]
  })
}

test "links that are turned down count as events" with scenarios {
  backdated =
    on_copper("03-02", "link", `"id":"L2","contract":"A","amount":1,"starts":"2027-03-01"`)
  with_tool(() => {
    expect report_on("03-31", List.filled(1201, backdated)).lines()[1]
      == "Events up to that day: 1,204, the last on 2027-03-02"
  })
}

table Padding | characters: Str {
  nothing     | ""
  empty_line  | "\n"
  blank_lines | " \t\r\n\u{a0}\n"
}

test "wherever a history is cut, it's refused or the report says how much was read" (
  padding: Padding,
  days: u8,
) with scenarios {
  whole = example_history.utf8_lossy().lines().map(text => Text(text))
  as_of = day(days / 2)
  with_tool(() => {
    for size in 0..=whole.size {
      kept = whole[..size]
      write_file(
        "cut",
        padding.characters + kept.map(text => "{text}\n{padding.characters}").join(""),
      )
      ran = run_command("policy cut --as-of {as_of}")
      if size == 0 {
        expect ran.exit_code == 1 and ran.stdout == ""
        continue
      }

      // Each of the example's lines begins with its date.
      dates = kept.map(text => Text(text[7..17])).filter(on => on <= "{as_of}")
      said = if dates.last() is some(last) { "{dates.size}, the last on {last}" } else { "none" }
      expect ran.exit_code == 0 and ran.stdout.lines()[1] == "Events up to that day: {said}"
    }
  })
}

// What the command says of the copper history with these further lines, as of 31 January.
fn complaint(lines: [Text]) -> Text {
  write_file("copper", copper_history(lines))
  ran = run_command("policy copper --as-of 2027-01-31")
  expect ran.exit_code == 1 and ran.stdout == ""
  ran.stderr.trim_prefix("hedges: copper: ").trim_end()
}

test "a contract that a stricter policy leaves unmade is traced to its roll" with scenarios {
  closing = line("05-01", "close_out", `"contract":"R"`)
  linking = on_copper("04-13", "link", `"id":"L2","contract":"R","amount":1`)
  with_tool(() => {
    _ = report_on("01-31", [roll("04-12"), closing])

    write_file("policy", example_policy.replace(`gap_days": 15`, `gap_days": 10`))
    for last in [closing, linking] {
      expect complaint([roll("04-12"), last])
        == "line 5: there's no contract called R: the roll on 2027-04-12 moved nothing"
    }

    expect complaint([roll("04-12"), closing.replace("R", "Q")])
      == "line 5: there's no contract called Q"
    expect complaint([roll("04-12"), roll("04-13"), roll("04-14", "S"), closing])
      == "line 7: there's no contract called R: the roll on 2027-04-13 moved nothing"
  })
}
