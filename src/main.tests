// These tests run the real main on a simulated machine.
import system { FakeDisk, FakeEnv, FakeLog, FakeStdout }
import server/scenarios { CommandResult, run_command, write_file }
import ./helpers {
  cancel, copper_opening, date, dated, day, example_history, example_lines, example_policy_source,
  link, report_on, with_tool,
}

const example_report: Str = embed "../example/report.txt"

test "the example's report and journal" with scenarios {
  with_tool(() => {
    expect run_command("policy history --as-of 2027-03-31 --journal")
      == CommandResult { stdout: example_report }
  })
}

test "a report without the journal still mentions links that were turned down" with scenarios {
  with_tool(() => {
    expect run_command("policy history --as-of 2027-03-02").stdout.contains("turned down: 1.")
    expect not run_command("policy history --as-of 2027-03-01").stdout.contains("turned down")
  })
}

test "bad input prints no report" with scenarios {
  with_tool(() => {
    write_file("bad", `{"on":"2027-01-04","event":"cancel","forecast":"tin"}`)
    expect run_command("policy bad --as-of 2027-03-31") == CommandResult {
      exit_code: 1,
      stderr: "hedges: bad: line 1: there's no forecast called tin\n",
    }

    expect run_command("bad history --as-of 2027-03-31").exit_code == 1
    expect run_command("policy x --as-of 2027-03-31")
      == CommandResult { exit_code: 2, stderr: "hedges: \"x\": no such file or folder\n" }
    expect run_command("policy history --as-of 2027-02-30").exit_code == 2
  })
}

test "a report that's lost ends with its own exit code" {
  var env = FakeEnv.new(), disk = FakeDisk.new(), stdout = FakeStdout.new()
  env.arguments = ["policy", "history", "--as-of", "2027-03-31"]
  disk.files["policy"] = example_policy_source.bytes
  disk.files["history"] = example_history.bytes
  (is_lost, expected) = each((false, 0), (true, 3))
  stdout.lost = is_lost
  with Env = take env,
      Fs, Disk, FileInfo, FileControl = take disk,
      Stdout, Console = take stdout,
      Log = FakeLog.new() {
    expect Int(main()) == expected
  }
}

test "a history with no events is refused" with scenarios {
  with_tool(() => {
    for empty in ["", "\n", " \t\r\n\n", "\u{feff}"] {
      write_file("bad", empty)
      expect run_command("policy bad --as-of 2027-03-31")
        == CommandResult { exit_code: 1, stderr: "hedges: bad: the history has no events\n" }
    }
  })
}

test "the second line says how many events there were, and when the last was" with scenarios {
  lines = copper_opening + ["", dated("01-10", cancel("copper")), " "]
  (as_of, said) = each(
    ("01-03", "none"),
    ("01-09", "3, the last on 2027-01-04"),
    ("01-10", "4, the last on 2027-01-10"),
  )
  with_tool(() => {
    expect report_on(as_of, lines, options: each("", "--journal")).lines()[..3]
      == ["Standing on 2027-{as_of}", "Events up to that day: {said}", ""]
  })
}

test "links that are turned down count as events" with scenarios {
  backdated = dated("03-02", link("L2", "A", "copper", 1, date("03-01")))
  with_tool(() => {
    expect report_on("03-31", copper_opening + List.filled(1201, backdated)).lines()[1]
      == "Events up to that day: 1,204, the last on 2027-03-02"
  })
}

table Padding | characters: Str {
  nothing     | ""
  empty_line  | "\n"
  blank_lines | " \t\r\n\u{a0}\n"
}

test "wherever a history is cut, it's refused or the report says how much was read" (
  padding: Padding,
  days: u8,
) with scenarios {
  as_of = day(days / 2)
  with_tool(() => {
    for size in 0..=example_lines.size {
      kept = example_lines[..size]
      write_file(
        "cut",
        padding.characters + kept.map(text => "{text}\n{padding.characters}").join(""),
      )
      ran = run_command("policy cut --as-of {as_of}")
      if size == 0 {
        expect ran.exit_code == 1 and ran.stdout == ""
        continue
      }

      // Each of the example's lines begins with its date.
      dates = kept.map(text => Text(text[7..17])).filter(on => on <= "{as_of}")
      said = if dates.last() is some(last) { "{dates.size}, the last on {last}" } else { "none" }
      expect ran.exit_code == 0 and ran.stdout.lines()[1] == "Events up to that day: {said}"
    }
  })
}
