// These tests run the real main on a simulated machine.
import system { FakeDisk, FakeEnv, FakeLog, FakeStdout }
import server/scenarios { CommandResult, run_command, write_file }

const example_policy: [u8] = embed "../example/policy.json"
const example_history: [u8] = embed "../example/history.jsonl"
const example_report: Str = embed "../example/report.txt"

fn with_tool(scene: fn()) {
  files = [("policy", example_policy), ("history", example_history)]
  scenarios.run(main, autostart: false, files: files, scene)
}

test "the example's report and journal" with scenarios {
  with_tool(() => {
    expect run_command("policy history --as-of 2027-03-31 --journal")
      == CommandResult { stdout: example_report }
  })
}

test "a report without the journal still mentions links that were turned down" with scenarios {
  with_tool(() => {
    expect run_command("policy history --as-of 2027-03-02").stdout.contains("turned down: 1.")
    expect not run_command("policy history --as-of 2027-03-01").stdout.contains("turned down")
  })
}

test "bad input prints no report" with scenarios {
  with_tool(() => {
    write_file("bad", `{"on":"2027-01-04","event":"cancel","forecast":"tin"}`)
    expect run_command("policy bad --as-of 2027-03-31") == CommandResult {
      exit_code: 1,
      stderr: "hedges: bad: line 1: there's no forecast called tin\n",
    }

    expect run_command("bad history --as-of 2027-03-31").exit_code == 1
    expect run_command("policy x --as-of 2027-03-31")
      == CommandResult { exit_code: 2, stderr: "hedges: \"x\": no such file or folder\n" }
    expect run_command("policy history --as-of 2027-02-30").exit_code == 2
  })
}

test "a misspelled department is a mistake, even after the day that was asked for" with scenarios {
  with_tool(() => {
    line = `{"on":"2027-04-01","event":"forecast","id":"tin","department":"Metals ","currency":"USD","amount":1,"due":"2027-04-30"}`
    write_file("bad", concat([example_history, line]))
    expect run_command("policy bad --as-of 2027-03-31") == CommandResult {
      exit_code: 1,
      stderr: "hedges: bad: line 15: the department \"Metals \" differs from \"Metals\" only in spacing or capitals\n",
    }
  })
}

test "a bad roll or a bad limit on rolls prints no report" with scenarios {
  with_tool(() => {
    line = `{"on":"2027-04-01","event":"roll","id":"R","forecast":"copper","due":"2027-04-30","links":["L3"]}`
    write_file("bad", concat([example_history, line]))
    expect run_command("policy bad --as-of 2027-03-01") == CommandResult {
      exit_code: 1,
      stderr: "hedges: bad: line 15: forecast copper has no link called L3\n",
    }

    write_file("bad", example_policy.replace("}", `,"max_rolls":-1}`))
    expect run_command("bad history --as-of 2027-03-01")
      == CommandResult { exit_code: 1, stderr: "hedges: bad: \"max_rolls\": must be at least 0\n" }
  })
}

test "a bad reassignment prints no report, even of an earlier day" with scenarios {
  opening = """
    \{"on":"2027-01-04","event":"forecast","id":"copper","department":"Metals","currency":"USD","amount":1000,"due":"2027-03-31"}
    \{"on":"2027-01-04","event":"forecast","id":"tin","department":"Metals","currency":"USD","amount":300,"due":"2027-03-31"}
    \{"on":"2027-01-04","event":"forecast","id":"cocoa","department":"Softs","currency":"USD","amount":500,"due":"2027-03-31"}
    \{"on":"2027-01-04","event":"forecast","id":"sugar","department":"Softs","currency":"USD","amount":200,"due":"2027-03-31"}
    \{"on":"2027-01-04","event":"contract","id":"A","currency":"USD","amount":2000,"matures":"2027-03-31"}
    \{"on":"2027-01-04","event":"link","id":"L1","contract":"A","forecast":"copper","amount":600}
    """
  move = `{"on":"2027-02-01","event":"reassign","forecast":"copper","department":"Softs"}`
  (good, bad, why) = each(
    ("copper", "zinc", "there's no forecast called zinc"),
    ("Softs", "softs", `the department "softs" differs from "Softs" only in spacing or capitals`),
    ("Softs", " ", `"department": can't be blank`),
  )
  with_tool(() => {
    write_file("bad", "{opening}\n{move.replace(good, bad)}")
    expect run_command("policy bad --as-of 2027-01-15")
      == CommandResult { exit_code: 1, stderr: "hedges: bad: line 7: {why}\n" }
  })
}

test "a report that's lost ends with its own exit code" {
  var env = FakeEnv.new(), disk = FakeDisk.new(), stdout = FakeStdout.new()
  env.arguments = ["policy", "history", "--as-of", "2027-03-31"]
  disk.files["policy"] = example_policy
  disk.files["history"] = example_history
  (is_lost, expected) = each((false, 0), (true, 3))
  stdout.lost = is_lost
  with Env = take env,
      Fs, Disk, FileInfo, FileControl = take disk,
      Stdout, Console = take stdout,
      Log = FakeLog.new() {
    expect Int(main()) == expected
  }
}
