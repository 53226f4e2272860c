import ./helpers {
  cancel, close_out, complaint, contract, date, dated, day, delay, example_policy, forecast,
  invoice, link, reassign, resize, roll, usual_policy,
}

const three_lines: List<Text> = [
  dated("01-01", forecast("F", 100)),
  "",
  dated("01-02", resize("F", 90)),
]

fn as_fourth(line: Str) -> List<Text> { three_lines + [line] }

// Other tests have their lines written for them, so this is where the spelling is checked.
test "each event is read from its own fields, and an optional one may be left out or null" {
  march = date("03-01")
  (members, event) = each(
    (
      `"forecast","id":"F","department":"Metals","currency":"USD","amount":1,"due":"2027-03-01"`,
      forecast("F", 1, march),
    ),
    (
      `"contract","id":"C","currency":"USD","amount":1,"matures":"2027-03-01"`,
      contract("C", 1, march),
    ),
    (`"link","id":"L","contract":"C","forecast":"F","amount":1`, link("L", "C", "F", 1)),
    (
      `"link","id":"L","contract":"C","forecast":"F","amount":1,"starts":"2027-03-01"`,
      link("L", "C", "F", 1, march),
    ),
    (`"delay","forecast":"F","due":"2027-03-01"`, delay("F", march)),
    (`"roll","id":"R","forecast":"F","due":"2027-03-01"`, roll("R", "F", march)),
    (`"roll","id":"R","forecast":"F","due":"2027-03-01","links":null`, roll("R", "F", march)),
    (
      `"roll","id":"R","forecast":"F","due":"2027-03-01","matures":"2027-03-02","links":["L"]`,
      roll("R", "F", march, date("03-02"), ["L"]),
    ),
    (`"reassign","forecast":"F","department":"Métaux\u200e"`, reassign("F", "Métaux\u{200e}")),
    (`"resize","forecast":"F","amount":1`, resize("F", 1)),
    (`"cancel","forecast":"F"`, cancel("F")),
    (`"invoice","forecast":"F","amount":1`, invoice("F", 1)),
    (`"invoice","forecast":"F","amount":1,"final":false`, invoice("F", 1)),
    (
      `"invoice","forecast":"F","amount":1,"final":true,"id":"A"`,
      invoice("F", 1, is_final: true, id: "A"),
    ),
    (`"close_out","contract":"C"`, close_out("C")),
  )
  line = read_line(`{"on":"2027-01-04","event":` + members + "}")
  expect line.on == date("01-04") and line.event.value == event
}

test "the book stands at the end of the day that was asked for" {
  (as_of, expected) = each((-1, none), (0, some(100)), (1, some(90)), (9, some(90)))
  book = replay(usual_policy, three_lines.join("\n"), day(as_of))
  expect book.today == day(as_of)
  expect book.ledger.forecasts.get("F").map(forecast => Int(forecast.expected)) == expected
}

test "a history with no events gives an empty book" {
  book = replay(example_policy, each("", "\n \n"), date("01-31"))
  expect book.today == date("01-31")
    and book.ledger.forecasts.is_empty()
    and book.journal.is_empty()
}

test "a bad line is named, even if it's after the day that was asked for" {
  expect complaint(
    as_fourth(`{"on":"2027-01-02","event":"invoice","forecast":"F","amount":5,"final":true}`)
  ) == "accepted"
  expect complaint(as_fourth(`{"on":"2027-01-01","event":"cancel","forecast":"F"}`))
    == "line 4: the history has already reached 2027-01-02"
  expect complaint(as_fourth(`{"on":"2027-01-02","event":"cancel","forecast":"G"}`))
    == "line 4: there's no forecast called G"
}

test "a field that doesn't belong is named, with the line that it's on" {
  expect complaint(
    as_fourth(`{"on":"2027-01-02","event":"cancel","forecast":"F","memo":"lost at sea"}`)
  ) == `line 4: "memo": isn't allowed here`
  expect complaint(
    as_fourth(`{"on":"2027-01-02","event":"invoice","forecast":"F","amount":5,"finl":true}`)
  ) == `line 4: "finl": isn't allowed here. Did you mean final?`
}

test "a repeated field is named, with the line that it's on" {
  expect complaint(
    as_fourth(`{"on":"2027-02-01","event":"resize","forecast":"F","amount":900,"amount":90}`)
  ) == `line 4: "amount": appears twice`
}

test "any field of any event is refused by name if it's repeated, whatever its second value" {
  members = each(
    `"event":"forecast","id":"G","department":"D","currency":"EUR","amount":1,"due":"2027-03-01"`,
    `"event":"contract","id":"C","currency":"EUR","amount":1,"matures":"2027-03-01"`,
    `"event":"link","id":"L","contract":"C","forecast":"F","amount":1,"starts":null`,
    `"event":"delay","forecast":"F","due":"2027-03-01"`,
    `"event":"roll","id":"R","forecast":"F","due":"2027-03-01","matures":null,"links":["L"]`,
    `"event":"reassign","forecast":"F","department":"D"`,
    `"event":"resize","forecast":"F","amount":1`,
    `"event":"cancel","forecast":"F"`,
    `"event":"invoice","forecast":"F","amount":1,"final":false,"id":"A"`,
    `"event":"close_out","contract":"C"`,
  )
  whole = `"on":"2027-01-02",` + members
  for member in whole.split(',') {
    (name, _) = member.cut(':')
    expect complaint(as_fourth("\{{member},{whole}}")) == "line 4: {name}: appears twice"
    expect complaint(as_fourth("\{{whole},{member}}")) == "line 4: {name}: appears twice"
    expect complaint(as_fourth("\{{whole},{name}:null}")) == "line 4: {name}: appears twice"
  }
}

test "a line that's malformed or out of range is refused" {
  line = each(
    `{"on":"2027-01-02","event":"invoice","forecast":"F","amount":5,"finl":true}`,
    `{"on":"2027-01-02","event":"invoice","forecast":"F","amount":5.5}`,
    `{"on":"2027-01-02","event":"invoice","forecast":"F","amount":0}`,
    `{"on":"2027-01-02","event":"resize","forecast":"F","amount":-1}`,
    `{"on":"2027-01-02","event":"resize","forecast":"F","amount":9223372036854775808}`,
    `{"on":"2027-02-30","event":"cancel","forecast":"F"}`,
    `{"on":"2027-01-02","event":"vanish","forecast":"F"}`,
    `{"on":"2027-01-02","event":"contract","id":" ","currency":"EUR","amount":1,"matures":"2027-03-01"}`,
    `{"on":"2027-01-02","event":"contract","id":"C","currency":"eur","amount":1,"matures":"2027-03-01"}`,
    `{"event":"cancel","forecast":"F"}`,
    `{"on":`,
  )
  expect complaint(as_fourth(line)).starts_with("line 4: ")
}

test "a policy has to state every tolerance" {
  source = json.encode(usual_policy)
  expect read_policy(source) == usual_policy
  expect read_policy(source.replace(`"max_gap_days":10,`, "")) fails json.Error { .. }
  expect read_policy(source.replace(":40", ":101")) fails json.Error { .. }
}

test "a policy may limit rolls, to a whole number that's 0 or more" {
  source = json.encode(usual_policy).replace("}", `,"max_rolls":LIMIT}`)
  expect read_policy(source.replace("LIMIT", "0")).max_rolls == 0
  expect read_policy(source.replace("LIMIT", each("-1", "1.5", `"1"`))) fails json.Error { .. }
}
