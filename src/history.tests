import ./helpers { day, usual_policy }

const opening = """
  \{"on":"2027-01-01","event":"forecast","id":"F","department":"Metals","currency":"EUR","amount":100,"due":"2027-02-20"}

  \{"on":"2027-01-02","event":"resize","forecast":"F","amount":90}
  """

fn complaint(line: Str) -> Text {
  _ = replay(usual_policy, "{opening}\n{line}", day(0)) catch e { return "{e}" }
  "accepted"
}

test "the book stands at the end of the day that was asked for" {
  (as_of, expected) = each((-1, none), (0, some(100)), (1, some(90)), (9, some(90)))
  book = replay(usual_policy, opening, day(as_of))
  expect book.today == day(as_of)
  expect book.ledger.forecasts.get("F").map(forecast => Int(forecast.expected)) == expected
}

test "a bad line is named, even if it's after the day that was asked for" {
  expect complaint(`{"on":"2027-01-02","event":"invoice","forecast":"F","amount":5,"final":true}`)
    == "accepted"
  expect complaint(`{"on":"2027-01-01","event":"cancel","forecast":"F"}`)
    == "line 4: the history has already reached 2027-01-02"
  expect complaint(`{"on":"2027-01-02","event":"cancel","forecast":"G"}`)
    == "line 4: there's no forecast called G"
}

test "a field that doesn't belong is named, with the line that it's on" {
  expect complaint(`{"on":"2027-01-02","event":"cancel","forecast":"F","memo":"lost at sea"}`)
    == `line 4: "memo": isn't allowed here`
  expect complaint(`{"on":"2027-01-02","event":"invoice","forecast":"F","amount":5,"finl":true}`)
    == `line 4: "finl": isn't allowed here. Did you mean final?`
}

test "a repeated field is named, with the line that it's on" {
  expect complaint(`{"on":"2027-02-01","event":"resize","forecast":"F","amount":900,"amount":90}`)
    == `line 4: "amount": appears twice`
}

test "any field of any event is refused by name if it's repeated, whatever its second value" {
  members = each(
    `"event":"forecast","id":"G","department":"D","currency":"EUR","amount":1,"due":"2027-03-01"`,
    `"event":"contract","id":"C","currency":"EUR","amount":1,"matures":"2027-03-01"`,
    `"event":"link","id":"L","contract":"C","forecast":"F","amount":1,"starts":null`,
    `"event":"delay","forecast":"F","due":"2027-03-01"`,
    `"event":"roll","id":"R","forecast":"F","due":"2027-03-01","matures":null,"links":["L"]`,
    `"event":"reassign","forecast":"F","department":"D"`,
    `"event":"resize","forecast":"F","amount":1`,
    `"event":"cancel","forecast":"F"`,
    `"event":"invoice","forecast":"F","amount":1,"final":false,"id":"A"`,
    `"event":"close_out","contract":"C"`,
  )
  whole = `"on":"2027-01-02",` + members
  for member in whole.split(',') {
    (name, _) = member.cut(':')
    expect complaint("\{{member},{whole}}") == "line 4: {name}: appears twice"
    expect complaint("\{{whole},{member}}") == "line 4: {name}: appears twice"
    expect complaint("\{{whole},{name}:null}") == "line 4: {name}: appears twice"
  }
}

test "a line that's malformed or out of range is refused" {
  line = each(
    `{"on":"2027-01-02","event":"invoice","forecast":"F","amount":5,"finl":true}`,
    `{"on":"2027-01-02","event":"invoice","forecast":"F","amount":5.5}`,
    `{"on":"2027-01-02","event":"invoice","forecast":"F","amount":0}`,
    `{"on":"2027-01-02","event":"resize","forecast":"F","amount":-1}`,
    `{"on":"2027-01-02","event":"resize","forecast":"F","amount":9223372036854775808}`,
    `{"on":"2027-02-30","event":"cancel","forecast":"F"}`,
    `{"on":"2027-01-02","event":"vanish","forecast":"F"}`,
    `{"on":"2027-01-02","event":"contract","id":" ","currency":"EUR","amount":1,"matures":"2027-03-01"}`,
    `{"on":"2027-01-02","event":"contract","id":"C","currency":"eur","amount":1,"matures":"2027-03-01"}`,
    `{"event":"cancel","forecast":"F"}`,
    `{"on":`,
  )
  expect complaint(line).starts_with("line 4: ")
}

test "a policy has to state every tolerance" {
  source = json.encode(usual_policy)
  expect read_policy(source) == usual_policy
  expect read_policy(source.replace(`"max_gap_days":10,`, "")) fails json.Error { .. }
  expect read_policy(source.replace(":40", ":101")) fails json.Error { .. }
}

test "a policy may limit rolls, to a whole number that's 0 or more" {
  source = json.encode(usual_policy).replace("}", `,"max_rolls":LIMIT}`)
  expect read_policy(source.replace("LIMIT", "0")).max_rolls == 0
  expect read_policy(source.replace("LIMIT", each("-1", "1.5", `"1"`))) fails json.Error { .. }
}
