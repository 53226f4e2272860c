// How a department's name may be spelled.
import server/scenarios
import ./helpers {
  book_with, cancel, date, dated, day, example_lines, forecast, refusal, run_on, with_tool,
}

// What a book that has a trade of "Metals" says to one of this department.
fn answer_to(department: Str) -> Text {
  var book = book_with([forecast("copper", 1000)])
  book.record(day(1), forecast("lead", 100, department: department)) catch e { return "{e}" }
  "accepted"
}

test "a department can't be spelled again with other spacing or capitals" {
  name = each("Metals ", "metals", "Me tals", "\tMetals", "Metals\u{a0}", " M E\tT\u{a0}ALS")
  expect answer_to(name)
    == "the department \"{name}\" differs from \"Metals\" only in spacing or capitals"
}

test "the same spelling, or any other difference, is accepted" {
  expect answer_to(each("Metals", "Metal", "Metals.", "Métals", "Metals\n", "Metals\u{2003}"))
    == "accepted"
}

test "a spelling outlasts its forecast" {
  var book = book_with([forecast("copper", 1000), cancel("copper")])
  expect book.record(day(500), forecast("lead", 100, day(500), "metals")) fails _
}

test "a forecast that's refused doesn't settle a spelling" {
  var book = book_with([forecast("copper", 1000)])
  expect book.record(day(0), forecast("copper", 100, department: "grain")) fails :duplicate(_)
  expect book.record(day(-1), forecast("oats", 100, department: "GRAIN")) fails :out_of_order(_)
  book.record(day(0), forecast("wheat", 100, department: "Grain"))
}

test "a misspelled department is a mistake, even after the day that was asked for" with scenarios {
  with_tool(() => {
    last = dated("04-01", forecast("tin", 1, date("04-30"), "Metals "))
    expect run_on("03-31", example_lines + [last]) == refusal(
      `line 15: the department "Metals " differs from "Metals" only in spacing or capitals`
    )
  })
}

// The proofs take `plain_spelling` on trust, so this tries it on names that are built from letters.
// No two of these letters are alike, even where their bytes or their cases nearly are.
table Letter      | small: Str | capital: Str {
  a               | "a"        | "A"
  z               | "z"        | "Z"
  at_sign         | "@"        | "@"
  backtick        | "`"        | "`"
  small_a_grave   | "à"        | "à"
  capital_a_grave | "À"        | "À"
  degree          | "°"        | "°"
  em_space        | "\u{2003}" | "\u{2003}"
  line_break      | "\n"       | "\n"
}

table Gap  | characters: Str {
  nothing  | ""
  space    | " "
  tab      | "\t"
  no_break | "\u{a0}"
  several  | "\u{a0} \t  "
}

data Stroke { letter: Letter, is_capital: Bool, gap: Gap }

fn spelled(strokes: [Stroke]) -> Text {
  var name = "D"
  for stroke in strokes {
    name.add(if stroke.is_capital { stroke.letter.capital } else { stroke.letter.small })
    name.add(stroke.gap.characters)
  }

  name
}

test "names are alike exactly when they have the same letters" (
  start: List<Stroke>,
  first: Stroke?,
  second: Stroke?,
) {
  var one = start
  var other = start.map(stroke => Stroke { ..stroke, is_capital: false, gap: :nothing })
  if first is some(stroke) { one.push(stroke) }
  if second is some(stroke) { other.push(stroke) }
  expect (plain_spelling(spelled(one)) == plain_spelling(spelled(other)))
    == (first?.letter == second?.letter)
}
