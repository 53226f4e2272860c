// How a department's name may be spelled.
import ./helpers { book_with, cancel, day, forecast }

// What a book that has a trade of "Metals" says to one of this department.
fn answer_to(department: Str) -> Text {
  var book = book_with([forecast("copper", 1000)])
  book.record(day(1), forecast("lead", 100, department: department)) catch e { return "{e}" }
  "accepted"
}

test "a department can't be spelled again with other spacing or capitals" {
  name = each("Metals ", "metals", "Me tals", "\tMetals", "Metals\u{a0}", " M E\tT\u{a0}ALS")
  expect answer_to(name)
    == "the department \"{name}\" differs from \"Metals\" only in spacing or capitals"
}

test "the same spelling, or any other difference, is accepted" {
  expect answer_to(each("Metals", "Metal", "Metals.", "Métals", "Metals\n", "Metals\u{2003}"))
    == "accepted"
}

test "a spelling outlasts its forecast" {
  var book = book_with([forecast("copper", 1000), cancel("copper")])
  expect book.record(day(500), forecast("lead", 100, 500, "metals")) fails _
}

test "a forecast that's refused doesn't settle a spelling" {
  var book = book_with([forecast("copper", 1000)])
  expect book.record(day(0), forecast("copper", 100, department: "grain")) fails :duplicate(_)
  expect book.record(day(-1), forecast("oats", 100, department: "GRAIN")) fails :out_of_order(_)
  book.record(day(0), forecast("wheat", 100, department: "Grain"))
}
