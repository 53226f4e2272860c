// test/library.sh tries this module from another project.
const example_policy: Str = embed "example/policy.json"
const example_history: Str = embed "example/history.jsonl"

test "a caller can replay the example's files" {
  as_of = Date { year: 2027, month: 3, day: 31 }
  book = replay(read_policy(example_policy), example_history, as_of)
  expect Standing.of(book).currencies == [
    Total { currency: "GBP", exposed: 200_000 },
    Total { currency: "USD", covered: 70_000, exposed: 50_000 },
  ]
}
