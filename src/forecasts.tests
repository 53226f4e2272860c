import ./helpers { day, trade }

// A trade of 100 with three links of 30, whose contracts mature on these days.
fn hedged(maturities: [Int; 3]) -> Forecast {
  var forecast = Forecast.new(trade(100))
  for at, matures in maturities {
    forecast.add_link(Terms {
      id: "L{at}",
      contract: "C{at}",
      matures: day(matures),
      starts: day(0),
      amount: 30,
    })
  }

  forecast
}

fn held_after(maturities: [Int; 3], expected: Units, order: ReleaseOrder) -> List<Int> {
  var forecast = hedged(maturities)
  _ = forecast.resize(expected, order)
  forecast.links.map(link => Int(link.held))
}

test "each release order takes from its own end" {
  expect held_after([50, 55, 45], 50, :newest_first) == [30, 20, 0]
  expect held_after([50, 55, 45], 50, :oldest_first) == [0, 20, 30]
  expect held_after([50, 55, 45], 50, :latest_maturity_first) == [20, 0, 30]
  expect held_after([50, 55, 45], 50, :earliest_maturity_first) == [20, 30, 0]
}

test "the newer link gives way when maturities tie" {
  order = each(ReleaseOrder.latest_maturity_first, ReleaseOrder.earliest_maturity_first)
  expect held_after([50, 50, 50], 50, order) == [30, 20, 0]
}

test "the unlinked part of a trade shrinks first" {
  expect held_after([50, 55, 45], 90, each(ReleaseOrder.all)) == [30, 30, 30]
}

test "a release says what it took, and growth doesn't undo it" {
  var forecast = hedged([50, 55, 45])
  expect forecast.resize(50, :newest_first) == [
    Movement { link: "L2", contract: "C2", amount: 30, cause: :released },
    Movement { link: "L1", contract: "C1", amount: 10, cause: :released },
  ]
  expect forecast.resize(100, :newest_first).is_empty()
  expect forecast.room() == 50
}
