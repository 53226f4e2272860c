import ./helpers { day, trade, usual_policy }

fn terms(id: Name, amount: Amount) -> Terms {
  Terms { id, contract: "C", matures: day(50), starts: day(0), amount }
}

test "what one trade releases is free for another" {
  var ledger = Ledger.new()
  ledger.add_contract("C", "USD", 100, day(50))
  ledger.add_forecast("F", Forecast.new(trade(80)))
  ledger.add_forecast("G", Forecast.new(trade(80)))
  ledger.add_link("F", terms("L1", 80))
  ledger.add_link("G", terms("L2", 20))
  expect ledger.contracts["C"].unlinked() == 0

  _ = ledger.apply("F", :resize(50), usual_policy, day(1))
  expect ledger.contracts["C"].unlinked() == 30

  ledger.add_link("G", terms("L3", 30))
  expect ledger.contracts["C"].unlinked() == 0 and ledger.forecasts["G"].room() == 30
}
