#!/bin/sh
# Adds the library to a new project, as README.md says to, and runs a program there that uses it.
set -eu
library=$(cd "$(dirname "$0")/.." && pwd)

stet new treasury tool empty
cd treasury
stet add "$library" house/hedges

cat > src/main.stet <<'END'
import time { Date }
import house/hedges { Book, NewContract, NewForecast, NewLink, Policy, Standing }

const policy = Policy {
  max_gap_days: 15,
  release_order: :newest_first,
  max_delay_days: 45,
  max_shrink_percent: 25,
  failures_to_suspend: 2,
  failure_window_days: 365,
  suspension_days: 90,
  warning_days: 14,
}

fn main() {
  today = Date { year: 2027, month: 1, day: 4 }
  due = Date { year: 2027, month: 3, day: 31 }
  copper = NewForecast { id: "copper", department: "Metals", currency: "USD", amount: 500, due }

  var book = Book.new(policy)
  book.record(today, :forecast(copper))
  book.record(today, :contract(NewContract { id: "FX", currency: "USD", amount: 300, matures: due }))
  book.record(today, :link(NewLink { id: "L1", contract: "FX", forecast: "copper", amount: 400 }))
  book.advance_to(due)
  for total in Standing.of(book).currencies {
    Console.print("{total.currency} {total.covered} {total.exposed}")
  }
}
END

stet run src/main.stet > out
echo "USD 300 200" | diff - out
